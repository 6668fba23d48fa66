// Who may do what. Handlers reach a project only through a Viewer, and don't test the caller
// themselves.
import error
import server/http
import server/saved_state { Tx }
import ./state { Project, Role, State }

pub type Action = look | leave | manage

table may(role: Role, action: Action) -> Bool {
  :editor    | _               => true
  :assistant | :look or :leave => true
  :assistant | :manage         => false
}

// Someone on a project's crew.
pub check Viewer { id: Text, pub readonly project: Project }

pub fn Viewer.project_id(self) -> Str { @id }

pub fn viewer_for(state: State, caller: http.SignedIn<Text>, project_id: Str) -> Viewer {
  claim if succeeds { state.role(result.project_id(), caller.id) is not none }

  admit(state, caller.id, project_id, :look)
}

// Use this inside a change, so that a proof of the rules knows who it's for.
pub fn writer_for(state: State, tx: Tx, project_id: Str, action: Action) -> Viewer {
  claim if succeeds { state.role(result.project_id(), tx.user_id) is not none }

  admit(state, tx.user_id, project_id, action)
}

// Someone else's project gets 404, as if it didn't exist.
fn admit(state: State, member: Str, project_id: Str, action: Action) -> Viewer {
  project = error.found(state.projects.get(project_id))
  role = error.found(project.role(member))
  if not may(role, action) {
    fail error.forbidden("only the editor may do that", code: "editor_only")
  }

  Viewer { id: project_id, project }
}
