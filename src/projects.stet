// The routes for projects and their crews.
import error
import json { Json }
import server/http { Created, Reply, Request, Response, SignedIn }
import server/verbs { Verbs }
import ./access { Action }
import ./state { database, max_assistants, Project, ProjectName }

pub fn add_routes(edit router: http.Router<Text>) {
  router.write("POST /projects", create)
  router.read("GET /projects", list)
  router.write("DELETE /projects/:project", delete)
  router.write("POST /projects/:project/assistants", add_assistant)
  router.write("DELETE /projects/:project/assistants/:member", remove_assistant)
}

data NewProject is Json { name: ProjectName }
data ProjectView is Json { id: Text, name: Text, editor: Text, assistants: List<Text> }

fn view(id: Str, project: Project) -> ProjectView {
  ProjectView { id, name: project.name, editor: project.editor, assistants: project.assistants }
}

fn create(caller: SignedIn<Text>, request: Request, new: NewProject) -> Response {
  database.write(request, caller, (state, tx) => {
    id = tx.new_id()
    project = Project { name: new.name, editor: tx.user_id }
    state.projects.insert(id, project)
    Created(view(id, project)).respond()
  })
}

data Page is http.Query { from: Text = "" }
data ProjectList is Json { projects: List<ProjectView>, next: Text? }

fn list(caller: SignedIn<Text>, request: Request, wanted: Page) -> ProjectList {
  database.read(request, state => {
    rows = state.projects.all_with_key(it => it.crew, caller.id)
    page = rows.page(wanted.from, 100, (id, project) => view(id, project))
    ProjectList { projects: page.items, next: page.next }
  })
}

fn delete(caller: SignedIn<Text>, request: Request, project: Str) -> Response {
  database.write(request, caller, (state, tx) => {
    viewer = access.writer_for(state, tx, project, :manage)
    state.remove_project(viewer.project_id())
    http.empty(204)
  })
}

// An assistant is named by their id, which can't be guessed, so that nobody is put on a project
// without having handed it over.
data Assistant is Json { member: Text }

fn add_assistant(
  caller: SignedIn<Text>,
  request: Request,
  project: Str,
  new: Assistant,
) -> Response {
  database.write(request, caller, (state, tx) => {
    var changed = access.writer_for(state, tx, project, :manage).project
    member = error.check_field("member", tx.members.get(new.member), "isn't a member's id")
    if changed.role(member.id) is not none {
      fail error.conflict("they're already on this project", code: "already_on_crew")
    }

    if changed.assistants.size >= max_assistants {
      fail error.conflict("this project has too many assistants", code: "crew_full")
    }

    changed.assistants.push(member.id)
    state.projects.put(project, changed)
    Created(new).respond()
  })
}

fn remove_assistant(
  caller: SignedIn<Text>,
  request: Request,
  project: Str,
  member: Str,
) -> Response {
  database.write(request, caller, (state, tx) => {
    action: Action = if member == tx.user_id { :leave } else { :manage }
    viewer = access.writer_for(state, tx, project, action)
    if viewer.project.role(member) != :assistant { fail error.not_found() }
    state.remove_assistant(project, member)
    http.empty(204)
  })
}
