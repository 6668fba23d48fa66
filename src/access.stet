// Who may do what. Handlers reach a project only through a Viewer, and don't test the caller
// themselves.
import error
import server/http
import server/private_rows { Private, Reader }
import server/saved_state { Tx }
import ./answer { Answer, Lists, Verdict }
import ./catalog { Match }
import ./footage { Clip, Media }
import ./job { Job }
import ./state { Project, Role, State }

pub type Action = look | submit | leave | answer | manage

table may(role: Role, action: Action) -> Bool {
  :editor    | _                          => true
  :assistant | :look or :submit or :leave => true
  :assistant | :answer or :manage         => false
}

// Someone on a project's crew.
pub check Viewer { reader: Reader, pub readonly project: Project }

pub fn Viewer.project_id(self) -> Str { @reader.owner }

spec fn is_on_crew(state: State, project_id: Str, member: Str) -> Bool {
  state.projects.row(project_id) is some(project)
    and (project.editor == member or project.assistants.has(member))
}

pub fn viewer_for(state: State, caller: http.SignedIn<Text>, project_id: Str) -> Viewer {
  claim if succeeds { state.role(result.project_id(), caller.id) is not none }
  claim if succeeds { result.project_id() == project_id }
  claim succeeds == is_on_crew(state, project_id, caller.id)

  admit(state, caller.id, project_id, :look)
}

// Use this inside a change, so that a proof of the rules knows who it's for.
pub fn writer_for(state: State, tx: Tx, project_id: Str, action: Action) -> Viewer {
  claim if succeeds { state.role(result.project_id(), tx.user_id) is not none }
  claim if succeeds { result.project_id() == project_id }
  claim succeeds == match action {
    :answer | :manage => state.projects.row(project_id)?.editor == tx.user_id
    :look | :submit | :leave => is_on_crew(state, project_id, tx.user_id)
  }

  admit(state, tx.user_id, project_id, action)
}

// Someone else's project gets 404, as if it didn't exist.
fn admit(state: State, member: Str, project_id: Str, action: Action) -> Viewer {
  project = error.found(state.projects.get(project_id))
  role = error.found(project.role(member))
  if not may(role, action) {
    fail error.forbidden("only the editor may do that", code: "editor_only")
  }

  Viewer { reader: private_rows.read_as(project_id), project }
}

// An outsider is refused in the same words as if there were no such project.
pub proof fn outsiders_learn_nothing(a: State, b: State, caller: http.SignedIn<Text>, id: Str) {
  require not is_on_crew(a, id, caller.id), not is_on_crew(b, id, caller.id)

  claim refusal(a, caller, id) is not none
    and identical(refusal(a, caller, id), refusal(b, caller, id))
}

fn refusal(state: State, caller: http.SignedIn<Text>, project_id: Str) -> error.Error? {
  _ = viewer_for(state, caller, project_id) catch refused { return refused }
  none
}

fn Viewer.open<T: Copy>(self, stored: Private<T>) -> T {
  stored.read(@reader) else panic("a row belongs to the project that it's stored under")
}

// A list is empty until it's first submitted.
pub fn Viewer.clips(self, state: State) -> List<Clip> {
  @open(state.clips.get(@project_id()) else return []).clips
}

pub fn Viewer.files(self, state: State) -> List<Media> {
  @open(state.files.get(@project_id()) else return []).files
}

pub fn Viewer.lists(self, state: State) -> Lists {
  claim match state.clips.row(@project_id()) {
    some(stored) => stored.read(@reader)?.clips == result.clips
    none => result.clips.is_empty()
  }

  claim match state.files.row(@project_id()) {
    some(stored) => stored.read(@reader)?.files == result.files
    none => result.files.is_empty()
  }

  Lists(@clips(state), @files(state))
}

spec fn Viewer.has_answer(self, state: State, id: Text, given: Answer) -> Bool {
  state.answers.row((@project_id(), id)) is some(stored) and stored.read(@reader) == given
}

// Each answer with its id, from the oldest.
pub fn Viewer.answers(self, state: State) -> List<(Text, Answer)> {
  claim every (id, given) in result { @has_answer(state, id, given) }
  claim every id: Text {
    if state.answers.row((@project_id(), id)) is not none {
      any item in result { item.0 == id }
    }
  }

  // A later answer has a later id.
  claim every at in 1..result.size { result[at - 1].0 < result[at].0 }

  rows = state.answers.all().under(@project_id()).to_list()
  rows.map(((key, stored)) => (copy key.1, @open(stored)))
}

// Whether the project has a stored answer that's in force, and says this.
spec fn Viewer.has_said(self, state: State, lists: Lists, verdict: Verdict, pair: Match) -> Bool {
  any id: Text {
    state.answers.row((@project_id(), id)) is some(stored)
      and stored.read(@reader) is some(given)
      and given.verdict == verdict
      and lists.applies(given, pair)
  }
}

pub fn Viewer.job(self, state: State) -> Job {
  claim every pair: Match {
    result.confirmed.has(pair) == @has_said(state, @lists(state), :confirm, pair)
  }

  claim every pair: Match {
    result.rejected.has(pair) == @has_said(state, @lists(state), :reject, pair)
  }

  // The rest, such as their order, is as `Lists.job` claims.
  claim identical(result, @lists(state).job(@answers(state).map(item => item.1)))

  @lists(state).job(@answers(state).map(((_, given)) => given))
}
