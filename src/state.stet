// The stored data, and the rules that every change to it has to pass.
import server/private_rows { Private }
import server/saved_state { Tx }
import server/store
import ./answer { Answer }
import ./footage { Clip, Media }

const max_projects = 20
pub const max_assistants = 50
const max_answers = 10_000

pub type ProjectName = Text where 1 <= it.size <= 200

pub type Role = editor | assistant

// The crew are given by their members' ids.
pub data Project { name: ProjectName, editor: Text, assistants: List<Text> = [] }

pub fn Project.role(self, member: Str) -> Role? {
  if member == @editor { :editor } else if @assistants.has(member) { :assistant } else { none }
}

fn Project.without_assistant(self, member: Str) -> Project {
  Project { ..self, assistants: @assistants.filter(id => id != member) }
}

pub data ProjectIndexes { editor: store.Index<Text>, crew: store.Index<Text> }

pub ProjectIndexes is store.Indexes<Text, Project> {
  fn add_keys(edit self, _id: Text, project: Project) {
    @editor.add(project.editor)
    @crew.add(project.editor)
    for assistant in project.assistants { @crew.add(assistant) }
  }
}

// A list is always replaced and read whole, so it's one row, under its project's id.
pub data ClipList { clips: List<Clip> }
pub data FileList { files: List<Media> }

// A project's id, and something that's unique within it.
pub type InProject = (Text, Text)

// These keep any route from confirming a clip or a file twice, or from saving two answers about one
// match. The proofs that answers are obeyed rely on that.
pub data AnswerIndexes {
  answered_match: store.Index<(Text, Text, Text)>,
  confirmed_clip: store.Index<InProject>,
  confirmed_file: store.Index<InProject>,
}

pub AnswerIndexes is store.Indexes<InProject, Private<Answer>> {
  fn add_keys(edit self, key: InProject, stored: Private<Answer>) {
    Answer { verdict, clip_id, file, .. } = stored.read_for_index(@confirmed_clip)
    @answered_match.add_unique((key.0, clip_id, file.path))
    if verdict is :confirm {
      @confirmed_clip.add_unique((key.0, clip_id))
      @confirmed_file.add_unique((key.0, file.path))
    }
  }
}

pub type State {
  pub projects: store.Table<Text, Project, store.InMemory, ProjectIndexes> = store.Table(),
  pub clips: store.Table<Text, Private<ClipList>> = store.Table(),
  pub files: store.Table<Text, Private<FileList>> = store.Table(),
  pub answers: store.Table<InProject, Private<Answer>, store.InMemory, AnswerIndexes> =
    store.Table(),
}

pub State is store.Tables

pub const database = saved_state.Database<State>.new()

pub fn State.role(self, project_id: Str, member: Str) -> Role? {
  (try @projects.get(project_id)).role(member)
}

pub fn State.remove_project(edit self, id: Str) {
  // A new table won't compile until it's listed here.
  State { projects: _, clips: _, files: _, answers: _ } = self
  @projects.remove(id)
  @clips.remove(id)
  @files.remove(id)
  _ = @answers.remove_range(:under(id))
}

pub fn State.remove_assistant(edit self, project_id: Str, member: Str) {
  _ = @projects.update(project_id, project => { project = project.without_assistant(member) })
}

// Deletes a removed member's projects, and takes them off the others. The library calls it as that
// member.
pub fn State.remove_member(edit self, edit tx: Tx, _member_id: Str) {
  joined = @projects.all_with_key(it => it.crew, tx.user_id).keys()
  edited = joined.filter(id => @role(id, tx.user_id) == :editor)
  for id in edited { @remove_project(id) }
  for id in joined { @remove_assistant(id, tx.user_id) }
}

pub State is saved_state.Stored {
  keeps_members = true

  fn rules(before: State, after: State, edit tx: Tx) {
    // A new table won't compile until it's listed here.
    State { projects, clips, files, answers } = after

    by_editor = projects.all_changes(before.projects, (_, was, now) => match was {
      none => now?.editor == tx.user_id
      some(project) if project.editor == tx.user_id => now is none or now?.editor == tx.user_id
      some(project) => now == project.without_assistant(tx.user_id)
    })

    kept_by_editor =
      tx.keeps_rule("only its editor changes a project, though an assistant may leave", by_editor)
    proved require kept_by_editor

    by_crew = clips.all_changes(before.clips, (id, _, _) => before.role(id, tx.user_id) is not none)
      and files.all_changes(before.files, (id, _, _) => before.role(id, tx.user_id) is not none)
    kept_by_crew = tx.keeps_rule("only its crew change a project's lists", by_crew)
    proved require kept_by_crew

    editor_answers =
      answers.all_changes(before.answers, ((id, _), _, _) => before.role(id, tx.user_id) == :editor)
    kept_editor_answers =
      tx.keeps_rule("only its editor changes a project's answers", editor_answers)
    proved require kept_editor_answers

    tx.guard_rule(
      "a project has a limited number of answers",
      answers.all_changes(
        before.answers,
        ((id, _), _, now) => now is none or answers.count_under(id) <= max_answers,
      ),
      message: "This project has too many answers.",
    )

    tx.guard_rule(
      "a member edits a limited number of projects",
      projects.count_by(it => it.editor, tx.user_id) <= max_projects,
      message: "You have too many projects.",
    )
  }
}
