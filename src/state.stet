// The stored data, and the rules that every change to it has to pass.
import server/saved_state { Tx }
import server/store

pub const max_projects = 20

pub type ProjectName = Text where 1 <= it.size <= 200

// `editor` is a member's id.
pub data Project { name: ProjectName, editor: Text }

pub data ProjectIndexes { editor: store.Index<Text> }

pub ProjectIndexes is store.Indexes<Text, Project> {
  fn add_keys(edit self, _id: Text, project: Project) { @editor.add(project.editor) }
}

pub type State {
  pub projects: store.Table<Text, Project, store.InMemory, ProjectIndexes> = store.Table(),
}

pub State is store.Tables

pub const database = saved_state.Database<State>.new()

// Deletes a removed member's projects. The library calls it as that member.
pub fn State.remove_member(edit self, edit tx: Tx, _member_id: Str) {
  for id in @projects.all_with_key(it => it.editor, tx.user_id).keys() { @projects.remove(id) }
}

pub State is saved_state.Stored {
  keeps_members = true

  fn rules(before: State, after: State, edit tx: Tx) {
    State { projects } = after  // A new table won't compile until it's listed here.

    by_editor = projects.all_old_rows(before.projects, project => project.editor == tx.user_id)
      and projects.all_new_values(
        before.projects,
        project => project.editor,
        id => id == tx.user_id,
      )
    tx.guard_rule("only its editor changes a project", by_editor)

    tx.guard_rule(
      "a member edits a limited number of projects",
      projects.count_by(it => it.editor, tx.user_id) <= max_projects,
      message: "You have too many projects.",
    )
  }
}
