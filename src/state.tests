// These tests break each rule in `State.rules` on purpose. The routes never do, so nothing else
// would notice if a rule were weakened or removed.
import ./answer { Verdict }
import ./samples { file }

// Ann edits the project "film", and Bo assists her.
fn with_film() -> State {
  var state = State {}
  add_project(edit state, "film", "ann")
  state
}

fn add_project(edit state: State, id: Str, editor: Str) {
  state.projects.put(id, Project { name: "Film", editor, assistants: ["bo"] })
}

fn add_answer(edit state: State, number: Int) {
  given = Answer { verdict: :reject, clip_id: "{number}", clip: file("a"), file: file("b") }
  state.answers.put(("film", "{number}"), Private("film", given))
}

fn is_allowed(user_id: Str, make_edit: fn(edit State)) -> Bool {
  before = with_film()
  var after = copy before, tx = saved_state.fake_tx(user_id, Moment.epoch())
  make_edit(edit after)
  saved_state.run_rules(before, after, edit tx)
  tx.broken_rule is none
}

test "only its editor changes a project" {
  expect is_allowed("ann", state => state.projects.remove("film"))
  expect not is_allowed("bo", state => state.projects.remove("film"))
  expect not is_allowed("bo", state => add_project(edit state, "film", "bo"))
  expect not is_allowed("bo", state => add_project(edit state, "other", "ann"))
}

test "an assistant may leave, but can't be dismissed by a stranger" {
  expect is_allowed(each("ann", "bo"), state => state.remove_assistant("film", "bo"))
  expect not is_allowed("cy", state => state.remove_assistant("film", "bo"))
}

test "only its crew change a project's lists" {
  (clips, files) =
    (Private("film", ClipList { clips: [] }), Private("film", FileList { files: [] }))
  for (member, is_crew) in [("ann", true), ("bo", true), ("cy", false)] {
    expect is_allowed(member, state => state.clips.put("film", clips)) == is_crew
    expect is_allowed(member, state => state.files.put("film", files)) == is_crew
  }
}

test "only its editor changes a project's answers" {
  expect is_allowed("ann", state => add_answer(edit state, 0))
  expect not is_allowed(each("bo", "cy"), state => add_answer(edit state, 0))
}

fn stored(project: Str, verdict: Verdict, clip_id: Str, path: Str) -> Private<Answer> {
  Private(project, Answer { verdict, clip_id, clip: file("old"), file: file(path) })
}

test "answers that contradict or repeat each other can't both be saved in one project" {
  (first, second) = (each(Verdict.all), each(Verdict.all))
  (clip_id, path, project) = (each("1", "2"), each("a", "b"), each("film", "other"))
  var state = State {}
  state.answers.put(("film", "0"), stored("film", first, "1", "a"))
  shared = [clip_id == "1", path == "a"].count(is_same => is_same)
  clashes = shared == 2 or (shared == 1 and first is :confirm and second is :confirm)
  expect state.answers.has_conflict((project, "1"), stored(project, second, clip_id, path))
    == (clashes and project == "film")
}

test "a project has at most 10,000 answers" {
  expect is_allowed("ann", state => for i in 0..10_000 { add_answer(edit state, i) })
  expect not is_allowed("ann", state => for i in 0..10_001 { add_answer(edit state, i) })
}

test "a member edits at most 20 projects" {
  expect is_allowed("ann", state => for i in 1..20 { add_project(edit state, "{i}", "ann") })
  expect not is_allowed("ann", state => for i in 1..21 { add_project(edit state, "{i}", "ann") })
}

test "a removed member's projects are deleted, and nobody else's are" {
  var state = with_film(), tx = saved_state.fake_tx("ann", Moment.epoch())
  add_project(edit state, "other", "cy")
  state.clips.put("film", Private("film", ClipList { clips: [] }))
  state.files.put("film", Private("film", FileList { files: [] }))
  add_answer(edit state, 0)
  state.remove_member(edit tx, "ann")
  expect state.clips.size() == 0 and state.files.size() == 0 and state.answers.size() == 0
  expect state.projects.all().keys() == ["other"]
}

test "a removed assistant is taken off the crew" {
  var state = with_film(), tx = saved_state.fake_tx("bo", Moment.epoch())
  state.remove_member(edit tx, "bo")
  expect state.projects.get("film") == Project { name: "Film", editor: "ann" }
}
