// Plays generated steps on the server and on the plain model, and compares the two after each.
import server/scenarios { TestClient, kill, start }
import ../answer { Verdict }
import ../model { ClipNumber, Condition, Cut, Drive, Model, place_of }
import ./steps { missing_scenes, new_project, sign_up, submit, with_server }

type Step =
  | confirm(ClipNumber, Drive)
  | reject(ClipNumber, Drive)
  | answer_question(Verdict)
  | withdraw(u8)
  | recut(ClipNumber, Cut)
  | recopy(ClipNumber, Drive, Condition)
  | recopy_all(Condition)
  | bring_all_home(Condition)
  | crash

// An editor's project on the server, and the model that it should agree with.
type Session { editor: TestClient, project: Text, model: Model = Model {} }

fn Session.submit_lists(self) { submit(@editor, @project, @model.clips(), @model.files()) }

fn Session.give(edit self, number: ClipNumber, drive: Drive, verdict: Verdict) -> Int {
  place = place_of(number, drive)
  reply = steps.answer(@editor, @project, "{number}", place.path(), verdict.name)
  id: Text = if reply.status() == 201 { reply.text_at("id") } else { "" }
  expect reply.status() == @model.give(id, number, place, verdict)
  reply.status()
}

fn Session.play(edit self, step: Step) {
  match step {
    :confirm(number, drive) => _ = @give(number, drive, :confirm)
    :reject(number, drive) => _ = @give(number, drive, :reject)
    :answer_question(verdict) => {
      asked = @editor.get("{@project}/question")
      if asked.json_at("question") == "null" { return }
      number = asked.text_at("question.clip.id").to_int() else panic("ids are numbers")
      path = asked.text_at("question.file.path")
      drive = Drive.all.first_where(drive => place_of(number, drive).path() == path)
        else panic("{path} can't be clip {number}")
      expect @give(number, drive, verdict) == 201
    }
    :withdraw(choice) => if not @model.answers.is_empty() {
      given = @model.answers.remove(Int(choice) % @model.answers.size)
      expect @editor.delete("{@project}/answers/{given.id}").status() == 204
    }
    :recut(number, cut) => {
      @model.cuts[number] = cut
      @submit_lists()
    }
    :recopy(number, drive, condition) => {
      @model.conditions[place_of(number, drive)] = condition
      @submit_lists()
    }
    :recopy_all(condition) => {
      for drive in [Drive.one, Drive.two] {
        for number in @model.listed() { @model.conditions[place_of(number, drive)] = condition }
      }

      @submit_lists()
    }
    :bring_all_home(condition) => {
      for number in @model.listed() { @model.conditions[place_of(number, :home)] = condition }
      @submit_lists()
    }
    :crash => {
      kill()
      start([])
    }
  }
}

fn Session.compare(self) {
  listed = @editor.get("{@project}/answers")
  expect listed.int_at("answers.size") == @model.answers.size
  for at, given in @model.answers {
    expect listed.text_at("answers.{at}.id") == given.id
    expect listed.json_at("answers.{at}.lapsed") == "{not @model.is_in_force(given)}"
  }

  links = @editor.get("{@project}/links")
  var missing = List<Text>()
  for at, number in @model.listed() {
    status = links.text_at("clips.{at}.status")
    if @model.is_in_place(number) {
      expect status == "in_place"
      expect links.text_at("clips.{at}.new_path") == place_of(number, :home).path()
    } else if @model.source_of(number) is some(given) {
      expect status == if given.clip == number { "confirmed" } else { "inferred" }
      expect links.text_at("clips.{at}.new_path") == place_of(number, given.place.drive).path()
      expect links.text_at("clips.{at}.confirmation") == given.id
    } else {
      expect status == "unlinked"
      missing.push("{number}")
    }
  }

  expect links.int_at("unlinked") == missing.size
  expect missing_scenes(@editor, @project) == missing
}

test "through answers, withdrawals, new lists and crashes, the server agrees with a plain model" (
  steps: [Step; 24],
) with scenarios {
  set_time_limit(5m)
  with_server(() => {
    ann = sign_up("ann")
    var session = Session { editor: ann, project: new_project(ann) }
    session.submit_lists()
    for step in steps {
      session.play(step)
      session.compare()
    }
  })
}
