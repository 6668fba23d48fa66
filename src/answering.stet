// The routes by which the editor confirms or rejects a match, and withdraws an answer.
import error
import json { Json }
import server/http { Created, Reply, Request, Response, SignedIn }
import server/private_rows { Private }
import server/verbs { Verbs }
import ./access
import ./answer { Answer, Lists, Refusal, Verdict }
import ./state { database }

pub fn add_routes(edit router: http.Router<Text>) {
  router.write("POST /projects/:project/answers", give)
  router.read("GET /projects/:project/answers", list)
  router.write("DELETE /projects/:project/answers/:id", withdraw)
}

// `clip` is a clip's id, `file` is a file's path, and `search` is a folder.
data NewAnswer is Json { clip: Text, file: Text, verdict: Verdict, search: Text? }

data AnswerView is Json {
  id: Text,
  clip: Text,
  file: Text,
  verdict: Verdict,
  search: Text?,
  lapsed: Bool,
}

data AnswerList is Json { answers: List<AnswerView> }

fn view(lists: Lists, id: Str, given: Answer) -> AnswerView {
  lapsed = lists.in_force(given) is none
  AnswerView {
    id,
    clip: given.clip_id,
    file: given.file.path,
    verdict: given.verdict,
    search: given.search,
    lapsed,
  }
}

fn error_for(refusal: Refusal) -> error.Error {
  match refusal {
    :blank_folder => error.with_field(error.bad_request("the folder can't be blank"), "search")
    :search_on_rejection =>
      error.with_field(error.bad_request("only a confirmation can search"), "search")
    :unknown_clip => error.new(422, "no listed clip has that id", code: "unknown_clip")
    :unknown_file => error.new(422, "no listed file has that path", code: "unknown_file")
    :impossible(:missing_frames) =>
      error.new(422, "the file lacks frames that the edit uses", code: "missing_frames")
    :impossible(:other_card) =>
      error.new(422, "the file is from another camera card", code: "other_card")
    :cannot_search(:outside_folder) =>
      error.new(422, "the file isn't under the folder to search", code: "outside_folder")
    :cannot_search(:name_not_borne) =>
      error.new(422, "a search needs a file that bears its clip's name", code: "name_not_borne")
  }
}

fn give(caller: SignedIn<Text>, request: Request, project: Str, new: NewAnswer) -> Response {
  database.write(request, caller, (state, tx) => {
    viewer = access.writer_for(state, tx, project, :answer)
    lists = viewer.lists(state)
    given = lists.new_answer(new.verdict, new.clip, new.file, new.search) catch refusal {
      fail error_for(refusal)
    }

    // The new answer replaces any lapsed one that's in its way.
    for (id, earlier) in viewer.answers(state) {
      if not given.clashes_with(earlier) { continue }
      if lists.in_force(earlier) is not none {
        fail error.conflict(
          "withdraw the earlier answer about this clip or file first",
          code: "already_answered",
        )
      }

      state.answers.remove((project, id))
    }

    id = tx.new_id()
    state.answers.insert((project, id), Private(project, given))
    Created(view(lists, id, given)).respond()
  })
}

fn list(caller: SignedIn<Text>, request: Request, project: Str) -> AnswerList {
  database.read(request, state => {
    viewer = access.viewer_for(state, caller, project)
    lists = viewer.lists(state)
    AnswerList { answers: viewer.answers(state).map(((id, given)) => view(lists, id, given)) }
  })
}

fn withdraw(caller: SignedIn<Text>, request: Request, project: Str, id: Str) -> Response {
  database.write(request, caller, (state, tx) => {
    _ = access.writer_for(state, tx, project, :answer)
    if not state.answers.has((project, id)) { fail error.not_found() }
    state.answers.remove((project, id))
    http.empty(204)
  })
}
