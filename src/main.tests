// These tests find each route by themselves, and check who may use it. The scenes for each feature
// are in scenes/.
import server/access_test { Customer }
import server/request_search
import server/scenarios { anonymous }
import server/two_worlds
import ./samples { file }
import ./scenes/films { submit_moved_clips }
import ./scenes/steps { answer, file_list, hire, new_project, sign_up, with_server }

// A project with a crew, lists and each kind of answer, for the tests to start from.
fn set_up_customer(name: Str) -> Customer {
  (editor, assistant, spare) = (sign_up(name), sign_up("{name}-assistant"), sign_up("{name}-spare"))
  project = new_project(editor)
  _ = hire(editor, project, assistant)
  seat = hire(editor, project, spare)
  submit_moved_clips(assistant, project)
  expect answer(editor, project, "1", "/new/C1.mov").status() == 201
  expect answer(editor, project, "2", "/new/C2.mov", search: "/new").status() == 201
  expect answer(editor, project, "3", "/new/C3.mov", "reject").status() == 201
  Customer {
    people: [editor, assistant],
    leavers: [(spare, editor.new_request("DELETE", seat, ""))],
  }
}

test "each route keeps customers apart" with scenarios {
  set_time_limit(5m)

  // An assistant may work for any editor to whom they give their id.
  access_test.run(with_server, set_up_customer, [
    :shared_input("POST /projects/:project/assistants", "member"),
  ])
}

test "no sequence of requests breaks a rule" (seed: request_search.Seed) with scenarios {
  request_search.run(with_server, seed, set_up_customer)
}

test "neither a stranger nor a former assistant can tell what an editor has done" with scenarios {
  set_time_limit(5m)
  two_worlds.run(with_server, worlds => {
    (ann, bo, cy) = (sign_up("ann"), sign_up("bo"), sign_up("cy"))
    (project, other) = (new_project(ann), new_project(cy))
    submit_moved_clips(cy, other)
    expect ann.delete(hire(ann, project, bo)).status() == 204
    submit_moved_clips(ann, project)
    given = "{project}/answers/{answer(ann, project, "2", "/new/C2.mov").text_at("id")}"
    _ = worlds.secretly(owner: ann, outsiders: [bo, cy, anonymous()], () => {
      submit_moved_clips(ann, new_project(ann))
      expect ann.delete(given).status() == 204
      expect ann.put("{project}/files", file_list([file("/secret/C1.mov")])).status() == 204
      answer(ann, project, "1", "/secret/C1.mov")
    })

    for outsider in [bo, cy, anonymous()] { _ = outsider.delete(given) }
  })
}
