// These tests run the real server on a simulated network, disk and clock.
import json
import server/access_test { Customer }
import server/request_search
import server/scenarios { TestClient, anonymous, as_user, day, kill, start, wait }
import ./footage { Clip, Media }
import ./samples { clip, file }

fn with_server(scenario: fn()) { scenarios.run(main, scenario) }

fn sign_up(name: Str) -> TestClient {
  as_user(name).with_login(anonymous().post("/join", "name={name}&password={name}+password", :form))
}

// Returns the new project's path.
fn new_project(editor: TestClient) -> Text {
  reply = editor.post("/projects", json.object().put("name", "{editor.name}'s film").finish())
  "/projects/{reply.text_at("id")}"
}

fn member_id(client: TestClient) -> Text { client.get("/me").text_at("id") }

fn as_assistant(client: TestClient) -> Text {
  json.object().put("member", member_id(client)).finish()
}

// Returns the path that dismisses them.
fn hire(editor: TestClient, project: Str, assistant: TestClient) -> Text {
  expect editor.post("{project}/assistants", as_assistant(assistant)).status() == 201
  "{project}/assistants/{member_id(assistant)}"
}

fn clip_list(clips: List<Clip>) -> Text { json.object().put("clips", clips).finish() }
fn file_list(files: List<Media>) -> Text { json.object().put("files", files).finish() }

// Four clips were moved and renamed. The third's copy was cut short, and the fourth's is lost.
fn submit_lists(client: TestClient, project: Str) {
  clips = List.filled_by(4, at => clip("{at + 1}", file("/old/C{at + 1}.mp4", at * 1000)))
  files: List<Media> = [
    file("/new/C1.mov"),
    file("/new/C2.mov", 1000),
    file("/new/C3.mov", 2000, 50),
  ]
  expect client.put("{project}/clips", clip_list(clips)).status() == 204
  expect client.put("{project}/files", file_list(files)).status() == 204
}

test "a project needs a name" with scenarios {
  with_server(() => {
    ann = sign_up("ann")
    expect ann.post("/projects", `{"name":"Film"}`).text_at("name") == "Film"
    expect ann.post("/projects", `{"name":""}`).status() == 400
  })
}

test "an assistant sees a project until they leave or are dismissed, and can't manage it"
    with scenarios {
  with_server(() => {
    (ann, bo) = (sign_up("ann"), sign_up("bo"))
    project = new_project(ann)
    for remover in [ann, bo] {
      seat = hire(ann, project, bo)
      expect bo.get("/projects").text_at("projects.0.name") == "ann's film"
      expect ann.post("{project}/assistants", as_assistant(bo)).status() == 409
      expect bo.post("{project}/assistants", as_assistant(bo)).status() == 403
      expect bo.delete(project).status() == 403
      expect remover.delete(seat).status() == 204
      expect bo.get("/projects").int_at("projects.size") == 0
      expect bo.delete(project).status() == 404
    }

    expect ann.post("{project}/assistants", `{"member":"bo"}`).status() == 400
    expect ann.delete(project).status() == 204
    expect ann.get("/projects").int_at("projects.size") == 0
  })
}

test "an assistant's lists survive a crash" with scenarios {
  with_server(() => {
    (ann, bo) = (sign_up("ann"), sign_up("bo"))
    project = new_project(ann)
    _ = hire(ann, project, bo)
    expect ann.get("{project}/clips").int_at("clips.size") == 0
    submit_lists(bo, project)

    kill()
    start([])
    expect ann.get("{project}/clips").text_at("clips.3.media.path") == "/old/C4.mp4"
    expect ann.get("{project}/files").int_at("files.size") == 3
  })
}

test "a list that contradicts itself is refused, and the reply says where" with scenarios {
  with_server(() => {
    ann = sign_up("ann")
    project = new_project(ann)
    one = clip("1", file("a"))
    overused = Clip { ..one, media: file("a", 0, 50) }
    expect ann.put("{project}/clips", clip_list([one, one])).text_at("field") == "clips[1].id"
    expect ann.put("{project}/clips", clip_list([overused])).text_at("field") == "clips[0].uses"
    twice = file_list([file("a"), file("a")])
    expect ann.put("{project}/files", twice).text_at("field") == "files[1].path"
    empty = `{"files":[{"path":"a","start_frame":0,"length":0}]}`
    expect ann.put("{project}/files", empty).text_at("field") == "files[0].length"
  })
}

test "an old session needs the password to delete the account" with scenarios {
  with_server(() => {
    ann = sign_up("ann")
    wait(day)
    expect ann.delete("/me").status() == 403
    expect ann.call("DELETE", "/me", `{"password":"ann password"}`).status() == 204
  })
}

// The tests below find each route by themselves, starting from what this makes.
fn set_up_customer(name: Str) -> Customer {
  (editor, assistant, spare) = (sign_up(name), sign_up("{name}-assistant"), sign_up("{name}-spare"))
  project = new_project(editor)
  _ = hire(editor, project, assistant)
  seat = hire(editor, project, spare)
  submit_lists(assistant, project)
  Customer {
    people: [editor, assistant],
    leavers: [(spare, editor.new_request("DELETE", seat, ""))],
  }
}

test "each route keeps customers apart" with scenarios {
  set_time_limit(5m)

  // An assistant may work for any editor to whom they give their id.
  access_test.run(with_server, set_up_customer, [
    :shared_input("POST /projects/:project/assistants", "member"),
  ])
}

test "no sequence of requests breaks a rule" (seed: request_search.Seed) with scenarios {
  request_search.run(with_server, seed, set_up_customer)
}
