// The steps that scenes share. A scene runs the real server on a simulated network, disk and clock.
import json
import server/scenarios { Reply, TestClient, anonymous, as_user }
import ../footage { Clip, Media }
import ../main

pub fn with_server(scenario: fn()) { scenarios.run(main.main, scenario) }

pub fn sign_up(name: Str) -> TestClient {
  as_user(name).with_login(anonymous().post("/join", "name={name}&password={name}+password", :form))
}

// Returns the new project's path.
pub fn new_project(editor: TestClient) -> Text {
  reply = editor.post("/projects", json.object().put("name", "{editor.name}'s film").finish())
  "/projects/{reply.text_at("id")}"
}

fn member_id(client: TestClient) -> Text { client.get("/me").text_at("id") }

pub fn as_assistant(client: TestClient) -> Text {
  json.object().put("member", member_id(client)).finish()
}

// Returns the path that dismisses them.
pub fn hire(editor: TestClient, project: Str, assistant: TestClient) -> Text {
  expect editor.post("{project}/assistants", as_assistant(assistant)).status() == 201
  "{project}/assistants/{member_id(assistant)}"
}

pub fn clip_list(clips: List<Clip>) -> Text { json.object().put("clips", clips).finish() }

pub fn file_list(files: List<Media>) -> Text { json.object().put("files", files).finish() }

pub fn submit(client: TestClient, project: Str, clips: List<Clip>, files: List<Media>) {
  expect client.put("{project}/clips", clip_list(clips)).status() == 204
  expect client.put("{project}/files", file_list(files)).status() == 204
}

// Runs a scene with an editor, and the path of her project, which has these lists.
pub fn with_lists(clips: List<Clip>, files: List<Media>, scenario: fn(TestClient, Str)) {
  with_server(() => {
    ann = sign_up("ann")
    project = new_project(ann)
    submit(ann, project, clips, files)
    scenario(ann, project)
  })
}

pub fn answer(
  client: TestClient,
  project: Str,
  clip_id: Str,
  path: Str,
  verdict: Str = "confirm",
  search: Str? = none,
) -> Reply {
  var body = json.object().put("clip", clip_id).put("file", path).put("verdict", verdict)
  if search is some(folder) { body = body.put("search", folder) }
  client.post("{project}/answers", body.finish())
}

// Each row's status, and its file if it has one.
pub fn table_of(client: TestClient, project: Str) -> List<Text> {
  links = client.get("{project}/links")
  List.filled_by(links.int_at("clips.size"), at => {
    status = links.text_at("clips.{at}.status")
    if status == "unlinked" { status } else { "{status} {links.text_at("clips.{at}.new_path")}" }
  })
}

pub fn asked_about(reply: Reply) -> Text {
  "{reply.text_at("question.clip.id")} {reply.text_at("question.file.path")}"
}

pub fn missing_scenes(client: TestClient, project: Str) -> List<Text> {
  scenes = client.get("{project}/missing-scenes")
  List.filled_by(scenes.int_at("scenes.size"), at => scenes.text_at("scenes.{at}.scene"))
}
