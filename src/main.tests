// These tests run the real server on a simulated network, disk and clock.
import csv
import json
import tasks
import server/access_test { Customer }
import server/request_search
import server/scenarios { Reply, TestClient, anonymous, as_user, day, kill, start, wait }
import server/two_worlds
import ./answer { Verdict }
import ./footage { Clip, Media, Use }
import ./model { ClipNumber, Condition, Cut, Drive, Model, place_of }
import ./samples { clip, file, on_card }

fn with_server(scenario: fn()) { scenarios.run(main, scenario) }

fn sign_up(name: Str) -> TestClient {
  as_user(name).with_login(anonymous().post("/join", "name={name}&password={name}+password", :form))
}

// Returns the new project's path.
fn new_project(editor: TestClient) -> Text {
  reply = editor.post("/projects", json.object().put("name", "{editor.name}'s film").finish())
  "/projects/{reply.text_at("id")}"
}

fn member_id(client: TestClient) -> Text { client.get("/me").text_at("id") }

fn as_assistant(client: TestClient) -> Text {
  json.object().put("member", member_id(client)).finish()
}

// Returns the path that dismisses them.
fn hire(editor: TestClient, project: Str, assistant: TestClient) -> Text {
  expect editor.post("{project}/assistants", as_assistant(assistant)).status() == 201
  "{project}/assistants/{member_id(assistant)}"
}

fn clip_list(clips: List<Clip>) -> Text { json.object().put("clips", clips).finish() }
fn file_list(files: List<Media>) -> Text { json.object().put("files", files).finish() }

fn submit(client: TestClient, project: Str, clips: List<Clip>, files: List<Media>) {
  expect client.put("{project}/clips", clip_list(clips)).status() == 204
  expect client.put("{project}/files", file_list(files)).status() == 204
}

// Runs a scene with an editor, and the path of her project, which has these lists.
fn with_lists(clips: List<Clip>, files: List<Media>, scenario: fn(TestClient, Str)) {
  with_server(() => {
    ann = sign_up("ann")
    project = new_project(ann)
    submit(ann, project, clips, files)
    scenario(ann, project)
  })
}

// Clips 1 to 4, which were moved from this folder and renamed.
fn moved_clips(folder: Str) -> List<Clip> {
  List.filled_by(4, at => clip("{at + 1}", file("/{folder}/C{at + 1}.mp4", at * 1000)))
}

// Their copies. The third's was cut short, and the fourth's is lost.
fn moved_files() -> List<Media> {
  [file("/new/C1.mov"), file("/new/C2.mov", 1000), file("/new/C3.mov", 2000, 50)]
}

// The clips' folder is named after the client, so that a reply shows whose list it has.
fn submit_moved_clips(client: TestClient, project: Str) {
  submit(client, project, moved_clips(client.name), moved_files())
}

fn with_moved_clips(scenario: fn(TestClient, Str)) {
  with_lists(moved_clips("ann"), moved_files(), scenario)
}

fn answer(
  client: TestClient,
  project: Str,
  clip_id: Str,
  path: Str,
  verdict: Str = "confirm",
  search: Str? = none,
) -> Reply {
  var body = json.object().put("clip", clip_id).put("file", path).put("verdict", verdict)
  if search is some(folder) { body = body.put("search", folder) }
  client.post("{project}/answers", body.finish())
}

test "a project needs a name" with scenarios {
  with_server(() => {
    ann = sign_up("ann")
    expect ann.post("/projects", `{"name":"Film"}`).text_at("name") == "Film"
    expect ann.post("/projects", `{"name":""}`).status() == 400
  })
}

test "an assistant sees a project until they leave or are dismissed, and can't manage it"
    with scenarios {
  with_server(() => {
    (ann, bo) = (sign_up("ann"), sign_up("bo"))
    project = new_project(ann)
    for remover in [ann, bo] {
      seat = hire(ann, project, bo)
      expect bo.get("/projects").text_at("projects.0.name") == "ann's film"
      expect ann.post("{project}/assistants", as_assistant(bo)).status() == 409
      expect bo.post("{project}/assistants", as_assistant(bo)).status() == 403
      expect bo.delete(project).status() == 403
      expect remover.delete(seat).status() == 204
      expect bo.get("/projects").int_at("projects.size") == 0
      expect bo.delete(project).status() == 404
    }

    expect ann.post("{project}/assistants", `{"member":"bo"}`).status() == 400
    expect ann.delete(project).status() == 204
    expect ann.get("/projects").int_at("projects.size") == 0
  })
}

test "an assistant's lists survive a crash" with scenarios {
  with_server(() => {
    (ann, bo) = (sign_up("ann"), sign_up("bo"))
    project = new_project(ann)
    _ = hire(ann, project, bo)
    expect ann.get("{project}/clips").int_at("clips.size") == 0
    submit_moved_clips(bo, project)

    kill()
    start([])
    expect ann.get("{project}/clips").text_at("clips.3.media.path") == "/bo/C4.mp4"
    expect ann.get("{project}/files").int_at("files.size") == 3
  })
}

test "a list that contradicts itself is refused, and the reply says where" with scenarios {
  with_server(() => {
    ann = sign_up("ann")
    project = new_project(ann)
    one = clip("1", file("a"))
    overused = Clip { ..one, media: file("a", 0, 50) }
    expect ann.put("{project}/clips", clip_list([one, one])).text_at("field") == "clips[1].id"
    expect ann.put("{project}/clips", clip_list([overused])).text_at("field") == "clips[0].uses"
    twice = file_list([file("a"), file("a")])
    expect ann.put("{project}/files", twice).text_at("field") == "files[1].path"
    empty = `{"files":[{"path":"a","start_frame":0,"length":0}]}`
    expect ann.put("{project}/files", empty).text_at("field") == "files[0].length"
  })
}

test "only the editor answers, or withdraws an answer" with scenarios {
  with_moved_clips((ann, project) => {
    bo = sign_up("bo")
    _ = hire(ann, project, bo)
    expect answer(bo, project, "1", "/new/C1.mov").status() == 403
    given = "{project}/answers/{answer(ann, project, "1", "/new/C1.mov").text_at("id")}"
    expect bo.delete(given).status() == 403
    expect ann.delete(given).status() == 204
    expect ann.delete(given).status() == 404
  })
}

test "an impossible or contradictory answer is refused" with scenarios {
  with_moved_clips((ann, project) => {
    expect answer(ann, project, "3", "/new/C3.mov").text_at("error") == "missing_frames"
    expect answer(ann, project, "4", "/new/C4.mov").text_at("error") == "unknown_file"
    expect answer(ann, project, "1", "/new/C1.mov", "reject").status() == 201
    expect answer(ann, project, "1", "/new/C1.mov").text_at("error") == "already_answered"
  })
}

test "when a file moves again its confirmation lapses, and a new one replaces it" with scenarios {
  with_moved_clips((ann, project) => {
    expect answer(ann, project, "1", "/new/C1.mov").json_at("lapsed") == "false"
    expect ann.put("{project}/files", file_list([file("/newer/C1.mov")])).status() == 204
    expect ann.get("{project}/answers").json_at("answers.0.lapsed") == "true"
    expect answer(ann, project, "1", "/newer/C1.mov").status() == 201
    expect ann.get("{project}/answers").int_at("answers.size") == 1
  })
}

test "when one file is confirmed for two clips at once, only one gets it" with scenarios {
  with_moved_clips((ann, project) => {
    twins = clip_list([clip("0", file("/A/C1.mp4")), clip("1", file("/B/C1.mp4"))])
    expect ann.put("{project}/clips", twins).status() == 204
    statuses = simulate(
      only: [],
      () => tasks.map_index(2, at => answer(ann, project, "{at}", "/new/C1.mov").status()),
    )
    expect statuses.sorted() == [201, 409]
  })
}

test "a confirmation fills the table and shortens the missing scenes, until it's withdrawn"
    with scenarios {
  with_moved_clips((ann, project) => {
    (table_before, scenes_before) =
      (ann.get("{project}/links"), ann.get("{project}/missing-scenes"))
    expect table_before.int_at("unlinked") == 4 and scenes_before.int_at("scenes.size") == 4

    id = answer(ann, project, "1", "/new/C1.mov").text_at("id")
    links = ann.get("{project}/links")
    expect List.filled_by(4, at => links.text_at("clips.{at}.status"))
      == ["confirmed", "inferred", "unlinked", "unlinked"]
    expect links.text_at("clips.1.new_path") == "/new/C2.mov"
    expect links.text_at("clips.1.confirmation") == id
    scenes = ann.get("{project}/missing-scenes")
    expect scenes.int_at("scenes.size") == 2
    expect scenes.json_at("scenes.0")
      == `{"scene":"3","gaps":[{"clip":"3","start_frame":2010,"length":80}]}`

    expect ann.delete("{project}/answers/{id}").status() == 204
    expect ann.get("{project}/links").body == table_before.body
    expect ann.get("{project}/missing-scenes").body == scenes_before.body
  })
}

test "the table downloads as CSV, with how far a trimmed copy has shifted" with scenarios {
  with_moved_clips((ann, project) => {
    expect ann.put("{project}/files", file_list([file("/a,b/C1.mp4", 5, 90)])).status() == 204
    id = answer(ann, project, "1", "/a,b/C1.mp4").text_at("id")
    rows = csv.rows(ann.get("{project}/links.csv").body, ',')
    pattern = `/ann/{subfolders}{name}{extension} -> /a,b/{subfolders}{name}{extension}`
    expect rows[0].join(" ") == "clip old_path status new_path frame_offset confirmation pattern"
    expect rows[1] == ["1", "/ann/C1.mp4", "confirmed", "/a,b/C1.mp4", "-5", id, pattern]
    expect rows[2] == ["2", "/ann/C2.mp4", "unlinked", "", "", "", ""]
  })
}

test "a file that's found later is linked by what was learned, and can be rejected" with scenarios {
  with_moved_clips((ann, project) => {
    expect answer(ann, project, "1", "/new/C1.mov").status() == 201
    expect ann.put("{project}/files", file_list([file("/new/C4.mov", 3000), file("/new/C1.mov")]))
        .status()
      == 204
    expect ann.get("{project}/links").text_at("clips.3.status") == "inferred"
    expect answer(ann, project, "4", "/new/C4.mov", "reject").status() == 201
    expect ann.get("{project}/links").text_at("clips.3.status") == "unlinked"
  })
}

test "of two good copies, a clip gets the one that the oldest confirmation leads to"
    with scenarios {
  with_moved_clips((ann, project) => {
    drives = ["one", "two"]
    files =
      drives.flat_map(drive => List.filled_by(3, at => file("/{drive}/C{at + 1}.mov", at * 1000)))
    expect ann.put("{project}/files", file_list(files)).status() == 204
    oldest = answer(ann, project, "2", "/two/C2.mov").text_at("id")
    expect answer(ann, project, "1", "/one/C1.mov").status() == 201

    kill()
    start([])
    expect ann.get("{project}/answers").text_at("answers.0.id") == oldest
    expect ann.get("{project}/links").text_at("clips.2.new_path") == "/two/C3.mov"

    // Given again, it's the newest.
    expect ann.delete("{project}/answers/{oldest}").status() == 204
    expect answer(ann, project, "2", "/two/C2.mov").status() == 201
    expect ann.get("{project}/links").text_at("clips.2.new_path") == "/one/C3.mov"
  })
}

test "the editor is asked until nothing is left in doubt" with scenarios {
  with_moved_clips((ann, project) => {
    asked = ann.get("{project}/question")
    expect asked.text_at("question.clip.id") == "1" and asked.int_at("question.settles") == 1
    expect ann.get("{project}/question?skip=1").text_at("question.clip.id") == "2"
    expect answer(ann, project, "1", asked.text_at("question.file.path")).status() == 201
    expect ann.get("{project}/question").body == `{"linked":2,"unlinked":2,"question":null}`
  })
}

fn used_once(id: Str, media: Media) -> Clip {
  Clip { id, media, uses: [Use { scene: id, start_frame: media.start_frame + 100, length: 50 }] }
}

// Clips a to d, in these folders.
fn four_clips(folders: [Str]) -> List<Clip> {
  List.filled_by(4, at => {
    media = file("/raid/{folders[at]}/C000{at + 1}.MP4", 1000 + at * 4000, 500)
    used_once(["a", "b", "c", "d"][at], media)
  })
}

// Runs a scene with these files, and an edit that takes clips a and c from day 1's card, and b and
// d from day 2's.
fn with_two_days(files: List<Media>, scenario: fn(TestClient, Str)) {
  with_lists(four_clips(["Day1/CamA", "Day2/CamA", "Day1/CamA", "Day2/CamA"]), files, scenario)
}

// The first day also has takes with the names of b and d, from the same times of day.
fn trimmed_days(first: Str, second: Str) -> List<Media> {
  [
    file("/new/{first}/CamA/C0001.MP4", 1050, 200),
    file("/new/{first}/CamA/C0002.MP4", 5040, 300),
    file("/new/{first}/CamA/C0003.MP4", 9050, 200),
    file("/new/{first}/CamA/C0004.MP4", 13040, 300),
    file("/new/{second}/CamA/C0002.MP4", 5050, 200),
    file("/new/{second}/CamA/C0004.MP4", 13050, 200),
  ]
}

// Each row's status, and its file if it has one.
fn table_of(client: TestClient, project: Str) -> List<Text> {
  links = client.get("{project}/links")
  List.filled_by(links.int_at("clips.size"), at => {
    status = links.text_at("clips.{at}.status")
    if status == "unlinked" { status } else { "{status} {links.text_at("clips.{at}.new_path")}" }
  })
}

fn asked_about(reply: Reply) -> Text {
  "{reply.text_at("question.clip.id")} {reply.text_at("question.file.path")}"
}

fn missing_scenes(client: TestClient, project: Str) -> List<Text> {
  scenes = client.get("{project}/missing-scenes")
  List.filled_by(scenes.int_at("scenes.size"), at => scenes.text_at("scenes.{at}.scene"))
}

test "trimmed copies in renamed day folders wait for a yes to a clip from their own card"
    with scenarios {
  with_two_days(trimmed_days("Mon", "Tue"), (ann, project) => {
    expect answer(ann, project, "a", "/new/Mon/CamA/C0001.MP4").status() == 201
    (a, c) = ("confirmed /new/Mon/CamA/C0001.MP4", "inferred /new/Mon/CamA/C0003.MP4")
    expect table_of(ann, project) == [a, "unlinked", c, "unlinked"]
    expect missing_scenes(ann, project) == ["b", "d"]

    id = answer(ann, project, "b", "/new/Tue/CamA/C0002.MP4").text_at("id")
    expect table_of(ann, project)
      == [a, "confirmed /new/Tue/CamA/C0002.MP4", c, "inferred /new/Tue/CamA/C0004.MP4"]

    expect ann.delete("{project}/answers/{id}").status() == 204
    expect table_of(ann, project) == [a, "unlinked", c, "unlinked"]
  })
}

test "one yes links every card's trimmed copies if they name their cards" with scenarios {
  with_two_days(trimmed_days("Day1", "Day2"), (ann, project) => {
    expect answer(ann, project, "a", "/new/Day1/CamA/C0001.MP4").status() == 201
    expect table_of(ann, project) == [
      "confirmed /new/Day1/CamA/C0001.MP4",
      "inferred /new/Day2/CamA/C0002.MP4",
      "inferred /new/Day1/CamA/C0003.MP4",
      "inferred /new/Day2/CamA/C0004.MP4",
    ]
  })
}

test "one yes links every card's exact copies, though they don't name their cards" with scenarios {
  files = List.filled_by(4, at => file("/new/CamA/C000{at + 1}.MP4", 1000 + at * 4000, 500))
  with_two_days(files, (ann, project) => {
    expect answer(ann, project, "a", files[0].path).status() == 201
    expect table_of(ann, project)[1..] == files[1..].map(found => "inferred {found.path}")
  })
}

test "a yes to a longer copy links a longer file, and a yes to a trimmed one doesn't"
    with scenarios {
  (start_frame, length, c) = each((1050, 200, "unlinked"), (990, 520, "inferred /new/C0003.MP4"))
  files: List<Media> = [
    file("/new/C0001.MP4", start_frame, length),
    file("/new/C0003.MP4", 8990, 520),
  ]
  with_two_days(files, (ann, project) => {
    expect answer(ann, project, "a", "/new/C0001.MP4").status() == 201
    expect table_of(ann, project) == ["confirmed /new/C0001.MP4", "unlinked", c, "unlinked"]
  })
}

test "another day's take isn't asked about until the clip's exact copy is rejected" with scenarios {
  files: List<Media> = [
    file("/new/Mon/CamA/C0001.MP4", 1000, 500),
    file("/new/Mon/CamA/C0002.MP4", 5040, 300),
    file("/new/Mon/CamA/C0003.MP4", 9000, 500),
    file("/new/Mon/CamA/C0004.MP4", 13040, 300),
    file("/new/Tue/CamA/C0002.MP4", 5000, 500),
    file("/new/Tue/CamA/C0004.MP4", 13000, 500),
  ]
  with_two_days(files, (ann, project) => {
    first = ann.get("{project}/question")
    expect asked_about(first) == "a /new/Mon/CamA/C0001.MP4"
    expect first.int_at("question.settles") == 1

    only_b = "{project}/question?skip=a&skip=c&skip=d"
    expect asked_about(ann.get(only_b)) == "b /new/Tue/CamA/C0002.MP4"
    expect answer(ann, project, "b", "/new/Tue/CamA/C0002.MP4", "reject").status() == 201
    expect asked_about(ann.get(only_b)) == "b /new/Mon/CamA/C0002.MP4"
  })
}

const copy_of_a = "/new/Cut/Sc7/C0001.MP4"

// The exact copies of clips a to d, which were sorted by hand.
fn sorted_files() -> List<Media> {
  [
    file(copy_of_a, 1000, 500),
    file("/new/Cut/Sc9/T5_C0002.MP4", 5000, 500),
    file("/new/Cut/Night/Boat/c0003 good.mp4", 9000, 500),
    file("/new/Cutaways/C0004.MP4", 13000, 500),
  ]
}

// The table once /new/Cut has been searched for those.
const found_in_cut: List<Text> = [
  "confirmed /new/Cut/Sc7/C0001.MP4",
  "inferred /new/Cut/Sc9/T5_C0002.MP4",
  "inferred /new/Cut/Night/Boat/c0003 good.mp4",
  "unlinked",
]

fn with_two_cards(files: List<Media>, scenario: fn(TestClient, Str)) {
  with_lists(four_clips(["A001", "A001", "B001", "B001"]), files, scenario)
}

test "a search links the clips that were sorted into its folder, until it's withdrawn"
    with scenarios {
  with_two_cards(sorted_files(), (ann, project) => {
    given = answer(ann, project, "a", copy_of_a, search: "/new/Cut")
    id = given.text_at("id")
    expect given.text_at("search") == "/new/Cut"
    for _ in 0..2 {
      expect table_of(ann, project) == found_in_cut
      expect missing_scenes(ann, project) == ["d"]
      expect ann.get("{project}/answers").text_at("answers.0.search") == "/new/Cut"
      (links, rows) =
        (ann.get("{project}/links"), csv.rows(ann.get("{project}/links.csv").body, ','))
      expect links.text_at("clips.0.pattern").contains(" -> ")
      for at in [1, 2] {
        expect links.text_at("clips.{at}.confirmation") == id
        expect links.text_at("clips.{at}.pattern") == "search /new/Cut"
        expect rows[at + 1][2] == "inferred" and rows[at + 1][5..] == [id, "search /new/Cut"]
      }

      kill()
      start([])
    }

    expect answer(ann, project, "a", copy_of_a, search: "/new").status() == 409
    expect ann.delete("{project}/answers/{id}").status() == 204
    expect ann.get("{project}/links").int_at("linked") == 0

    expect not answer(ann, project, "a", copy_of_a).body.contains("search")
    expect missing_scenes(ann, project) == ["b", "c", "d"]
  })
}

test "a question offers the folder that would settle the most, if a search would help"
    with scenarios {
  (listed, offer) = each(
    (4, `{"folder":"/new/","settles":3}`),
    (3, `{"folder":"/new/Cut/","settles":2}`),
    (1, "null"),
  )
  with_two_cards(copy sorted_files()[..listed], (ann, project) => {
    asked = ann.get("{project}/question?skip=b&skip=c&skip=d")
    expect asked.text_at("question.clip.id") == "a" and asked.int_at("question.settles") == 0
    expect asked.json_at("question.file") == json.encode(sorted_files()[0])
    expect asked.json_at("question.search") == offer
  })
}

test "a search needs a yes to a file that's under its folder, and that bears the clip's name"
    with scenarios {
  with_two_cards(sorted_files() + [file("/new/Cut/dawn.MP4", 1000, 500)], (ann, project) => {
    unnamed = answer(ann, project, "a", "/new/Cut/dawn.MP4", search: "/new/Cut")
    expect unnamed.status() == 422 and unnamed.text_at("error") == "name_not_borne"
    for folder in ["/new/Cu", "/new/Cutaways", "Cut", "/new/Cut/Sc7/C0001.MP4"] {
      outside = answer(ann, project, "a", copy_of_a, search: folder)
      expect outside.status() == 422 and outside.text_at("error") == "outside_folder"
    }

    for blank in ["", " \t", "\u{a0}"] {
      expect answer(ann, project, "a", copy_of_a, search: blank).status() == 400
    }

    expect answer(ann, project, "a", copy_of_a, "reject", search: "/new/Cut").status() == 400
    expect ann.get("{project}/answers").int_at("answers.size") == 0

    expect answer(ann, project, "a", copy_of_a, search: `\NEW\cut\`).status() == 201
    expect table_of(ann, project) == found_in_cut
    expect ann.get("{project}/links").text_at("clips.1.pattern") == `search \NEW\cut\`
  })
}

test "a search doesn't choose between two candidates, but a rejection does" with scenarios {
  others: List<Media> = [
    file("/new/Cut/Sc8/C0002.MP4", 5000, 500),
    file("/new/Cut/Sc8/C0003.MP4", 9050, 200),
    file("/new/Cut/Sc8/C0003.mov", 9000, 500),
    file("/new/Cut/Sc8/C00031.MP4", 9000, 500),
  ]
  with_two_cards(sorted_files() + others, (ann, project) => {
    without_b = [found_in_cut[0], "unlinked", found_in_cut[2], "unlinked"]
    expect answer(ann, project, "a", copy_of_a, search: "/new/Cut").status() == 201
    expect table_of(ann, project) == without_b
    expect ann.get("{project}/question?skip=d").text_at("question.clip.id") == "b"

    id = answer(ann, project, "b", "/new/Cut/Sc8/C0002.MP4", "reject").text_at("id")
    expect table_of(ann, project) == found_in_cut
    expect ann.delete("{project}/answers/{id}").status() == 204
    expect table_of(ann, project) == without_b
  })
}

test "the oldest confirmation wins, whether by its pattern or by its search" with scenarios {
  others: List<Media> = [
    file("/new/Cut/Sc7/C0002.MP4", 5000, 500),
    file("/spare/C0003.MP4", 9000, 500),
    file("/spare/C0004.MP4", 13000, 500),
  ]
  with_two_cards(sorted_files() + others, (ann, project) => {
    (a, c) = (found_in_cut[0], found_in_cut[2])
    (b, d) = ("inferred /new/Cut/Sc7/C0002.MP4", "confirmed /spare/C0004.MP4")
    id = answer(ann, project, "a", copy_of_a, search: "/new/Cut").text_at("id")
    expect table_of(ann, project) == [a, b, c, "unlinked"]
    expect ann.get("{project}/links").text_at("clips.1.pattern").contains(" -> ")

    expect answer(ann, project, "d", "/spare/C0004.MP4").status() == 201
    expect table_of(ann, project) == [a, b, c, d]
    expect ann.delete("{project}/answers/{id}").status() == 204
    expect table_of(ann, project) == ["unlinked", "unlinked", "inferred /spare/C0003.MP4", d]
  })
}

test "a search finds a trimmed copy only after a trimmed yes, and if it names its card"
    with scenarios {
  (start_frame, length, c) =
    each((1050, 200, "inferred /new/Cut/Sc8/B001/C0003.MP4"), (1000, 500, "unlinked"))
  files: List<Media> = [
    file(copy_of_a, start_frame, length),
    file("/new/Cut/Sc9/C0002.MP4", 5050, 200),
    file("/new/Cut/Sc8/B001/C0003.MP4", 9050, 200),
    file("/new/Cut/Sc6/B001/C0004.MP4", 12990, 520),
  ]
  with_two_cards(files, (ann, project) => {
    expect answer(ann, project, "a", copy_of_a, search: "/new/Cut").status() == 201
    expect table_of(ann, project) == [found_in_cut[0], "unlinked", c, "unlinked"]
  })
}

test "a search tells namesakes apart by their frames, or else links neither" with scenarios {
  clips: List<Clip> = [
    used_once("p", file("/raid/A001/C0001.MP4", 0, 500)),
    used_once("q", file("/raid/B001/C0001.MP4", 0, 500)),
    used_once("r", file("/raid/A001/C0002.MP4", 0, 600)),
    used_once("s", file("/raid/B001/C0002.MP4", 0, 700)),
  ]
  files: List<Media> = [
    file("/new/Sc7/C0002.MP4", 0, 600),
    file("/new/Sc8/C0002.MP4", 0, 700),
    file("/new/Sc9/C0001.MP4", 0, 500),
  ]
  with_lists(clips, files, (ann, project) => {
    expect answer(ann, project, "r", "/new/Sc7/C0002.MP4", search: "/new").status() == 201
    expect table_of(ann, project)
      == ["unlinked", "unlinked", "confirmed /new/Sc7/C0002.MP4", "inferred /new/Sc8/C0002.MP4"]
  })
}

test "a search works from the current lists, and lapses with its confirmation" with scenarios {
  with_two_cards(sorted_files(), (ann, project) => {
    expect answer(ann, project, "a", copy_of_a, search: "/new/Cut").status() == 201
    var moved = sorted_files()
    moved[3].path = "/new/Cut/Late/C0004.MP4"
    all_four = found_in_cut[..3] + ["inferred /new/Cut/Late/C0004.MP4"]
    expect ann.put("{project}/files", file_list(moved)).status() == 204
    expect table_of(ann, project) == all_four

    expect ann.put("{project}/files", file_list(copy moved[1..])).status() == 204
    expect ann.get("{project}/answers").json_at("answers.0.lapsed") == "true"
    expect ann.get("{project}/links").int_at("linked") == 0

    expect ann.put("{project}/files", file_list(moved)).status() == 204
    expect table_of(ann, project) == all_four
  })
}

// The own files of the first clips, and then a backup of all four.
fn own_files_and_backups(own_count: Size = 2) -> List<Media> {
  own = four_clips(["A001", "A001", "B001", "B001"]).map(listed => listed.media)
  own[..own_count] + own.map(backup_of)
}

// The table for those, before any answer.
const half_in_place: List<Text> = [
  "in_place /raid/A001/C0001.MP4",
  "in_place /raid/A001/C0002.MP4",
  "unlinked",
  "unlinked",
]

test "clips that haven't moved are in place with no answer, and make no scene missing"
    with scenarios {
  with_two_cards(own_files_and_backups(), (ann, project) => {
    for _ in 0..2 {
      expect table_of(ann, project) == half_in_place
      (links, rows) =
        (ann.get("{project}/links"), csv.rows(ann.get("{project}/links.csv").body, ','))
      for at, id in ["a", "b"] {
        path = "/raid/A001/C000{at + 1}.MP4"
        row = json.object().put("clip", id).put("old_path", path).put("status", "in_place")
        expect links.json_at("clips.{at}")
          == row.put("new_path", path).put("frame_offset", 0).finish()
        expect rows[at + 1] == [id, path, "in_place", path, "0", "", ""]
      }

      for counts in [links, ann.get("{project}/question")] {
        expect counts.int_at("linked") == 2 and counts.int_at("unlinked") == 2
      }

      expect missing_scenes(ann, project) == ["c", "d"]
      kill()
      start([])
    }
  })
}

test "a yes to a lost clip's backup settles only the lost clips, with a search or without"
    with scenarios {
  with_two_cards(own_files_and_backups(), (ann, project) => {
    asked = ann.get("{project}/question?skip=d")
    expect asked_about(asked) == "c /spare/B001/C0003.MP4"
    expect asked.int_at("question.settles") == 1 and asked.json_at("question.search") == "null"

    given = if each(false, true) {
      answer(ann, project, "c", "/spare/B001/C0003.MP4", search: "/spare")
    } else {
      answer(ann, project, "c", "/spare/B001/C0003.MP4")
    }

    expect table_of(ann, project)
      == half_in_place[..2] + ["confirmed /spare/B001/C0003.MP4", "inferred /spare/B001/C0004.MP4"]
    expect ann.delete("{project}/answers/{given.text_at("id")}").status() == 204
    expect table_of(ann, project) == half_in_place
  })
}

test "a clip that's in place can be confirmed, as another file or as its own" with scenarios {
  with_two_cards(own_files_and_backups(), (ann, project) => {
    id = answer(ann, project, "a", "/spare/A001/C0001.MP4").text_at("id")
    expect table_of(ann, project) == [
      "confirmed /spare/A001/C0001.MP4",
      half_in_place[1],
      "inferred /spare/B001/C0003.MP4",
      "inferred /spare/B001/C0004.MP4",
    ]

    expect ann.delete("{project}/answers/{id}").status() == 204
    expect table_of(ann, project) == half_in_place
    expect answer(ann, project, "a", "/raid/A001/C0001.MP4").status() == 201
    expect table_of(ann, project) == ["confirmed /raid/A001/C0001.MP4"] + half_in_place[1..]
  })
}

test "which clips are in place follows the current lists" with scenarios {
  with_two_cards(own_files_and_backups(), (ann, project) => {
    (a, c) = (half_in_place[0], "confirmed /spare/B001/C0003.MP4")
    expect answer(ann, project, "c", "/spare/B001/C0003.MP4").status() == 201
    expect ann.put("{project}/files", file_list(own_files_and_backups(1))).status() == 204
    expect table_of(ann, project)
      == [a, "inferred /spare/A001/C0002.MP4", c, "inferred /spare/B001/C0004.MP4"]

    expect ann.put("{project}/files", file_list(own_files_and_backups(4))).status() == 204
    expect table_of(ann, project) == [a, half_in_place[1], c, "in_place /raid/B001/C0004.MP4"]
  })
}

test "another spelling of a clip's path is asked about" with scenarios {
  with_two_cards([file("/RAID/A001/C0001.MP4", 1000, 500)], (ann, project) => {
    expect ann.get("{project}/links").int_at("linked") == 0
    expect asked_about(ann.get("{project}/question")) == "a /RAID/A001/C0001.MP4"
  })
}

test "only a confirmation takes its file from a clip that's in place" with scenarios {
  (renamed, own) =
    (file("/raid/A001/new_C0001.MP4", 1000, 500), file("/raid/A001/new_C0002.MP4", 5000, 500))
  clips = four_clips(["A001"; 4])[..2] + [used_once("e", own)]
  with_lists(clips, [own, renamed], (ann, project) => {
    a = "confirmed {renamed.path}"
    expect answer(ann, project, "a", renamed.path).status() == 201
    expect table_of(ann, project) == [a, "unlinked", "in_place {own.path}"]
    expect ann.get("{project}/question").json_at("question") == "null"

    expect answer(ann, project, "b", own.path).status() == 201
    expect table_of(ann, project) == [a, "confirmed {own.path}", "unlinked"]
  })
}

test "a clip whose own file is rejected, or lacks a used frame, is relinked like a lost one"
    with scenarios {
  var files = own_files_and_backups()
  files[0] = file(files[0].path, 1050, 200)
  files[1].length = 149
  with_two_cards(files, (ann, project) => {
    expect missing_scenes(ann, project) == ["b", "c", "d"]
    expect ann.get("{project}/links").int_at("clips.0.frame_offset") == -50

    id = answer(ann, project, "a", files[0].path, "reject").text_at("id")
    expect ann.get("{project}/links").int_at("linked") == 0
    expect answer(ann, project, "c", "/spare/B001/C0003.MP4").status() == 201
    b = "inferred /spare/A001/C0002.MP4"
    expect table_of(ann, project)[..2] == ["inferred /spare/A001/C0001.MP4", b]

    expect ann.delete("{project}/answers/{id}").status() == 204
    expect table_of(ann, project)[..2] == [half_in_place[0], b]
  })
}

fn backup_of(media: Media) -> Media {
  Media { ..media, path: media.path.replace("/raid", "/spare") }
}

test "when two cards' folders are swapped, neither clip is in place on the other's frames"
    with scenarios {
  (a, b) = (file("/raid/A001/C0001.MP4", 0, 500), file("/raid/B001/C0001.MP4", 0, 900))
  swapped: List<Media> = [file(a.path, 0, 900), file(b.path, 0, 500)]
  with_lists([used_once("a", a), used_once("b", b)], swapped, (ann, project) => {
    expect table_of(ann, project) == ["unlinked", "unlinked"]
    expect missing_scenes(ann, project) == ["a", "b"]
    expect asked_about(ann.get("{project}/question?skip=b")) == "a {b.path}"
  })
}

test "namesakes with the same frames are in place, unless their files state each other's cards"
    with scenarios {
  (a, b) = (file("/raid/A001/C0001.MP4", 0, 500), file("/raid/B001/C0001.MP4", 0, 500))
  with_lists([used_once("a", a), used_once("b", b)], [a, b], (ann, project) => {
    expect table_of(ann, project) == ["in_place {a.path}", "in_place {b.path}"]
    swapped = file_list([on_card("B001", a), on_card("A001", b)])
    expect ann.put("{project}/files", swapped).status() == 204
    expect table_of(ann, project) == ["unlinked", "unlinked"]
  })
}

test "a longer take at a clip's path isn't in place, though the editor may confirm it"
    with scenarios {
  a = file("/raid/A001/C0001.MP4", 0, 500)
  with_lists([used_once("a", a)], [backup_of(a), file(a.path, 0, 1300)], (ann, project) => {
    expect table_of(ann, project) == ["unlinked"]
    expect asked_about(ann.get("{project}/question")) == "a /spare/A001/C0001.MP4"
    expect answer(ann, project, "a", a.path).status() == 201
    expect table_of(ann, project) == ["confirmed {a.path}"]
  })
}

test "a shorter file is in place, and so is a longer one if it and its clip state the same card"
    with scenarios {
  a = file("/raid/A001/C0001.MP4", 0, 500)
  (listed, found) =
    each((a, file(a.path, 0, 499)), (on_card("A001", a), on_card("A001", file(a.path, 0, 1300))))
  with_lists([used_once("a", listed)], [backup_of(a), found], (ann, project) => {
    expect table_of(ann, project) == ["in_place {a.path}"]
  })
}

test "a search for a sound doesn't give a lost picture its sound's backup" with scenarios {
  (s1, s2) = (file("/raid/A001/C0001.WAV", 1000, 500), file("/raid/A001/C0002.WAV", 5000, 500))
  p2 = file("/raid/A001/C0002.MP4", 5000, 500)
  clips: List<Clip> = [used_once("s1", s1), used_once("p2", p2), used_once("s2", s2)]
  with_lists(clips, [s2, backup_of(s1), backup_of(s2)], (ann, project) => {
    expect ann.get("{project}/question?skip=p2").json_at("question.search") == "null"
    expect answer(ann, project, "s1", "/spare/A001/C0001.WAV", search: "/spare").status() == 201
    expect table_of(ann, project)[1..] == ["unlinked", "in_place {s2.path}"]
    expect missing_scenes(ann, project) == ["p2"]
  })
}

test "a search doesn't give Interview the backup of Interview 2" with scenarios {
  j = file("/raid/A001/Interview 2.mov", 0, 500)
  clips: List<Clip> = [
    used_once("h", file("/raid/A001/Harbor.mov", 0, 700)),
    used_once("i", file("/raid/A001/Interview.mov", 0, 900)),
    used_once("j", j),
  ]
  files: List<Media> = [j, backup_of(j), file("/spare/A001/Harbor.mov", 0, 600)]
  with_lists(clips, files, (ann, project) => {
    expect answer(ann, project, "h", "/spare/A001/Harbor.mov", search: "/spare").status() == 201
    expect table_of(ann, project)[1..] == ["unlinked", "in_place {j.path}"]
    expect missing_scenes(ann, project) == ["i"]

    own = file("/spare/A001/Sc3/Interview.mov", 0, 800)
    expect ann.put("{project}/files", file_list(files + [own])).status() == 204
    expect table_of(ann, project)[1] == "inferred {own.path}"
  })
}

test "a search doesn't unlink a picture by giving its file to its sound too" with scenarios {
  moves = [
    ("p", "A001", "A001", "C0001.MP4", 1000),
    ("s", "A001", "A001", "C0001.WAV", 1000),
    ("q", "A001", "A001", "C0002.MP4", 5000),
    ("x", "B001", "Sc7", "C0003.MP4", 9000),
    ("y", "B001", "Sc9", "C0004.MP4", 13000),
  ]
  clips =
    moves.map(((id, was, _, name, first)) => used_once(id, file("/raid/{was}/{name}", first, 500)))
  files = moves.map(((_, _, now, name, first)) => file("/new/{now}/{name}", first, 500))
  with_lists(clips, files, (ann, project) => {
    expect answer(ann, project, "q", files[2].path).status() == 201
    expect answer(ann, project, "x", files[3].path, search: "/new").status() == 201
    for at, status in ["inferred", "inferred", "confirmed", "confirmed", "inferred"] {
      expect table_of(ann, project)[at] == "{status} {files[at].path}"
    }
  })
}

// Two cards' folders are called what the camera begins every name with.
fn dji_clips() -> List<Clip> {
  [
    used_once("a", file("/raid/DJI/DJI_0002.MP4", 0, 700)),
    used_once("b", file("/raid/DJI/DJI_0001.MP4", 0, 900)),
    used_once("c", file("/raid/DJI 2/DJI_0001.MP4", 0, 500)),
  ]
}

test "a trimmed file that could be from DJI or DJI 2 is asked about" with scenarios {
  files: List<Media> = [file("/new/DJI_0002.MP4", 50, 200), file("/new/DJI_0001.MP4", 50, 200)]
  with_lists(dji_clips(), files, (ann, project) => {
    expect answer(ann, project, "a", files[0].path).status() == 201
    expect table_of(ann, project)[1..] == ["unlinked", "unlinked"]
    expect ann.get("{project}/question").text_at("question.file.path") == files[1].path
  })
}

test "a plain move of DJI and DJI 2 takes one answer" with scenarios {
  files = dji_clips().map(listed => backup_of(listed.media))
  with_lists(dji_clips(), files, (ann, project) => {
    expect ann.get("{project}/question").int_at("question.settles") == 2
    expect answer(ann, project, "a", files[0].path).status() == 201
    expect table_of(ann, project)[1..] == files[1..].map(found => "inferred {found.path}")
  })
}

test "a camera's own folder isn't taken for the card" with scenarios {
  inner = each("CONTENTS/CLIPS001", "CRM/REEL_001", "PRIVATE/PANA_GRP/001YAQAM", "X.RDC")
  clips: List<Clip> = [
    used_once("a", file("/raid/A001/{inner}/C0001.MXF", 0, 500)),
    used_once("b", file("/raid/A001/{inner}/C0002.MXF", 0, 900)),
  ]
  first = file("/new/A001/{inner}/C0001.MXF", 50, 200)
  with_lists(clips, [first, file("/new/B001/{inner}/C0002.MXF", 40, 300)], (ann, project) => {
    expect answer(ann, project, "a", first.path, search: "/new").status() == 201
    expect table_of(ann, project)[1] == "unlinked"

    own = file("/new/A001/{inner}/C0002.MXF", 40, 300)
    expect ann.put("{project}/files", file_list([first, own])).status() == 204
    expect table_of(ann, project)[1] == "inferred {own.path}"
  })
}

// Runs a scene with three takes of scene 1, and trimmed files with these names.
fn with_three_takes(names: [Str], scenario: fn(TestClient, Str)) {
  clips = List.filled_by(3, at => {
    media = file("/raid/A001/Sc1_T{at + 1}.mov", 0, [500, 900, 700][at])
    used_once(["a", "b", "c"][at], on_card("A001", media))
  })

  with_lists(clips, names.map(name => on_card("A001", file("/new/{name}.mov", 50, 200))), scenario)
}

test "a yes to Sc1_T1 as 1-1 doesn't say which number is the take, but one to Sc1_T2 does"
    with scenarios {
  with_three_takes(["1-1", "1-2", "1-3", "2-2"], (ann, project) => {
    expect answer(ann, project, "a", "/new/1-1.mov").status() == 201
    expect table_of(ann, project)[1..] == ["unlinked", "unlinked"]
    expect answer(ann, project, "b", "/new/1-2.mov").status() == 201
    expect table_of(ann, project)[2] == "inferred /new/1-3.mov"
  })
}

test "kept words do say which number is the take" with scenarios {
  with_three_takes(["T1_Sc1", "T2_Sc1", "T3_Sc1"], (ann, project) => {
    expect answer(ann, project, "a", "/new/T1_Sc1.mov").status() == 201
    expect table_of(ann, project)[1..] == ["inferred /new/T2_Sc1.mov", "inferred /new/T3_Sc1.mov"]
  })
}

type Step =
  | confirm(ClipNumber, Drive)
  | reject(ClipNumber, Drive)
  | answer_question(Verdict)
  | withdraw(u8)
  | recut(ClipNumber, Cut)
  | recopy(ClipNumber, Drive, Condition)
  | recopy_all(Condition)
  | bring_all_home(Condition)
  | crash

// An editor's project on the server, and the model that it should agree with.
type Session { editor: TestClient, project: Text, model: Model = Model {} }

fn Session.submit_lists(self) { submit(@editor, @project, @model.clips(), @model.files()) }

fn Session.give(edit self, number: ClipNumber, drive: Drive, verdict: Verdict) -> Int {
  place = place_of(number, drive)
  reply = answer(@editor, @project, "{number}", place.path(), verdict.name)
  id: Text = if reply.status() == 201 { reply.text_at("id") } else { "" }
  expect reply.status() == @model.give(id, number, place, verdict)
  reply.status()
}

fn Session.play(edit self, step: Step) {
  match step {
    :confirm(number, drive) => _ = @give(number, drive, :confirm)
    :reject(number, drive) => _ = @give(number, drive, :reject)
    :answer_question(verdict) => {
      asked = @editor.get("{@project}/question")
      if asked.json_at("question") == "null" { return }
      number = asked.text_at("question.clip.id").to_int() else panic("ids are numbers")
      path = asked.text_at("question.file.path")
      drive = Drive.all.first_where(drive => place_of(number, drive).path() == path)
        else panic("{path} can't be clip {number}")
      expect @give(number, drive, verdict) == 201
    }
    :withdraw(choice) => if not @model.answers.is_empty() {
      given = @model.answers.remove(Int(choice) % @model.answers.size)
      expect @editor.delete("{@project}/answers/{given.id}").status() == 204
    }
    :recut(number, cut) => {
      @model.cuts[number] = cut
      @submit_lists()
    }
    :recopy(number, drive, condition) => {
      @model.conditions[place_of(number, drive)] = condition
      @submit_lists()
    }
    :recopy_all(condition) => {
      for drive in [Drive.one, Drive.two] {
        for number in @model.listed() { @model.conditions[place_of(number, drive)] = condition }
      }

      @submit_lists()
    }
    :bring_all_home(condition) => {
      for number in @model.listed() { @model.conditions[place_of(number, :home)] = condition }
      @submit_lists()
    }
    :crash => {
      kill()
      start([])
    }
  }
}

fn Session.compare(self) {
  listed = @editor.get("{@project}/answers")
  expect listed.int_at("answers.size") == @model.answers.size
  for at, given in @model.answers {
    expect listed.text_at("answers.{at}.id") == given.id
    expect listed.json_at("answers.{at}.lapsed") == "{not @model.is_in_force(given)}"
  }

  links = @editor.get("{@project}/links")
  var missing = List<Text>()
  for at, number in @model.listed() {
    status = links.text_at("clips.{at}.status")
    if @model.is_in_place(number) {
      expect status == "in_place"
      expect links.text_at("clips.{at}.new_path") == place_of(number, :home).path()
    } else if @model.source_of(number) is some(given) {
      expect status == if given.clip == number { "confirmed" } else { "inferred" }
      expect links.text_at("clips.{at}.new_path") == place_of(number, given.place.drive).path()
      expect links.text_at("clips.{at}.confirmation") == given.id
    } else {
      expect status == "unlinked"
      missing.push("{number}")
    }
  }

  expect links.int_at("unlinked") == missing.size
  expect missing_scenes(@editor, @project) == missing
}

test "through answers, withdrawals, new lists and crashes, the server agrees with a plain model" (
  steps: [Step; 24],
) with scenarios {
  set_time_limit(5m)
  with_server(() => {
    ann = sign_up("ann")
    var session = Session { editor: ann, project: new_project(ann) }
    session.submit_lists()
    for step in steps {
      session.play(step)
      session.compare()
    }
  })
}

fn confirm_once(editor: TestClient, project: Str, number: Int) -> Reply {
  keyed = editor.with_header("idempotency-key", "key-{number}")
  answer(keyed, project, "{number}", "/new/C{number}.mov")
}

test "whatever fails, an acknowledged answer is kept and a retry doesn't save it twice"
    with scenarios {
  with_moved_clips((ann, project) => {
    replies = simulate(() => tasks.map_index(2, at => confirm_once(ann, project, at + 1)))
    saved = ann.get("{project}/answers")
    for reply in replies {
      if reply.end is :status(201) { expect saved.contains(reply.text_at("id")) }
    }

    for number in [1, 2] { expect confirm_once(ann, project, number).status() == 201 }
    expect ann.get("{project}/answers").int_at("answers.size") == 2
  })
}

test "an old session needs the password to delete the account" with scenarios {
  with_server(() => {
    ann = sign_up("ann")
    wait(day)
    expect ann.delete("/me").status() == 403
    expect ann.call("DELETE", "/me", `{"password":"ann password"}`).status() == 204
  })
}

// The tests below find each route by themselves, starting from what this makes.
fn set_up_customer(name: Str) -> Customer {
  (editor, assistant, spare) = (sign_up(name), sign_up("{name}-assistant"), sign_up("{name}-spare"))
  project = new_project(editor)
  _ = hire(editor, project, assistant)
  seat = hire(editor, project, spare)
  submit_moved_clips(assistant, project)
  expect answer(editor, project, "1", "/new/C1.mov").status() == 201
  expect answer(editor, project, "2", "/new/C2.mov", search: "/new").status() == 201
  expect answer(editor, project, "3", "/new/C3.mov", "reject").status() == 201
  Customer {
    people: [editor, assistant],
    leavers: [(spare, editor.new_request("DELETE", seat, ""))],
  }
}

test "each route keeps customers apart" with scenarios {
  set_time_limit(5m)

  // An assistant may work for any editor to whom they give their id.
  access_test.run(with_server, set_up_customer, [
    :shared_input("POST /projects/:project/assistants", "member"),
  ])
}

test "no sequence of requests breaks a rule" (seed: request_search.Seed) with scenarios {
  request_search.run(with_server, seed, set_up_customer)
}

test "neither a stranger nor a former assistant can tell what an editor has done" with scenarios {
  set_time_limit(5m)
  two_worlds.run(with_server, worlds => {
    (ann, bo, cy) = (sign_up("ann"), sign_up("bo"), sign_up("cy"))
    (project, other) = (new_project(ann), new_project(cy))
    submit_moved_clips(cy, other)
    expect ann.delete(hire(ann, project, bo)).status() == 204
    submit_moved_clips(ann, project)
    given = "{project}/answers/{answer(ann, project, "2", "/new/C2.mov").text_at("id")}"
    _ = worlds.secretly(owner: ann, outsiders: [bo, cy, anonymous()], () => {
      submit_moved_clips(ann, new_project(ann))
      expect ann.delete(given).status() == 204
      expect ann.put("{project}/files", file_list([file("/secret/C1.mov")])).status() == 204
      answer(ann, project, "1", "/secret/C1.mov")
    })

    for outsider in [bo, cy, anonymous()] { _ = outsider.delete(given) }
  })
}
