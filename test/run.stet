// Relinks five shoots of the largest size that's allowed, through the built server. It plays an
// editor who knows where every clip went, and kills the server partway.
import exec
import json { Json }
import settings
import unix
import web

data Media is Json { path: Text, start_frame: Int, length: Int }
data Use { scene: Text, start_frame: Int, length: Int }
data Clip is Json { id: Text, media: Media, uses: List<Use> }
data Offer { folder: Text, settles: Int }
data Question { clip: Clip, file: Media, settles: Int, search: Offer? }
data Progress is Json { linked: Int, question: Question? }
data Answer is Json { clip: Text, file: Text, verdict: Text, search: Text? = none }
data Row { clip: Text, new_path: Text? }
data Table is Json { clips: List<Row> }
data Scene { scene: Text }
data Scenes is Json { scenes: List<Scene> }
data Made is Json { id: Text }
data Joined is Json { token: Text }

// `truth` has the file of each clip that can be relinked.
data Shoot { clips: List<Clip> = [], files: List<Media> = [], truth: Map<Text, Text> = Map() }

// Every card has the same fifty names and starts each clip at frame 0. The four units were copied
// in four ways, and the edit uses a quarter of the takes.
fn make_shoot() -> Shoot {
  var shoot = Shoot {}
  for at in 0..10_000 {
    (roll, number, length) = (at / 50, at % 50 + 1, 100 + at * 37 % 900)
    (unit, day) = (roll % 4, roll / 8 + 1)
    (card, name) = ("A{(roll + 1).zero_pad(3)}", "C{number.zero_pad(4)}")
    path: Text = match unit {
      0 => "E:\\Backup1\\Day{day.zero_pad(2)}\\{card}\\CLIP\\{name}.MP4"
      1 => "/shuttle/Day {day}/{card}_{name}.mov"
      2 => "/trimmed/{card}/{name}_trim.mov"
      else => "/vfx/{card}/shot_{number + 100}.mov"
    }

    is_cut_short = at % 97 == 0
    copied = if is_cut_short { 59 } else if unit == 2 { 70 } else { length }
    shoot.files.push(Media { path, start_frame: 0, length: copied })
    if at % 4 != 0 { continue }

    old_path = "/raid/Unit{unit}/Day{day.zero_pad(2)}/{card}/CLIP/{name}.MP4"
    media = Media { path: old_path, start_frame: 0, length }
    use = Use { scene: "{at}", start_frame: 20, length: 40 }
    shoot.clips.push(Clip { id: "{at}", media, uses: [use] })
    if not is_cut_short { shoot.truth["{at}"] = path }
  }

  shoot
}

// Four days' takes have the same names and times of day, and the edit uses one take of each name.
// Their copies were trimmed, and the days' folders renamed.
fn make_shoot_by_time_of_day() -> Shoot {
  var shoot = Shoot {}
  for at in 0..10_000 {
    (number, day) = (at / 4 + 1, at % 4)
    (name, start_frame) = ("C{number.zero_pad(4)}.MP4", number * 600)
    path = "/new/{["Mon", "Tue", "Wed", "Thu"][day]}/CamA/{name}"
    shoot.files.push(Media { path, start_frame: start_frame + 50 + day, length: 200 })
    if number % 4 != day { continue }

    media = Media { path: "/raid/Day{day + 1}/CamA/{name}", start_frame, length: 500 }
    use = Use { scene: "{at}", start_frame: start_frame + 100, length: 50 }
    shoot.clips.push(Clip { id: "{at}", media, uses: [use] })
    shoot.truth["{at}"] = path
  }

  shoot
}

// Every card has the same 200 names. The takes were sorted into scene folders on three drives, and
// gained a scene and a take in their names. Their proxies lie beside them, and all have backups.
fn make_sorted_shoot() -> Shoot {
  var shoot = Shoot {}
  for at in 0..2_500 {
    (name, start_frame, scene) = ("C{(at % 200 + 1).zero_pad(4)}", (at + 1) * 600, at * 7 % 331)
    sorted = "Sc{scene}/Sc{scene}_T{at / 331 + 1}_{name}"
    drive = "{["E", "F", "G"][scene % 3]}:/Film"
    for folder in ["Cut", "Spare/Cut"] {
      for extension in ["MP4", "mov"] {
        shoot.files.push(Media {
          path: "{drive}/{folder}/{sorted}.{extension}",
          start_frame,
          length: 500,
        })
      }
    }

    media = Media {
      path: "/raid/A{(at / 200 + 1).zero_pad(3)}/{name}.MP4",
      start_frame,
      length: 500,
    }

    use = Use { scene: "{at}", start_frame: start_frame + 100, length: 50 }
    shoot.clips.push(Clip { id: "{at}", media, uses: [use] })
    shoot.truth["{at}"] = "{drive}/Cut/{sorted}.MP4"
  }

  shoot
}

// One card in five went offline, and every take has three backups.
fn make_partly_lost_shoot() -> Shoot {
  var shoot = Shoot {}
  for at in 0..2_500 {
    take_path = "A{(at / 50 + 1).zero_pad(3)}/C{(at % 50 + 1).zero_pad(4)}.MP4"
    media = Media { path: "/raid/{take_path}", start_frame: 0, length: 100 + at * 37 % 900 }
    is_lost = at / 50 % 5 == 0
    if not is_lost { shoot.files.push(media) }
    for drive in ["spare", "shuttle", "vault"] {
      shoot.files.push(Media { ..media, path: "/{drive}/{take_path}" })
    }

    use = Use { scene: "{at}", start_frame: 20, length: 40 }
    shoot.truth["{at}"] = if is_lost { "/spare/{take_path}" } else { media.path }
    shoot.clips.push(Clip { id: "{at}", media, uses: [use] })
  }

  for at in shoot.files.size..10_000 {
    shoot.files.push(Media { path: "/raid/Sound/T{at}.wav", start_frame: at * 1000, length: 500 })
  }

  shoot
}

// The cards are called DJI, DJI 2 and so on, and all have the same fifty names, which begin with
// DJI.
fn make_drone_shoot() -> Shoot {
  var shoot = Shoot {}
  for at in 0..2_500 {
    card: Text = if at < 50 { "DJI" } else { "DJI {at / 50 + 1}" }
    take_path = "{card}/DJI_{(at % 50 + 1).zero_pad(4)}.MP4"
    media = Media { path: "/raid/{take_path}", start_frame: 0, length: 100 + at * 37 % 900 }
    for drive in ["new", "spare", "shuttle", "vault"] {
      shoot.files.push(Media { ..media, path: "/{drive}/{take_path}" })
    }

    use = Use { scene: "{at}", start_frame: 20, length: 40 }
    shoot.clips.push(Clip { id: "{at}", media, uses: [use] })
    shoot.truth["{at}"] = "/new/{take_path}"
  }

  shoot
}

// Starts the server, and waits until it says that it's ready.
fn start() -> exec.Child {
  program = settings.program("PROGRAM") else panic("PROGRAM isn't set")
  options = exec.Start { output: :pipe, error: :inherit, overrides: exec.any_environment() }
  :started(server) = exec.start(program, options) else panic("the server didn't start")
  if Exec.stream(server, :output)?.next() is none { panic("the server didn't start") }
  server
}

// A project on the server, and the shoot whose lists it has.
data Project { id: Text, shoot: Shoot }

fn submit(api: web.Client, name: Str, take shoot: Shoot) -> Project {
  id = api.post_json<Made>("/projects", json.object().put("name", name).finish()).id
  clips = json.object().put("clips", shoot.clips).finish()
  _ = api.request("/projects/{id}/clips", web.Request { method: "PUT", body: :json(clips) })
  files = json.object().put("files", shoot.files).finish()
  _ = api.request("/projects/{id}/files", web.Request { method: "PUT", body: :json(files) })
  Project { id, shoot }
}

fn progress(api: web.Client, project: Project) -> Progress {
  api.get_json<Progress>("/projects/{project.id}/question")
}

fn confirm(api: web.Client, project: Project, clip: Str, file: Str, search: Str? = none) {
  answer = Answer { clip, file, verdict: "confirm", search }
  _ = api.post_json<Made>("/projects/{project.id}/answers", json.encode(answer))
}

// Says yes to the next question, which has to be about a true match and settle what it promises.
fn confirm_next(api: web.Client, project: Project, takes_search: Bool = false) {
  before = progress(api, project)
  Question { clip, file, settles, search } = before.question else panic("the questions ran out")
  if project.shoot.truth.get(clip.id) != file.path {
    panic("{file.path} was suggested for {clip.media.path}, to settle {settles}")
  }

  offer: Offer? = if takes_search { search else panic("no search was offered") } else { none }
  confirm(api, project, clip.id, file.path, offer?.folder)
  if progress(api, project).linked != before.linked + 1 + (offer?.settles else settles) {
    panic("the answer didn't settle what was promised")
  }
}

fn check_results(api: web.Client, project: Project) {
  Project { id, shoot } = project
  rows = shoot.clips.map(clip => Row { clip: clip.id, new_path: shoot.truth.get(clip.id) })
  if api.get_json<Table>("/projects/{id}/links").clips != rows { panic("the table is wrong") }

  missing = rows.filter(row => row.new_path is none).map(row => Scene { scene: row.clip })
  listed = api.get_json<Scenes>("/projects/{id}/missing-scenes").scenes
  if listed != missing { panic("the missing scenes are wrong") }
}

fn answer_once_for_each_card(api: web.Client) {
  project = submit(api, "Sequel", make_shoot_by_time_of_day())
  for done, clip in project.shoot.clips[..4] {
    before = progress(api, project)
    if before.linked != done * 625 or before.question?.settles != 624 {
      panic("a yes doesn't settle just its own card")
    }

    confirm(api, project, clip.id, project.shoot.truth[clip.id])
  }

  check_results(api, project)
}

fn search_once_for_each_drive(api: web.Client) {
  project = submit(api, "Sorted", make_sorted_shoot())
  for _ in 0..3 { confirm_next(api, project, takes_search: true) }
  check_results(api, project)
}

fn answer_once_for_the_lost_cards(api: web.Client) {
  project = submit(api, "Partly lost", make_partly_lost_shoot())
  if progress(api, project).linked != 2_000 { panic("the clips that haven't moved aren't linked") }
  confirm_next(api, project)
  check_results(api, project)
}

fn answer_once_for_a_plain_move(api: web.Client) {
  project = submit(api, "Drones", make_drone_shoot())
  confirm_next(api, project)
  check_results(api, project)
}

fn main() {
  url = settings.url("URL") else panic("URL isn't set")
  var api = web.Client { site: web.site(url) }, server = start()
  token = api.post_json<Joined>("/join", `{"name":"ann","password":"a long password"}`).token
  api.auth = web.bearer_from_secret(copy token, url)

  project = submit(api, "Film", make_shoot())
  for _ in 0..4 { confirm_next(api, project) }

  _ = exec.stop(server, :kill, 0s)
  server = start()
  check_results(api, project)
  answer_once_for_each_card(api)
  search_once_for_each_drive(api)
  answer_once_for_the_lost_cards(api)
  answer_once_for_a_plain_move(api)

  // On Windows, :term is a kill.
  stopped = exec.stop(server, :term, 10s)
  if stopped is not :exited(0) and Process.system() is not :windows {
    panic("the server didn't stop cleanly")
  }
}
