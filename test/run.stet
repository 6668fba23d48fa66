// Relinks five shoots of the largest size that's allowed, through the built server. It plays an
// editor who knows where every clip went, and kills the server partway.
import exec
import json { Json }
import settings
import unix
import web

data Media is Json { path: Text, start_frame: Int, length: Int }
data Use { scene: Text, start_frame: Int, length: Int }
data Clip is Json { id: Text, media: Media, uses: List<Use> }
data Offer { folder: Text, settles: Int }
data Question { clip: Clip, file: Media, settles: Int, search: Offer? }
data Progress is Json { linked: Int, question: Question? }
data Answer is Json { clip: Text, file: Text, verdict: Text, search: Text? = none }
data Row { clip: Text, new_path: Text? }
data Table is Json { clips: List<Row> }
data Scene { scene: Text }
data Scenes is Json { scenes: List<Scene> }
data Made is Json { id: Text }
data Joined is Json { token: Text }

// `truth` has the file of each clip that can be relinked.
data Shoot { clips: List<Clip> = [], files: List<Media> = [], truth: Map<Text, Text> = Map() }

// Every card has the same fifty names and starts each clip at frame 0. The four units were copied
// in four ways, and the edit uses a quarter of the takes.
fn make_shoot() -> Shoot {
  var shoot = Shoot {}
  for at in 0..10_000 {
    (roll, number, length) = (at / 50, at % 50 + 1, 100 + at * 37 % 900)
    (unit, day) = (roll % 4, roll / 8 + 1)
    (card, name) = ("A{(roll + 1).zero_pad(3)}", "C{number.zero_pad(4)}")
    path: Text = match unit {
      0 => "E:\\Backup1\\Day{day.zero_pad(2)}\\{card}\\CLIP\\{name}.MP4"
      1 => "/shuttle/Day {day}/{card}_{name}.mov"
      2 => "/trimmed/{card}/{name}_trim.mov"
      else => "/vfx/{card}/shot_{number + 100}.mov"
    }

    is_cut_short = at % 97 == 0
    copied = if is_cut_short { 59 } else if unit == 2 { 70 } else { length }
    shoot.files.push(Media { path, start_frame: 0, length: copied })
    if at % 4 != 0 { continue }

    old_path = "/raid/Unit{unit}/Day{day.zero_pad(2)}/{card}/CLIP/{name}.MP4"
    media = Media { path: old_path, start_frame: 0, length }
    use = Use { scene: "{at}", start_frame: 20, length: 40 }
    shoot.clips.push(Clip { id: "{at}", media, uses: [use] })
    if not is_cut_short { shoot.truth["{at}"] = path }
  }

  shoot
}

// Four days' takes have the same names and times of day, and the edit uses one take of each name.
// Their copies were trimmed, and the days' folders renamed.
fn make_shoot_by_time_of_day() -> Shoot {
  var shoot = Shoot {}
  for at in 0..10_000 {
    (number, day) = (at / 4 + 1, at % 4)
    (name, start_frame) = ("C{number.zero_pad(4)}.MP4", number * 600)
    path = "/new/{["Mon", "Tue", "Wed", "Thu"][day]}/CamA/{name}"
    shoot.files.push(Media { path, start_frame: start_frame + 50 + day, length: 200 })
    if number % 4 != day { continue }

    media = Media { path: "/raid/Day{day + 1}/CamA/{name}", start_frame, length: 500 }
    use = Use { scene: "{at}", start_frame: start_frame + 100, length: 50 }
    shoot.clips.push(Clip { id: "{at}", media, uses: [use] })
    shoot.truth["{at}"] = path
  }

  shoot
}

// Every card has the same 200 names. The takes were sorted into scene folders on three drives, and
// gained a scene and a take in their names. Their proxies lie beside them, and all have backups.
fn make_sorted_shoot() -> Shoot {
  var shoot = Shoot {}
  for at in 0..2_500 {
    (name, start_frame, scene) = ("C{(at % 200 + 1).zero_pad(4)}", (at + 1) * 600, at * 7 % 331)
    sorted = "Sc{scene}/Sc{scene}_T{at / 331 + 1}_{name}"
    drive = "{["E", "F", "G"][scene % 3]}:/Film"
    for folder in ["Cut", "Spare/Cut"] {
      for extension in ["MP4", "mov"] {
        shoot.files.push(Media {
          path: "{drive}/{folder}/{sorted}.{extension}",
          start_frame,
          length: 500,
        })
      }
    }

    media = Media {
      path: "/raid/A{(at / 200 + 1).zero_pad(3)}/{name}.MP4",
      start_frame,
      length: 500,
    }

    use = Use { scene: "{at}", start_frame: start_frame + 100, length: 50 }
    shoot.clips.push(Clip { id: "{at}", media, uses: [use] })
    shoot.truth["{at}"] = "{drive}/Cut/{sorted}.MP4"
  }

  shoot
}

// One card in five went offline, and every take has three backups.
fn make_partly_lost_shoot() -> Shoot {
  var shoot = Shoot {}
  for at in 0..2_500 {
    take_path = "A{(at / 50 + 1).zero_pad(3)}/C{(at % 50 + 1).zero_pad(4)}.MP4"
    media = Media { path: "/raid/{take_path}", start_frame: 0, length: 100 + at * 37 % 900 }
    is_lost = at / 50 % 5 == 0
    if not is_lost { shoot.files.push(media) }
    for drive in ["spare", "shuttle", "vault"] {
      shoot.files.push(Media { ..media, path: "/{drive}/{take_path}" })
    }

    use = Use { scene: "{at}", start_frame: 20, length: 40 }
    shoot.truth["{at}"] = if is_lost { "/spare/{take_path}" } else { media.path }
    shoot.clips.push(Clip { id: "{at}", media, uses: [use] })
  }

  for at in shoot.files.size..10_000 {
    shoot.files.push(Media { path: "/raid/Sound/T{at}.wav", start_frame: at * 1000, length: 500 })
  }

  shoot
}

// The cards are called DJI, DJI 2 and so on, and all have the same fifty names, which begin with
// DJI.
fn make_drone_shoot() -> Shoot {
  var shoot = Shoot {}
  for at in 0..2_500 {
    card: Text = if at < 50 { "DJI" } else { "DJI {at / 50 + 1}" }
    take_path = "{card}/DJI_{(at % 50 + 1).zero_pad(4)}.MP4"
    media = Media { path: "/raid/{take_path}", start_frame: 0, length: 100 + at * 37 % 900 }
    for drive in ["new", "spare", "shuttle", "vault"] {
      shoot.files.push(Media { ..media, path: "/{drive}/{take_path}" })
    }

    use = Use { scene: "{at}", start_frame: 20, length: 40 }
    shoot.clips.push(Clip { id: "{at}", media, uses: [use] })
    shoot.truth["{at}"] = "/new/{take_path}"
  }

  shoot
}

// Starts the server, and waits until it says that it's ready.
fn start() -> exec.Child {
  program = settings.program("PROGRAM") else panic("PROGRAM isn't set")
  options = exec.Start { output: :pipe, error: :inherit, overrides: exec.any_environment() }
  :started(server) = exec.start(program, options) else panic("the server didn't start")
  if Exec.stream(server, :output)?.next() is none { panic("the server didn't start") }
  server
}

fn submit(api: web.Client, project: Str, shoot: Shoot) {
  clips = json.object().put("clips", shoot.clips).finish()
  _ = api.request("/projects/{project}/clips", web.Request { method: "PUT", body: :json(clips) })
  files = json.object().put("files", shoot.files).finish()
  _ = api.request("/projects/{project}/files", web.Request { method: "PUT", body: :json(files) })
}

fn confirm_next(api: web.Client, project: Str, shoot: Shoot) {
  before = api.get_json<Progress>("/projects/{project}/question")
  Question { clip, file, settles, .. } = before.question else panic("the questions ran out")
  if shoot.truth.get(clip.id) != file.path {
    panic("{file.path} was suggested for {clip.media.path}, to settle {settles}")
  }

  answer = Answer { clip: clip.id, file: file.path, verdict: "confirm" }
  _ = api.post_json<Made>("/projects/{project}/answers", json.encode(answer))
  after = api.get_json<Progress>("/projects/{project}/question")
  if after.linked != before.linked + 1 + settles {
    panic("the answer didn't settle what was promised")
  }
}

fn check_results(api: web.Client, project: Str, shoot: Shoot) {
  rows = shoot.clips.map(clip => Row { clip: clip.id, new_path: shoot.truth.get(clip.id) })
  if api.get_json<Table>("/projects/{project}/links").clips != rows { panic("the table is wrong") }

  missing = rows.filter(row => row.new_path is none).map(row => Scene { scene: row.clip })
  listed = api.get_json<Scenes>("/projects/{project}/missing-scenes").scenes
  if listed != missing { panic("the missing scenes are wrong") }
}

fn answer_once_for_each_card(api: web.Client) {
  project = api.post_json<Made>("/projects", `{"name":"Sequel"}`).id
  shoot = make_shoot_by_time_of_day()
  submit(api, project, shoot)
  for done, clip in shoot.clips[..4] {
    progress = api.get_json<Progress>("/projects/{project}/question")
    if progress.linked != done * 625 or progress.question?.settles != 624 {
      panic("a yes doesn't settle just its own card")
    }

    answer = Answer { clip: clip.id, file: shoot.truth[clip.id], verdict: "confirm" }
    _ = api.post_json<Made>("/projects/{project}/answers", json.encode(answer))
  }

  check_results(api, project, shoot)
}

fn search_once_for_each_drive(api: web.Client) {
  project = api.post_json<Made>("/projects", `{"name":"Sorted"}`).id
  shoot = make_sorted_shoot()
  submit(api, project, shoot)
  for _ in 0..3 {
    before = api.get_json<Progress>("/projects/{project}/question")
    Question { clip, file, search, .. } = before.question else panic("the questions ran out")
    offer = search else panic("no search was offered")
    answer = Answer { clip: clip.id, file: file.path, verdict: "confirm", search: offer.folder }
    _ = api.post_json<Made>("/projects/{project}/answers", json.encode(answer))
    after = api.get_json<Progress>("/projects/{project}/question")
    if after.linked != before.linked + 1 + offer.settles {
      panic("the search didn't settle what was promised")
    }
  }

  check_results(api, project, shoot)
}

fn answer_once_for_the_lost_cards(api: web.Client) {
  project = api.post_json<Made>("/projects", `{"name":"Partly lost"}`).id
  shoot = make_partly_lost_shoot()
  submit(api, project, shoot)
  if api.get_json<Progress>("/projects/{project}/question").linked != 2_000 {
    panic("the clips that haven't moved aren't linked")
  }

  confirm_next(api, project, shoot)
  check_results(api, project, shoot)
}

fn answer_once_for_a_plain_move(api: web.Client) {
  project = api.post_json<Made>("/projects", `{"name":"Drones"}`).id
  shoot = make_drone_shoot()
  submit(api, project, shoot)
  confirm_next(api, project, shoot)
  check_results(api, project, shoot)
}

fn main() {
  url = settings.url("URL") else panic("URL isn't set")
  var api = web.Client { site: web.site(url) }, server = start()
  token = api.post_json<Joined>("/join", `{"name":"ann","password":"a long password"}`).token
  api.auth = web.bearer_from_secret(copy token, url)

  project = api.post_json<Made>("/projects", `{"name":"Film"}`).id
  shoot = make_shoot()
  submit(api, project, shoot)
  for _ in 0..4 { confirm_next(api, project, shoot) }

  _ = exec.stop(server, :kill, 0s)
  server = start()
  check_results(api, project, shoot)
  answer_once_for_each_card(api)
  search_once_for_each_drive(api)
  answer_once_for_the_lost_cards(api)
  answer_once_for_a_plain_move(api)

  // On Windows, :term is a kill.
  stopped = exec.stop(server, :term, 10s)
  if stopped is not :exited(0) and Process.system() is not :windows {
    panic("the server didn't stop cleanly")
  }
}
