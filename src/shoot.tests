// Generates the shoots for tests. Each kind has its own generator, and a type for a test to draw:
// - `scattered` takes Drawn clips, whose exact copies went to three places.
// - `sorted_by_hand` takes Sorted clips, whose copies only a search would find.
// - `moved` and `by_time_of_day` take the Takes of four cards with the same names.
// - `flown` takes Flights, whose names all have one start.
import ./catalog { Match }
import ./footage { Media }
import ./job { Job }
import ./samples { file, job_of, on_card }

// There are few choices of each kind, so that names, frames and patterns often collide.
pub type Choice = Int where 0 <= it < 3

// A clip or a file, drawn on its own.
pub data Drawn { folder: Choice, prefix: Choice, number: Choice, frames: Choice }

pub fn Drawn.media(self) -> Media {
  path = "/{["aa", "bb", "cc/aa"][@folder]}/{["c", "c", "aa_c"][@prefix]}{@number}.mov"
  file(path, [0, 0, 5][@frames], [100, 120, 90][@frames])
}

// The same, but it may state a card: one that a folder is named after, or one that none is.
pub data Labeled { drawn: Drawn, card: Choice? }

pub fn Labeled.media(self) -> Media {
  on_card(["AA", "bb", "zz"][@card else return @drawn.media()], @drawn.media())
}

// Drawn files are often at drawn clips' paths. Respelled, they leave every clip to inference.
pub fn as_is_or_respelled(files: [Media]) -> List<Media> {
  slash = each("/", `\`)
  files.map(found => Media { ..found, path: found.path.replace("/", slash) })
}

// Each clip was copied to one of two drives, or poured into one folder over any file of its name.
// Also returns the true matches.
pub fn scattered(originals: [Drawn]) -> (Job, List<Match>) {
  clips = Map.of(originals, drawn => (drawn.media().path, drawn.media())).values()
  var owners = Map<Text, Size>()
  for at, clip in clips {
    name = clip.path.cut_last('/').1 else panic("every drawn path has a folder")
    owners[if name.starts_with("c") { "/poured/{name}" } else { "/drive{at % 2}{clip.path}" }] = at
  }

  files = owners.map((path, at) => file(path, clips[at].start_frame, clips[at].length))
  truth = List.filled_by(files.size, at => Match { clip: owners[files[at].path], file: at })
  (job_of(clips, files), truth)
}

// A clip from one of two cards, and what became of a copy that was sorted by hand. Names repeat,
// one may contain another, one file may bear two of them, and the folders nest.
pub data Sorted {
  is_from_b: Bool,
  number: Int where 0 <= it < 6,
  kind: Int where 0 <= it < 6,
  folder: Int where 0 <= it < 6,
  renaming: Int where 0 <= it < 6,
  frames: Int where 0 <= it < 6,
}

fn Sorted.original(self) -> Media {
  start_frame = if @number < 4 { 0 } else { @number * 1000 }
  length = if @is_from_b and @number % 2 == 0 { 104 } else { 100 }
  ending = [".mov", ".mov", ".mov", ".mov", ".WAV", " ok.mov"][@kind]
  file("/o/{if @is_from_b { "B" } else { "A" }}01/C{@number}{ending}", start_frame, length)
}

fn Sorted.sorted_copy(self) -> Media {
  folder = ["/n/Cut/x/", `\n\cut\y\`, "/n/Cut/y/A01/", "/n/Cutaways/", "/n/", "/B01/"][@folder]
  name = ["C#.mov", "T_c#.MOV", "c# ok.mov", "C# C0.mov", "C#.wav", "C#1.mov"][@renaming]
  Media { start_frame, length, .. } = @original()
  file(folder + name.replace("#", "{@number}"), start_frame, length + [0, 0, 0, -2, 2, -4][@frames])
}

// Each of `left` also has a file at its own path, with the frames of its copy.
pub fn sorted_by_hand(takes: [Sorted], left: [Sorted] = []) -> Job {
  clips = Set.of(takes.map(item => item.original())).keys()
  files = takes.map(item => item.sorted_copy())
    + left.map(item => Media { ..item.sorted_copy(), path: item.original().path })
  job_of(clips, Map.of(files, found => (found.path, found)).values())
}

// How the edit knew the cards apart, and where their files were copied to.
pub type Layout = by_roll | by_day_and_camera | by_roll_and_subfolder | by_label | by_drive_letter

pub type Move =
  | to_roll_folders
  | to_innermost_folder
  | to_one_folder
  | to_prefixed_names
  | to_drive_named_after_a_roll
  | to_reused_drive_letter

// One of twelve. Two cameras fill a card on each of two days, and every card has the same three
// names.
pub data Take { is_listed: Bool, is_lost: Bool, is_trimmed: Bool }

data Card { day: Int, camera: Text, drive: Text }

fn Card.new(number: Int) -> Card {
  Card { day: number / 2 + 1, camera: ["A", "B"][number % 2], drive: ["D", "E", "F", "G"][number] }
}

fn Card.roll(self) -> Text { "{@camera}00{@day}" }

fn Layout.place(self, card: Card, bare: Media) -> Media {
  folder: Text = match self {
    :by_roll => "/raid/Day0{card.day}/{card.roll()}/CLIP"
    :by_day_and_camera => "/raid/Day0{card.day}/Cam{card.camera}"
    :by_roll_and_subfolder => "/raid/{card.roll()}/takes"
    :by_label => "/Untitled"
    :by_drive_letter => "{card.drive}:/CLIP"
  }

  media = Media { ..bare, path: "{folder}/{bare.path}" }
  if self is :by_label { on_card(card.roll(), media) } else { media }
}

fn Move.path(self, card: Card, was: Str) -> Text {
  parts = was.split('/').list()
  (folder, name) = (parts[parts.size - 2], parts[parts.size - 1])
  match self {
    :to_roll_folders => "/new/{card.roll()}/{name}"
    :to_innermost_folder => "/new/{folder}/{name}"
    :to_drive_named_after_a_roll => "/Volumes/B001/{card.roll()}/{name}"
    :to_reused_drive_letter => "E:/new/{name}"
    :to_one_folder => "/new/{name}"
    :to_prefixed_names => "/new/{card.roll()}_{name}"
  }
}

// Returns the lists and the true matches. Camera A has timecode, and B starts each take at frame 0.
// A copy overwrites any earlier one at its path. No two takes have the same length, and the edit
// lists a slate from every card, since README.md says that namesakes can't be noticed otherwise.
pub fn moved(layout: Layout, move: Move, takes: [Take; 12]) -> (Job, List<Match>) {
  var clips = List.filled_by(4, at => layout.place(Card(at), file("slate.wav", 90_000)))
  var copies = Map<Text, (Media, Size?)>()
  for at, shot in takes {
    card = Card(at / 3)
    start_frame = if card.camera == "A" { (at + 1) * 1000 } else { 0 }
    original = layout.place(card, file("C000{at % 3 + 4}.mov", start_frame, 100 + at * 10))
    owner: Size? = if shot.is_listed { clips.size } else { none }
    if shot.is_listed { clips.push(original) }
    if shot.is_lost { continue }

    path = move.path(card, original.path)
    length = if shot.is_trimmed { original.length - 1 } else { original.length }
    copies[path] = (file(path, start_frame, length), owner)
  }

  var files = List<Media>(), truth = List<Match>()
  for (media, owner) in copies.values() {
    if owner is some(clip) { truth.push(Match { clip, file: files.size }) }
    files.push(media)
  }

  (job_of(clips, files), truth)
}

// Here both cameras have time-of-day timecode, so all the takes of one name overlap. The day
// folders were renamed, so no file names its card.
pub fn by_time_of_day(takes: [Take; 12]) -> (Job, List<Match>) {
  layout = Layout.by_day_and_camera
  var clips = List.filled_by(4, at => layout.place(Card(at), file("slate.wav", 90_000)))
  var files = List<Media>(), truth = List<Match>()
  for at, shot in takes {
    (card, name) = (Card(at / 3), "C000{at % 3 + 4}.mov")
    (start_frame, length) = ((at % 3 + 1) * 1000 + at / 3, 100)
    if shot.is_listed and not shot.is_lost {
      truth.push(Match { clip: clips.size, file: files.size })
    }

    if shot.is_listed {
      clips.push(layout.place(card, file(name, start_frame, length)))
    }

    if shot.is_lost { continue }

    path = "/new/{["Mon", "Tue"][card.day - 1]}/Cam{card.camera}/{name}"
    trim = if shot.is_trimmed { 5 } else { 0 }
    files.push(file(path, start_frame + trim, length - 2 * trim))
  }

  (job_of(clips, files), truth)
}

// A take from one of three cards, and its copy, which may have been put under any of them.
pub data Flight {
  card: Choice,
  number: Choice,
  length: Choice,
  has_timecode: Bool,
  copied_to: Int where 0 <= it < 4,
  states: Int where 0 <= it < 6,
  added_frames: Choice,
}

// The first card is called DJI, and every name begins with `start`. The edit lists a slate from
// each card.
pub fn flown(start: Str, are_labeled: Bool, flights: [Flight]) -> Job {
  cards = ["DJI", "Mavic", "Air"]
  var clips = Map<Text, Media>(), files = Map<Text, Media>()
  for card in cards {
    slate = file("/raid/{card}/{start}_slate.wav", 90_000)
    clips[slate.path] = if are_labeled { on_card(card, slate) } else { slate }
  }

  for flight in flights {
    (card, name) = (cards[flight.card], "{start}_000{flight.number}.MP4")
    start_frame = if flight.has_timecode { (flight.number + 1) * 1000 } else { 0 }
    original = file("/raid/{card}/{name}", start_frame, 100 + flight.length * 4)
    clips[original.path] = if are_labeled { on_card(card, original) } else { original }

    folder = cards.get(flight.copied_to) else "Cut"
    copied =
      file("/new/{folder}/{name}", start_frame, original.length + [0, -5, 5][flight.added_frames])
    files[copied.path] = if cards.get(flight.states) is some(label) {
      on_card(label, copied)
    } else {
      copied
    }
  }

  job_of(clips.values(), files.values())
}
