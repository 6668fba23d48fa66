// What a file says, apart from its name, about which of two clips it is.
import ./footage { Media }
import ./name_starts { Starts }
import ./paths

// A clip's or a file's media, with its path normalized and taken apart.
pub type Source {
  pub readonly media: Media,
  pub readonly path: Text,
  pub readonly name: Text,
  pub readonly folders: List<Text>,
  pub readonly card: Text?,
}
  claim @card == @media.card_key()

pub fn Source.new(media: Media) -> Source {
  claim result.media == media

  path = paths.normalize(media.path)
  Source {
    media,
    name: paths.name_span(path).text(path),
    folders: paths.folder_spans(path).map(span => copy span.text(path)),
    card: media.card_key(),
    path,
  }
}

// Cards and drives take turns at one mount point, so a file's says nothing about its card, and is
// left out of its folders.
pub fn Source.of_file(media: Media) -> Source {
  claim result.media == media

  var file = Source(media)
  file.folders.remove_range(0, mount_depth(file.folders))
  file
}

fn mount_depth(folders: [Text]) -> Size {
  match folders {
    ["", "volumes" | "media" | "mnt", ..] => 2
    [drive, ..] if drive.size == 2 and drive.ends_with(":") => 1
    else => 0
  }
}

// The claims about cards are written with these, so that they share no slip with the code.
pub spec fn bears(source: Source, label: Str) -> Bool { has_label(source, label, true) }

spec fn has_label(source: Source, label: Str, start_counts: Bool) -> Bool {
  source.card == label
    or (label.size > 0
      and (source.folders.has(label) or (start_counts and begins_name(source, label))))
}

pub spec fn begins_name(source: Source, label: Str) -> Bool {
  source.name.size > label.size
    and source.name.starts_with(label)
    and source.name[label.size] is '_' | '-' | ' ' | '.'
}

// The file bears this label or folder of the clip's, other than by a start that another card's
// names have.
pub spec fn points_to(file: Source, label: Str, clip: Source, starts: Starts) -> Bool {
  has_label(file, label, not starts.is_anothers(label, clip))
}

// The same, for whichever listed card has this name.
pub spec fn bears_card(file: Source, card: Str, starts: Starts) -> Bool {
  has_label(file, card, starts.can_name_a_card(card))
}

// The clip bears this label, other than by a start that two cards' names share.
pub spec fn is_own_label(clip: Source, label: Str, starts: Starts) -> Bool {
  has_label(clip, label, not starts.is_shared(label))
}

// The file's path has this card, and doesn't have the clip's any further in.
pub spec fn bears_closer(file: Source, card: Str, clip: Source, starts: Starts) -> Bool {
  origin = clip.origin() else return bears_card(file, card, starts)
  is_inner_folder = any at in 0..file.folders.size {
    file.folders[at] == card
      and every inner in at..file.folders.size { file.folders[inner] != origin }
  }

  card.size > 0
    and (not begins_name(file, origin) or starts.is_anothers(origin, clip))
    and ((begins_name(file, card) and starts.can_name_a_card(card)) or is_inner_folder)
}

pub spec fn same_frames(a: Source, b: Source) -> Bool {
  a.media.start_frame == b.media.start_frame and a.media.length == b.media.length
}

spec fn share_a_frame(a: Media, b: Media) -> Bool {
  max(a.start_frame, b.start_frame) < min(a.start_frame + a.length, b.start_frame + b.length)
}

// The file has the frames or the stated card of `clip`, and `rival` doesn't.
spec fn plainly_fits(file: Source, clip: Source, rival: Source, starts: Starts) -> Bool {
  (same_frames(file, clip) and not same_frames(file, rival))
    or (share_a_frame(file.media, clip.media) and not share_a_frame(file.media, rival.media))
    or (clip.card is some(card) and rival.card != card and points_to(file, card, clip, starts))
}

// Choosing `clip` for this file rests on more than a name, and nothing plain speaks against it.
pub spec fn has_grounds(file: Source, clip: Source, rival: Source, starts: Starts) -> Bool {
  has_own_folder = any folder in clip.folders {
    not rival.folders.has(folder) and points_to(file, folder, clip, starts)
  }

  (plainly_fits(file, clip, rival, starts) or has_own_folder)
    and not plainly_fits(file, rival, clip, starts)
}

// Whether two clips have the same name, and may be from different cards. They're only known not to
// be if they lay side by side, as a picture and its sound do.
pub fn are_namesakes(a: Source, b: Source) -> Bool {
  claim if a.name == b.name and (a.card != b.card or a.folders != b.folders) { result }

  a.name == b.name and not (a.folders == b.folders and a.card == b.card and a.path != b.path)
}

// `rival` has the clip's name, and the file has its exact frames or states its card, and not the
// clip's. A picture and the sound beside it aren't two takes.
pub spec fn is_namesakes_take(file: Source, clip: Source, rival: Source) -> Bool {
  has_its_frames = same_frames(file, rival) and not same_frames(file, clip)
  rival.name == clip.name
    and (rival.card != clip.card or rival.folders != clip.folders or rival.path == clip.path)
    and (has_its_frames or states_card_of(file, rival, clip))
}

pub spec fn states_card_of(file: Source, this: Source, not_that: Source) -> Bool {
  file.card is some(card) and is_known_by(this, card) and not is_known_by(not_that, card)
}

pub spec fn is_known_by(clip: Source, label: Str) -> Bool {
  clip.card == label or clip.folders.has(label)
}

// Whether the file has the exact frames of `rival`, or states its card, and not those of `clip`.
pub fn takes_after(file: Source, clip: Source, rival: Source) -> Bool {
  if file.media.has_same_frames(rival.media) and not file.media.has_same_frames(clip.media) {
    return true
  }

  file.card is some(card) and rival.is_under(card) and not clip.is_under(card)
}

// Whether the file's frames, card or folder point to `clip`, and none of them points to `rival`.
pub fn tells_apart(file: Source, clip: Source, rival: Source, starts: Starts) -> Bool {
  claim if result { has_grounds(file, clip, rival, starts) }

  (clip_fit, rival_fit) = (frame_fit(file, clip), frame_fit(file, rival))
  if clip_fit < rival_fit { return false }
  (clip_fit > rival_fit or names_origin(file, clip, rival, starts))
    and not names_origin(file, rival, clip, starts)
}

pub proof fn no_file_points_both_ways(file: Source, a: Source, b: Source, starts: Starts) {
  claim not (tells_apart(file, a, b, starts) and tells_apart(file, b, a, starts))
}

// Two cards were poured into one folder, and their clips have the same frames.
pub proof fn a_bare_name_tells_nothing(file: Source, clip: Source, rival: Source, starts: Starts) {
  require clip.media.start_frame == rival.media.start_frame, clip.media.length == rival.media.length
  require if clip.card is some(card) { not file.mentions(card) }
  require every folder in clip.folders { not file.mentions(folder) }

  claim not tells_apart(file, clip, rival, starts)
}

fn frame_fit(file: Source, clip: Source) -> Int {
  if file.media.has_same_frames(clip.media) {
    2
  } else if file.media.overlaps(clip.media) {
    1
  } else {
    0
  }
}

fn names_origin(file: Source, clip: Source, rival: Source, starts: Starts) -> Bool {
  if clip.card != rival.card and clip.card is some(card) and file.names(card, clip, starts) {
    return true
  }

  file.names_own_folder(clip, clip.folders, rival.folders, starts)
}

// `mine` are folders of the clip's. Of those that aren't in `theirs`, just the innermost counts,
// since an outer one may hold many cards.
pub fn Source.names_own_folder(
  self,
  clip: Source,
  mine: [Text],
  theirs: [Text],
  starts: Starts,
) -> Bool {
  claim if result {
    any folder in mine {
      not theirs.has(folder) and points_to(self, folder, clip, starts)
    }
  }

  own_folder(mine, theirs) is some(own) and @names(mine[own], clip, starts)
}

fn own_folder(mine: [Text], theirs: [Text]) -> Size? {
  claim if result is some(own) { own < mine.size and not theirs.has(mine[own]) }

  // Cards from one camera have the same folders inside, which needn't each be searched for.
  var my_end = mine.size, their_end = theirs.size
  while my_end > 0 and their_end > 0 and mine[my_end - 1] == theirs[their_end - 1] {
    my_end -= 1
    their_end -= 1
  }

  mine[..my_end].find_last_where(folder => not theirs.has(folder))
}

// Folders that cameras make on every card, and which so don't say which card it was.
const camera_folders: List<Text> = [
  "avchd", "bdmv", "bpav", "clip", "clpr", "contents", "m4root", "private", "stream", "video",
  "xdroot",
]

// Someone may well call a card REEL_001, so that's the camera's only inside CRM.
fn are_numbered_by_camera(outer: Str, inner: Str) -> Bool {
  (outer == "contents" and is_numbered(inner, "clips"))
    or (outer == "crm" and is_numbered(inner, "reel_"))
}

fn is_numbered(folder: Str, stem: Str) -> Bool {
  folder.strip_prefix(stem) is some(digits)
    and not digits.is_empty()
    and digits.bytes.all(byte => byte.is_digit())
}

fn is_cameras(folders: [Text], at: Size) -> Bool {
  folder = folders[at]
  camera_folders.has(folder)
    or folder.ends_with(".rdc")
    or (at > 0 and are_numbered_by_camera(folders[at - 1], folder))
    or (folders.get(at + 1) is some(inner) and are_numbered_by_camera(folder, inner))
}

// Its folders, as far as the innermost that someone chose. That one is taken for its card's.
pub fn Source.card_path(self) -> [Text] {
  claim every folder in result { @folders.has(folder) }

  // All that's inside DCIM or PANA_GRP is the camera's too.
  var end =
    @folders.find_where(folder => folder == "dcim" or folder == "pana_grp") else @folders.size
  while end > 0 and (@folders[end - 1] == @name or is_cameras(@folders, end - 1)) { end -= 1 }
  @folders[..end]
}

// Both clips state the same card, or neither states one and their paths agree as far as its folder.
pub spec fn from_one_card(a: Source, b: Source) -> Bool {
  a.card == b.card and (a.card is not none or a.card_path() == b.card_path())
}

pub spec fn are_numbered_by_card(clips: [Source], numbers: [Size]) -> Bool {
  opaque
  numbers.size == clips.size and every a, first in clips {
    every b, second in clips { (numbers[a] == numbers[b]) == from_one_card(first, second) }
  }
}

// Gives each clip a number for its card, which is quicker to compare than a path.
pub fn card_numbers(clips: [Source]) -> List<Size> {
  claim are_numbered_by_card(clips, result)

  cards = clips.map(clip => clip.which_card())
  var numbers = List<Size>(), first_clips = Map<Card, Size>()
  for at, card in cards {
    invariant every seen, first in first_clips { cards.get(first) == seen }
    invariant every done in 0..at { first_clips.get(cards[done]) == numbers[done] }

    numbers.push(first_clips.get_or_insert(card, at))
  }

  numbers
}

pub type Card = stated(Text) | in_folder(List<Text>)

pub fn Card.is_called(self, name: Str) -> Bool {
  match self {
    :stated(label) => label == name
    :in_folder(path) => path.last() == name
  }
}

pub fn Source.which_card(self) -> Card {
  if @card is some(label) { :stated(label) } else { :in_folder(@card_path()) }
}

// What the clip's card is called: its label, or else its folder's name.
pub fn Source.origin(self) -> Str? {
  claim if @card is some(card) { result == card }
  claim if @card is none and result is some(folder) { @folders.has(folder) }

  if @card is some(card) { return card }
  try @card_path().last()
}

pub spec fn bears_origin(file: Source, clip: Source, starts: Starts) -> Bool {
  clip.origin() is some(origin) and points_to(file, origin, clip, starts)
}

pub fn shares_origin(file: Source, clip: Source, starts: Starts) -> Bool {
  claim if result { bears_origin(file, clip, starts) }

  clip.origin() is some(origin) and file.names(origin, clip, starts)
}

// Whether that's its card, one of its folders, or what its name begins with, as in "a001_c0002".
pub fn Source.mentions(self, label: Str) -> Bool {
  claim result == (label.size > 0 and bears(self, label))

  not label.is_empty() and (@is_under(label) or @is_named_after(label))
}

// Whether a file mentions a label or a folder of the clip's in a way that says it's from that card.
fn Source.names(self, label: Str, clip: Source, starts: Starts) -> Bool {
  claim result == (label.size > 0 and points_to(self, label, clip, starts))

  not label.is_empty()
    and (@is_under(label) or (@is_named_after(label) and not starts.is_anothers(label, clip)))
}

// Whether a clip mentions a label in a way that says its card may go by it.
pub fn Source.goes_by(self, label: Str, starts: Starts) -> Bool {
  claim result == (label.size > 0 and is_own_label(self, label, starts))

  not label.is_empty()
    and (@is_under(label) or (@is_named_after(label) and not starts.is_shared(label)))
}

fn Source.is_under(self, label: Str) -> Bool { @card == label or @folders.has(label) }

fn Source.is_named_after(self, label: Str) -> Bool {
  claim result == begins_name(self, label)

  @name.starts_with(label) and @name.get(label.size) is some(next) and is_separator(next)
}

pub fn is_separator(byte: u8) -> Bool { byte is '_' | '-' | ' ' | '.' }

// The innermost of `cards` that the file's path names, and that the clip doesn't go by. Whatever
// lies outside the clip's own card doesn't count.
pub fn foreign_card_in_path(file: Source, clip: Source, cards: Set<Text>, starts: Starts) -> Str? {
  claim if result is some(card) {
    cards.has(card) and bears_card(file, card, starts) and not is_own_label(clip, card, starts)
  }

  claim if result is none {
    every card in cards {
      card.size == 0
        or file.card == card
        or is_own_label(clip, card, starts)
        or not bears_closer(file, card, clip, starts)
    }
  }

  origin = clip.origin()
  if origin is some(own) and file.is_named_after(own) and not starts.is_anothers(own, clip) {
    return none
  }

  for end, byte in file.name.bytes {
    if is_separator(byte)
        and is_foreign(file.name[..end], clip, cards, starts)
        and starts.can_name_a_card(file.name[..end]) {
      return file.name[..end]
    }
  }

  innermost = try file.folders.find_last_where(
    folder => origin == folder or is_foreign(folder, clip, cards, starts)
  )
  if origin == file.folders[innermost] { none } else { file.folders[innermost] }
}

fn is_foreign(label: Str, clip: Source, cards: Set<Text>, starts: Starts) -> Bool {
  not label.is_empty() and cards.has(label) and not clip.goes_by(label, starts)
}
