// Works out which camera card a clip is from. The code keeps these words apart:
// - A card is what a camera recorded on. Day1/CamA and Day2/CamA are two cards.
// - A label is the card that a list states for a clip or a file.
// - A card's name is its label, or else its folder's name. Both of those cards are called CamA.
// - A tag is any text that could be a card's name: a label, or the name of any folder.
import ./source { Source }

pub type Card = stated(Text) | in_folder(List<Text>)

pub fn Card.is_called(self, name: Str) -> Bool {
  match self {
    :stated(label) => label == name
    :in_folder(path) => path.last() == name
  }
}

pub fn card_of(clip: Source) -> Card {
  if clip.label is some(label) { :stated(label) } else { :in_folder(path_of(clip)) }
}

pub fn name_of(clip: Source) -> Str? {
  claim if clip.label is some(label) { result == label }
  claim if clip.label is none and result is some(folder) { clip.folders.has(folder) }

  if clip.label is some(label) { return label }
  try path_of(clip).last()
}

// The clip's folders, as far as the innermost that someone chose. That one is taken for its card's.
pub fn path_of(clip: Source) -> [Text] {
  claim every folder in result { clip.folders.has(folder) }

  // All that's inside DCIM or PANA_GRP is the camera's too.
  folders = clip.folders
  var end = folders.find_where(folder => folder == "dcim" or folder == "pana_grp") else folders.size
  while end > 0 and (folders[end - 1] == clip.name or is_cameras(folders, end - 1)) { end -= 1 }
  folders[..end]
}

// Folders that cameras make on every card, and which so don't say which card it was.
const camera_folders: List<Text> = [
  "avchd", "bdmv", "bpav", "clip", "clpr", "contents", "m4root", "private", "stream", "video",
  "xdroot",
]

fn is_cameras(folders: [Text], at: Size) -> Bool {
  folder = folders[at]
  camera_folders.has(folder)
    or folder.ends_with(".rdc")
    or (at > 0 and are_numbered_by_camera(folders[at - 1], folder))
    or (folders.get(at + 1) is some(inner) and are_numbered_by_camera(folder, inner))
}

// Someone may well call a card REEL_001, so that's the camera's only inside CRM.
fn are_numbered_by_camera(outer: Str, inner: Str) -> Bool {
  (outer == "contents" and is_numbered(inner, "clips"))
    or (outer == "crm" and is_numbered(inner, "reel_"))
}

fn is_numbered(folder: Str, stem: Str) -> Bool {
  folder.strip_prefix(stem) is some(digits)
    and not digits.is_empty()
    and digits.bytes.all(byte => byte.is_digit())
}

// Both clips state the same card, or neither states one and their paths agree as far as its folder.
pub spec fn from_one_card(a: Source, b: Source) -> Bool {
  a.label == b.label and (a.label is not none or path_of(a) == path_of(b))
}

pub spec fn are_numbered_by_card(clips: [Source], numbers: [Size]) -> Bool {
  opaque
  numbers.size == clips.size and every a, first in clips {
    every b, second in clips { (numbers[a] == numbers[b]) == from_one_card(first, second) }
  }
}

// Gives each clip a number for its card, which is quicker to compare than a path.
pub fn card_numbers(clips: [Source]) -> List<Size> {
  claim are_numbered_by_card(clips, result)

  cards = clips.map(clip => card_of(clip))
  var numbers = List<Size>(), first_clips = Map<Card, Size>()
  for at, card in cards {
    invariant every seen, first in first_clips { cards.get(first) == seen }
    invariant every done in 0..at { first_clips.get(cards[done]) == numbers[done] }

    numbers.push(first_clips.get_or_insert(card, at))
  }

  numbers
}
