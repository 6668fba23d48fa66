// A project's two lists, prepared for matching.
import ./cards
import ./footage { Clip, Media }
import ./name_starts { Starts }
import ./namesakes
import ./source { Source }
import ./tags

// A clip and a file, by their positions in the lists.
pub data Match { clip: Size, file: Size }

pub type Catalog {
  pub readonly clips: List<Clip>,
  pub readonly expected: List<Source>,  // one for each clip
  pub readonly found: List<Source>,
  pub readonly card_names: Set<Text>,
  pub readonly starts: Starts,
  pub readonly folders: Set<Text>,  // all that any clip was in
  card_numbers: List<Size>,         // one for each clip
  card_paths: Set<List<Text>>,
  pub readonly clips_by_name: Map<Text, List<Size>>,
  clips_by_start: Map<Int, Int>,
  files_by_normalized_path: Map<Text, List<Size>>,
}
  claim @expected.size == @clips.size
    and every at, clip in @clips { @expected[at].media == clip.media }
  claim is_indexed_by_name(@expected, @clips_by_name)
  claim is_indexed_by_normalized_path(@found, @files_by_normalized_path)
  claim every clip in @expected {
    if cards.name_of(clip) is some(card) { @card_names.has(card) }
  }
  claim every card in @card_names {
    any clip in @expected { cards.name_of(clip) == card }
  }
  claim every clip in @expected {
    every folder in clip.folders { @folders.has(folder) }
  }
  claim every clip in @expected { @card_paths.has(cards.path_of(clip)) }
  claim cards.are_numbered_by_card(@expected, @card_numbers)
  claim @starts.are_of(@expected)
  claim every start: Int {
    (@clips_by_start.get(start) else 0) == @expected.count(clip => clip.media.start_frame == start)
  }

spec fn is_indexed_by_name(clips: [Source], by_name: Map<Text, List<Size>>) -> Bool {
  (every at, clip in clips { by_name.get(clip.name) is some(group) and group.has(at) })
    and every name, group in by_name {
      every at in group { at < clips.size and clips[at].name == name }
    }
}

spec fn is_indexed_by_normalized_path(files: [Source], by_path: Map<Text, List<Size>>) -> Bool {
  (every at, file in files { by_path.get(file.path) is some(group) and group.has(at) })
    and every path, group in by_path {
      every at in group { at < files.size and files[at].path == path }
    }
}

pub fn Catalog.new(take clips: List<Clip>, files: [Media]) -> Catalog {
  claim result.clips == clips
  claim result.found.size == files.size
    and every at, file in files { result.found[at].media == file }

  expected = clips.map(clip => Source(clip.media))
  found = files.map(file => Source.of_file(file))

  var clips_by_name = Map<Text, List<Size>>(), clips_by_start = Map<Int, Int>()
  for at, source in expected {
    clips_by_name.get_or_insert(source.name, []).push(at)
    clips_by_start.increment(source.media.start_frame)
  }

  (card_names, folders, card_paths) =
    (card_names_of(expected), folders_of(expected), card_paths_of(expected))
  card_numbers = cards.card_numbers(expected)
  starts = Starts(expected)
  files_by_normalized_path = index_by_normalized_path(found)
  Catalog {
    clips,
    expected,
    found,
    card_names,
    starts,
    folders,
    card_numbers,
    card_paths,
    clips_by_name,
    clips_by_start,
    files_by_normalized_path,
  }
}

fn index_by_normalized_path(files: [Source]) -> Map<Text, List<Size>> {
  claim is_indexed_by_normalized_path(files, result)

  var by_path = Map<Text, List<Size>>()
  for at, file in files { by_path.get_or_insert(file.path, []).push(at) }
  by_path
}

fn card_names_of(clips: [Source]) -> Set<Text> {
  claim every clip in clips {
    if cards.name_of(clip) is some(name) { result.has(name) }
  }

  claim every name in result {
    any clip in clips { cards.name_of(clip) == name }
  }

  var names = Set<Text>()
  for clip in clips {
    if cards.name_of(clip) is some(name) { _ = names.add(name) }
  }

  names
}

fn folders_of(clips: [Source]) -> Set<Text> {
  claim every clip in clips {
    every folder in clip.folders { result.has(folder) }
  }

  var folders = Set<Text>()
  for clip in clips { folders.extend(clip.folders) }
  folders
}

fn card_paths_of(clips: [Source]) -> Set<List<Text>> {
  claim every clip in clips { result.has(cards.path_of(clip)) }

  var card_paths = Set<List<Text>>()
  for clip in clips { _ = card_paths.add(cards.path_of(clip)) }
  card_paths
}

// There can be several, whose paths differ only until they're normalized.
pub fn Catalog.files_at(self, path: Str) -> [Size] {
  claim every file in result { file < @found.size and @found[file].path == path }
  claim every file, source in @found {
    if source.path == path { result.has(file) }
  }

  @files_by_normalized_path.get(path) else return []
}

pub spec fn Catalog.can_link(self, pair: Match) -> Bool {
  opaque
  pair.clip < @clips.size
    and pair.file < @found.size
    and footage.can_stand_for(@found[pair.file].media, @clips[pair.clip])
}

// Whether the editor could confirm this match. Every clip may be tried with every file, so this
// uses the card keys that were worked out beforehand.
pub fn Catalog.is_possible(self, pair: Match) -> Bool {
  claim result == @can_link(pair)

  file = @found[pair.file]
  file.media.covers(@clips[pair.clip])
    and not footage.cards_differ(file.label, @expected[pair.clip].label)
}

// Where the clip starts says something about which take it is.
pub spec fn Catalog.is_timed(self, clip: Source) -> Bool {
  clip.media.start_frame != 0
    and @expected.count(listed => listed.media.start_frame == clip.media.start_frame) <= 1
}

// The file has a folder of the clip's that sets its card apart from any other that's called alike.
spec fn Catalog.bears_whole_origin(self, file: Source, clip: Source) -> Bool {
  tags.file_has_card_name_spec(file, clip, @starts) and every listed in @expected {
    (own, other) = (cards.path_of(clip), cards.path_of(listed))
    if clip.label is none and own != other and own.last() == other.last() {
      any folder in own {
        not other.has(folder) and tags.file_points_to_clip_spec(file, folder, clip, @starts)
      }
    }
  }
}

// If its frames say nothing, the file names the clip's card, whether or not a namesake is listed.
pub spec fn Catalog.is_tied_to_its_card(self, pair: Match) -> Bool {
  opaque
  clip = @expected.get(pair.clip) else return false
  file = @found.get(pair.file) else return false
  source.same_frames(file, clip) or @is_timed(clip) or @bears_whole_origin(file, clip)
}

// The file has the clip's exact frames, or names its card. An overlapping timecode isn't enough,
// since the time of day repeats.
pub spec fn Catalog.shows_its_card(self, pair: Match) -> Bool {
  opaque
  clip = @expected.get(pair.clip) else return false
  file = @found.get(pair.file) else return false
  source.same_frames(file, clip) or @bears_whole_origin(file, clip)
}

pub spec fn Catalog.share_a_card(self, a: Size, b: Size) -> Bool {
  opaque
  a < @expected.size and b < @expected.size and cards.from_one_card(@expected[a], @expected[b])
}

// The clip had every frame that the file has.
pub spec fn Catalog.adds_no_frame(self, pair: Match) -> Bool {
  opaque
  clip = @expected.get(pair.clip) else return false
  file = @found.get(pair.file) else return false
  footage.has_frames(clip.media, file.media.start_frame, file.media.length)
}

// Some cameras start every clip at the same frame, so all their clips overlap. What looks like a
// trimmed copy may then as well be a namesake from a card that the edit doesn't use.
pub fn Catalog.may_be_from_unlisted_card(self, file: Source, clip: Source) -> Bool {
  not (file.media.has_same_frames(clip.media) or @has_timecode(clip) or @names_card_of(file, clip))
}

// Whether the file could as well be another card's take, from the same time of day.
pub fn Catalog.leaves_card_in_doubt(self, pair: Match) -> Bool {
  claim result or @shows_its_card(pair)
  claim if namesakes.is_plain_copy(self, pair) { not result }

  (clip, file) = (@expected[pair.clip], @found[pair.file])
  not (file.media.has_same_frames(clip.media) or @names_card_of(file, clip))
}

pub fn Catalog.are_from_one_card(self, a: Size, b: Size) -> Bool {
  claim result == @share_a_card(a, b)

  @card_numbers[a] == @card_numbers[b]
}

// A camera without timecode starts its clips at frame 0, or all at some other frame.
pub fn Catalog.has_timecode(self, clip: Source) -> Bool {
  claim result == @is_timed(clip)

  clip.media.start_frame > 0 and @clips_by_start[clip.media.start_frame] <= 1
}

// CamA alone doesn't name a card if the edit has both Day1/CamA and Day2/CamA.
fn Catalog.names_card_of(self, file: Source, clip: Source) -> Bool {
  claim if result { @bears_whole_origin(file, clip) }

  if not tags.file_has_card_name(file, clip, @starts) { return false }
  if clip.label is not none { return true }
  own = cards.path_of(clip)
  for other in @card_paths {
    if own.last() == other.last()
        and own != other
        and not tags.file_has_own_folder(file, clip, own, other, @starts) {
      return false
    }
  }

  true
}
