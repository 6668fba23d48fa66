// A project's two lists, indexed so that the rules on matching can look things up quickly.
import ./cards
import ./footage { Clip, Media }
import ./name_starts { Starts }
import ./source { Source }

// A clip and a file, by their positions in the lists.
pub data Match { clip: Size, file: Size }

pub type Catalog {
  pub readonly clips: List<Clip>,
  pub readonly expected: List<Source>,  // one for each clip
  pub readonly found: List<Source>,
  pub readonly card_names: Set<Text>,
  pub readonly starts: Starts,
  pub readonly folders: Set<Text>,  // all that any clip was in
  card_numbers: List<Size>,         // one for each clip
  pub readonly card_paths: Set<List<Text>>,
  pub readonly clips_by_name: Map<Text, List<Size>>,
  clips_by_start: Map<Int, Int>,
  files_by_normalized_path: Map<Text, List<Size>>,
}
  claim @expected.size == @clips.size
    and every at, clip in @clips { @expected[at].media == clip.media }
  claim is_indexed_by_name(@expected, @clips_by_name)
  claim is_indexed_by_normalized_path(@found, @files_by_normalized_path)
  claim every clip in @expected {
    if cards.name_of(clip) is some(card) { @card_names.has(card) }
  }
  claim every card in @card_names {
    any clip in @expected { cards.name_of(clip) == card }
  }
  claim every clip in @expected {
    every folder in clip.folders { @folders.has(folder) }
  }
  claim every clip in @expected { @card_paths.has(cards.path_of(clip)) }
  claim cards.are_numbered_by_card(@expected, @card_numbers)
  claim @starts.are_of(@expected)
  claim every start: Int {
    (@clips_by_start.get(start) else 0) == @expected.count(clip => clip.media.start_frame == start)
  }

spec fn is_indexed_by_name(clips: [Source], by_name: Map<Text, List<Size>>) -> Bool {
  (every at, clip in clips { by_name.get(clip.name) is some(group) and group.has(at) })
    and every name, group in by_name {
      every at in group { at < clips.size and clips[at].name == name }
    }
}

spec fn is_indexed_by_normalized_path(files: [Source], by_path: Map<Text, List<Size>>) -> Bool {
  (every at, file in files { by_path.get(file.path) is some(group) and group.has(at) })
    and every path, group in by_path {
      every at in group { at < files.size and files[at].path == path }
    }
}

pub fn Catalog.new(take clips: List<Clip>, files: [Media]) -> Catalog {
  claim result.clips == clips
  claim result.found.size == files.size
    and every at, file in files { result.found[at].media == file }

  expected = clips.map(clip => Source(clip.media))
  found = files.map(file => Source.of_file(file))

  var clips_by_name = Map<Text, List<Size>>(), clips_by_start = Map<Int, Int>()
  for at, source in expected {
    clips_by_name.get_or_insert(source.name, []).push(at)
    clips_by_start.increment(source.media.start_frame)
  }

  (card_names, folders, card_paths) =
    (card_names_of(expected), folders_of(expected), card_paths_of(expected))
  card_numbers = cards.card_numbers(expected)
  starts = Starts(expected)
  files_by_normalized_path = index_by_normalized_path(found)
  Catalog {
    clips,
    expected,
    found,
    card_names,
    starts,
    folders,
    card_numbers,
    card_paths,
    clips_by_name,
    clips_by_start,
    files_by_normalized_path,
  }
}

fn index_by_normalized_path(files: [Source]) -> Map<Text, List<Size>> {
  claim is_indexed_by_normalized_path(files, result)

  var by_path = Map<Text, List<Size>>()
  for at, file in files { by_path.get_or_insert(file.path, []).push(at) }
  by_path
}

fn card_names_of(clips: [Source]) -> Set<Text> {
  claim every clip in clips {
    if cards.name_of(clip) is some(name) { result.has(name) }
  }

  claim every name in result {
    any clip in clips { cards.name_of(clip) == name }
  }

  var names = Set<Text>()
  for clip in clips {
    if cards.name_of(clip) is some(name) { _ = names.add(name) }
  }

  names
}

fn folders_of(clips: [Source]) -> Set<Text> {
  claim every clip in clips {
    every folder in clip.folders { result.has(folder) }
  }

  var folders = Set<Text>()
  for clip in clips { folders.extend(clip.folders) }
  folders
}

fn card_paths_of(clips: [Source]) -> Set<List<Text>> {
  claim every clip in clips { result.has(cards.path_of(clip)) }

  var card_paths = Set<List<Text>>()
  for clip in clips { _ = card_paths.add(cards.path_of(clip)) }
  card_paths
}

// There can be several, whose paths differ only until they're normalized.
pub fn Catalog.files_at(self, path: Str) -> [Size] {
  claim every file in result { file < @found.size and @found[file].path == path }
  claim every file, source in @found {
    if source.path == path { result.has(file) }
  }

  @files_by_normalized_path.get(path) else return []
}

pub spec fn Catalog.is_possible_spec(self, pair: Match) -> Bool {
  opaque
  pair.clip < @clips.size
    and pair.file < @found.size
    and footage.can_stand_for(@found[pair.file].media, @clips[pair.clip])
}

// Whether the editor could confirm this match. Every clip may be tried with every file, so this
// uses the card keys that were worked out beforehand.
pub fn Catalog.is_possible(self, pair: Match) -> Bool {
  claim result == @is_possible_spec(pair)

  file = @found[pair.file]
  file.media.covers(@clips[pair.clip])
    and not footage.cards_differ(file.label, @expected[pair.clip].label)
}

pub spec fn Catalog.are_from_one_card_spec(self, a: Size, b: Size) -> Bool {
  opaque
  a < @expected.size and b < @expected.size and cards.from_one_card(@expected[a], @expected[b])
}

pub fn Catalog.are_from_one_card(self, a: Size, b: Size) -> Bool {
  claim result == @are_from_one_card_spec(a, b)

  @card_numbers[a] == @card_numbers[b]
}

// Where the clip starts says something about which take it is.
pub spec fn Catalog.has_timecode_spec(self, clip: Source) -> Bool {
  clip.media.start_frame != 0
    and @expected.count(listed => listed.media.start_frame == clip.media.start_frame) <= 1
}

// A camera without timecode starts its clips at frame 0, or all at some other frame.
pub fn Catalog.has_timecode(self, clip: Source) -> Bool {
  claim result == @has_timecode_spec(clip)

  clip.media.start_frame > 0 and @clips_by_start[clip.media.start_frame] <= 1
}
