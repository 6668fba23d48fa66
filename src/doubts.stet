// Finds the doubtful matches: for each clip that has no link, the free files that look most like
// it.
import ./cards
import ./catalog { Catalog, Match }
import ./footage { Media }
import ./job { Job }
import ./link { Link }
import ./paths
import ./source { Source }

const files_per_clip = 3

// Every clip is compared with every file, so only this many words at the end of a path count.
const words_compared = 16

// `clues` counts one each for the same frames, a like name, and the clip's card.
pub data Likeness { clues: Int, has_card: Bool, shared_words: Int, has_same_frames: Bool }
pub Likeness is Ordered

pub data Doubt { pair: Match, likeness: Likeness }

// Words, as a sorted list of numbers from one vocabulary. Each also sets one of the `bits`, which
// is usually enough to show that another set lacks it.
data WordSet { numbers: List<Int>, bits: u64 }

// `path` has the words of both its folders and its name.
data Words { name: WordSet, folders: WordSet, path: WordSet, card_name: WordSet }

fn Words.new(source: Source, edit vocabulary: Map<Text, Int>) -> Words {
  name = paths.name_span(source.path)
  Words {
    name: numbered(source.name, edit vocabulary),
    folders: numbered(source.path[..name.start], edit vocabulary),
    path: numbered(source.path[..name.end], edit vocabulary),
    card_name: numbered(cards.name_of(source) else "", edit vocabulary),
  }
}

fn numbered(text: Str, edit vocabulary: Map<Text, Int>) -> WordSet {
  var numbers = List<Int>()
  for word in paths.words(text).last_items(words_compared) {
    numbers.push(vocabulary.get_or_insert(word, vocabulary.size))
  }

  numbers.sort()
  numbers.dedup()
  var bits: u64 = 0
  for number in numbers { bits |= u64(1) << (number % 64) }
  WordSet { numbers, bits }
}

fn count_shared(a: WordSet, b: WordSet) -> Int {
  if (a.bits & b.bits) == 0 { return 0 }
  var count = 0, in_b = 0
  for word in a.numbers {
    while in_b < b.numbers.size and b.numbers[in_b] < word { in_b += 1 }
    if in_b < b.numbers.size and b.numbers[in_b] == word { count += 1 }
  }

  count
}

fn is_part_of(part: WordSet, whole: WordSet) -> Bool {
  (part.bits & ~whole.bits) == 0
    and not part.numbers.is_empty()
    and count_shared(part, whole) == part.numbers.size
}

// Whether all the words of either name are among the other's, in any order. This isn't
// `names.bears`, which decides what a search links and so wants the clip's name whole. Here a name
// only prompts a question, and sets of words are quick enough to try every clip with every file.
// They also end words differently: to `paths.words` an en dash is a letter, so C0001–good bears the
// name C0001, but isn't like it.
fn have_like_names(a: Words, b: Words) -> Bool {
  is_part_of(a.name, b.name) or is_part_of(b.name, a.name)
}

// The part of a file's path in which a card's name is a clue.
type Scope = whole_path | folders

// A clip that has no link.
data LostClip { at: Size, media: read Media, words: Words, has_timecode: Bool, card_scope: Scope }

fn LostClip.new(catalog: Catalog, at: Size, edit vocabulary: Map<Text, Int>) -> LostClip {
  source = catalog.expected[at]

  // A file called DJI_0001 needn't be from the card DJI, if another card's names start that way.
  is_anothers_start =
    cards.name_of(source) is some(card) and catalog.starts.is_anothers(card, source)
  LostClip {
    at,
    media: source.media,
    words: Words(source, edit vocabulary),
    has_timecode: catalog.has_timecode(source),
    card_scope: if is_anothers_start { :folders } else { :whole_path },
  }
}

// A file that has no link. `names_a_card` is whether it lies under the card of any listed clip.
data FreeFile { at: Size, media: read Media, words: Words, names_a_card: Bool }

fn FreeFile.new(catalog: Catalog, at: Size, edit vocabulary: Map<Text, Int>) -> FreeFile {
  source = catalog.found[at]
  is_under_one = cards.name_of(source) is some(card) and catalog.card_names.has(card)
  starts_with_one = paths.words(source.name).first() is some(card)
    and catalog.card_names.has(card)
    and catalog.starts.can_name_a_card(card)
  FreeFile {
    at,
    media: source.media,
    words: Words(source, edit vocabulary),
    names_a_card: is_under_one or starts_with_one,
  }
}

fn FreeFile.has_card_of(self, clip: LostClip) -> Bool {
  in_scope = match clip.card_scope {
    :whole_path => @words.path
    :folders => @words.folders
  }

  is_part_of(clip.words.card_name, in_scope) or is_part_of(clip.words.card_name, @words.card_name)
}

// Returns none if nothing suggests that the file is this clip's.
fn likeness_of(clip: LostClip, file: FreeFile) -> Likeness? {
  has_same_frames = file.media.has_same_frames(clip.media)
  looks_trimmed = file.media.is_cut_from(clip.media)
    or (clip.has_timecode and file.media.start_frame == clip.media.start_frame)
  has_name = have_like_names(clip.words, file.words)
  if not (has_same_frames or looks_trimmed or has_name) { return none }

  // Another card's file needs a strong likeness, or a lost clip would lead to endless questions.
  has_card = file.has_card_of(clip)
  if file.names_a_card and not has_card and not (has_same_frames or (looks_trimmed and has_name)) {
    return none
  }

  Likeness {
    clues: [has_same_frames, has_name, has_card].count(is_there => is_there),
    has_card,
    shared_words: count_shared(clip.words.path, file.words.path),
    has_same_frames,
  }
}

// A yes to it would be accepted, and would take no file from another clip.
pub spec fn is_worth_asking(job: Job, links: Map<Size, Link>, pair: Match) -> Bool {
  opaque
  job.catalog.is_possible_spec(pair)
    and not job.rejected.has(pair)
    and not links.has(pair.clip)
    and every _, link in links { link.pair.file != pair.file }
}

// They come in the order of their clips, and each clip's go from the likeliest.
pub fn doubtful_matches(job: Job, links: Map<Size, Link>) -> List<Doubt> {
  claim every doubt in result { is_worth_asking(job, links, doubt.pair) }

  linked_files = files_of(links)
  var vocabulary = Map<Text, Int>(), free_files = List<FreeFile>()
  for at in 0..job.catalog.found.size {
    invariant every file in free_files { not linked_files.has(file.at) }

    if not linked_files.has(at) { free_files.push(FreeFile(job.catalog, at, edit vocabulary)) }
  }

  var doubts = List<Doubt>()
  for clip in 0..job.catalog.expected.size {
    if not links.has(clip) {
      doubts.append(likeliest(job, LostClip(job.catalog, clip, edit vocabulary), free_files))
    }
  }

  doubts
}

fn files_of(links: Map<Size, Link>) -> Set<Size> {
  claim every _, link in links { result.has(link.pair.file) }

  var files = Set<Size>()
  for _, link in links { _ = files.add(link.pair.file) }
  files
}

fn likeliest(job: Job, clip: LostClip, free_files: [FreeFile]) -> List<Doubt> {
  claim every doubt in result {
    job.catalog.is_possible_spec(doubt.pair)
      and not job.rejected.has(doubt.pair)
      and doubt.pair.clip == clip.at
      and any file in free_files { file.at == doubt.pair.file }
  }

  // Another take may promise to settle more than the clip's exact copy, so it mustn't compete.
  has_exact_copy = free_files.any(
    file => file.media.has_same_frames(clip.media)
      and have_like_names(clip.words, file.words)
      and job.allows(Match { clip: clip.at, file: file.at })
  )

  var best = List<Doubt>()
  for file in free_files {
    if not file.media.overlaps(clip.media) { continue }
    if has_exact_copy and not file.media.has_same_frames(clip.media) { continue }
    likeness = likeness_of(clip, file) else continue
    rank = best.count(doubt => doubt.likeness >= likeness)
    pair = Match { clip: clip.at, file: file.at }
    if rank < files_per_clip and job.allows(pair) {
      best.insert(rank, Doubt { pair, likeness })
      best.truncate(files_per_clip)
    }
  }

  best
}
