// Finds the doubtful matches: for each clip that has no link, the free files that look most like
// it.
import ./cards
import ./catalog { Catalog, Match }
import ./footage { Media }
import ./job { Job }
import ./link { Link }
import ./paths
import ./source { Source }

const files_per_clip = 3

// Every clip is compared with every file, so only this many words at the end of a path count.
const words_compared = 16

// `clues` counts one each for the same frames, a name that's part of the other, and the clip's card
// in the file's path.
pub data Likeness { clues: Int, has_origin: Bool, shared_words: Int, has_same_frames: Bool }
pub Likeness is Ordered

pub data Doubt { pair: Match, likeness: Likeness }

// Words, as a sorted list of numbers from one vocabulary. Each also sets one of the `bits`, which
// is usually enough to show that another set lacks it.
data WordSet { numbers: List<Int>, bits: u64 }

// The words of a name, of its card and of its whole path.
data Words { name: WordSet, origin: WordSet, path: WordSet }

fn words_of(source: Source, edit vocabulary: Map<Text, Int>) -> Words {
  stem = source.path[..paths.name_span(source.path).end]
  Words {
    name: numbered(source.name, edit vocabulary),
    origin: numbered(cards.name_of(source) else "", edit vocabulary),
    path: numbered(stem, edit vocabulary),
  }
}

fn numbered(text: Str, edit vocabulary: Map<Text, Int>) -> WordSet {
  var numbers = List<Int>()
  for word in paths.words(text).last_items(words_compared) {
    numbers.push(vocabulary.get_or_insert(word, vocabulary.size))
  }

  numbers.sort()
  numbers.dedup()
  var bits: u64 = 0
  for number in numbers { bits |= u64(1) << (number % 64) }
  WordSet { numbers, bits }
}

fn count_shared(a: WordSet, b: WordSet) -> Int {
  if (a.bits & b.bits) == 0 { return 0 }
  var count = 0, in_b = 0
  for word in a.numbers {
    while in_b < b.numbers.size and b.numbers[in_b] < word { in_b += 1 }
    if in_b < b.numbers.size and b.numbers[in_b] == word { count += 1 }
  }

  count
}

fn is_part_of(part: WordSet, whole: WordSet) -> Bool {
  (part.bits & ~whole.bits) == 0
    and not part.numbers.is_empty()
    and count_shared(part, whole) == part.numbers.size
}

fn names_match(a: Words, b: Words) -> Bool {
  is_part_of(a.name, b.name) or is_part_of(b.name, a.name)
}

// A file that has no link. `names_a_card` is whether it lies under the card of any listed clip.
data FreeFile { at: Size, words: Words, folders: WordSet, names_a_card: Bool }

fn FreeFile.new(catalog: Catalog, at: Size, edit vocabulary: Map<Text, Int>) -> FreeFile {
  source = catalog.found[at]
  is_under_one = cards.name_of(source) is some(card) and catalog.card_names.has(card)
  starts_with_one = paths.words(source.name).first() is some(card)
    and catalog.card_names.has(card)
    and catalog.starts.can_name_a_card(card)
  FreeFile {
    at,
    words: words_of(source, edit vocabulary),
    folders: numbered(source.path[..paths.name_span(source.path).start], edit vocabulary),
    names_a_card: is_under_one or starts_with_one,
  }
}

// Returns none if nothing suggests that the file is this clip's. `name_counts` is whether the
// clip's card means anything in a name.
fn likeness_of(
  clip: Media,
  has_timecode: Bool,
  name_counts: Bool,
  words: Words,
  media: Media,
  file: FreeFile,
) -> Likeness? {
  has_same_frames = media.has_same_frames(clip)
  looks_trimmed =
    media.is_cut_from(clip) or (has_timecode and media.start_frame == clip.start_frame)
  has_name = names_match(words, file.words)
  if not (has_same_frames or looks_trimmed or has_name) { return none }

  // Another card's file needs a strong likeness, or a lost clip would lead to endless questions.
  place = if name_counts { file.words.path } else { file.folders }
  has_origin = is_part_of(words.origin, place) or is_part_of(words.origin, file.words.origin)
  if file.names_a_card
      and not has_origin
      and not (has_same_frames or (looks_trimmed and has_name)) {
    return none
  }

  Likeness {
    clues: [has_same_frames, has_name, has_origin].count(is_there => is_there),
    has_origin,
    shared_words: count_shared(words.path, file.words.path),
    has_same_frames,
  }
}

// A yes to it would be accepted, and would take no file from another clip.
pub spec fn is_worth_asking(job: Job, links: Map<Size, Link>, pair: Match) -> Bool {
  opaque
  job.catalog.is_possible_spec(pair)
    and not job.rejected.has(pair)
    and not links.has(pair.clip)
    and every _, link in links { link.pair.file != pair.file }
}

// They come in the order of their clips, and each clip's go from the likeliest.
pub fn doubtful_matches(job: Job, links: Map<Size, Link>) -> List<Doubt> {
  claim every doubt in result { is_worth_asking(job, links, doubt.pair) }

  linked_files = files_of(links)
  var vocabulary = Map<Text, Int>(), free_files = List<FreeFile>()
  for at in 0..job.catalog.found.size {
    invariant every file in free_files { not linked_files.has(file.at) }

    if not linked_files.has(at) { free_files.push(FreeFile(job.catalog, at, edit vocabulary)) }
  }

  var doubts = List<Doubt>()
  for clip, source in job.catalog.expected {
    if not links.has(clip) {
      doubts.append(likeliest(job, clip, words_of(source, edit vocabulary), free_files))
    }
  }

  doubts
}

fn files_of(links: Map<Size, Link>) -> Set<Size> {
  claim every _, link in links { result.has(link.pair.file) }

  var files = Set<Size>()
  for _, link in links { _ = files.add(link.pair.file) }
  files
}

fn likeliest(job: Job, clip: Size, words: Words, free_files: [FreeFile]) -> List<Doubt> {
  claim every doubt in result {
    job.catalog.is_possible_spec(doubt.pair)
      and not job.rejected.has(doubt.pair)
      and doubt.pair.clip == clip
      and any file in free_files { file.at == doubt.pair.file }
  }

  wanted = job.catalog.clips[clip].media
  source = job.catalog.expected[clip]
  has_timecode = job.catalog.has_timecode(source)
  name_counts =
    not (cards.name_of(source) is some(card) and job.catalog.starts.is_anothers(card, source))

  // Another take may promise to settle more than the clip's exact copy, so it mustn't compete.
  has_exact_copy = free_files.any(
    file => job.catalog.found[file.at].media.has_same_frames(wanted)
      and names_match(words, file.words)
      and job.allows(Match { clip, file: file.at })
  )

  var best = List<Doubt>()
  for file in free_files {
    media = job.catalog.found[file.at].media
    if not media.overlaps(wanted) { continue }
    if has_exact_copy and not media.has_same_frames(wanted) { continue }
    likeness = likeness_of(wanted, has_timecode, name_counts, words, media, file) else continue
    rank = best.count(doubt => doubt.likeness >= likeness)
    pair = Match { clip, file: file.at }
    if rank < files_per_clip and job.allows(pair) {
      best.insert(rank, Doubt { pair, likeness })
      best.truncate(files_per_clip)
    }
  }

  best
}
