// The editor's answers, and which of them still apply once a list has been replaced.
import json { Json }
import ./catalog { Catalog, Match }
import ./footage { Clip, Label, Media, Mismatch }
import ./job { Job }
import ./paths
import ./search { Obstacle }
import ./source { Source }
import ./tags

pub type Verdict = confirm | reject
pub Verdict is Json

// `clip` and `file` are as they were listed when the editor answered. `search` is the folder in
// which a confirmation looks for the other clips, as the editor gave it.
pub data Answer { verdict: Verdict, clip_id: Label, clip: Media, file: Media, search: Text? = none }

// Whether the two can't both be kept.
pub fn Answer.clashes_with(self, other: Answer) -> Bool {
  (same_clip, same_file) = (@clip_id == other.clip_id, @file.path == other.file.path)
  both_confirm = @verdict is :confirm and other.verdict is :confirm
  if both_confirm { same_clip or same_file } else { same_clip and same_file }
}

pub type Lists {
  pub readonly clips: List<Clip>,
  pub readonly files: List<Media>,
  clips_by_id: Map<Text, Size>,
  files_by_path: Map<Text, Size>,
}
  claim every at, clip in @clips { @clips_by_id.get(clip.id) == at }
  claim every id, at in @clips_by_id { @clips.get(at)?.id == id }
  claim every at, file in @files { @files_by_path.get(file.path) == at }
  claim every path, at in @files_by_path { @files.get(at)?.path == path }

pub fn Lists.new(take clips: List<Clip>, take files: List<Media>) -> Lists {
  claim result.clips == clips and result.files == files

  clips_by_id = positions(clips.map(clip => copy clip.id))
  files_by_path = positions(files.map(file => copy file.path))
  Lists { clips, files, clips_by_id, files_by_path }
}

fn positions(keys: [Text]) -> Map<Text, Size> {
  claim every at, key in keys { result.get(key) == at }
  claim every key, at in result { keys.get(at) == key }

  var found = Map<Text, Size>()
  for at, key in keys {
    if found.get_or_insert(key, at) != at { panic("a list that repeats a key is never saved") }
  }

  found
}

pub type Refusal =
  | blank_folder
  | search_on_rejection
  | unknown_clip
  | unknown_file
  | impossible(Mismatch)
  | cannot_search(Obstacle)

pub fn Lists.new_answer(
  self,
  verdict: Verdict,
  clip_id: Str,
  path: Str,
  folder: Str? = none,
) -> Answer {
  // A listed match can always be rejected, and confirmed unless it's impossible. A search also
  // needs a yes, a folder that isn't blank, and no obstacle.
  claim every pair: Match {
    if @clips.get(pair.clip)?.id == clip_id and @files.get(pair.file)?.path == path {
      succeeds
          == ((verdict is :reject or @can_link(pair))
            and if folder is some(given) {
              verdict is :confirm
                and paths.normalize(given).size > 0
                and search.obstacle(
                  given,
                  Source(@clips[pair.clip].media),
                  Source(@files[pair.file]),
                ) is none
            })
        and if succeeds {
          result.verdict == verdict and result.search == folder and @applies(result, pair)
        }
    }
  }

  if folder is some(given) {
    if verdict is :reject { fail Refusal.search_on_rejection }
    if paths.normalize(given).is_empty() { fail Refusal.blank_folder }
  }

  clip = @clips[@clips_by_id.get(clip_id) else fail Refusal.unknown_clip]
  file = @files[@files_by_path.get(path) else fail Refusal.unknown_file]
  if verdict is :confirm and footage.mismatch(clip, file) is some(why) {
    fail Refusal.impossible(why)
  }

  if folder is some(given)
      and search.obstacle(given, Source(clip.media), Source(file)) is some(why) {
    fail Refusal.cannot_search(why)
  }

  Answer { verdict, clip_id: clip.id, clip: clip.media, file, search: folder }
}

pub spec fn Lists.can_link(self, pair: Match) -> Bool {
  pair.clip < @clips.size
    and pair.file < @files.size
    and footage.can_stand_for(@files[pair.file], @clips[pair.clip])
}

pub spec fn is_as_seen(seen: Media, listed: Media) -> Bool {
  (seen.path, seen.start_frame, seen.length) == (listed.path, listed.start_frame, listed.length)
    and not footage.state_different_cards(seen, listed)
}

// Any card that's stated now was there for the editor to see, as a label or in one of the paths.
spec fn Answer.saw_card_of(self, listed: Media) -> Bool {
  opaque
  card = listed.card_key() else return true
  showed(@clip, card) or showed(@file, card)
}

spec fn showed(seen: Media, card: Str) -> Bool {
  seen.card_key() == card or (Source(seen) returns _ and tags.is_visible_spec(Source(seen), card))
}

// Whether the answer is about this match, and hasn't lapsed.
pub spec fn Lists.applies(self, answer: Answer, pair: Match) -> Bool {
  opaque
  clip = @clips.get(pair.clip) else return false
  file = @files.get(pair.file) else return false
  still_holds = is_as_seen(answer.clip, clip.media)
    and is_as_seen(answer.file, file)
    and footage.can_stand_for(file, clip)
    and (clip.media.card_key() == file.card_key()
      or (answer.saw_card_of(clip.media) and answer.saw_card_of(file)))
  clip.id == answer.clip_id
    and file.path == answer.file.path
    and (answer.verdict is :reject or still_holds)
}

pub spec fn Lists.says(self, answers: [Answer], verdict: Verdict, pair: Match) -> Bool {
  any answer in answers { answer.verdict == verdict and @applies(answer, pair) }
}

// Returns the match that an answer is about, or none if the answer has lapsed. A confirmation is
// only good for the footage that the editor saw, and not for other footage under the same id or
// path.
pub fn Lists.in_force(self, answer: Answer) -> Match? {
  claim if answer.verdict is :confirm and result is some(found) { @can_link(found) }
  claim if result is some(found) { @applies(answer, found) }
  claim every pair: Match {
    if @applies(answer, pair) { result == pair }
  }

  pair = Match {
    clip: try @clips_by_id.get(answer.clip_id),
    file: try @files_by_path.get(answer.file.path),
  }

  if answer.verdict is :reject { return pair }

  (clip, file) = (@clips[pair.clip], @files[pair.file])
  is_unchanged = is_same_footage(answer.clip, clip.media) and is_same_footage(answer.file, file)
  if not is_unchanged or answer.would_join_new_cards(clip.media, file) { return none }
  if footage.mismatch(clip, file) is none { pair } else { none }
}

// A confirmation teaches that its two cards are one, so it can't extend to a label that's news.
fn Answer.would_join_new_cards(self, clip: Media, file: Media) -> Bool {
  clip.card_key() != file.card_key() and (@missed_card_of(clip) or @missed_card_of(file))
}

fn Answer.missed_card_of(self, listed: Media) -> Bool {
  claim result == (not @saw_card_of(listed))

  card = listed.card_key() else return false

  // This is the usual case, and saves taking the paths apart.
  if @clip.card_key() == card or @file.card_key() == card { return false }
  not tags.is_visible(Source(@clip), card) and not tags.is_visible(Source(@file), card)
}

fn is_same_footage(seen: Media, listed: Media) -> Bool {
  seen.path == listed.path
    and seen.has_same_frames(listed)
    and not seen.is_from_another_card(listed)
}

// `answers` goes from the oldest.
pub fn Lists.job(self, answers: [Answer]) -> Job {
  claim result.catalog.clips == @clips
  claim result.catalog.found.size == @files.size
    and every at, file in @files { result.catalog.found[at].media == file }
  claim every pair in result.confirmed { result.catalog.is_possible_spec(pair) }

  // Every answer that's in force gets through, nothing else does, and the order is kept.
  claim every pair: Match { result.confirmed.has(pair) == @says(answers, :confirm, pair) }
  claim every pair: Match { result.rejected.has(pair) == @says(answers, :reject, pair) }
  claim result.confirmed
    == answers.filter(answer => answer.verdict is :confirm).filter_map(answer => @in_force(answer))

  // So do their searches.
  claim every pair, folder in result.searches {
    any answer in answers {
      answer.verdict is :confirm and @applies(answer, pair) and answer.search == folder
    }
  }

  claim every answer in answers {
    every pair: Match {
      if answer.verdict is :confirm and answer.search is not none and @applies(answer, pair) {
        result.searches.has(pair)
      }
    }
  }

  claim if agree(answers) {
    every a in result.confirmed {
      every b in result.confirmed { (a.clip == b.clip) == (a.file == b.file) }
    }
  }

  var confirmed = List<Match>(), rejected = Set<Match>(), searches = Map<Match, Text>()
  for answer in answers {
    invariant every earlier in confirmed { @can_link(earlier) }

    pair = @in_force(answer) else continue
    match answer.verdict {
      :confirm => {
        confirmed.push(pair)
        if answer.search is some(folder) { searches[pair] = folder }
      }
      :reject => _ = rejected.add(pair)
    }
  }

  Job { catalog: Catalog(@clips, @files), confirmed, rejected, searches }
}

// What the store's unique indexes keep true of a project's answers.
pub spec fn agree(answers: [Answer]) -> Bool {
  every a in answers {
    every b in answers {
      (same_clip, same_file) = (a.clip_id == b.clip_id, a.file.path == b.file.path)
      (if same_clip and same_file { a.verdict == b.verdict })
        and if a.verdict is :confirm and b.verdict is :confirm { same_clip == same_file }
    }
  }
}
