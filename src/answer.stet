// The editor's answers, and which of them still apply once a list has been replaced.
import json { Json }
import ./catalog { Catalog, Match }
import ./footage { Clip, Label, Media, Mismatch }
import ./linking { Job }

pub type Verdict = confirm | reject
pub Verdict is Json

// `clip` and `file` are as they were listed when the editor answered.
pub data Answer { verdict: Verdict, clip_id: Label, clip: Media, file: Media }

// Whether the two can't both be kept.
pub fn Answer.clashes_with(self, other: Answer) -> Bool {
  (same_clip, same_file) = (@clip_id == other.clip_id, @file.path == other.file.path)
  both_confirm = @verdict is :confirm and other.verdict is :confirm
  if both_confirm { same_clip or same_file } else { same_clip and same_file }
}

pub type Lists {
  clips: List<Clip>,
  files: List<Media>,
  clips_by_id: Map<Text, Size>,
  files_by_path: Map<Text, Size>,
}

pub fn Lists.new(take clips: List<Clip>, take files: List<Media>) -> Lists {
  var clips_by_id = Map<Text, Size>(), files_by_path = Map<Text, Size>()
  for at, clip in clips { clips_by_id[clip.id] = at }
  for at, file in files { files_by_path[file.path] = at }
  Lists { clips, files, clips_by_id, files_by_path }
}

pub type Refusal = unknown_clip | unknown_file | impossible(Mismatch)

pub fn Lists.new_answer(self, verdict: Verdict, clip_id: Str, path: Str) -> Answer {
  clip = @clips[@clips_by_id.get(clip_id) else fail Refusal.unknown_clip]
  file = @files[@files_by_path.get(path) else fail Refusal.unknown_file]
  if verdict is :confirm and footage.mismatch(clip, file) is some(why) {
    fail Refusal.impossible(why)
  }

  Answer { verdict, clip_id: clip.id, clip: clip.media, file }
}

spec fn Lists.can_link(self, pair: Match) -> Bool {
  pair.clip < @clips.size
    and pair.file < @files.size
    and footage.can_stand_for(@files[pair.file], @clips[pair.clip])
}

// Returns the match that an answer is about, or none if the answer has lapsed. A confirmation is
// only good for the footage that the editor saw, and not for other footage under the same id or
// path.
pub fn Lists.in_force(self, answer: Answer) -> Match? {
  claim if answer.verdict is :confirm and result is some(found) { @can_link(found) }

  pair = Match {
    clip: try @clips_by_id.get(answer.clip_id),
    file: try @files_by_path.get(answer.file.path),
  }

  if answer.verdict is :reject { return pair }

  (clip, file) = (@clips[pair.clip], @files[pair.file])
  is_unchanged = is_same_footage(answer.clip, clip.media) and is_same_footage(answer.file, file)
  if is_unchanged and footage.mismatch(clip, file) is none { pair } else { none }
}

fn is_same_footage(seen: Media, listed: Media) -> Bool {
  seen.path == listed.path
    and seen.has_same_frames(listed)
    and not seen.is_from_another_card(listed)
}

// `answers` goes from the oldest.
pub fn Lists.job(self, answers: [Answer]) -> Job {
  claim result.catalog.clips == @clips
  claim result.catalog.found.size == @files.size
    and every at, file in @files { result.catalog.found[at].media == file }
  claim every pair in result.confirmed { result.catalog.can_link(pair) }

  var confirmed = List<Match>(), rejected = Set<Match>()
  for answer in answers {
    invariant every earlier in confirmed { @can_link(earlier) }

    pair = @in_force(answer) else continue
    match answer.verdict {
      :confirm => confirmed.push(pair)
      :reject => _ = rejected.add(pair)
    }
  }

  Job { catalog: Catalog(@clips, @files), confirmed, rejected }
}

pub proof fn every_link_has_its_frames_and_card(lists: Lists, answers: [Answer]) {
  claim if lists.job(answers).links() returns links {
    every clip, link in links { link.pair.clip == clip and lists.can_link(link.pair) }
  }
}
