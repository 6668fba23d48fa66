// Finds the files that are still at their clips' own paths.
import ./catalog { Catalog, Match }
import ./footage
import ./namesakes
import ./other_frames
import ./source { Source }

// The file is listed at the clip's very path, and could be its own. Cards take turns at one mount
// point, and their folders get swapped. So the path doesn't vouch for other frames or for a
// namesake's take, or choose between two clips that had it.
pub spec fn holds_of(catalog: Catalog, pair: Match) -> Bool {
  opaque
  clip = catalog.expected.get(pair.clip) else return false
  file = catalog.found.get(pair.file) else return false
  file.media.path == clip.media.path
    and catalog.is_possible_spec(pair)
    and is_the_same_take_spec(catalog, pair)
    and other_frames.shows_its_card(catalog, pair) returns _
    and other_frames.shows_its_card(catalog, pair)
    and every other, rival in catalog.expected {
      if other != pair.clip and rival.media.path == clip.media.path {
        namesakes.tells_apart(file, clip, rival, catalog.starts)
      }
    }
}

pub fn matches(catalog: Catalog) -> List<Match> {
  claim every pair: Match { result.has(pair) == holds_of(catalog, pair) }

  clips_by_path = index_by_exact_path(catalog.expected)
  var matches = List<Match>()
  for file, found in catalog.found {
    invariant every pair: Match {
      matches.has(pair) == (pair.file < file and holds_of(catalog, pair))
    }

    clips = clips_by_path.get(found.media.path) else continue
    if owner_among(catalog, file, clips) is some(clip) { matches.push(Match { clip, file }) }
  }

  matches
}

spec fn are_all_at(path: Str, clips: [Source], group: [Size]) -> Bool {
  every at: Size {
    group.has(at) == (at < clips.size and clips[at].media.path == path)
  }
}

// Unlike the catalog's index of files, this goes by paths as they were listed.
fn index_by_exact_path(clips: [Source]) -> Map<Text, List<Size>> {
  claim every clip in clips { result.has(clip.media.path) }
  claim every path, group in result { are_all_at(path, clips, group) }

  var by_path = Map<Text, List<Size>>()
  for at, clip in clips { by_path.get_or_insert(clip.media.path, []).push(at) }
  by_path
}

fn owner_among(catalog: Catalog, file: Size, clips: [Size]) -> Size? {
  proved require file < catalog.found.size
    and are_all_at(catalog.found[file].media.path, catalog.expected, clips)
  claim if result is some(clip) { holds_of(catalog, Match { clip, file }) }
  claim every pair: Match {
    if pair.file == file and holds_of(catalog, pair) { result == pair.clip }
  }

  for clip in clips {
    pair = Match { clip, file }
    is_told_apart = clips.all(
      other => other == clip
        or namesakes.tells_apart(
          catalog.found[file],
          catalog.expected[clip],
          catalog.expected[other],
          catalog.starts,
        )
    )
    if is_told_apart
        and catalog.is_possible(pair)
        and other_frames.shows_its_card(catalog, pair)
        and is_the_same_take(catalog, pair) {
      return clip
    }
  }

  none
}

// Both state the same card, or else nothing in the file suggests that it's another take.
pub spec fn is_the_same_take_spec(catalog: Catalog, pair: Match) -> Bool {
  opaque
  clip = catalog.expected.get(pair.clip) else return false
  file = catalog.found.get(pair.file) else return false
  footage.state_the_same_card(file.media, clip.media)
    or (footage.has_frames(clip.media, file.media.start_frame, file.media.length)
      and every rival in catalog.expected { not is_namesakes_take_spec(file, clip, rival) })
}

fn is_the_same_take(catalog: Catalog, pair: Match) -> Bool {
  claim result == is_the_same_take_spec(catalog, pair)

  (clip, file) = (catalog.expected[pair.clip], catalog.found[pair.file])
  if file.label is not none and file.label == clip.label { return true }
  file.media.lies_within(clip.media)
    and catalog.clips_by_name[clip.name].all(
      other => not is_namesakes_take(file, clip, catalog.expected[other])
    )
}

// `rival` has the clip's name, and the file has its exact frames or states its card, and not the
// clip's. A picture and the sound beside it aren't two takes.
pub spec fn is_namesakes_take_spec(file: Source, clip: Source, rival: Source) -> Bool {
  has_its_frames = source.same_frames(file, rival) and not source.same_frames(file, clip)
  rival.name == clip.name
    and (rival.label != clip.label or rival.folders != clip.folders or rival.path == clip.path)
    and (has_its_frames or states_card_of(file, rival, clip))
}

pub spec fn states_card_of(file: Source, this: Source, not_that: Source) -> Bool {
  file.label is some(label)
    and this.has_label_or_folder_spec(label)
    and not not_that.has_label_or_folder_spec(label)
}

fn is_namesakes_take(file: Source, clip: Source, rival: Source) -> Bool {
  takes_after_rival = (file.media.has_same_frames(rival.media)
      and not file.media.has_same_frames(clip.media))
    or (file.label is some(label)
      and rival.has_label_or_folder(label)
      and not clip.has_label_or_folder(label))
  takes_after_rival and namesakes.are_namesakes(clip, rival)
}

pub proof fn a_file_has_one_owner(catalog: Catalog) {
  claim every a: Match {
    every b: Match {
      if holds_of(catalog, a) and holds_of(catalog, b) and a.file == b.file { a == b }
    }
  }
}
