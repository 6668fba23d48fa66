// Finds the files that are still at their clips' own paths.
import ./catalog { Catalog, Match }
import ./evidence
import ./source { Source }

// The file is listed at the clip's very path, and could be its own. Cards take turns at one mount
// point, and their folders get swapped. So the path doesn't vouch for other frames or for a
// namesake's take, or choose between two clips that had it.
pub spec fn holds_of(catalog: Catalog, pair: Match) -> Bool {
  opaque
  clip = catalog.expected.get(pair.clip) else return false
  file = catalog.found.get(pair.file) else return false
  file.media.path == clip.media.path
    and catalog.can_link(pair)
    and catalog.is_the_same_take(pair)
    and catalog.leaves_card_in_doubt(pair) returns _
    and not catalog.leaves_card_in_doubt(pair)
    and every other, rival in catalog.expected {
      if other != pair.clip and rival.media.path == clip.media.path {
        evidence.tells_apart(file, clip, rival, catalog.starts)
      }
    }
}

pub fn matches(catalog: Catalog) -> List<Match> {
  claim every pair: Match { result.has(pair) == holds_of(catalog, pair) }

  clips_by_path = index_by_path(catalog.expected)
  var matches = List<Match>()
  for file, found in catalog.found {
    invariant every pair: Match {
      matches.has(pair) == (pair.file < file and holds_of(catalog, pair))
    }

    clips = clips_by_path.get(found.media.path) else continue
    if owner_among(catalog, file, clips) is some(clip) { matches.push(Match { clip, file }) }
  }

  matches
}

spec fn are_all_at(path: Str, clips: [Source], group: [Size]) -> Bool {
  every at: Size {
    group.has(at) == (at < clips.size and clips[at].media.path == path)
  }
}

fn index_by_path(clips: [Source]) -> Map<Text, List<Size>> {
  claim every clip in clips { result.has(clip.media.path) }
  claim every path, group in result { are_all_at(path, clips, group) }

  var by_path = Map<Text, List<Size>>()
  for at, clip in clips { by_path.get_or_insert(clip.media.path, []).push(at) }
  by_path
}

fn owner_among(catalog: Catalog, file: Size, clips: [Size]) -> Size? {
  proved require file < catalog.found.size
    and are_all_at(catalog.found[file].media.path, catalog.expected, clips)
  claim if result is some(clip) { holds_of(catalog, Match { clip, file }) }
  claim every pair: Match {
    if pair.file == file and holds_of(catalog, pair) { result == pair.clip }
  }

  for clip in clips {
    pair = Match { clip, file }
    is_told_apart = clips.all(
      other => other == clip
        or evidence.tells_apart(
          catalog.found[file],
          catalog.expected[clip],
          catalog.expected[other],
          catalog.starts,
        )
    )
    if is_told_apart
        and catalog.is_possible(pair)
        and not catalog.leaves_card_in_doubt(pair)
        and not catalog.looks_like_another_take(pair) {
      return clip
    }
  }

  none
}

pub proof fn a_file_has_one_owner(catalog: Catalog) {
  claim every a: Match {
    every b: Match {
      if holds_of(catalog, a) and holds_of(catalog, b) and a.file == b.file { a == b }
    }
  }
}
