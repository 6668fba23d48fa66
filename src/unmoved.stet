// Finds the files that are still at their clips' own paths.
import ./catalog { Catalog, Match }
import ./evidence

// The file is listed at the clip's very path, and could be its own. Cards take turns at one mount
// point, so the path doesn't vouch for other frames, or choose between two clips that had it.
pub spec fn holds_of(catalog: Catalog, pair: Match) -> Bool {
  opaque
  clip = catalog.expected.get(pair.clip) else return false
  file = catalog.found.get(pair.file) else return false
  file.media.path == clip.media.path
    and catalog.can_link(pair)
    and catalog.leaves_card_in_doubt(pair) returns _
    and not catalog.leaves_card_in_doubt(pair)
    and every other, rival in catalog.expected {
      if other != pair.clip and rival.media.path == clip.media.path {
        evidence.tells_apart(file, clip, rival)
      }
    }
}

pub fn matches(catalog: Catalog) -> List<Match> {
  claim every pair: Match { result.has(pair) == holds_of(catalog, pair) }

  var clips_by_path = Map<Text, List<Size>>()
  for at, clip in catalog.expected { clips_by_path.get_or_insert(clip.media.path, []).push(at) }

  var matches = List<Match>()
  for file, found in catalog.found {
    clips = clips_by_path.get(found.media.path) else continue
    if owner_among(catalog, file, clips) is some(clip) { matches.push(Match { clip, file }) }
  }

  matches
}

// Takes all the clips that had the file's path.
fn owner_among(catalog: Catalog, file: Size, clips: [Size]) -> Size? {
  for clip in clips {
    pair = Match { clip, file }
    is_told_apart = clips.all(
      other => other == clip
        or evidence.tells_apart(
          catalog.found[file],
          catalog.expected[clip],
          catalog.expected[other],
        )
    )
    if is_told_apart and catalog.is_possible(pair) and not catalog.leaves_card_in_doubt(pair) {
      return clip
    }
  }

  none
}
