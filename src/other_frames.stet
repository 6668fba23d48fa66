// A file with other frames than its clip's may be a trimmed copy, or else another card's take that
// the edit doesn't list. These rules say how far it shows which card it's from.
import ./cards
import ./catalog { Catalog, Match }
import ./footage
import ./source { Source }
import ./tags

// The file has the clip's exact frames, or names its card. An overlapping timecode isn't enough,
// since the time of day repeats.
pub spec fn shows_its_card_spec(catalog: Catalog, pair: Match) -> Bool {
  opaque
  clip = catalog.expected.get(pair.clip) else return false
  file = catalog.found.get(pair.file) else return false
  source.same_frames(file, clip) or names_card_of_spec(catalog, file, clip)
}

pub fn shows_its_card(catalog: Catalog, pair: Match) -> Bool {
  claim if result { shows_its_card_spec(catalog, pair) }
  claim if source.same_frames(catalog.found[pair.file], catalog.expected[pair.clip]) { result }

  (clip, file) = (catalog.expected[pair.clip], catalog.found[pair.file])
  file.media.has_same_frames(clip.media) or names_card_of(catalog, file, clip)
}

// If its frames say nothing, the file names the clip's card, whether or not a namesake is listed.
pub spec fn is_tied_to_its_card_spec(catalog: Catalog, pair: Match) -> Bool {
  opaque
  clip = catalog.expected.get(pair.clip) else return false
  file = catalog.found.get(pair.file) else return false
  source.same_frames(file, clip)
    or catalog.has_timecode_spec(clip)
    or names_card_of_spec(catalog, file, clip)
}

// Some cameras start every clip at the same frame, so all their clips overlap. What looks like a
// trimmed copy may then as well be a namesake from a card that the edit doesn't use.
pub fn is_tied_to_its_card(catalog: Catalog, pair: Match) -> Bool {
  require pair.file < catalog.found.size
  claim if result { is_tied_to_its_card_spec(catalog, pair) }

  catalog.has_timecode(catalog.expected[pair.clip]) or shows_its_card(catalog, pair)
}

// The file has a folder of the clip's that sets its card apart from any other that's called alike.
spec fn names_card_of_spec(catalog: Catalog, file: Source, clip: Source) -> Bool {
  tags.file_has_card_name_spec(file, clip, catalog.starts) and every listed in catalog.expected {
    (own, other) = (cards.path_of(clip), cards.path_of(listed))
    if clip.label is none and own != other and own.last() == other.last() {
      any folder in own {
        not other.has(folder) and tags.file_points_to_clip_spec(file, folder, clip, catalog.starts)
      }
    }
  }
}

// CamA alone doesn't name a card if the edit has both Day1/CamA and Day2/CamA.
fn names_card_of(catalog: Catalog, file: Source, clip: Source) -> Bool {
  claim if result { names_card_of_spec(catalog, file, clip) }

  if not tags.file_has_card_name(file, clip, catalog.starts) { return false }
  if clip.label is not none { return true }
  own = cards.path_of(clip)
  for other in catalog.card_paths {
    if own.last() == other.last()
        and own != other
        and not tags.file_has_own_folder(file, clip, own, other, catalog.starts) {
      return false
    }
  }

  true
}

// The clip had every frame that the file has.
pub spec fn adds_no_frame(catalog: Catalog, pair: Match) -> Bool {
  opaque
  clip = catalog.expected.get(pair.clip) else return false
  file = catalog.found.get(pair.file) else return false
  footage.has_frames(clip.media, file.media.start_frame, file.media.length)
}
