// What a confirmation teaches, and what its pattern and its search both ask of a match.
import ./catalog { Catalog, Match }
import ./footage { Media }
import ./job { Job }
import ./learning
import ./namesakes
import ./other_cards { CardChange }
import ./other_frames
import ./pattern { Pattern }
import ./source

// How far a file's frames may differ from its clip's.
pub type Leeway = exact | within_clip | beyond_clip

fn Leeway.admits(self, file: Media, clip: Media) -> Bool {
  match self {
    :exact => file.has_same_frames(clip)
    :within_clip => file.lies_within(clip)
    :beyond_clip => true
  }
}

// Only a trimmed or a longer copy teaches that frames may differ, and only a file that seems to be
// from another card teaches that it's the same card after all.
pub data Tolerance { leeway: Leeway, card_change: CardChange? }

// What a confirmation teaches. If it has a search, that has the same tolerance as its pattern.
pub data Lesson { pattern: Pattern, tolerance: Tolerance }

pub fn lesson_of(catalog: Catalog, pair: Match) -> Lesson {
  claim result.pattern
    == learning.learn(catalog.expected[pair.clip].path, catalog.found[pair.file].path)
  claim if result.tolerance.leeway is not :exact {
    not source.same_frames(catalog.found[pair.file], catalog.expected[pair.clip])
  }

  claim if result.tolerance.leeway is :beyond_clip { not other_frames.adds_no_frame(catalog, pair) }
  claim if result.tolerance.card_change is some(change) {
    other_cards.is_example_of(catalog, pair, change)
  }

  (clip, file) = (catalog.expected[pair.clip], catalog.found[pair.file])
  pattern = learning.learn(clip.path, file.path)

  // One gap in a renumbering puts every later clip on its neighbor, which only the frames would
  // show.
  leeway: Leeway = if file.media.has_same_frames(clip.media) or pattern.shifts_a_number() {
    :exact
  } else if file.media.lies_within(clip.media) {
    :within_clip
  } else {
    :beyond_clip
  }

  Lesson {
    pattern,
    tolerance: Tolerance { leeway, card_change: other_cards.card_change(catalog, pair) },
  }
}

// Whatever sets the file apart from the clip, in its frames or its card, the editor has seen
// before.
pub spec fn accounts_for(catalog: Catalog, tolerance: Tolerance, pair: Match) -> Bool {
  clip = catalog.expected.get(pair.clip) else return false
  file = catalog.found.get(pair.file) else return false
  (if tolerance.leeway is :exact { source.same_frames(file, clip) })
    and (tolerance.leeway is :beyond_clip or other_frames.adds_no_frame(catalog, pair))
    and if other_cards.seems_from_another_card(catalog, pair) {
      tolerance.card_change is some(change) and other_cards.is_example_of(catalog, pair, change)
    }
}

// What has to be true of an inferred match, whichever confirmation it follows from.
pub spec fn is_safe_to_infer(job: Job, pair: Match) -> Bool {
  opaque
  job.catalog.is_possible_spec(pair)
    and namesakes.is_told_from_all(job.catalog, pair)
    and namesakes.has_grounds_against_all(job.catalog, pair)
    and other_frames.is_tied_to_its_card_spec(job.catalog, pair)
    and not job.rejected.has(pair)
}

// Whether a file that a pattern or a search leads to can be taken for the clip.
pub fn may_infer(job: Job, pair: Match, tolerance: Tolerance) -> Bool {
  claim if result { is_safe_to_infer(job, pair) }
  claim if result { accounts_for(job.catalog, tolerance, pair) }
  claim if namesakes.is_plain_copy(job.catalog, pair)
      and job.catalog.is_possible_spec(pair)
      and not job.rejected.has(pair) {
    result
  }

  (clip, file) = (job.catalog.expected[pair.clip], job.catalog.found[pair.file])
  if not tolerance.leeway.admits(file.media, clip.media) { return false }
  if other_cards.card_change(job.catalog, pair) is some(change)
      and change != tolerance.card_change {
    return false
  }

  job.allows(pair) and namesakes.has_more_than_a_name(job.catalog, pair)
}

// The code finds that the file shows its card, which is stricter than `shows_its_card_spec`.
pub spec fn is_beyond_doubt(catalog: Catalog, pair: Match) -> Bool {
  opaque
  other_frames.shows_its_card(catalog, pair) returns _
    and other_frames.shows_its_card(catalog, pair)
}
