// The matches that a confirmation's pattern leads to. by_search.stet has the same terms for its
// search:
// - `explains` is what every link of this kind has to rest on. It doesn't call `may_infer`.
// - `accepts` is exactly what the code takes, and `accepted_matches` finds those.
// - `proposes` is what one confirmation puts forward, among the clips and files that are open.
import ./catalog { Catalog, Match }
import ./job { Job, Open }
import ./lessons { Lesson }
import ./other_frames

// Whether this lesson, with no help from another, leads to this match.
pub spec fn explains(catalog: Catalog, lesson: Lesson, pair: Match) -> Bool {
  opaque
  clip = catalog.expected.get(pair.clip) else return false
  file = catalog.found.get(pair.file) else return false
  lesson.pattern.apply(clip.path) == file.path
    and lessons.accounts_for(catalog, lesson.tolerance, pair)
}

// The lesson's pattern gives this match, and nothing rules it out.
pub spec fn accepts(job: Job, lesson: Lesson, pair: Match) -> Bool {
  opaque
  clip = job.catalog.expected.get(pair.clip) else return false
  file = job.catalog.found.get(pair.file) else return false
  lesson.pattern.apply(clip.path) == file.path
    and lessons.may_infer(job, pair, lesson.tolerance) returns _
    and lessons.may_infer(job, pair, lesson.tolerance)
}

// The matches that a lesson leads to, leaving out any that isn't safe on its own.
fn accepted_matches(job: Job, lesson: Lesson, among: Open) -> List<Match> {
  claim every pair in result {
    lessons.is_safe_to_infer(job, pair) and not among.taken_files.has(pair.file)
  }

  claim every pair in result { explains(job.catalog, lesson, pair) }
  claim every pair in result { among.clips.has(pair.clip) and accepts(job, lesson, pair) }
  claim every pair: Match {
    if among.clips.has(pair.clip) and accepts(job, lesson, pair) {
      result.has(pair) or among.taken_files.has(pair.file)
    }
  }

  var matches = List<Match>()
  for at, clip in among.clips {
    invariant every pair: Match {
      if among.clips[..at].has(pair.clip) and accepts(job, lesson, pair) {
        matches.has(pair) or among.taken_files.has(pair.file)
      }
    }

    path = lesson.pattern.apply(job.catalog.expected[clip].path) else continue
    files = job.catalog.files_at(path)
    spec earlier = matches
    for done, file in files {
      invariant every pair in earlier { matches.has(pair) }
      invariant every pair: Match {
        if pair.clip == clip and files[..done].has(pair.file) and accepts(job, lesson, pair) {
          matches.has(pair) or among.taken_files.has(pair.file)
        }
      }

      pair = Match { clip, file }
      if not among.taken_files.has(file) and lessons.may_infer(job, pair, lesson.tolerance) {
        matches.push(pair)
      }
    }
  }

  matches
}

// A match that a lesson leads to. If its card is in doubt, the lesson has to come from a yes to a
// clip from that same card. That's no part of a Lesson, so that each is tried once for all cards.
pub data Lead { pair: Match, is_card_in_doubt: Bool }

fn Lead.new(catalog: Catalog, pair: Match) -> Lead {
  Lead { pair, is_card_in_doubt: not other_frames.shows_its_card(catalog, pair) }
}

// Takes a confirmation that teaches the lead's lesson.
pub fn Lead.follows_from(self, catalog: Catalog, confirmation: Match) -> Bool {
  not @is_card_in_doubt or catalog.are_from_one_card(@pair.clip, confirmation.clip)
}

pub spec fn is_lead_of(job: Job, lesson: Lesson, lead: Lead) -> Bool {
  lessons.is_safe_to_infer(job, lead.pair)
    and explains(job.catalog, lesson, lead.pair)
    and accepts(job, lesson, lead.pair)
    and lead.is_card_in_doubt != lessons.is_beyond_doubt(job.catalog, lead.pair)
    and (lead.is_card_in_doubt or other_frames.shows_its_card_spec(job.catalog, lead.pair))
}

pub fn leads_of(job: Job, lesson: Lesson, among: Open) -> List<Lead> {
  claim every lead in result {
    is_lead_of(job, lesson, lead)
      and among.clips.has(lead.pair.clip)
      and not among.taken_files.has(lead.pair.file)
  }

  claim every pair: Match {
    if among.clips.has(pair.clip) and accepts(job, lesson, pair) {
      among.taken_files.has(pair.file) or any lead in result { lead.pair == pair }
    }
  }

  accepted_matches(job, lesson, among).map(pair => Lead(job.catalog, pair))
}

pub spec fn proposes(job: Job, confirmation: Match, pair: Match) -> Bool {
  opaque
  job.is_open(pair)
    and vouches_for(job.catalog, confirmation, pair)
    and lessons.lesson_of(job.catalog, confirmation) returns _
    and accepts(job, lessons.lesson_of(job.catalog, confirmation), pair)
}

// The confirmation leaves no doubt about this match's card.
spec fn vouches_for(catalog: Catalog, confirmation: Match, pair: Match) -> Bool {
  opaque
  catalog.are_from_one_card_spec(pair.clip, confirmation.clip)
    or lessons.is_beyond_doubt(catalog, pair)
}
