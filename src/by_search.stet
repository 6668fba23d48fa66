// The matches that a confirmation's search leads to. by_pattern.stet explains the terms.
import ./catalog { Match }
import ./job { Job, Open }
import ./lessons { Tolerance }
import ./other_frames
import ./search { Search }

pub fn search_of(job: Job, confirmation: Match) -> Search? {
  folder = try job.searches.get(confirmation)
  Search(folder, job.catalog.expected[confirmation.clip], job.catalog.found[confirmation.file])
}

// Whether this confirmation's search, with no help from another, leads to this match.
pub spec fn explains(job: Job, yes: Match, tolerance: Tolerance, pair: Match) -> Bool {
  opaque
  search_of(job, yes) returns _
    and search_of(job, yes) is some(search)
    and search.singles_out(job.catalog, job.rejected, pair)
    and other_frames.shows_its_card_spec(job.catalog, pair)
    and lessons.accounts_for(job.catalog, tolerance, pair)
}

// The search gives this match, and nothing rules it out.
pub spec fn accepts(job: Job, search: Search, tolerance: Tolerance, pair: Match) -> Bool {
  opaque
  search.singles_out(job.catalog, job.rejected, pair)
    and lessons.may_infer(job, pair, tolerance) returns _
    and lessons.may_infer(job, pair, tolerance)
    and lessons.is_beyond_doubt(job.catalog, pair)
}

// The matches that a search leads to, leaving out any that isn't safe on its own. A scene's folder
// mixes cards, so no yes can vouch for a file whose card is in doubt.
pub fn accepted_matches(
  job: Job,
  search: Search,
  tolerance: Tolerance,
  among: Open,
) -> List<Match> {
  claim every pair in result {
    lessons.is_safe_to_infer(job, pair)
      and search.singles_out(job.catalog, job.rejected, pair)
      and lessons.accounts_for(job.catalog, tolerance, pair)
      and other_frames.shows_its_card_spec(job.catalog, pair)
  }

  claim every pair: Match {
    result.has(pair)
      == (among.clips.has(pair.clip)
        and not among.taken_files.has(pair.file)
        and accepts(job, search, tolerance, pair))
  }

  search.matches(job.catalog, job.rejected, among.clips).filter(
    pair => not among.taken_files.has(pair.file)
      and lessons.may_infer(job, pair, tolerance)
      and other_frames.shows_its_card(job.catalog, pair)
  )
}

pub spec fn proposes(job: Job, confirmation: Match, pair: Match) -> Bool {
  opaque
  job.is_open(pair)
    and lessons.lesson_of(job.catalog, confirmation) returns _
    and search_of(job, confirmation) returns _
    and search_of(job, confirmation) is some(search)
    and accepts(job, search, lessons.lesson_of(job.catalog, confirmation).tolerance, pair)
}
