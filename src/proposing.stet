// Gathers the links that the confirmations propose, trying each lesson and each search only once.
import ./by_pattern { Lead }
import ./by_search
import ./catalog { Match }
import ./job { Job, Open }
import ./lessons { Lesson, Tolerance }
import ./link { Link }
import ./other_cards
import ./other_frames
import ./search { Search }

// Whether the link's confirmation, which teaches this lesson, leads to it with no help from
// another.
pub spec fn follows(job: Job, lesson: Lesson, link: Link) -> Bool {
  match link.basis {
    :in_place | :confirmed => false
    :by_pattern(_) => by_pattern.explains(job.catalog, lesson, link.pair)
    :by_search(yes) => by_search.explains(job, yes, lesson.tolerance, link.pair)
  }
}

// The confirmation puts this match forward, by its pattern or by its search.
pub spec fn proposes(job: Job, confirmation: Match, pair: Match) -> Bool {
  opaque
  by_pattern.proposes(job, confirmation, pair) or by_search.proposes(job, confirmation, pair)
}

// The match is there, and all that's ahead of it comes from these confirmations too.
spec fn is_proposed_by(proposals: [Link], pair: Match, confirmations: [Match]) -> Bool {
  any at in 0..proposals.size {
    proposals[at].pair == pair and every ahead in 0..=at { proposals[ahead].is_from(confirmations) }
  }
}

// All that the confirmations suggest for the other clips and files, from the oldest confirmation.
// Each one's pattern goes ahead of its search.
pub fn proposals_of(job: Job) -> List<Link> {
  claim every link in result {
    lessons.is_safe_to_infer(job, link.pair) and link.is_from(job.confirmed)
  }

  claim every link in result {
    every pair in job.confirmed { link.pair.file != pair.file }
  }

  claim every link in result {
    link.inferred_from() is some(yes)
      and follows(job, lessons.lesson_of(job.catalog, yes), link)
      and other_cards.joins_no_new_cards(job.catalog, link.pair, yes)
      and (other_frames.shows_its_card_spec(job.catalog, link.pair)
        or job.catalog.are_from_one_card_spec(link.pair.clip, yes.clip))
      and (if other_frames.adds_no_frame(job.catalog, yes) {
        other_frames.adds_no_frame(job.catalog, link.pair)
      })
      and proposes(job, yes, link.pair)
  }

  claim every age, confirmation in job.confirmed {
    every pair: Match {
      if proposes(job, confirmation, pair) {
        is_proposed_by(result, pair, job.confirmed[..age + 1])
      }
    }
  }

  open = job.still_open()
  var proposals = List<Link>(), waiting = Waiting(), searched = Searched()
  for done, yes in job.confirmed {
    invariant every link in proposals { link.is_from(job.confirmed[..done]) }
    invariant every link in proposals { is_well_founded(job, link) }
    invariant every pair: Match {
      if was_released(job, waiting, pair) or was_found(job, searched, pair) {
        any link in proposals { link.pair == pair }
      }
    }

    invariant every age in 0..done {
      every pair: Match {
        if proposes(job, job.confirmed[age], pair) {
          is_proposed_by(proposals, pair, job.confirmed[..age + 1])
        }
      }
    }

    added = added_by_pattern(job, yes, open, edit waiting)
      + added_by_search(job, yes, open, edit searched)
    prove every link in added { link.inferred_from() == yes and is_well_founded(job, link) }
    proposals.append(added)
    prove every pair: Match {
      if proposes(job, yes, pair) {
        any link in proposals { link.pair == pair }
      }
    }
  }

  proposals
}

// What `proposals_of` claims of each link.
spec fn is_well_founded(job: Job, link: Link) -> Bool {
  opaque
  pair = link.pair
  yes = link.inferred_from() else return false
  lessons.is_safe_to_infer(job, pair)
    and job.is_open(pair)
    and proposes(job, yes, pair)
    and lessons.lesson_of(job.catalog, yes) returns _
    and follows(job, lessons.lesson_of(job.catalog, yes), link)
    and other_cards.joins_no_new_cards(job.catalog, pair, yes)
    and (other_frames.shows_its_card_spec(job.catalog, pair)
      or job.catalog.are_from_one_card_spec(pair.clip, yes.clip))
    and if other_frames.adds_no_frame(job.catalog, yes) {
      other_frames.adds_no_frame(job.catalog, pair)
    }
}

// Each lesson that's been tried, with those of its leads that no yes has released.
type Waiting = Map<Lesson, List<Lead>>

spec fn has_only_leads(job: Job, waiting: Waiting) -> Bool {
  opaque
  every known, leads in waiting {
    every lead in leads {
      by_pattern.is_lead_of(job, known, lead) and job.is_open(lead.pair)
    }
  }
}

spec fn was_released(job: Job, waiting: Waiting, pair: Match) -> Bool {
  opaque
  job.is_open(pair) and any known, leads in waiting {
    by_pattern.accepts(job, known, pair) and every lead in leads { lead.pair != pair }
  }
}

// What a confirmation's pattern adds to the older ones' proposals.
fn added_by_pattern(job: Job, yes: Match, among: Open, edit waiting: Waiting) -> List<Link> {
  proved require job.leaves_open(among) and has_only_leads(job, waiting)
  claim has_only_leads(job, waiting)
  claim every link in result { link.inferred_from() == yes and is_well_founded(job, link) }
  claim every pair: Match {
    if by_pattern.proposes(job, yes, pair) or was_released(job, waiting, pair) {
      was_released(job, old waiting, pair) or any link in result { link.pair == pair }
    }
  }

  lesson = lessons.lesson_of(job.catalog, yes)
  if not waiting.has(lesson) { waiting[lesson] = by_pattern.leads_of(job, lesson, among) }
  prove has_only_leads(job, waiting)
  prove every pair: Match {
    if was_released(job, waiting, pair) { was_released(job, old waiting, pair) }
  }

  spec tried = waiting
  matches = release(job, edit waiting[lesson], yes)
  prove every pair in matches { by_pattern.explains(job.catalog, lesson, pair) }
  prove every pair in matches { other_cards.joins_no_new_cards(job.catalog, pair, yes) }
  prove every pair in matches { job.is_open(pair) and by_pattern.proposes(job, yes, pair) }
  prove every pair: Match {
    if was_released(job, waiting, pair) { was_released(job, tried, pair) or matches.has(pair) }
  }

  prove every pair: Match {
    if by_pattern.proposes(job, yes, pair) { was_released(job, tried, pair) or matches.has(pair) }
  }

  matches.map(pair => Link { pair, basis: :by_pattern(yes) })
}

// Takes out the leads that follow from this confirmation, and returns their matches.
fn release(job: Job, edit leads: List<Lead>, confirmation: Match) -> List<Match> {
  claim every lead in leads { (old leads).has(lead) }
  claim every pair in result {
    any lead in old leads {
      lead.pair == pair
        and (not lead.is_card_in_doubt
          or job.catalog.are_from_one_card_spec(pair.clip, confirmation.clip))
    }
  }

  claim every lead in old leads {
    if not lead.is_card_in_doubt
        or job.catalog.are_from_one_card_spec(lead.pair.clip, confirmation.clip) {
      result.has(lead.pair)
    } else {
      leads.has(lead)
    }
  }

  released = leads.filter(lead => lead.follows_from(job.catalog, confirmation))
  leads.retain(lead => not lead.follows_from(job.catalog, confirmation))
  released.map(lead => lead.pair)
}

// The searches that have been run. Many confirmations may carry the same one.
type Searched = Set<(Search, Tolerance)>

spec fn was_found(job: Job, searched: Searched, pair: Match) -> Bool {
  opaque
  job.is_open(pair)
    and any (search, tolerance) in searched { by_search.accepts(job, search, tolerance, pair) }
}

// What a confirmation's search adds to the older ones' proposals.
fn added_by_search(job: Job, yes: Match, among: Open, edit searched: Searched) -> List<Link> {
  proved require job.leaves_open(among)
  claim every link in result { link.inferred_from() == yes and is_well_founded(job, link) }
  claim every pair: Match {
    if by_search.proposes(job, yes, pair) or was_found(job, searched, pair) {
      was_found(job, old searched, pair) or any link in result { link.pair == pair }
    }
  }

  search = by_search.search_of(job, yes) else return []
  tolerance = lessons.lesson_of(job.catalog, yes).tolerance
  if not searched.add((search, tolerance)) { return [] }
  matches = by_search.accepted_matches(job, search, tolerance, among)
  prove every pair in matches { other_cards.joins_no_new_cards(job.catalog, pair, yes) }
  prove every pair in matches { job.is_open(pair) and by_search.proposes(job, yes, pair) }
  matches.map(pair => Link { pair, basis: :by_search(yes) })
}
