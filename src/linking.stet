// Works out the links from the lists and the editor's answers. Links are never stored, so none can
// outlive the confirmation that it came from.
import ./by_pattern { Lead }
import ./by_search
import ./catalog { Match }
import ./job { Job, Open }
import ./lessons { Lesson, Tolerance }
import ./link { Link }
import ./other_cards
import ./other_frames
import ./search { Search }

// Whether the link's confirmation, which teaches this lesson, leads to it with no help from
// another.
pub spec fn follows(job: Job, lesson: Lesson, link: Link) -> Bool {
  match link.basis {
    :in_place | :confirmed => false
    :by_pattern(_) => by_pattern.explains(job.catalog, lesson, link.pair)
    :by_search(yes) => by_search.explains(job, yes, lesson.tolerance, link.pair)
  }
}

// The confirmation puts this match forward, by its pattern or by its search.
pub spec fn proposes(job: Job, confirmation: Match, pair: Match) -> Bool {
  opaque
  by_pattern.proposes(job, confirmation, pair) or by_search.proposes(job, confirmation, pair)
}

// The match is there, and all that's ahead of it comes from these confirmations too.
spec fn is_proposed_by(proposals: [Link], pair: Match, confirmations: [Match]) -> Bool {
  any at in 0..proposals.size {
    proposals[at].pair == pair and every ahead in 0..=at { proposals[ahead].is_from(confirmations) }
  }
}

// All that the confirmations suggest for the other clips and files, from the oldest confirmation.
// Each one's pattern goes ahead of its search.
pub fn proposals_of(job: Job) -> List<Link> {
  claim every link in result {
    lessons.is_safe_to_infer(job, link.pair) and link.is_from(job.confirmed)
  }

  claim every link in result {
    every pair in job.confirmed { link.pair.file != pair.file }
  }

  claim every link in result {
    link.inferred_from() is some(yes)
      and follows(job, lessons.lesson_of(job.catalog, yes), link)
      and other_cards.joins_no_new_cards(job.catalog, link.pair, yes)
      and (other_frames.shows_its_card_spec(job.catalog, link.pair)
        or job.catalog.are_from_one_card_spec(link.pair.clip, yes.clip))
      and (if other_frames.adds_no_frame(job.catalog, yes) {
        other_frames.adds_no_frame(job.catalog, link.pair)
      })
      and proposes(job, yes, link.pair)
  }

  claim every age, confirmation in job.confirmed {
    every pair: Match {
      if proposes(job, confirmation, pair) {
        is_proposed_by(result, pair, job.confirmed[..age + 1])
      }
    }
  }

  open = job.still_open()
  var proposals = List<Link>(), waiting = Waiting(), searched = Searched()
  for done, yes in job.confirmed {
    invariant every link in proposals { link.is_from(job.confirmed[..done]) }
    invariant every link in proposals { is_well_founded(job, link) }
    invariant every pair: Match {
      if was_released(job, waiting, pair) or was_turned_up(job, searched, pair) {
        any link in proposals { link.pair == pair }
      }
    }

    invariant every age in 0..done {
      every pair: Match {
        if proposes(job, job.confirmed[age], pair) {
          is_proposed_by(proposals, pair, job.confirmed[..age + 1])
        }
      }
    }

    added = added_by_pattern(job, yes, open, edit waiting)
      + added_by_search(job, yes, open, edit searched)
    prove every link in added { link.inferred_from() == yes and is_well_founded(job, link) }
    proposals.append(added)
    prove every pair: Match {
      if proposes(job, yes, pair) {
        any link in proposals { link.pair == pair }
      }
    }
  }

  proposals
}

// What `proposals_of` claims of each link.
spec fn is_well_founded(job: Job, link: Link) -> Bool {
  opaque
  pair = link.pair
  yes = link.inferred_from() else return false
  lessons.is_safe_to_infer(job, pair)
    and job.is_open(pair)
    and proposes(job, yes, pair)
    and lessons.lesson_of(job.catalog, yes) returns _
    and follows(job, lessons.lesson_of(job.catalog, yes), link)
    and other_cards.joins_no_new_cards(job.catalog, pair, yes)
    and (other_frames.shows_its_card_spec(job.catalog, pair)
      or job.catalog.are_from_one_card_spec(pair.clip, yes.clip))
    and if other_frames.adds_no_frame(job.catalog, yes) {
      other_frames.adds_no_frame(job.catalog, pair)
    }
}

// Each lesson that's been tried, with those of its leads that no yes has released.
type Waiting = Map<Lesson, List<Lead>>

spec fn has_only_leads(job: Job, waiting: Waiting) -> Bool {
  opaque
  every known, leads in waiting {
    every lead in leads {
      by_pattern.is_lead_of(job, known, lead) and job.is_open(lead.pair)
    }
  }
}

spec fn was_released(job: Job, waiting: Waiting, pair: Match) -> Bool {
  opaque
  job.is_open(pair) and any known, leads in waiting {
    by_pattern.accepts(job, known, pair) and every lead in leads { lead.pair != pair }
  }
}

// What a confirmation's pattern adds to the older ones' proposals.
fn added_by_pattern(job: Job, yes: Match, among: Open, edit waiting: Waiting) -> List<Link> {
  proved require job.leaves_open(among) and has_only_leads(job, waiting)
  claim has_only_leads(job, waiting)
  claim every link in result { link.inferred_from() == yes and is_well_founded(job, link) }
  claim every pair: Match {
    if by_pattern.proposes(job, yes, pair) or was_released(job, waiting, pair) {
      was_released(job, old waiting, pair) or any link in result { link.pair == pair }
    }
  }

  lesson = lessons.lesson_of(job.catalog, yes)
  if not waiting.has(lesson) { waiting[lesson] = by_pattern.leads_of(job, lesson, among) }
  prove has_only_leads(job, waiting)
  prove every pair: Match {
    if was_released(job, waiting, pair) { was_released(job, old waiting, pair) }
  }

  spec tried = waiting
  matches = release(job, edit waiting[lesson], yes)
  prove every pair in matches { by_pattern.explains(job.catalog, lesson, pair) }
  prove every pair in matches { other_cards.joins_no_new_cards(job.catalog, pair, yes) }
  prove every pair in matches { job.is_open(pair) and by_pattern.proposes(job, yes, pair) }
  prove every pair: Match {
    if was_released(job, waiting, pair) { was_released(job, tried, pair) or matches.has(pair) }
  }

  prove every pair: Match {
    if by_pattern.proposes(job, yes, pair) { was_released(job, tried, pair) or matches.has(pair) }
  }

  matches.map(pair => Link { pair, basis: :by_pattern(yes) })
}

// The searches that have been run. Many confirmations may carry the same one.
type Searched = Set<(Search, Tolerance)>

spec fn was_turned_up(job: Job, searched: Searched, pair: Match) -> Bool {
  opaque
  job.is_open(pair)
    and any (search, tolerance) in searched { by_search.accepts(job, search, tolerance, pair) }
}

// What a confirmation's search adds to the older ones' proposals.
fn added_by_search(job: Job, yes: Match, among: Open, edit searched: Searched) -> List<Link> {
  proved require job.leaves_open(among)
  claim every link in result { link.inferred_from() == yes and is_well_founded(job, link) }
  claim every pair: Match {
    if by_search.proposes(job, yes, pair) or was_turned_up(job, searched, pair) {
      was_turned_up(job, old searched, pair) or any link in result { link.pair == pair }
    }
  }

  search = by_search.search_of(job, yes) else return []
  tolerance = lessons.lesson_of(job.catalog, yes).tolerance
  if not searched.add((search, tolerance)) { return [] }
  matches = by_search.accepted_matches(job, search, tolerance, among)
  prove every pair in matches { other_cards.joins_no_new_cards(job.catalog, pair, yes) }
  prove every pair in matches { job.is_open(pair) and by_search.proposes(job, yes, pair) }
  matches.map(pair => Link { pair, basis: :by_search(yes) })
}

// Takes out the leads that follow from this confirmation, and returns their matches.
fn release(job: Job, edit leads: List<Lead>, confirmation: Match) -> List<Match> {
  claim every lead in leads { (old leads).has(lead) }
  claim every pair in result {
    any lead in old leads {
      lead.pair == pair
        and (not lead.is_card_in_doubt
          or job.catalog.are_from_one_card_spec(pair.clip, confirmation.clip))
    }
  }

  claim every lead in old leads {
    if not lead.is_card_in_doubt
        or job.catalog.are_from_one_card_spec(lead.pair.clip, confirmation.clip) {
      result.has(lead.pair)
    } else {
      leads.has(lead)
    }
  }

  released = leads.filter(lead => lead.follows_from(job.catalog, confirmation))
  leads.retain(lead => not lead.follows_from(job.catalog, confirmation))
  released.map(lead => lead.pair)
}

// The files that are proposed for more than one clip. Only the editor can say whose they are.
fn contested_files(proposals: [Link]) -> Set<Size> {
  claim every a in proposals {
    every b in proposals {
      if a.pair.file == b.pair.file and a.pair.clip != b.pair.clip { result.has(a.pair.file) }
    }
  }

  claim every file in result {
    any a in proposals {
      any b in proposals {
        a.pair.file == file and b.pair.file == file and a.pair.clip != b.pair.clip
      }
    }
  }

  var claimants = Map<Size, Size>(), contested = Set<Size>()
  for at, Link { pair, .. } in proposals {
    invariant every seen in proposals[..at] {
      contested.has(seen.pair.file) or claimants.get(seen.pair.file) == seen.pair.clip
    }

    invariant every file, clip in claimants {
      any seen in proposals { seen.pair.file == file and seen.pair.clip == clip }
    }

    if claimants.get_or_insert(pair.file, pair.clip) != pair.clip { _ = contested.add(pair.file) }
  }

  contested
}

spec fn is_uncontested(job: Job, pair: Match) -> Bool {
  every confirmation in job.confirmed {
    every other: Match {
      if other.file == pair.file and proposes(job, confirmation, other) { other == pair }
    }
  }
}

// Each linked clip's link. A clip with several copies gets the one that was learned of first.
pub fn links_of(job: Job) -> Map<Size, Link> {
  claim every clip, link in result { link.pair.clip == clip }
  claim every _, link in result {
    match link.basis {
      :in_place => job.is_in_place(link.pair)
      :confirmed => job.confirmed.has(link.pair)
      :by_pattern(yes) | :by_search(yes) =>
        job.confirmed.has(yes) and lessons.is_safe_to_infer(job, link.pair)
    }
  }

  claim every pair in job.confirmed {
    result.get(pair.clip) is some(link)
      and link.basis is :confirmed
      and job.confirmed.has(link.pair)
  }

  // No pattern or search moves a clip that's in place, or gives its file to another clip.
  claim every pair: Match {
    if job.is_in_place(pair) {
      result.get(pair.clip) is some(own)
        and own.basis is :in_place
        and every clip, link in result { clip == pair.clip or link.pair.file != pair.file }
    }
  }

  // A link follows from the very confirmation that it names, so it can't outlive it.
  claim every _, link in result {
    if link.inferred_from() is some(yes) { follows(job, lessons.lesson_of(job.catalog, yes), link) }
  }

  // A file that seems to be from another card is inferred only if the editor has joined those
  // cards.
  claim every _, link in result {
    if link.inferred_from() is some(yes) {
      other_cards.joins_no_new_cards(job.catalog, link.pair, yes)
    }
  }

  // A file with other frames names its clip's card, or follows from a yes to a clip from that card.
  claim every _, link in result {
    link.basis is :confirmed
      or other_frames.shows_its_card_spec(job.catalog, link.pair)
      or (link.inferred_from() is some(yes)
        and job.catalog.are_from_one_card_spec(link.pair.clip, yes.clip))
  }

  // A yes to a trimmed copy never links a file that has a frame its clip never had.
  claim every _, link in result {
    if link.inferred_from() is some(yes) and other_frames.adds_no_frame(job.catalog, yes) {
      other_frames.adds_no_frame(job.catalog, link.pair)
    }
  }

  // Inference never puts two clips on one file, whatever they're called.
  claim every a, first in result {
    every b, second in result {
      if a != b and first.pair.file == second.pair.file { job.confirmed.has(first.pair) }
    }
  }

  // No uncontested match is passed over, except for a copy that's from a confirmation at least as
  // old.
  claim every age, confirmation in job.confirmed {
    every pair: Match {
      if proposes(job, confirmation, pair) and is_uncontested(job, pair) {
        result.get(pair.clip) is some(link) and link.is_from(job.confirmed[..age + 1])
      }
    }
  }

  var links = Map<Size, Link>()
  for pair in job.confirmed { links[pair.clip] = Link { pair, basis: :confirmed } }
  for pair in job.in_place() { links[pair.clip] = Link { pair, basis: :in_place } }

  // This keeps the proof quick.
  prove every clip, link in links { link.pair.clip == clip and job.is_fixed(link.pair) }
  prove every pair: Match {
    if job.is_in_place(pair) { links.get(pair.clip) is some(own) and own.basis is :in_place }
  }

  prove every pair: Match {
    if job.is_in_place(pair) {
      every clip, link in links { clip == pair.clip or link.pair.file != pair.file }
    }
  }

  proposals = proposals_of(job)
  contested = contested_files(proposals)
  spec fixed_links = links
  prove every link in proposals { job.is_open(link.pair) }
  prove every link in proposals { not fixed_links.has(link.pair.clip) } by {
    unfold job.is_open(link.pair)
  }

  prove every link in proposals {
    every taken: Match {
      if job.is_fixed(taken) { taken.file != link.pair.file }
    }
  } by {
    unfold job.is_open(link.pair)
  }

  prove every link in proposals {
    if is_uncontested(job, link.pair) { not contested.has(link.pair.file) }
  }

  for done, link in proposals {
    invariant every clip, made in links {
      made.pair.clip == clip
        and (fixed_links.get(clip) == made
          or (proposals.has(made) and not contested.has(made.pair.file)))
    }

    invariant every clip, made in fixed_links { links.get(clip) == made }
    invariant every clip, made in links { fixed_links.has(clip) or proposals[..done].has(made) }
    invariant every at in 0..done {
      contested.has(proposals[at].pair.file)
        or (links.get(proposals[at].pair.clip) is some(made) and proposals[..at + 1].has(made))
    }

    if not contested.has(link.pair.file) and not links.has(link.pair.clip) {
      links[link.pair.clip] = link
    }
  }

  links
}
