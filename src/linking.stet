// Decides each clip's link: the confirmed and those in place, and then the proposals that no other
// clip contests. Links are never stored, so none can outlive the confirmation that it came from.
import ./catalog { Match }
import ./job { Job }
import ./lessons
import ./link { Link }
import ./other_cards
import ./other_frames
import ./proposing

// The files that are proposed for more than one clip. Only the editor can say whose they are.
fn contested_files(proposals: [Link]) -> Set<Size> {
  claim every a in proposals {
    every b in proposals {
      if a.pair.file == b.pair.file and a.pair.clip != b.pair.clip { result.has(a.pair.file) }
    }
  }

  claim every file in result {
    any a in proposals {
      any b in proposals {
        a.pair.file == file and b.pair.file == file and a.pair.clip != b.pair.clip
      }
    }
  }

  var claimants = Map<Size, Size>(), contested = Set<Size>()
  for at, Link { pair, .. } in proposals {
    invariant every seen in proposals[..at] {
      contested.has(seen.pair.file) or claimants.get(seen.pair.file) == seen.pair.clip
    }

    invariant every file, clip in claimants {
      any seen in proposals { seen.pair.file == file and seen.pair.clip == clip }
    }

    if claimants.get_or_insert(pair.file, pair.clip) != pair.clip { _ = contested.add(pair.file) }
  }

  contested
}

spec fn is_uncontested(job: Job, pair: Match) -> Bool {
  every confirmation in job.confirmed {
    every other: Match {
      if other.file == pair.file and proposing.proposes(job, confirmation, other) { other == pair }
    }
  }
}

// Each linked clip's link. A clip with several copies gets the one that was learned of first.
pub fn links_of(job: Job) -> Map<Size, Link> {
  claim every clip, link in result { link.pair.clip == clip }
  claim every _, link in result {
    match link.basis {
      :in_place => job.is_in_place(link.pair)
      :confirmed => job.confirmed.has(link.pair)
      :by_pattern(yes) | :by_search(yes) =>
        job.confirmed.has(yes) and lessons.is_safe_to_infer(job, link.pair)
    }
  }

  claim every pair in job.confirmed {
    result.get(pair.clip) is some(link)
      and link.basis is :confirmed
      and job.confirmed.has(link.pair)
  }

  // No pattern or search moves a clip that's in place, or gives its file to another clip.
  claim every pair: Match {
    if job.is_in_place(pair) {
      result.get(pair.clip) is some(own)
        and own.basis is :in_place
        and every clip, link in result { clip == pair.clip or link.pair.file != pair.file }
    }
  }

  // A link follows from the very confirmation that it names, so it can't outlive it.
  claim every _, link in result {
    if link.inferred_from() is some(yes) {
      proposing.follows(job, lessons.lesson_of(job.catalog, yes), link)
    }
  }

  // A file that seems to be from another card is inferred only if the editor has joined those
  // cards.
  claim every _, link in result {
    if link.inferred_from() is some(yes) {
      other_cards.joins_no_new_cards(job.catalog, link.pair, yes)
    }
  }

  // A file with other frames names its clip's card, or follows from a yes to a clip from that card.
  claim every _, link in result {
    link.basis is :confirmed
      or other_frames.shows_its_card_spec(job.catalog, link.pair)
      or (link.inferred_from() is some(yes)
        and job.catalog.are_from_one_card_spec(link.pair.clip, yes.clip))
  }

  // A yes to a trimmed copy never links a file that has a frame its clip never had.
  claim every _, link in result {
    if link.inferred_from() is some(yes) and other_frames.adds_no_frame(job.catalog, yes) {
      other_frames.adds_no_frame(job.catalog, link.pair)
    }
  }

  // Inference never puts two clips on one file, whatever they're called.
  claim every a, first in result {
    every b, second in result {
      if a != b and first.pair.file == second.pair.file { job.confirmed.has(first.pair) }
    }
  }

  // No uncontested match is passed over, except for a copy that's from a confirmation at least as
  // old.
  claim every age, confirmation in job.confirmed {
    every pair: Match {
      if proposing.proposes(job, confirmation, pair) and is_uncontested(job, pair) {
        result.get(pair.clip) is some(link) and link.is_from(job.confirmed[..age + 1])
      }
    }
  }

  var links = Map<Size, Link>()
  for done, pair in job.confirmed {
    invariant every earlier in job.confirmed[..done] { links.has(earlier.clip) }
    invariant every clip, link in links {
      link.pair.clip == clip and link.basis is :confirmed and job.confirmed.has(link.pair)
    }

    links[pair.clip] = Link { pair, basis: :confirmed }
  }

  in_place = job.in_place()
  spec confirmed_links = links
  prove every pair in in_place { not confirmed_links.has(pair.clip) }
  for done, pair in in_place {
    invariant every clip, link in confirmed_links { links.get(clip) == link }
    invariant every earlier in in_place[..done] {
      links.get(earlier.clip) is some(own) and own.basis is :in_place
    }

    links[pair.clip] = Link { pair, basis: :in_place }
  }

  // This keeps the proof quick.
  prove every clip, link in links { link.pair.clip == clip and job.is_fixed(link.pair) }
  prove every pair: Match {
    if job.is_in_place(pair) { links.get(pair.clip) is some(own) and own.basis is :in_place }
  }

  prove every pair: Match {
    if job.is_in_place(pair) {
      every clip, link in links { clip == pair.clip or link.pair.file != pair.file }
    }
  }

  proposals = proposing.proposals_of(job)
  contested = contested_files(proposals)
  spec fixed_links = links
  prove every link in proposals { job.is_open(link.pair) }
  prove every link in proposals { not fixed_links.has(link.pair.clip) } by {
    unfold job.is_open(link.pair)
  }

  prove every link in proposals {
    every taken: Match {
      if job.is_fixed(taken) { taken.file != link.pair.file }
    }
  } by {
    unfold job.is_open(link.pair)
  }

  prove every link in proposals {
    if is_uncontested(job, link.pair) { not contested.has(link.pair.file) }
  }

  for done, link in proposals {
    invariant every clip, made in links {
      made.pair.clip == clip
        and (fixed_links.get(clip) == made
          or (proposals.has(made) and not contested.has(made.pair.file)))
    }

    invariant every clip, made in fixed_links { links.get(clip) == made }
    invariant every clip, made in links { fixed_links.has(clip) or proposals[..done].has(made) }
    invariant every at in 0..done {
      contested.has(proposals[at].pair.file)
        or (links.get(proposals[at].pair.clip) is some(made) and proposals[..at + 1].has(made))
    }

    if not contested.has(link.pair.file) and not links.has(link.pair.clip) {
      links[link.pair.clip] = link
    }
  }

  links
}
