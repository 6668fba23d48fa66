// Works out the links from the lists and the editor's answers. Links are never stored, so none can
// outlive the confirmation that it came from.
import ./catalog { Catalog, Match }
import ./footage { Media }
import ./learning
import ./link { Link }
import ./namesakes
import ./other_cards { CardChange }
import ./other_frames
import ./pattern { Pattern }
import ./search { Search }
import ./source
import ./unmoved

// The lists, and the answers that apply to them. `confirmed` goes from the oldest. `searches` has
// the folder of each confirmation that carries one, as the editor gave it.
pub data Job {
  catalog: Catalog,
  confirmed: List<Match> = [],
  rejected: Set<Match> = Set(),
  searches: Map<Match, Text> = Map(),
}

// How far a file's frames may differ from its clip's.
pub type Leeway = exact | within_clip | beyond_clip

fn Leeway.admits(self, file: Media, clip: Media) -> Bool {
  match self {
    :exact => file.has_same_frames(clip)
    :within_clip => file.lies_within(clip)
    :beyond_clip => true
  }
}

// Only a trimmed or a longer copy teaches that frames may differ, and only a file that seems to be
// from another card teaches that it's the same card after all.
pub data Tolerance { leeway: Leeway, card_change: CardChange? }

// What a confirmation teaches. If it has a search, that has the same tolerance as its pattern.
pub data Lesson { pattern: Pattern, tolerance: Tolerance }

pub fn lesson_of(catalog: Catalog, pair: Match) -> Lesson {
  claim result.pattern
    == learning.learn(catalog.expected[pair.clip].path, catalog.found[pair.file].path)
  claim if result.tolerance.leeway is not :exact {
    not source.same_frames(catalog.found[pair.file], catalog.expected[pair.clip])
  }

  claim if result.tolerance.leeway is :beyond_clip { not other_frames.adds_no_frame(catalog, pair) }
  claim if result.tolerance.card_change is some(change) {
    other_cards.is_example_of(catalog, pair, change)
  }

  (clip, file) = (catalog.expected[pair.clip], catalog.found[pair.file])
  pattern = learning.learn(clip.path, file.path)

  // One gap in a renumbering puts every later clip on its neighbor, which only the frames would
  // show.
  leeway: Leeway = if file.media.has_same_frames(clip.media) or pattern.shifts_a_number() {
    :exact
  } else if file.media.lies_within(clip.media) {
    :within_clip
  } else {
    :beyond_clip
  }

  Lesson {
    pattern,
    tolerance: Tolerance { leeway, card_change: other_cards.card_change(catalog, pair) },
  }
}

// Whether this lesson, with no help from another, leads to this match.
pub spec fn leads_to(catalog: Catalog, lesson: Lesson, pair: Match) -> Bool {
  opaque
  clip = catalog.expected.get(pair.clip) else return false
  file = catalog.found.get(pair.file) else return false
  lesson.pattern.apply(clip.path) == file.path and accounts_for(catalog, lesson.tolerance, pair)
}

// Whatever sets the file apart from the clip, in its frames or its card, the editor has seen
// before.
spec fn accounts_for(catalog: Catalog, tolerance: Tolerance, pair: Match) -> Bool {
  clip = catalog.expected.get(pair.clip) else return false
  file = catalog.found.get(pair.file) else return false
  (if tolerance.leeway is :exact { source.same_frames(file, clip) })
    and (tolerance.leeway is :beyond_clip or other_frames.adds_no_frame(catalog, pair))
    and if other_cards.seems_from_another_card(catalog, pair) {
      tolerance.card_change is some(change) and other_cards.is_example_of(catalog, pair, change)
    }
}

fn Job.search_of(self, confirmation: Match) -> Search? {
  folder = try @searches.get(confirmation)
  Search(folder, @catalog.expected[confirmation.clip], @catalog.found[confirmation.file])
}

// Whether this confirmation's search, with no help from another, leads to this match.
spec fn Job.is_searched_for(self, yes: Match, tolerance: Tolerance, pair: Match) -> Bool {
  opaque
  @search_of(yes) returns _
    and @search_of(yes) is some(search)
    and search.singles_out(@catalog, @rejected, pair)
    and other_frames.shows_its_card_spec(@catalog, pair)
    and accounts_for(@catalog, tolerance, pair)
}

// Whether the link's confirmation, which teaches this lesson, leads to it with no help from
// another.
pub spec fn Job.follows(self, lesson: Lesson, link: Link) -> Bool {
  match link.basis {
    :in_place | :confirmed => false
    :by_pattern(_) => leads_to(@catalog, lesson, link.pair)
    :by_search(yes) => @is_searched_for(yes, lesson.tolerance, link.pair)
  }
}

// Neither the clip nor the file has been confirmed.
spec fn Job.is_unconfirmed(self, pair: Match) -> Bool {
  every taken in @confirmed { taken.clip != pair.clip and taken.file != pair.file }
}

// The clip hasn't moved, and no answer says otherwise.
pub spec fn Job.is_in_place(self, pair: Match) -> Bool {
  opaque
  unmoved.holds_of(@catalog, pair) and not @rejected.has(pair) and @is_unconfirmed(pair)
}

fn Job.in_place(self) -> List<Match> {
  claim every pair: Match { result.has(pair) == @is_in_place(pair) }
  claim every a in result {
    every b in result {
      if a.file == b.file { a == b }
    }
  }

  proof unmoved.a_file_has_one_owner(@catalog)
  clips = Set.of(@confirmed.map(pair => pair.clip))
  files = Set.of(@confirmed.map(pair => pair.file))
  unmoved.matches(@catalog)
    .filter(pair => not (@rejected.has(pair) or clips.has(pair.clip) or files.has(pair.file)))
}

// The match goes ahead of every pattern and search.
spec fn Job.is_fixed(self, pair: Match) -> Bool { @confirmed.has(pair) or @is_in_place(pair) }

// What's left for inference: these clips, and every file but those.
pub data Open { clips: List<Size>, taken_files: Set<Size> }

// Neither the clip nor the file is confirmed or in place.
spec fn Job.is_open(self, pair: Match) -> Bool {
  opaque
  pair.clip < @catalog.clips.size and every taken: Match {
    if @is_fixed(taken) { taken.clip != pair.clip and taken.file != pair.file }
  }
}

pub fn Job.still_open(self) -> Open {
  claim every pair: Match {
    if @is_fixed(pair) { result.taken_files.has(pair.file) }
  }

  claim every file in result.taken_files {
    any pair: Match { @is_fixed(pair) and pair.file == file }
  }

  claim every clip: Size {
    result.clips.has(clip)
      == (clip < @catalog.clips.size and every pair: Match {
        if @is_fixed(pair) { pair.clip != clip }
      })
  }

  fixed = @in_place() + @confirmed
  taken_clips = Set.of(fixed.map(pair => pair.clip))
  var clips = List<Size>()
  for clip in 0..@catalog.clips.size {
    if not taken_clips.has(clip) { clips.push(clip) }
  }

  Open { clips, taken_files: Set.of(fixed.map(pair => pair.file)) }
}

pub spec fn Job.is_safe_to_infer(self, pair: Match) -> Bool {
  opaque
  @catalog.is_possible_spec(pair)
    and namesakes.is_told_from_all(@catalog, pair)
    and namesakes.has_grounds_against_all(@catalog, pair)
    and other_frames.is_tied_to_its_card_spec(@catalog, pair)
    and not @rejected.has(pair)
}

// The lesson's pattern gives this match, and nothing rules it out.
spec fn Job.suggests(self, lesson: Lesson, pair: Match) -> Bool {
  opaque
  clip = @catalog.expected.get(pair.clip) else return false
  file = @catalog.found.get(pair.file) else return false
  lesson.pattern.apply(clip.path) == file.path
    and @may_infer(pair, lesson.tolerance) returns _
    and @may_infer(pair, lesson.tolerance)
}

// The matches that a lesson leads to, leaving out any that isn't safe on its own.
fn Job.matches_by(self, lesson: Lesson, among: Open) -> List<Match> {
  claim every pair in result {
    @is_safe_to_infer(pair) and not among.taken_files.has(pair.file)
  }

  claim every pair in result { leads_to(@catalog, lesson, pair) }
  claim every pair in result { among.clips.has(pair.clip) and @suggests(lesson, pair) }
  claim every pair: Match {
    if among.clips.has(pair.clip) and @suggests(lesson, pair) {
      result.has(pair) or among.taken_files.has(pair.file)
    }
  }

  var matches = List<Match>()
  for at, clip in among.clips {
    invariant every pair: Match {
      if among.clips[..at].has(pair.clip) and @suggests(lesson, pair) {
        matches.has(pair) or among.taken_files.has(pair.file)
      }
    }

    path = lesson.pattern.apply(@catalog.expected[clip].path) else continue
    files = @catalog.files_at(path)
    spec earlier = matches
    for done, file in files {
      invariant every pair in earlier { matches.has(pair) }
      invariant every pair: Match {
        if pair.clip == clip and files[..done].has(pair.file) and @suggests(lesson, pair) {
          matches.has(pair) or among.taken_files.has(pair.file)
        }
      }

      pair = Match { clip, file }
      if not among.taken_files.has(file) and @may_infer(pair, lesson.tolerance) {
        matches.push(pair)
      }
    }
  }

  matches
}

// The search gives this match, and nothing rules it out.
spec fn Job.turns_up(self, search: Search, tolerance: Tolerance, pair: Match) -> Bool {
  opaque
  search.singles_out(@catalog, @rejected, pair)
    and @may_infer(pair, tolerance) returns _
    and @may_infer(pair, tolerance)
    and is_beyond_doubt(@catalog, pair)
}

// The matches that a search leads to, leaving out any that isn't safe on its own. A scene's folder
// mixes cards, so no yes can vouch for a file whose card is in doubt.
pub fn Job.matches_in(self, search: Search, tolerance: Tolerance, among: Open) -> List<Match> {
  claim every pair in result {
    @is_safe_to_infer(pair)
      and search.singles_out(@catalog, @rejected, pair)
      and accounts_for(@catalog, tolerance, pair)
      and other_frames.shows_its_card_spec(@catalog, pair)
  }

  claim every pair: Match {
    result.has(pair)
      == (among.clips.has(pair.clip)
        and not among.taken_files.has(pair.file)
        and @turns_up(search, tolerance, pair))
  }

  search.matches(@catalog, @rejected, among.clips).filter(
    pair => not among.taken_files.has(pair.file)
      and @may_infer(pair, tolerance)
      and other_frames.shows_its_card(@catalog, pair)
  )
}

// Whether a file that a pattern or a search leads to can be taken for the clip.
fn Job.may_infer(self, pair: Match, tolerance: Tolerance) -> Bool {
  claim if result { @is_safe_to_infer(pair) }
  claim if result { accounts_for(@catalog, tolerance, pair) }
  claim if namesakes.is_plain_copy(@catalog, pair)
      and @catalog.is_possible_spec(pair)
      and not @rejected.has(pair) {
    result
  }

  (clip, file) = (@catalog.expected[pair.clip], @catalog.found[pair.file])
  if not tolerance.leeway.admits(file.media, clip.media) { return false }
  if other_cards.card_change(@catalog, pair) is some(change) and change != tolerance.card_change {
    return false
  }

  @allows(pair) and namesakes.has_more_than_a_name(@catalog, pair)
}

pub fn Job.allows(self, pair: Match) -> Bool {
  @catalog.is_possible(pair) and not @rejected.has(pair)
}

// The confirmation leaves no doubt about this match's card.
spec fn vouches_for(catalog: Catalog, confirmation: Match, pair: Match) -> Bool {
  opaque
  catalog.are_from_one_card_spec(pair.clip, confirmation.clip) or is_beyond_doubt(catalog, pair)
}

spec fn is_beyond_doubt(catalog: Catalog, pair: Match) -> Bool {
  opaque
  other_frames.shows_its_card(catalog, pair) returns _
    and other_frames.shows_its_card(catalog, pair)
}

// A match that a lesson leads to. If its card is in doubt, the lesson has to come from a yes to a
// clip from that same card. That's no part of a Lesson, so that each is tried once for all cards.
pub data Lead { pair: Match, is_card_in_doubt: Bool }

fn Lead.new(catalog: Catalog, pair: Match) -> Lead {
  Lead { pair, is_card_in_doubt: not other_frames.shows_its_card(catalog, pair) }
}

// Takes a confirmation that teaches the lead's lesson.
pub fn Lead.follows_from(self, catalog: Catalog, confirmation: Match) -> Bool {
  not @is_card_in_doubt or catalog.are_from_one_card(@pair.clip, confirmation.clip)
}

spec fn Job.is_lead_of(self, lesson: Lesson, lead: Lead) -> Bool {
  @is_safe_to_infer(lead.pair)
    and leads_to(@catalog, lesson, lead.pair)
    and @suggests(lesson, lead.pair)
    and lead.is_card_in_doubt != is_beyond_doubt(@catalog, lead.pair)
    and (lead.is_card_in_doubt or other_frames.shows_its_card_spec(@catalog, lead.pair))
}

pub fn Job.leads_by(self, lesson: Lesson, among: Open) -> List<Lead> {
  claim every lead in result {
    @is_lead_of(lesson, lead)
      and among.clips.has(lead.pair.clip)
      and not among.taken_files.has(lead.pair.file)
  }

  claim every pair: Match {
    if among.clips.has(pair.clip) and @suggests(lesson, pair) {
      among.taken_files.has(pair.file) or any lead in result { lead.pair == pair }
    }
  }

  @matches_by(lesson, among).map(pair => Lead(@catalog, pair))
}

spec fn Job.teaches_by_pattern(self, confirmation: Match, pair: Match) -> Bool {
  opaque
  @is_open(pair)
    and vouches_for(@catalog, confirmation, pair)
    and lesson_of(@catalog, confirmation) returns _
    and @suggests(lesson_of(@catalog, confirmation), pair)
}

spec fn Job.teaches_by_search(self, confirmation: Match, pair: Match) -> Bool {
  opaque
  @is_open(pair)
    and lesson_of(@catalog, confirmation) returns _
    and @search_of(confirmation) returns _
    and @search_of(confirmation) is some(search)
    and @turns_up(search, lesson_of(@catalog, confirmation).tolerance, pair)
}

spec fn Job.teaches(self, confirmation: Match, pair: Match) -> Bool {
  opaque
  @teaches_by_pattern(confirmation, pair) or @teaches_by_search(confirmation, pair)
}

// The match is there, and all that's ahead of it comes from these confirmations too.
spec fn is_proposed_by(proposals: [Link], pair: Match, confirmations: [Match]) -> Bool {
  any at in 0..proposals.size {
    proposals[at].pair == pair and every ahead in 0..=at { proposals[ahead].is_from(confirmations) }
  }
}

// All that the confirmations suggest for the other clips and files, from the oldest confirmation.
// Each one's pattern goes ahead of its search.
pub fn Job.proposals(self) -> List<Link> {
  claim every link in result { @is_safe_to_infer(link.pair) and link.is_from(@confirmed) }

  claim every link in result {
    every pair in @confirmed { link.pair.file != pair.file }
  }

  claim every link in result {
    link.inferred_from() is some(yes)
      and @follows(lesson_of(@catalog, yes), link)
      and other_cards.joins_no_new_cards(@catalog, link.pair, yes)
      and (other_frames.shows_its_card_spec(@catalog, link.pair)
        or @catalog.are_from_one_card_spec(link.pair.clip, yes.clip))
      and (if other_frames.adds_no_frame(@catalog, yes) {
        other_frames.adds_no_frame(@catalog, link.pair)
      })
      and @teaches(yes, link.pair)
  }

  claim every age, confirmation in @confirmed {
    every pair: Match {
      if @teaches(confirmation, pair) { is_proposed_by(result, pair, @confirmed[..age + 1]) }
    }
  }

  open = @still_open()
  var proposals = List<Link>(), waiting = Waiting(), searched = Searched()
  for done, yes in @confirmed {
    invariant every link in proposals { link.is_from(@confirmed[..done]) }
    invariant every link in proposals { @is_well_founded(link) }
    invariant every pair: Match {
      if @was_released(waiting, pair) or @was_turned_up(searched, pair) {
        any link in proposals { link.pair == pair }
      }
    }

    invariant every age in 0..done {
      every pair: Match {
        if @teaches(@confirmed[age], pair) {
          is_proposed_by(proposals, pair, @confirmed[..age + 1])
        }
      }
    }

    added = @by_pattern(yes, open, edit waiting) + @by_search(yes, open, edit searched)
    prove every link in added { link.inferred_from() == yes and @is_well_founded(link) }
    proposals.append(added)
    prove every pair: Match {
      if @teaches(yes, pair) {
        any link in proposals { link.pair == pair }
      }
    }
  }

  proposals
}

// What `Job.proposals` claims of each link.
spec fn Job.is_well_founded(self, link: Link) -> Bool {
  opaque
  pair = link.pair
  yes = link.inferred_from() else return false
  @is_safe_to_infer(pair)
    and @is_open(pair)
    and @teaches(yes, pair)
    and lesson_of(@catalog, yes) returns _
    and @follows(lesson_of(@catalog, yes), link)
    and other_cards.joins_no_new_cards(@catalog, pair, yes)
    and (other_frames.shows_its_card_spec(@catalog, pair)
      or @catalog.are_from_one_card_spec(pair.clip, yes.clip))
    and if other_frames.adds_no_frame(@catalog, yes) { other_frames.adds_no_frame(@catalog, pair) }
}

spec fn Job.leaves_open(self, among: Open) -> Bool {
  opaque
  every pair: Match {
    @is_open(pair) == (among.clips.has(pair.clip) and not among.taken_files.has(pair.file))
  }
}

// Each lesson that's been tried, with those of its leads that no yes has released.
type Waiting = Map<Lesson, List<Lead>>

spec fn Job.has_only_leads(self, waiting: Waiting) -> Bool {
  opaque
  every known, leads in waiting {
    every lead in leads { @is_lead_of(known, lead) and @is_open(lead.pair) }
  }
}

spec fn Job.was_released(self, waiting: Waiting, pair: Match) -> Bool {
  opaque
  @is_open(pair) and any known, leads in waiting {
    @suggests(known, pair) and every lead in leads { lead.pair != pair }
  }
}

// What a confirmation's pattern adds to the older ones' proposals.
fn Job.by_pattern(self, yes: Match, among: Open, edit waiting: Waiting) -> List<Link> {
  proved require @leaves_open(among) and @has_only_leads(waiting)
  claim @has_only_leads(waiting)
  claim every link in result { link.inferred_from() == yes and @is_well_founded(link) }
  claim every pair: Match {
    if @teaches_by_pattern(yes, pair) or @was_released(waiting, pair) {
      @was_released(old waiting, pair) or any link in result { link.pair == pair }
    }
  }

  lesson = lesson_of(@catalog, yes)
  if not waiting.has(lesson) { waiting[lesson] = @leads_by(lesson, among) }
  prove @has_only_leads(waiting)
  prove every pair: Match {
    if @was_released(waiting, pair) { @was_released(old waiting, pair) }
  }

  spec tried = waiting
  matches = @release(edit waiting[lesson], yes)
  prove every pair in matches { leads_to(@catalog, lesson, pair) }
  prove every pair in matches { other_cards.joins_no_new_cards(@catalog, pair, yes) }
  prove every pair in matches { @is_open(pair) and @teaches_by_pattern(yes, pair) }
  prove every pair: Match {
    if @was_released(waiting, pair) { @was_released(tried, pair) or matches.has(pair) }
  }

  prove every pair: Match {
    if @teaches_by_pattern(yes, pair) { @was_released(tried, pair) or matches.has(pair) }
  }

  matches.map(pair => Link { pair, basis: :by_pattern(yes) })
}

// The searches that have been run. Many confirmations may carry the same one.
type Searched = Set<(Search, Tolerance)>

spec fn Job.was_turned_up(self, searched: Searched, pair: Match) -> Bool {
  opaque
  @is_open(pair) and any (search, tolerance) in searched { @turns_up(search, tolerance, pair) }
}

// What a confirmation's search adds to the older ones' proposals.
fn Job.by_search(self, yes: Match, among: Open, edit searched: Searched) -> List<Link> {
  proved require @leaves_open(among)
  claim every link in result { link.inferred_from() == yes and @is_well_founded(link) }
  claim every pair: Match {
    if @teaches_by_search(yes, pair) or @was_turned_up(searched, pair) {
      @was_turned_up(old searched, pair) or any link in result { link.pair == pair }
    }
  }

  search = @search_of(yes) else return []
  tolerance = lesson_of(@catalog, yes).tolerance
  if not searched.add((search, tolerance)) { return [] }
  matches = @matches_in(search, tolerance, among)
  prove every pair in matches { other_cards.joins_no_new_cards(@catalog, pair, yes) }
  prove every pair in matches { @is_open(pair) and @teaches_by_search(yes, pair) }
  matches.map(pair => Link { pair, basis: :by_search(yes) })
}

// Takes out the leads that follow from this confirmation, and returns their matches.
fn Job.release(self, edit leads: List<Lead>, confirmation: Match) -> List<Match> {
  claim every lead in leads { (old leads).has(lead) }
  claim every pair in result {
    any lead in old leads {
      lead.pair == pair
        and (not lead.is_card_in_doubt
          or @catalog.are_from_one_card_spec(pair.clip, confirmation.clip))
    }
  }

  claim every lead in old leads {
    if not lead.is_card_in_doubt
        or @catalog.are_from_one_card_spec(lead.pair.clip, confirmation.clip) {
      result.has(lead.pair)
    } else {
      leads.has(lead)
    }
  }

  released = leads.filter(lead => lead.follows_from(@catalog, confirmation))
  leads.retain(lead => not lead.follows_from(@catalog, confirmation))
  released.map(lead => lead.pair)
}

// The files that are proposed for more than one clip. Only the editor can say whose they are.
fn contested_files(proposals: [Link]) -> Set<Size> {
  claim every a in proposals {
    every b in proposals {
      if a.pair.file == b.pair.file and a.pair.clip != b.pair.clip { result.has(a.pair.file) }
    }
  }

  claim every file in result {
    any a in proposals {
      any b in proposals {
        a.pair.file == file and b.pair.file == file and a.pair.clip != b.pair.clip
      }
    }
  }

  var claimants = Map<Size, Size>(), contested = Set<Size>()
  for at, Link { pair, .. } in proposals {
    invariant every seen in proposals[..at] {
      contested.has(seen.pair.file) or claimants.get(seen.pair.file) == seen.pair.clip
    }

    invariant every file, clip in claimants {
      any seen in proposals { seen.pair.file == file and seen.pair.clip == clip }
    }

    if claimants.get_or_insert(pair.file, pair.clip) != pair.clip { _ = contested.add(pair.file) }
  }

  contested
}

spec fn Job.is_uncontested(self, pair: Match) -> Bool {
  every confirmation in @confirmed {
    every other: Match {
      if other.file == pair.file and @teaches(confirmation, other) { other == pair }
    }
  }
}

// Each linked clip's link. A clip with several copies gets the one that was learned of first.
pub fn Job.links(self) -> Map<Size, Link> {
  claim every clip, link in result { link.pair.clip == clip }
  claim every _, link in result {
    match link.basis {
      :in_place => @is_in_place(link.pair)
      :confirmed => @confirmed.has(link.pair)
      :by_pattern(yes) | :by_search(yes) => @confirmed.has(yes) and @is_safe_to_infer(link.pair)
    }
  }

  claim every pair in @confirmed {
    result.get(pair.clip) is some(link) and link.basis is :confirmed and @confirmed.has(link.pair)
  }

  // No pattern or search moves a clip that's in place, or gives its file to another clip.
  claim every pair: Match {
    if @is_in_place(pair) {
      result.get(pair.clip) is some(own)
        and own.basis is :in_place
        and every clip, link in result { clip == pair.clip or link.pair.file != pair.file }
    }
  }

  // A link follows from the very confirmation that it names, so it can't outlive it.
  claim every _, link in result {
    if link.inferred_from() is some(yes) { @follows(lesson_of(@catalog, yes), link) }
  }

  // A file that seems to be from another card is inferred only if the editor has joined those
  // cards.
  claim every _, link in result {
    if link.inferred_from() is some(yes) {
      other_cards.joins_no_new_cards(@catalog, link.pair, yes)
    }
  }

  // A file with other frames names its clip's card, or follows from a yes to a clip from that card.
  claim every _, link in result {
    link.basis is :confirmed
      or other_frames.shows_its_card_spec(@catalog, link.pair)
      or (link.inferred_from() is some(yes)
        and @catalog.are_from_one_card_spec(link.pair.clip, yes.clip))
  }

  // A yes to a trimmed copy never links a file that has a frame its clip never had.
  claim every _, link in result {
    if link.inferred_from() is some(yes) and other_frames.adds_no_frame(@catalog, yes) {
      other_frames.adds_no_frame(@catalog, link.pair)
    }
  }

  // Inference never puts two clips on one file, whatever they're called.
  claim every a, first in result {
    every b, second in result {
      if a != b and first.pair.file == second.pair.file { @confirmed.has(first.pair) }
    }
  }

  // No uncontested match is passed over, except for a copy that's from a confirmation at least as
  // old.
  claim every age, confirmation in @confirmed {
    every pair: Match {
      if @teaches(confirmation, pair) and @is_uncontested(pair) {
        result.get(pair.clip) is some(link) and link.is_from(@confirmed[..age + 1])
      }
    }
  }

  var links = Map<Size, Link>()
  for pair in @confirmed { links[pair.clip] = Link { pair, basis: :confirmed } }
  for pair in @in_place() { links[pair.clip] = Link { pair, basis: :in_place } }

  // This keeps the proof quick.
  prove every clip, link in links { link.pair.clip == clip and @is_fixed(link.pair) }
  prove every pair: Match {
    if @is_in_place(pair) { links.get(pair.clip) is some(own) and own.basis is :in_place }
  }

  prove every pair: Match {
    if @is_in_place(pair) {
      every clip, link in links { clip == pair.clip or link.pair.file != pair.file }
    }
  }

  proposals = @proposals()
  contested = contested_files(proposals)
  spec fixed_links = links
  prove every link in proposals { @is_open(link.pair) }
  prove every link in proposals { not fixed_links.has(link.pair.clip) } by {
    unfold @is_open(link.pair)
  }

  prove every link in proposals {
    every taken: Match {
      if @is_fixed(taken) { taken.file != link.pair.file }
    }
  } by {
    unfold @is_open(link.pair)
  }

  prove every link in proposals {
    if @is_uncontested(link.pair) { not contested.has(link.pair.file) }
  }

  for done, link in proposals {
    invariant every clip, made in links {
      made.pair.clip == clip
        and (fixed_links.get(clip) == made
          or (proposals.has(made) and not contested.has(made.pair.file)))
    }

    invariant every clip, made in fixed_links { links.get(clip) == made }
    invariant every clip, made in links { fixed_links.has(clip) or proposals[..done].has(made) }
    invariant every at in 0..done {
      contested.has(proposals[at].pair.file)
        or (links.get(proposals[at].pair.clip) is some(made) and proposals[..at + 1].has(made))
    }

    if not contested.has(link.pair.file) and not links.has(link.pair.clip) {
      links[link.pair.clip] = link
    }
  }

  links
}
