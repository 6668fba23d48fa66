// Chooses the doubtful match whose confirmation would link the most other clips.
import ./by_pattern { Lead }
import ./by_search
import ./catalog { Catalog, Match }
import ./doubts { Doubt }
import ./job { Job }
import ./lessons { Lesson }
import ./link { Link }
import ./paths
import ./pattern { Pattern }
import ./proposing
import ./search { Search }
import ./sieve { Sieve }

// `settles` is how many other unlinked clips would be linked if the editor said yes.
pub data Question { doubt: Doubt, pattern: Pattern, settles: Size, search: Offer? = none }

// A folder to search along with a yes. `settles` counts what its pattern would link too.
pub data Offer { folder: Text, settles: Size }

// Of the matches that would settle as many, it returns the likeliest. It doesn't ask about the
// clips whose ids are in `skipped`.
pub fn next_question(job: Job, links: Map<Size, Link>, skipped: Set<Text> = Set()) -> Question? {
  claim if result is some(question) { doubts.is_worth_asking(job, links, question.doubt.pair) }

  // Many matches teach the same lesson, which only has to be tried once.
  var teachers = Map<Lesson, List<Doubt>>()
  for doubt in doubts.doubtful_matches(job, links) {
    invariant every _, group in teachers {
      every member in group { doubts.is_worth_asking(job, links, member.pair) }
    }

    if skipped.has(job.catalog.clips[doubt.pair.clip].id) { continue }
    teachers.get_or_insert(lessons.lesson_of(job.catalog, doubt.pair), []).push(doubt)
  }

  open = job.still_open()
  current = Bids(proposing.proposals_of(job).map(link => link.pair))
  (lessons, file_hashes) = (teachers.keys(), sieve.file_hashes(job.catalog))

  // Patterns from one shape share a sieve. A tie still goes to the lesson that came first.
  by_shape = List.filled_by(lessons.size, at => at).group_by(at => copy lessons[at].pattern.from)
  var best: Question? = none, best_at = 0, promising = copy open
  for shape, group in by_shape {
    shared_sieve = Sieve(job.catalog, shape, open.clips)
    for at in group {
      lesson = lessons[at]
      promising.clips = shared_sieve.clips_for(lesson.pattern.to, file_hashes)
      added = by_pattern.leads_of(job, lesson, promising).group_by(lead => lead.pair.file)
      for doubt in teachers[lesson] {
        settles = count_settled(job.catalog, doubt.pair, current, added, links)
        if best is some(rival)
            and (rival.settles, rival.doubt.likeness, -best_at) >= (settles, doubt.likeness, -at) {
          continue
        }

        best = Question { doubt, pattern: lesson.pattern, settles }
        best_at = at
      }
    }
  }

  question = try best
  Question { ..question, search: best_offer(job, question, current, links) }
}

// Returns the innermost of the folders that would settle the most, if that beats a plain yes.
fn best_offer(job: Job, question: Question, current: Bids, links: Map<Size, Link>) -> Offer? {
  asked = question.doubt.pair
  (clip, file) = (job.catalog.expected[asked.clip], job.catalog.found[asked.file])
  (lesson, open) = (lessons.lesson_of(job.catalog, asked), job.still_open())
  pattern_leads = by_pattern.leads_of(job, lesson, open)

  var best: Offer? = none, files_reached = 0
  for folder in paths.enclosing_folders(file.media.path) {
    if search.obstacle(folder, clip, file) is not none { continue }
    wider = Search(folder, clip, file)

    // A folder that adds no file to the last one would settle the same clips.
    count = job.catalog.found.count(other => wider.reaches(other))
    if count == files_reached { continue }
    files_reached = count

    search_leads = by_search.accepted_matches(job, wider, lesson.tolerance, open)
      .map(pair => Lead { pair, is_card_in_doubt: false })
    added = (search_leads + copy pattern_leads).group_by(lead => lead.pair.file)
    settles = count_settled(job.catalog, asked, current, added, links)
    if settles > (best?.settles else question.settles) { best = Offer { folder, settles } }
  }

  best
}

// Proposed matches, to look up from either side.
type Bids {
  clips_by_file: Map<Size, List<Size>> = Map(),
  files_by_clip: Map<Size, List<Size>> = Map(),
}

fn Bids.new(matches: [Match]) -> Bids {
  var bids = Bids {}
  for Match { clip, file } in matches {
    bids.clips_by_file.get_or_insert(file, []).push(clip)
    bids.files_by_clip.get_or_insert(clip, []).push(file)
  }

  bids
}

fn Bids.clips_for(self, file: Size) -> [Size] { @clips_by_file.get(file) else return [] }
fn Bids.files_for(self, clip: Size) -> [Size] { @files_by_clip.get(clip) else return [] }

// Foresees what `linking.links_of` would add. A yes can only decide a file that it bids for, or
// one that its clip stops contesting, since it changes no search's candidates, and no clip's being
// in place. `added` has its leads, by their files.
fn count_settled(
  catalog: Catalog,
  confirmed: Match,
  current: Bids,
  added: Map<Size, List<Lead>>,
  links: Map<Size, Link>,
) -> Size {
  var settled = Set<Size>()
  for file in added.keys() + current.files_for(confirmed.clip) {
    if file == confirmed.file { continue }
    var bidders = copy current.clips_for(file)
    if added.get(file) is some(leads) {
      for lead in leads {
        if lead.follows_from(catalog, confirmed) { bidders.push(lead.pair.clip) }
      }
    }

    bidders.retain(clip => clip != confirmed.clip)
    winner = bidders.first() else continue
    if bidders.all(clip => clip == winner) and not links.has(winner) { _ = settled.add(winner) }
  }

  settled.size
}
