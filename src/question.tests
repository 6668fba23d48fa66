import ./linking
import ./samples { file, job_of }
import ./shoot { as_is_or_respelled, Drawn, Labeled, Sorted, Take }

fn ask(job: Job) -> Question {
  next_question(job, linking.links_of(job)) else panic("there's no question")
}

test "the largest group is asked about first, and then the next" {
  clips = [file("/a/x"), file("/b/y", 200), file("/b/z", 400)]
  var job = job_of(clips, [file("/one/x"), file("/two/y", 200), file("/two/z", 400)])
  for (clip, settles) in [(1, 1), (0, 0)] {
    question = ask(job)
    expect question.doubt.pair.clip == clip and question.settles == settles
    job.confirmed.push(question.doubt.pair)
  }

  expect next_question(job, linking.links_of(job)) is none
}

test "of two examples, it asks about the one that teaches more" {
  clips = [file("/day12/x"), file("/day03/y", 200), file("/day04/z", 400)]
  question = ask(job_of(clips, [file("/day 12/x"), file("/day 3/y", 200), file("/day 4/z", 400)]))
  expect question.doubt.pair.clip == 1 and question.settles == 2
}

test "an example that can't tell a scene from a take isn't said to settle the other takes" {
  clips = List.filled_by(3, at => file("/o/Sc1_T{at + 1}", (at + 1) * 1000))
  files = List.filled_by(3, at => file("/n/1-{at + 1}", (at + 1) * 1000))
  job = job_of(clips, files + [file("/n/2-2", 2000)])
  expect ask(job).doubt.pair == Match { clip: 1, file: 1 } and ask(job).settles == 2
  expect next_question(job, linking.links_of(job), Set.of(["1", "2"]))?.settles == 0
}

test "renumbered copies whose tails were trimmed are asked about" {
  clips = [file("/o/C0001", 1000), file("/o/C0002", 2000)]
  expect ask(job_of(clips, [file("/n/C1", 1000, 95), file("/n/C2", 2000, 95)])).settles == 1
}

test "of equally good questions, it asks about the clip that's listed first" {
  clips = [file("/a/x"), file("/b/y", 200), file("/a/z", 400)]
  files = [file("/one/dawn"), file("/two/y", 200), file("/three/z", 400), file("/four/x", 5, 90)]
  expect ask(job_of(clips, files)).doubt.pair.clip == 1
}

test "a skipped clip isn't asked about, but can still be settled" {
  job = job_of([file("/a/x"), file("/a/y", 200)], [file("/b/x"), file("/b/y", 200)])
  question = next_question(job, linking.links_of(job), Set.of(["0"]))
  expect question?.doubt.pair.clip == 1 and question?.settles == 1
}

test "a yes that ends a contest settles the other clip" {
  clips = [file("/a/x1"), file("/b/y2"), file("/a/x3"), file("/b/y3")]
  files = [file("/new/1"), file("/new/2"), file("/new/3"), file("/stray/sunset")]
  question = ask(job_of(clips, files, [(0, 0), (1, 1)]))
  expect question.doubt.pair.file == 3 and question.settles == 1
}

test "an outer folder isn't offered if its second copies would leave clips in doubt" {
  clips = [file("/a/x"), file("/a/y", 200), file("/a/z", 400)]
  files = [
    file(`E:\Cut\Day\x`),
    file(`E:\Cut\Night\y`, 200),
    file(`E:\Cut\Dawn\z`, 400),
    file(`E:\Backup\z`, 400),
  ]
  expect ask(job_of(clips, files)).search == Offer { folder: `E:\Cut\`, settles: 2 }
}

test "no search is offered with a file that doesn't bear its clip's name" {
  job = job_of([file("/a/x"), file("/a/y", 200)], [file("/cut/dawn"), file("/cut/sc7/y", 200)])
  question = next_question(job, linking.links_of(job), Set.of(["1"]))
  expect question?.doubt.pair.clip == 0 and question?.search is none
}

// Confirms the match for real, and counts.
fn settled_by_trying(job: Job, pair: Match, folder: Str? = none) -> Size {
  var tried = copy job
  tried.confirmed.push(pair)
  if folder is some(given) { tried.searches[pair] = given }
  before = linking.links_of(job)
  linking.links_of(tried).count((clip, _) => clip != pair.clip and not before.has(clip))
}

// Searches each folder for real, from the outermost.
fn offer_by_trying(job: Job, pair: Match) -> Offer? {
  (clip, found) = (job.catalog.expected[pair.clip], job.catalog.found[pair.file])
  var best: Offer? = none, to_reach = settled_by_trying(job, pair) + 1
  for end in 1..found.media.path.size {
    folder = found.media.path[..end]
    if folder[end - 1] is not '/' | '\\' or search.obstacle(folder, clip, found) is not none {
      continue
    }

    settles = settled_by_trying(job, pair, folder)
    if settles >= to_reach {
      best = Offer { folder, settles }
      to_reach = settles
    }
  }

  best
}

// `takes_offer` says which of the answers carry the search that's offered.
fn check_questions(take job: Job, says_yes: [Bool; 6], takes_offer: [Bool; 6] = [false; 6]) {
  for turn, is_yes in says_yes {
    most = doubts.doubtful_matches(job, linking.links_of(job))
      .map(doubt => settled_by_trying(job, doubt.pair))
      .max()
    question = next_question(job, linking.links_of(job))
    expect question?.settles == most
    pair = question?.doubt.pair else return
    expect settled_by_trying(job, pair) == most
    expect question?.search == offer_by_trying(job, pair)
    if is_yes { job.confirmed.push(pair) } else { _ = job.rejected.add(pair) }
    if is_yes and takes_offer[turn] and question?.search is some(offer) {
      job.searches[pair] = offer.folder
    }
  }
}

test "each question settles what it says, and no other doubt would settle more" (
  clips: [Drawn; 7],
  files: [Drawn; 9],
  says_yes: [Bool; 6],
) {
  found = as_is_or_respelled(files.map(drawn => drawn.media()))
  check_questions(job_of(clips.map(drawn => drawn.media()), found), says_yes)
}

test "a question also settles the most when cards are stated" (
  clips: [Labeled; 7],
  files: [Labeled; 9],
  says_yes: [Bool; 6],
) {
  found = as_is_or_respelled(files.map(drawn => drawn.media()))
  check_questions(job_of(clips.map(drawn => drawn.media()), found), says_yes)
}

test "a question also settles the most when trimmed copies wait for a yes to their own card" (
  takes: [Take; 12],
  says_yes: [Bool; 6],
) {
  check_questions(shoot.by_time_of_day(takes).0, says_yes)
}

test "while searches are in force, a question and its offer settle what they say, and the most" (
  sorted: [Sorted; 14],
  says_yes: [Bool; 6],
  takes_offer: [Bool; 6],
) {
  job = shoot.sorted_by_hand(sorted, sorted[..each(0, 4)])
  check_questions(job, says_yes, takes_offer)
  check_questions(job, [true; 6], [true; 6])
}
