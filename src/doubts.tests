import ./linking
import ./samples { file, job_of, on_card }
import ./shoot { as_is_or_respelled, Flight, Labeled }

fn suggested(job: Job) -> List<Text> {
  doubtful_matches(job, linking.links_of(job))
    .map(doubt => copy job.catalog.found[doubt.pair.file].media.path)
}

test "a file is suggested for its frames, its name, or being cut from the clip" {
  for found in [file("/x/y", 1000), file("/x/c1_graded", 900, 500), file("/x/y", 1005, 90)] {
    expect suggested(job_of([file("/a/c1", 1000)], [found])) == [found.path]
  }
}

type Trim = Int where 0 <= it <= 10

test "any usable copy of a clip with a timecode is suggested, however it's named and trimmed" (
  name: u32,
  head: Trim,
  tail: Trim,
) {
  found = file("/new/{name}", 1000 + head, 100 - head - tail)
  expect suggested(job_of([file("/a/c1", 1000)], [found])) == [found.path]
}

test "a file isn't suggested if it's unrelated, too short or from another card" {
  files = [file("/x/y", 0, 500), file("/x/c1", 0, 50), on_card("B", file("/y/c1"))]
  expect suggested(job_of([on_card("A", file("/a/c1"))], files)) == []
}

test "a clip gets its three likeliest files, and a rejection makes room for the next" {
  files = [file("/b/c1", 0, 200), file("/b/other"), file("/c/c1"), file("/new/a_c1"), file("/b/x")]
  var job = job_of([file("/a/c1")], files)
  expect suggested(job) == ["/new/a_c1", "/c/c1", "/b/other"]
  _ = job.rejected.add(Match { clip: 0, file: 3 })
  expect suggested(job) == ["/c/c1", "/b/other", "/b/x"]
  _ = job.rejected.add(Match { clip: 0, file: 2 })
  expect suggested(job) == ["/b/c1", "/b/other", "/b/x"]
}

test "a copy from the clip's own card comes before a namesake whose path looks more alike" {
  files = [file("/x/day1/b001/clip/c1"), file("/x/a001/c1_trim", 0, 95), file("/x/a001/sunset")]
  expect suggested(job_of([file("/day1/a001/clip/c1")], files))
    == ["/x/a001/sunset", "/x/day1/b001/clip/c1"]
}

test "an exact copy rules out other frames even if it isn't among the three likeliest itself" {
  files = [file("/x/c1"), file("/a/c1_trim", 5, 90), file("/a/p"), file("/a/q"), file("/a/r")]
  expect suggested(job_of([file("/a/c1")], files)) == ["/a/p", "/a/q", "/a/r"]
}

test "another listed card's file isn't suggested for its name alone" {
  namesake = file(each("/new/b001/c1", "/new/b001_c1"), 0, 200)
  expect suggested(job_of([file("/a001/c1"), file("/b001/c2")], [namesake])) == []
}

test "another listed card's trimmed file is only suggested if it has the clip's name" {
  files = [file("/new/b001/c7", 5, 90), file("/new/b001/c1", 5, 90)]
  expect suggested(job_of([file("/a001/c1"), file("/b001/c2", 900)], files)) == ["/new/b001/c1"]
}

test "a linked clip or file is no longer in doubt" {
  job = job_of([file("/a/c1"), file("/b/c1")], [file("/x/c1"), file("/y/c1")], [(0, 0)])
  expect suggested(job) == ["/y/c1"]
}

// The free files that the editor could confirm for this clip, and hasn't rejected.
fn usable_files(job: Job, clip: Size) -> List<Source> {
  taken = linking.links_of(job).map((_, link) => link.pair.file)
  var usable = List<Source>()
  for at, found in job.catalog.found {
    if not taken.has(at) and job.allows(Match { clip, file: at }) { usable.push(found) }
  }

  usable
}

fn check_exact_copies(job: Job, clip: Size, doubts: [Doubt]) {
  (wanted, usable) = (job.catalog.expected[clip], usable_files(job, clip))
  exact = usable.filter(found => found.media.has_same_frames(wanted.media))
  others = doubts.count(doubt => not exact.has(job.catalog.found[doubt.pair.file]))

  // One drawn name is part of another if they end alike, as c1 and aa_c1 do.
  ending = wanted.name.last_bytes(2)
  if exact.any(found => found.name.ends_with(ending)) {
    expect others == 0 and doubts.size == min(exact.size, 3)
  } else if usable.any(
    found => found.name.ends_with(ending) and found.media.is_cut_from(wanted.media)
  ) {
    expect others > 0 or doubts.size == 3
  }
}

test "files with other frames are passed over just while a usable one has the name and the frames" (
  clips: [Labeled; 4],
  files: [Labeled; 12],
  says_yes: [Bool; 6],
) {
  found = as_is_or_respelled(files.map(drawn => drawn.media()))
  var job = job_of(clips.map(drawn => drawn.media()), found)
  for is_yes in says_yes {
    links = linking.links_of(job)
    doubts = doubtful_matches(job, links)
    for clip in 0..clips.size {
      if links.has(clip) { continue }
      check_exact_copies(job, clip, doubts.filter(doubt => doubt.pair.clip == clip))
    }

    pair = doubts.first()?.pair else return
    if is_yes { job.confirmed.push(pair) } else { _ = job.rejected.add(pair) }
  }
}

test "words that share a bit are still told apart" {
  var vocabulary = Map<Text, Int>()
  for number in 0..=64 { vocabulary["w{number}"] = number }
  (first, second) = (numbered("w0", edit vocabulary), numbered("w64", edit vocabulary))
  both = numbered("w64 w0", edit vocabulary)
  expect first.bits == second.bits
  expect count_shared(first, second) == 0 and count_shared(both, both) == 2
  expect is_part_of(first, both) and not is_part_of(both, first)
}

fn clues_in(job: Job) -> List<(Match, Int)> {
  doubtful_matches(job, linking.links_of(job))
    .map(doubt => (doubt.pair, doubt.likeness.clues))
    .sorted_by(item => (item.0.clip, item.0.file))
}

// With three files, none is left out for being less likely than the rest.
test "a start that several cards' names share changes no doubt by being one card's name" (
  flights: [Flight; 3],
) {
  are_labeled = each(false, true)
  expect clues_in(shoot.flown("DJI", are_labeled, flights))
    == clues_in(shoot.flown("UAV", are_labeled, flights))
}
