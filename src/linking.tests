import sim
import ./footage { Media }
import ./samples { file, job_of, on_card }
import ./search
import ./shoot { Drawn, Flight, Layout, Move, Sorted, Take }

// Each clip's file, or "" if it has none.
fn linked_paths(job: Job) -> List<Text> {
  var found = List.filled(job.catalog.clips.size, Text())
  for clip, link in links_of(job) { found[clip] = job.catalog.found[link.pair.file].media.path }
  found
}

test "no moved clip is linked until a match is confirmed, and then the rest follow" {
  (clips, files) = ([file("/old/A.mp4"), file("/old/B.mp4")], [file(`E:\a.mov`), file(`E:\b.mov`)])
  expect linked_paths(job_of(clips, files)) == ["", ""]
  expect linked_paths(job_of(clips, files, [(0, 0)])) == [`E:\a.mov`, `E:\b.mov`]
}

test "only a trimmed example links trimmed copies, and never one that lacks a used frame" {
  clips = List.filled_by(4, at => file("/old/c{at}", at * 1000))
  files = [
    file("/new/c0"),
    file("/new/c1", 1005, 90),
    file("/new/c2", 2010, 80),
    file("/new/c3", 3011, 89),
  ]
  expect linked_paths(job_of(clips, files, [(0, 0)])) == ["/new/c0", "", "", ""]
  expect linked_paths(job_of(clips, files, [(1, 1)])) == ["/new/c0", "/new/c1", "/new/c2", ""]
}

test "what a yes leads to depends on whether its file adds a frame, at either end" {
  // Each is how many frames a file has beyond its clip's head and tail.
  taught = (each(-1, 0, 1), each(-1, 0, 1))
  other = (each(-1, 0, 1), each(-1, 0, 1))
  clips = [file("/old/c1", 1000), file("/old/c2", 2000)]
  files = [
    file("/new/c1", 1000 - taught.0, 100 + taught.0 + taught.1),
    file("/new/c2", 2000 - other.0, 100 + other.0 + other.1),
  ]
  follows = other == (0, 0)
    or max(taught.0, taught.1) > 0
    or (taught != (0, 0) and max(other.0, other.1) <= 0)
  expect links_of(job_of(clips, files, [(0, 0)])).has(1) == follows
}

test "a renumbering with a gap doesn't put a clip on its neighbor" {
  clips = [file("/a/c1"), file("/a/c2", 0, 200), file("/a/c3", 0, 300)]
  files = [file("/a/shot11", 0, 95), file("/a/shot12", 0, 300)]
  expect linked_paths(job_of(clips, files, [(0, 0)])) == ["/a/shot11", "", ""]
}

test "when two cards are poured into one folder, only frames can say whose file survived" {
  files = [file("/new/c1"), file("/new/c2")]
  for (a_length, b_length, linked) in [(100, 100, ""), (90, 100, ""), (100, 90, "/new/c2")] {
    clips = [file("/a/c1"), file("/a/c2", 0, a_length), file("/b/c2", 0, b_length)]
    expect linked_paths(job_of(clips, files, [(0, 0)])) == ["/new/c1", linked, ""]
  }
}

test "a namesake from a card that the edit doesn't list isn't taken for a trimmed copy" {
  clips = [file("/card/c1"), file("/card/c2")]
  poured = [file("/new/c1", 0, 95), file("/new/c2", each(0, 3), 97)]
  expect linked_paths(job_of(clips, poured, [(0, 0)])) == ["/new/c1", ""]
  kept_apart = [file("/new/card/c1", 0, 95), file("/new/card/c2", 0, 97)]
  expect linked_paths(job_of(clips, kept_apart, [(0, 0)])) == ["/new/card/c1", "/new/card/c2"]
}

test "a folder that several cards have doesn't make a namesake into a trimmed copy" {
  folder = each("CamA", "CONTENTS/CLIPS001")
  clips = [file("/o/Day01/{folder}/c1"), file("/o/Day02/{folder}/c2")]
  poured = [file("/n/{folder}/c1", 0, 99), file("/n/{folder}/c2", 0, 777)]
  expect linked_paths(job_of(clips, poured, [(0, 0)])) == [poured[0].path, ""]
  apart = [file("/n/Day01/{folder}/c1", 0, 99), file("/n/Day02/{folder}/c2", 0, 99)]
  expect linked_paths(job_of(clips, apart, [(0, 0)])) == [apart[0].path, apart[1].path]
}

test "two clips are from one card if they state the same one, or else share its folder" {
  (first, second) = (file("/day1/cam/clip/c1", 1000), file("/day1/cam/video/c2", 2000))
  next_day = file("/day2/cam/video/c2", 2000)
  files = [file("/n/cam/clip/c1", 1005, 90), file("/n/cam/video/c2", 2005, 90)]
  for (taught, other, linked) in [
    (first, second, "/n/cam/video/c2"),
    (first, next_day, ""),
    (on_card("A", first), on_card(" a", next_day), "/n/cam/video/c2"),
    (on_card("A", first), on_card("B", second), ""),
    (on_card("A", first), second, ""),
    (first, on_card("A", second), ""),
  ] {
    job = job_of([taught, other, file("/day3/cam/c3")], files, [(0, 0)])
    expect linked_paths(job) == [files[0].path, linked, ""]
  }
}

test "frame 0 isn't a timecode, even if only one listed clip starts there" {
  clips = [file("/card/c1", 5000), file("/card/c2")]
  files = [file("/n/c1", 5005, 90), file("/n/c2", 0, 777)]
  expect linked_paths(job_of(clips, files, [(0, 0)])) == ["/n/c1", ""]
}

test "a file that states another card isn't inferred, though the editor may confirm it" {
  clips = [
    file("/o/A001/C0001.MP4", 0, 90),
    file("/o/A001/C0002.MP4"),
    file("/o/B001/C0003.MP4", 0, 70),
  ]
  for (card, linked) in [("B001", ""), ("Z009", ""), ("a001", "/n/C0002.MP4")] {
    files = [file("/n/C0001.MP4", 0, 90), on_card(card, file("/n/C0002.MP4"))]
    job = job_of(clips, files, [(0, 0)])
    expect linked_paths(job) == ["/n/C0001.MP4", linked, ""]
    expect job.allows(Match { clip: 1, file: 1 })
  }
}

test "a file in another listed card's folder, or named after that card, isn't inferred" {
  clips = [on_card("B001", file("/Untitled/c1")), on_card("A001", file("/Untitled/c2"))]
  place = each("/n/B001/", "/n/B001/proxies/", "/n/B001_")
  files = [file("{place}c1"), file("{place}c2")]
  expect linked_paths(job_of(clips, files, [(0, 0)])) == ["{place}c1", ""]
}

test "a drive that's called like a clip's card doesn't hide which card's folder a file is in" {
  clips = [on_card("B", file("/Untitled/c1")), on_card("A", file("/Untitled/c2"))]
  place = each("/Volumes/A/B/", "/Volumes/A/B_")
  namesake = file("{place}c2", 0, each(100, 777))
  files = [file("{place}c1", 0, 99), each(namesake, on_card("SD-17", namesake))]
  expect linked_paths(job_of(clips, files, [(0, 0)])) == ["{place}c1", ""]
}

test "a file isn't a card's just because its drive is mounted where that card once was" {
  (here, there) = each(("E:", "F:"), ("/Volumes", "/media"), ("/media", "/mnt"), ("/mnt", "E:"))
  clips = [file("{here}/Untitled/c1"), file("{here}/Untitled/c2"), file("{there}/Untitled/c2")]
  files = [file("{here}/Backup/c1"), file("{here}/Backup/c2")]
  expect linked_paths(job_of(clips, files, [(0, 0)])) == [files[0].path, "", ""]
}

test "blank labels don't make two cards into one" {
  clips = [file("/o/A001/clip/c1"), file("/o/A002/clip/c2"), file("/o/B077/c3")]
  files = [file("/n/clip/B077_c1"), file("/n/clip/B077_c2")]
  job = job_of(clips.map(media => on_card(" ", media)), files.map(media => on_card(" ", media)), [
    (0, 0),
  ])
  expect linked_paths(job) == [files[0].path, "", ""]
}

test "a loose clip's folder isn't taken for the card of everything that's under it" {
  moved = [file("/film/A001/c1"), file("/film/B001/c2")]
  cards = [file("/o/A001/c1"), file("/o/B001/c2"), file("/film/title")]
  expect linked_paths(job_of(cards, moved, [(0, 0)])) == [moved[0].path, moved[1].path, ""]

  renamed = [file("/film/day 1/c1"), file("/film/day 2/c2")]
  days = [file("/film/day01/c1"), file("/film/day02/c2"), file("/film/title")]
  expect linked_paths(job_of(days, renamed, [(0, 0)])) == [renamed[0].path, renamed[1].path, ""]
}

test "a confirmation teaches what one folder's card is called, and nothing about other cards" {
  clips = List.filled_by(3, at => file("/o/first/c{at}"))
  files = List.filled_by(3, at => on_card(["A001", "A001", "B001"][at], file("/n/c{at}")))
  expect linked_paths(job_of(clips, files, [(0, 0)])) == ["/n/c0", "/n/c1", ""]

  clips_on_two = [file("/o/a001/clip/c0"), file("/o/a002/clip/c1")]
  files_on_one = [on_card("X", file("/n/clip/c0")), on_card("X", file("/n/clip/c1"))]
  expect linked_paths(job_of(clips_on_two, files_on_one, [(0, 0)])) == ["/n/clip/c0", ""]
}

test "a kept folder or a timecode outweighs a stated card, unless the edit lists that card" {
  for (folder, start_frame) in [("/n/media", 0), ("/n", 5000)] {
    clips = [file("/o/A001/media/c1"), file("/o/A001/media/c2", start_frame), file("/B001/x/c3")]
    for (card, linked) in [("SD-17", "{folder}/c2"), ("B001", "")] {
      files = [file("{folder}/c1"), on_card(card, file("{folder}/c2", start_frame))]
      expect linked_paths(job_of(clips, files, [(0, 0)])) == ["{folder}/c1", linked, ""]
    }
  }
}

test "another camera's shorter take, at the same time of day, isn't taken for a trimmed copy" {
  clips = [file("/o/A001/c1"), file("/o/A001/c2", 5000)]
  files = [file("/n/c1", 5, 90), on_card("Z009", file("/n/c2", 5005, 90))]
  expect linked_paths(job_of(clips, files, [(0, 0)])) == ["/n/c1", ""]
}

test "a file that two patterns give to different clips goes to neither" {
  clips = [file("/a/x1"), file("/b/y2"), file("/a/x3"), file("/b/y3")]
  files = [file("/new/1"), file("/new/2"), file("/new/3")]
  expect linked_paths(job_of(clips, files, [(0, 0), (1, 1)])) == ["/new/1", "/new/2", "", ""]
}

test "when a trimmed yes ends a contest for a longer file, a longer yes is behind the link" {
  clips = [file("/a/x1", 1000), file("/a/y2", 2000), file("/a/x3", 3000), file("/a/y3", 3001)]
  files = [
    file("/n/1", 990, 120),
    file("/n/2", 1990, 120),
    file("/n/3", 2990, 120),
    file("/n/sunset", 3005, 90),
  ]
  var job = job_of(clips, files, [(0, 0), (1, 1)])
  expect linked_paths(job) == ["/n/1", "/n/2", "", ""]
  job.confirmed.push(Match { clip: 2, file: 3 })
  expect links_of(job)[3]
    == Link { pair: Match { clip: 3, file: 2 }, basis: :by_pattern(job.confirmed[1]) }
}

test "a link that two confirmations support outlasts either, but not both" {
  clips = [file("/old/a"), file("/old/b"), file("/old/c")]
  files = [file("/new/a"), file("/new/b"), file("/new/c")]
  var job = job_of(clips, files, [(0, 0), (1, 1)])
  _ = job.confirmed.remove(each(0, 1))
  expect links_of(job)[2]
    == Link { pair: Match { clip: 2, file: 2 }, basis: :by_pattern(job.confirmed[0]) }
  job.confirmed.clear()
  expect links_of(job).is_empty()
}

test "a clip with two copies gets the first that was learned of, unless that's rejected" {
  clips = [file("/old/a"), file("/old/b"), file("/old/c")]
  files = [file("/two/b"), file("/two/c"), file("/one/a"), file("/one/c")]
  var job = job_of(clips, files, [(0, 2), (1, 0)])
  expect linked_paths(job)[2] == "/one/c"
  _ = job.rejected.add(Match { clip: 2, file: 3 })
  expect linked_paths(job)[2] == "/two/c"
}

test "true confirmations never lead to a false link" (originals: [Drawn; 12], chosen: [Bool; 12]) {
  (fresh, truth) = shoot.scattered(originals)
  var job = copy fresh
  for at, pair in truth {
    if chosen[at] { job.confirmed.push(pair) }
    expect links_of(job).all((_, link) => truth.has(link.pair))
  }
}

test "no clip gets another card's take, whichever takes are listed, lost or trimmed" (
  takes: [Take; 12],
) {
  for layout in Layout.all {
    for move in Move.all {
      (fresh, truth) = shoot.moved(layout, move, takes)
      for pair in truth {
        links = links_of(Job { ..fresh, confirmed: [pair] })
        expect links.all((_, link) => truth.has(link.pair))
      }
    }
  }
}

test "though timecodes repeat, a trimmed yes links its card's copies and no other card's take" (
  takes: [Take; 12],
) {
  (fresh, truth) = shoot.by_time_of_day(takes)
  var job = copy fresh
  for yes in truth {
    job.confirmed.push(yes)
    links = links_of(job)
    expect links.all((_, link) => truth.has(link.pair))

    (clip, found) = (job.catalog.expected[yes.clip], job.catalog.found[yes.file])
    if found.media.has_same_frames(clip.media) { continue }
    for pair in truth {
      other = job.catalog.expected[pair.clip]
      has_namesake = job.catalog.expected.count(listed => listed.name == other.name) > 1
      if other.folders == clip.folders and not has_namesake { expect links.has(pair.clip) }
    }
  }
}

test "after each withdrawal, every link follows from one remaining confirmation on its own" (
  originals: [Drawn; 12],
) {
  (fresh, truth) = shoot.scattered(originals)
  var job = Job { ..fresh, confirmed: truth }
  while not job.confirmed.is_empty() {
    _ = job.confirmed.remove(Sim.below(job.confirmed.size))
    for clip, link in links_of(job) {
      yes = match link.basis {
        :confirmed => link.pair
        :by_pattern(teacher) => teacher
        :in_place | :by_search(_) => panic("every clip was moved, and no yes has a search")
      }

      expect job.confirmed.has(yes)
      pattern = lessons.lesson_of(job.catalog, yes).pattern
      expect pattern.apply(job.catalog.expected[clip].path)
        == job.catalog.found[link.pair.file].path
    }
  }
}

// The first clip is confirmed as the first file, with a search of /n.
fn searching(clips: [Media], files: [Media]) -> Job {
  var job = job_of(clips, files, [(0, 0)])
  job.searches[job.confirmed[0]] = "/n"
  job
}

test "a confirmation's pattern goes ahead of its search, and its search ahead of a later pattern" {
  clips = List.filled_by(4, at => file("/o/c{at}"))
  files = [file("/n/x/c0"), file("/n/x/c1"), file("/n/y/c2"), file("/spare/c2"), file("/spare/c3")]
  var job = searching(clips, files)
  job.confirmed.push(Match { clip: 3, file: 4 })
  expect linked_paths(job) == ["/n/x/c0", "/n/x/c1", "/n/y/c2", "/spare/c3"]
  expect links_of(job)[2].basis is :by_search(_) and links_of(job)[1].basis is :by_pattern(_)
  job.confirmed.reverse()
  expect linked_paths(job)[2] == "/spare/c2"
}

test "a file that's confirmed for another clip is still a candidate, but is never taken" {
  clips = [file("/o/c0"), file("/o/c1")]
  files = [file("/n/x/c0 c1"), file("/n/y/c1")]
  expect linked_paths(searching(clips, files[..each(1, 2)])) == ["/n/x/c0 c1", ""]
}

test "a search links other frames only if the yes had them, and the file names its card" {
  clips = [file("/o/a001/c0", 1000), file("/o/a001/c1", 2000)]
  (taught, other) = (each(-1, 0, 1), each(-1, 0, 1))
  (path, names_card) = each(("/n/y/c1", false), ("/n/y/a001/c1", true), ("/n/y/a001_c1", true))
  files = [file("/n/x/c0", 1000, 100 + taught), file(path, 2000, 100 + other)]
  follows = other == 0 or (names_card and taught != 0 and other <= taught)
  expect links_of(searching(clips, files)).has(1) == follows
}

test "a search doesn't link a file that seems to be from another card" {
  clips = [file("/o/b001/c0"), file("/o/a001/c1")]
  other = each(file("/n/y/b001/c1"), file("/n/y/b001_c1"), on_card("B001", file("/n/y/c1")))
  expect linked_paths(searching(clips, [file("/n/x/c0"), other])) == ["/n/x/c0", ""]
}

test "a file that a search gives to one clip, and a search or a pattern to another, goes to neither" {
  rival = each(file("/p/c1"), file("/q/c1_raw"))
  clips = [file("/o/c0"), rival, file("/p/ok"), file("/q/c3_raw")]
  var job = searching(clips, [file("/n/x/c0"), file("/n/x/c1 ok"), file("/n/x/c3 ok", 0, 95)])
  job.confirmed.push(Match { clip: 3, file: 2 })
  expect linked_paths(job)[1..3] == ["", ""]
  _ = job.rejected.add(Match { clip: 1, file: 1 })
  expect linked_paths(job)[1..3] == ["", "/n/x/c1 ok"]
}

test "a second search of one folder serves the clips of its own yes's extension" {
  clips = [file("/o/c0.mp4"), file("/o/c1.mxf"), file("/o/c2.mxf")]
  var job = searching(clips, [file("/n/x/c0.mov"), file("/n/y/c1.mov"), file("/n/z/c2.mov")])
  expect links_of(job).size == 1

  second = Match { clip: 1, file: 1 }
  job.confirmed.push(second)
  job.searches[second] = "/n"
  expect links_of(job)[2].basis == :by_search(second)
}

test "a second search of one folder finds more if its yes has another extension or other frames" {
  clips = List.filled_by(3, at => file("/o/a001/c{at}.mov"))
  (extension, length) = each(("wav", 100), ("mov", 95))
  files = [
    file("/n/x/c0.mov"),
    file("/n/y/c1.{extension}", 0, length),
    file("/n/z/a001_c2.{extension}", 0, length),
  ]
  var job = searching(clips, files)
  expect links_of(job).size == 1

  second = Match { clip: 1, file: 1 }
  job.confirmed.push(second)
  job.searches[second] = "/N/"
  expect links_of(job)[2].basis == :by_search(second)
}

test "a clip that's in place doesn't contest the file that a pattern leads it to" {
  clips = [file("/a/x1"), file("/b/y2"), file("/a/x3"), file("/b/y3")]
  files = [file("/new/1"), file("/new/2"), file("/new/3"), clips[2]]
  expect linked_paths(job_of(clips, files, [(0, 0), (1, 1)]))
    == ["/new/1", "/new/2", "/a/x3", "/new/3"]
}

test "a file that's in place is still a search's candidate for another clip, but is never taken" {
  clips = [file("/o/c0"), file("/o/c1"), file("/n/y/c1")]
  files = [file("/n/x/c0"), clips[2], file("/n/o/c1")]
  expect linked_paths(searching(clips, files[..each(2, 3)])) == ["/n/x/c0", "", "/n/y/c1"]
  expect linked_paths(searching(clips, [files[0], files[2]]))[1] == "/n/o/c1"
}

test "an answer about one card's clip doesn't put another's in place at the path that both had" {
  own = file("/Volumes/Untitled/c1")
  var job = job_of([on_card("A", own), on_card("B", own)], [own, file("/spare/dawn")])
  if each(true, false) {
    job.confirmed.push(Match { clip: 0, file: 1 })
  } else {
    _ = job.rejected.add(Match { clip: 0, file: 0 })
  }

  expect not links_of(job).has(1)
}

// A plain version of NOTES.md's rule for candidates, for the paths that `sorted_by_hand` makes.
fn plain_candidates(job: Job, yes: Match, clip: Size) -> List<Match> {
  folder = (job.searches.get(yes) else return []).lower_ascii()
  extension = job.catalog.found[yes.file].path.last_bytes(4)
  wanted = job.catalog.expected[clip]
  if not wanted.path.ends_with(job.catalog.expected[yes.clip].path.last_bytes(4)) { return [] }
  longer = job.catalog.expected.filter(
    other => other.name != wanted.name and other.name.contains(wanted.name)
  )
  var candidates = List<Match>(), exact = List<Match>()
  for at, found in job.catalog.found {
    pair = Match { clip, file: at }
    words = " {found.name.replace("_", " ")} "
    if found.path.starts_with("{folder}/")
        and words.contains(" {wanted.name} ")
        and not longer.any(other => words.contains(" {other.name} "))
        and found.path.ends_with(extension)
        and job.allows(pair) {
      candidates.push(pair)
      if found.media.has_same_frames(wanted.media) { exact.push(pair) }
    }
  }

  if exact.is_empty() { candidates } else { exact }
}

// The confirmed matches, and those in place. Each clip that `sorted_by_hand` makes has a path of
// its own, which names its card, and states none.
fn plain_fixed_links(job: Job) -> List<Link> {
  var links = job.confirmed.map(pair => Link { pair, basis: :confirmed })
  for clip, wanted in job.catalog.clips {
    at = job.catalog.found.find_where(found => found.media.path == wanted.media.path) else continue
    pair = Match { clip, file: at }
    (found, name) = (job.catalog.found[at].media, job.catalog.expected[clip].name)
    is_another_take = found.length > wanted.media.length
      or (found.length < wanted.media.length
        and job.catalog.expected.any(
          other => other.name == name and other.media.length == found.length
        ))
    if job.allows(pair)
        and not is_another_take
        and job.confirmed.all(yes => yes.clip != clip and yes.file != at) {
      links.push(Link { pair, basis: :in_place })
    }
  }

  links
}

// Tries each confirmation on every match, by its pattern and then by its search.
fn plain_links(job: Job) -> Map<Size, Link> {
  fixed = plain_fixed_links(job)
  var proposed = List<Link>()
  for yes in job.confirmed {
    lesson = lessons.lesson_of(job.catalog, yes)
    for clip, wanted in job.catalog.expected {
      moved = lesson.pattern.apply(wanted.path)
      for at, found in job.catalog.found {
        if moved == found.path {
          proposed.push(Link { pair: Match { clip, file: at }, basis: :by_pattern(yes) })
        }
      }

      if plain_candidates(job, yes, clip) is [pair] {
        proposed.push(Link { pair, basis: :by_search(yes) })
      }
    }
  }

  proposed.retain(link => {
    pair = link.pair
    (taught_by, is_vouched_for) = match link.basis {
      :by_pattern(yes) => (yes, job.catalog.are_from_one_card(pair.clip, yes.clip))
      :by_search(yes) => (yes, false)
      :in_place | :confirmed => panic("a confirmation proposed it")
    }

    fixed.all(taken => taken.pair.clip != pair.clip and taken.pair.file != pair.file)
      and lessons.may_infer(job, pair, lessons.lesson_of(job.catalog, taught_by).tolerance)
      and (is_vouched_for or other_frames.shows_its_card(job.catalog, pair))
  })

  var links = Map.of(fixed, link => (link.pair.clip, link))
  for link in proposed {
    if proposed.all(other => other.pair.file != link.pair.file or other.pair == link.pair) {
      _ = links.get_or_insert(link.pair.clip, link)
    }
  }

  links
}

test "through confirmations, searches and rejections, the links agree with a plain version" (
  sorted: [Sorted; 16],
) {
  var job = shoot.sorted_by_hand(sorted, sorted[..each(0, 4)])
  for at, found in job.catalog.found {
    clip = job.catalog.expected.find_where(listed => found.name.contains(listed.name)) else continue
    pair = Match { clip, file: at }
    is_open = job.allows(pair) and job.confirmed.all(yes => yes.clip != clip)
    match Sim.below(4) {
      0 if is_open => {
        job.confirmed.push(pair)
        folder = ["/n", "/N", "/n/Cut", "/n/cut/Y"][Sim.below(4)]
        if search.obstacle(folder, job.catalog.expected[clip], found) is none {
          job.searches[pair] = folder
        }
      }
      1 => _ = job.rejected.add(pair)
      else => continue
    }

    expect links_of(job) == plain_links(job)
  }
}

test "a yes to a longer file at its own path links its card's others only if they have timecodes" {
  clips = List.filled_by(3, at => on_card("A", file("/oldA/C{at}.mp4", at * 1000)))
  files = clips.map(own => file(own.path, own.start_frame, 105))
  expect linked_paths(job_of(clips, files)) == ["", "", ""]
  expect linked_paths(job_of(clips, files, [(1, 1)])) == ["", files[1].path, files[2].path]
}

test "a start that several cards' names share changes no link by being one card's name" (
  flights: [Flight; 8],
) {
  are_labeled = each(false, true)
  (alike, unlike) =
    (shoot.flown("DJI", are_labeled, flights), shoot.flown("UAV", are_labeled, flights))
  expect links_after_each_yes(alike) == links_after_each_yes(unlike)
}

// Confirms each clip as each file of its name in turn, with a search of /new.
fn links_after_each_yes(fresh: Job) -> List<Map<Size, Link>> {
  var outcomes = List<Map<Size, Link>>()
  for clip, wanted in fresh.catalog.expected {
    for at, found in fresh.catalog.found {
      yes = Match { clip, file: at }
      if found.name != wanted.name or not fresh.allows(yes) { continue }
      var job = Job { ..fresh, confirmed: [yes] }
      job.searches[yes] = "/new"
      outcomes.push(links_of(job))
    }
  }

  outcomes
}

test "a start names a card until a clip from another card has a name that starts that way" {
  listed = [file("/o/A001/c1"), file("/o/A001/c2")]
  files = [file("/n/A001_c1", 0, 95), file("/n/A001_c2", 0, 95)]
  for (other, is_named) in [
    (file("/o/A001/A001_c3"), true),
    (file("/o/A001/sound/c3"), true),
    (file("/o/B001/A0012_c3"), true),
    (file("/o/B001/c3_A001"), true),
    (file("/o/B001/A001_c3"), false),
    (file("/o/B001/a001-c3"), false),
    (file("/o/B001/A001"), false),
    (on_card("B001", file("/o/A001/A001_c3")), false),
  ] {
    expect links_of(job_of(listed + [other], files, [(0, 0)])).has(1) == is_named
  }
}

test "a folder or a label still names a card whose name is a shared start" {
  clips = [file("/o/DJI/DJI_2"), file("/o/DJI/DJI_1"), file("/o/DJI 2/DJI_1")]
  (folder, card) = each(("/n/DJI", " "), ("/n", "DJI"))
  files = ["DJI_2", "DJI_1"].map(name => on_card(card, file("{folder}/{name}", 0, 95)))
  expect linked_paths(job_of(clips, files, [(0, 0)])) == [files[0].path, files[1].path, ""]
}

test "a shared start doesn't hide that a file lies under the other card" {
  (own, other) = each(("DJI", "DJI 2"), ("DJI 2", "DJI"))
  clips = [file("/o/{other}/DJI_3"), file("/o/{own}/DJI_1")]
  files = [file("/n/{other}/DJI_3"), file("/n/{other}/DJI_1")]
  expect linked_paths(searching(clips, files)) == [files[0].path, ""]
}

test "a clip's name still shows its card's label, if no other card is called that" {
  clips = [file("/o/day1/A001_c1"), file("/o/day2/A001_c2")]
  files = [file("/n/A001_c1"), on_card("A001", file("/n/x/A001_c2"))]
  expect linked_paths(searching(clips, files)) == [files[0].path, files[1].path]
}
