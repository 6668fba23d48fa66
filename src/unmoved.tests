import ./footage { Media }
import ./samples { file, job_of, on_card }

// The clips that haven't moved.
fn stayed(clips: [Media], files: [Media]) -> List<Size> {
  matches(job_of(clips, files).catalog).map(pair => pair.clip)
}

test "only the very spelling of a clip's path counts" {
  own = file("/raid/Été/C1.mov")
  other =
    file(each("/RAID/Été/C1.mov", `\raid\Été\C1.mov`, "/raid/E\u{301}té/C1.mov", "{own.path} "))
  expect stayed([own], [other]) == []
  expect matches(job_of([own], [other, own]).catalog) == [Match { clip: 0, file: 1 }]
  expect stayed([own, other], [own, other]) == [0, 1]
}

test "a file at a clip's path needs every frame that's used, and no other stated card" {
  own = on_card("A001", file("/A001/c1", 1000))
  for found in [
    file(own.path, 1010, 80),
    on_card("a001", file(own.path, 900, 500)),
    on_card("a001", own),
  ] {
    expect stayed([own], [found]) == [0]
  }

  for found in [file(own.path, 1011, 89), file(own.path, 0), on_card("B001", own)] {
    expect stayed([own], [found]) == []
  }
}

test "a file with other frames has to name its clip's card, as another may be mounted there" {
  own = each(on_card("A001", file("/Volumes/Untitled/c1", 1000)), file("E:/DCIM/c1", 1000))
  other = file(own.path, 1000, each(95, 777))
  expect stayed([own], [file(own.path, 1000)]) == [0]
  expect stayed([own], [other]) == []
  expect stayed([on_card("A001", own)], [on_card("A001", other)]) == [0]
}

test "when two clips had one path, only frames or a card can say whose the file is" {
  (short, long) = (file("/Volumes/Untitled/c1"), file("/Volumes/Untitled/c1", 0, 105))
  on_two_cards = [on_card("A", short), on_card("B", short)]
  expect stayed(each(on_two_cards, [short, short]), [short]) == []
  expect stayed(on_two_cards, [on_card("B", short)]) == [1]
  expect stayed([short, long], [long]) == [1]
  expect stayed([short, long], [file(short.path, 0, 99)]) == []
}

test "a file with a frame that its clip never had is in place only if both state the card" {
  own = file("/A001/c1", 1000)
  longer = each(file(own.path, 999, 101), file(own.path, 1000, 101), file(own.path, 1001))
  expect stayed([own], [each(longer, on_card("A001", longer))]) == []
  expect stayed([on_card("A001", own)], [longer]) == []
  expect stayed([on_card("A001", own)], [on_card("A001", longer)]) == [0]
}

test "a file with a namesake's exact frames is in place only if it and its clip state the card" {
  (own, shorter) = (file("/A001/c1.mov"), file("/A001/c1.mov", 0, 95))
  namesake = file("/B001/C1.mp4", 0, 95)
  expect stayed([own, namesake], [shorter]) == []
  expect stayed([on_card("A001", own), namesake], [on_card("A001", shorter)]) == [0]
  for other in [
    file(namesake.path, 0, 96),
    file("/B001/c2.mov", 0, 95),
    file("/A001/c1.wav", 0, 95),
  ] {
    expect stayed([own, other], [shorter]) == [0]
  }
}

test "a file isn't in place if it states a namesake's card, by its label or by its folder" {
  own = file("/day1/A001/takes/c1")
  namesake = each(file("/day1/B001/takes/c1"), file("/B001/c1"), on_card("B001", file("/c1")))
  expect stayed([own, namesake], [on_card("B001", own)]) == []
  for card in ["A001", "day1", "takes", "C001", "SD-17"] {
    expect stayed([own, namesake, file("/C001/c2")], [on_card(card, own)]) == [0]
  }
}

test "a namesake at another path doesn't keep an exact copy from being in place" {
  clips = [file("/o/a001/c1"), file(each("/o/b001/c1", "/o/a001/day2/c1", "/o/a001/c1.wav"))]
  expect stayed(clips, clips) == [0, 1]
  expect stayed(clips, clips[..1]) == [0]
}
