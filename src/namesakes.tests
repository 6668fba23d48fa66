import ./samples { file, on_card }

fn picks(found: Media, clip: Media, rival: Media) -> Bool {
  tells_apart(
    Source.of_file(found),
    Source(clip),
    Source(rival),
    Starts([Source(clip), Source(rival)]),
  )
}

fn clash(a: Media, b: Media) -> Bool { are_namesakes(Source(a), Source(b)) }

test "namesakes may differ in case and extension, or have the same path" {
  expect clash(file("/A/C1.MP4"), file(`\B\c1.mxf`))
  expect clash(file("/Untitled/C1.mp4"), file("/Untitled/C1.mp4"))
  expect not clash(file("/A/C1.mp4"), file("/A/C1.wav"))
  expect not clash(file("/A/C1.mp4"), file("/B/C2.mp4"))
}

test "a folder tells namesakes apart, even once it's moved into the name" {
  (a, b) = (file("/old/A001/CLIP/C1.mp4"), file("/old/B001/CLIP/C1.mp4"))
  found = file(each("/new/A001/CLIP/C1.mp4", "/new/A001_C1.mp4"))
  expect picks(found, a, b) and not picks(found, b, a)
  expect not picks(file(each("/new/CLIP/C1.mp4", "/new/A0012_C1.mp4")), a, b)
}

test "an outer folder is no evidence" {
  expect not picks(file("/Volumes/new/C1.mp4"), file("/Volumes/A/C1.mp4"), file("D:/B/C1.mp4"))
}

test "a card tells apart clips that had the same path" {
  (a, b) = (on_card("A001", file("/Untitled/C1.mp4")), on_card("B001", file("/Untitled/C1.mp4")))
  expect picks(on_card("A001", file("/new/C1.mp4")), a, b) and picks(file("/A001/C1.mp4"), a, b)
  expect not picks(file("/new/C1.mp4"), a, b)
}

test "frames tell namesakes apart, unless the file overlaps both and matches neither" {
  (a, b, later) = (file("/A/C1.mp4"), file("/B/C1.mp4", 0, 200), file("/C/C1.mp4", 5000))
  (whole, trimmed) = (file("/new/C1.mp4"), file("/new/C1.mp4", 5, 90))
  expect picks(whole, a, b) and picks(trimmed, a, later) and not picks(trimmed, a, b)
}

test "clues that disagree settle nothing" {
  (a, b, found) = (file("/A/C1.mp4"), file("/B/C1.mp4", 0, 200), file("/new/B/C1.mp4"))
  expect not picks(found, a, b) and not picks(found, b, a)
}
