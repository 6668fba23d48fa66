import ./samples { file, on_card }

fn picks(found: Media, clip: Media, rival: Media) -> Bool {
  tells_apart(
    Source.of_file(found),
    Source(clip),
    Source(rival),
    Starts([Source(clip), Source(rival)]),
  )
}

fn clash(a: Media, b: Media) -> Bool { are_namesakes(Source(a), Source(b)) }

test "namesakes may differ in case and extension, or have the same path" {
  expect clash(file("/A/C1.MP4"), file(`\B\c1.mxf`))
  expect clash(file("/Untitled/C1.mp4"), file("/Untitled/C1.mp4"))
  expect not clash(file("/A/C1.mp4"), file("/A/C1.wav"))
  expect not clash(file("/A/C1.mp4"), file("/B/C2.mp4"))
}

test "a folder tells namesakes apart, even once it's moved into the name" {
  (a, b) = (file("/old/A001/CLIP/C1.mp4"), file("/old/B001/CLIP/C1.mp4"))
  found = file(each("/new/A001/CLIP/C1.mp4", "/new/A001_C1.mp4"))
  expect picks(found, a, b) and not picks(found, b, a)
  expect not picks(file(each("/new/CLIP/C1.mp4", "/new/A0012_C1.mp4")), a, b)
}

test "an outer folder is no evidence" {
  expect not picks(file("/Volumes/new/C1.mp4"), file("/Volumes/A/C1.mp4"), file("D:/B/C1.mp4"))
}

test "a card tells apart clips that had the same path" {
  (a, b) = (on_card("A001", file("/Untitled/C1.mp4")), on_card("B001", file("/Untitled/C1.mp4")))
  expect picks(on_card("A001", file("/new/C1.mp4")), a, b) and picks(file("/A001/C1.mp4"), a, b)
  expect not picks(file("/new/C1.mp4"), a, b)
}

test "frames tell namesakes apart, unless the file overlaps both and matches neither" {
  (a, b, later) = (file("/A/C1.mp4"), file("/B/C1.mp4", 0, 200), file("/C/C1.mp4", 5000))
  (whole, trimmed) = (file("/new/C1.mp4"), file("/new/C1.mp4", 5, 90))
  expect picks(whole, a, b) and picks(trimmed, a, later) and not picks(trimmed, a, b)
}

test "clues that disagree settle nothing" {
  (a, b, found) = (file("/A/C1.mp4"), file("/B/C1.mp4", 0, 200), file("/new/B/C1.mp4"))
  expect not picks(found, a, b) and not picks(found, b, a)
}

test "a card is known by its own folder, and not by those that its camera made" {
  clip = Source(file("/Day01/A001/PRIVATE/M4ROOT/CLIP/C1.mp4"))
  expect shares_origin(Source.of_file(file("/new/A001/C1.mp4")), clip, Starts([clip]))
  expect not shares_origin(Source.of_file(file("/new/Day01/CLIP/C1.mp4")), clip, Starts([clip]))
}

// What cameras put on a card, with # for a number and @ for the clip's name.
const card_layouts: List<Text> = [
  "PRIVATE/M4ROOT/CLIP",
  "PRIVATE/AVCHD/BDMV/STREAM",
  "XDROOT/Clip",
  "BPAV/CLPR/@",
  "DCIM/#GOPRO",
  "CONTENTS/VIDEO",
  "CONTENTS/CLIPS#",
  "CONTENTS/CLIPS#/@",
  "CRM/REEL_#",
  "PANA_GRP",
  "PRIVATE/PANA_GRP/#YAQAM",
  "PRIVATE/PANA_GRP/#RAQAM/day #",
  "@_#.RDC",
]

const card_folders: List<Text> = [
  "A001",
  "Day 2/CamB",
  "REEL_001",
  "CLIPS001",
  "CRM",
  "CRM/A001",
  "CRM/REEL_",
  "CRM/REEL_1b",
  "CRM/Day1/REEL_001",
  "CONTENTS/CLIPS",
  "CONTENTS/CLIPS1 old",
  "PANA_GRP 2",
  "RDC",
  "X.RDC copy",
]

type Padding = Int where 0 <= it < 12

test "whatever a known camera put inside it, the card's folder is the one that someone chose" (
  number: u32,
  width: Padding,
) {
  for card in card_folders {
    for layout in card_layouts {
      inner = layout.replace("#", number.zero_pad(width)).replace("@", "C1")
      clip = Source(file("/raid/{card}/{inner}/C1.mxf"))
      expect clip.card_path().join("/") == "/raid/{card.lower_ascii()}"
    }
  }
}

expect Source(file("/A001/DCIM/100GOPRO/GX01.mp4")).origin() == "a001"
