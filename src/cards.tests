import ./samples { file }

// What cameras put on a card, with # for a number and @ for the clip's name.
const card_layouts: List<Text> = [
  "PRIVATE/M4ROOT/CLIP",
  "PRIVATE/AVCHD/BDMV/STREAM",
  "XDROOT/Clip",
  "BPAV/CLPR/@",
  "DCIM/#GOPRO",
  "CONTENTS/VIDEO",
  "CONTENTS/CLIPS#",
  "CONTENTS/CLIPS#/@",
  "CRM/REEL_#",
  "PANA_GRP",
  "PRIVATE/PANA_GRP/#YAQAM",
  "PRIVATE/PANA_GRP/#RAQAM/day #",
  "@_#.RDC",
]

const card_folders: List<Text> = [
  "A001",
  "Day 2/CamB",
  "REEL_001",
  "CLIPS001",
  "CRM",
  "CRM/A001",
  "CRM/REEL_",
  "CRM/REEL_1b",
  "CRM/Day1/REEL_001",
  "CONTENTS/CLIPS",
  "CONTENTS/CLIPS1 old",
  "PANA_GRP 2",
  "RDC",
  "X.RDC copy",
]

type Padding = Int where 0 <= it < 12

test "whatever a known camera put inside it, the card's folder is the one that someone chose" (
  number: u32,
  width: Padding,
) {
  for card in card_folders {
    for layout in card_layouts {
      inner = layout.replace("#", number.zero_pad(width)).replace("@", "C1")
      clip = Source(file("/raid/{card}/{inner}/C1.mxf"))
      expect path_of(clip).join("/") == "/raid/{card.lower_ascii()}"
    }
  }
}

expect name_of(Source(file("/A001/DCIM/100GOPRO/GX01.mp4"))) == "a001"
