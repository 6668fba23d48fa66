fn after(was: Str, now: Str, other: Str) -> Text? { learn(was, now).apply(other) }

test "a move to another drive covers every subfolder, name and extension" {
  pattern = learn("/volumes/raid/day 1/a001/c0001.mp4", "e:/disk1/day 1/a001/c0001.mp4")
  expect pattern.apply("/volumes/raid/sound/room tone.wav") == "e:/disk1/sound/room tone.wav"
  expect pattern.apply("/volumes/other/day 1/a001/c0002.mp4") is none
}

test "a card's folder goes into the name, or comes out of it" {
  expect after("/old/a001/clip/c0001.mp4", "/new/a001_c0001.mov", "/old/b007/clip/c0042.mp4")
    == "/new/b007_c0042.mov"
  expect after("/old/a001/c0001.mp4", "/new/a001/a001_c0001.mp4", "/old/b007/c0042.mp4")
    == "/new/b007/b007_c0042.mp4"
  expect after("/old/a001_c003.r3d", "/new/a001/c003.r3d", "/old/b007_c042.r3d")
    == "/new/b007/c042.r3d"
  expect after("/old/a001_c003.r3d", "/new/a001/a001_c003.r3d", "/old/b007_c042.r3d")
    == "/new/b007/b007_c042.r3d"
}

test "numbers are padded differently, or shifted" {
  expect after("/old/day01/c0001.mov", "/new/day 1/c0001.mov", "/old/day12/c0005.mov")
    == "/new/day 12/c0005.mov"
  expect after("/old/c0007.mov", "/new/shot_107.mov", "/old/c0020.mov") == "/new/shot_120.mov"
  expect learn("c0007", "shot_107").shifts_a_number() and not learn("c0007", "c7").shifts_a_number()
}

test "a suffix is added or dropped, and words change places" {
  expect after("a/c1.mov", "a/c1_graded.mov", "a/wide shot.mov") == "a/wide shot_graded.mov"
  expect after("a/c1_proxy.mov", "a/c1.mxf", "a/d22_proxy.mov") == "a/d22.mxf"
  expect after("beach wide.mov", "wide-beach.mov", "forest close.mov") == "close-forest.mov"
  expect after("/old/take (2).mov", "/new/take (2).mov", "/old/c1.mov") == "/new/c1.mov"
}

test "a name that was typed by hand says nothing about other names" {
  expect after("/old/c0001.mov", "/new/sunset.mov", "/old/c0002.mov") is none
  expect after("/old/take1.mov", "/new/sunset.mov", "/old/take12.mov") is none
}

test "a dropped folder says nothing about other cards" {
  expect after("/old/a001/c0001.mov", "/new/c0001.mov", "/old/b001/c0002.mov") is none
}

test "when a card keeps its folder and loses its day's, so do the other days' cards" {
  pattern = learn("/old/day02/a003/c1.mov", "/new/a003/c1.mov")
  expect pattern.apply("/old/day11/b020/c2.mov") == "/new/b020/c2.mov"
  expect pattern.apply("/old/tests/b020/c2.mov") is none
}

test "a pattern explains its own example" (was: Text, now: Text) {
  expect after(was, now, was) == now
}

const scraps: List<Text> = [
  "/", "/", ".", "_", "a", "day", "é", "0", "1", "01", "99999999999999999999",
]

type Scrap = Int where 0 <= it < 11

test "a pattern explains its own example when the paths have much in common" (
  first: List<Scrap>,
  common: List<Scrap>,
  second: List<Scrap>,
) {
  (a, both, b) = (joined(first), joined(common), joined(second))
  for (was, now) in [(a + both, b + both), (both + a, both + b), (a + both, both + b + both)] {
    expect after(was, now, was) == now
  }
}

test "a name that was typed by hand is only ever given to clips with the example's name" (
  stem: List<Scrap>,
  tail: List<Scrap>,
) {
  for extension in ["", ".mov"] {
    (was, other) = ("/old/{joined(stem)}{extension}", "/old/{joined(stem + tail)}{extension}")
    if after(was, "/new/sunset{extension}", other) is not none {
      expect paths.name_span(other).text(other) == paths.name_span(was).text(was)
    }
  }
}

fn joined(chosen: [Scrap]) -> Text { chosen.map(scrap => scraps[scrap]).join("") }

// Ways to write a scene, $, and a take, #. Each has both, so that no two takes get one name.
const slates: List<Text> = [
  "$-#", "#-$", "0$-#", "$-0#", "shot $.#", "sc$-#", "#-sc$", "t#-$", "$-t#", "t#_sc$", "$-#_wide",
  "#-$_wide", "$_sc$_t#", "sc$_t#_$", "sc$_t#_#", "sc$/#", "t#/$",
]

fn slated(form: Str, scene: Int, shot: Int) -> Text {
  form.replace("$", "{scene}").replace("#", "{shot}")
}

test "whatever a scene and a take are renamed to, a true example never leads to another take" {
  (was, now) =
    (each("sc$_t#", "sc0$_t#", "sc$_t0#", "sc$_t#_wide", "sc$_#", "a001_sc$_t#"), each(slates))
  (scene, shot) = (each(1, 2), each(1, 2))

  // Here kept words account for the scene and the take, so the first 1 is taken for the card's.
  if (was, now, scene) == ("a001_sc$_t#", "$_sc$_t#", 1) { return }

  pattern = learn("/old/{slated(was, scene, shot)}.mov", "/new/{slated(now, scene, shot)}.mov")
  for other_scene in 1..=3 {
    for other_shot in 1..=3 {
      found = pattern.apply("/old/{slated(was, other_scene, other_shot)}.mov") else continue
      expect found == "/new/{slated(now, other_scene, other_shot)}.mov"
    }
  }
}

test "a number that could be from two places leads only to clips with equal numbers in them" {
  pattern = learn("sc1_t1.mov", "1-1.mov")
  expect pattern.apply("sc2_t2.mov") == "2-2.mov" and pattern.apply("sc02_t2.mov") == "2-2.mov"
  expect pattern.apply(each("sc1_t2.mov", "sc2_t1.mov")) is none
  expect pattern.describe()
    == `{subfolders}sc{number2}_t{number3=number2}{extension} -> {subfolders}{number3}-{number3}{extension}`
}

test "if only one of two equal numbers is kept, the other was dropped, and neither may vary" {
  expect after("sc1_t1", "shot 1", each("sc1_t2", "sc2_t1", "sc2_t2")) is none
}

test "a kept word or the whole name shows which number is which" {
  for (form, expected) in [
    ("t1_sc1", "t3_sc2"),
    ("sc1-1", "sc2-3"),
    ("1_t1", "2_t3"),
    ("sc1/1", "sc2/3"),
    ("sc1_t1 good", "sc2_t3 good"),
  ] {
    expect after("sc1_t1", form, "sc2_t3") == expected
  }

  expect after("/old/1_1", each("/new/1_1", "/new/1-1"), "/old/2_3") is not none
  expect after("sc1a_t1", "1-1a", "sc2b_t3") == "3-2b"
  expect after("1 wide 1 close", "1 close 1 wide", "2 wide 3 close") == "3 close 2 wide"
  expect after("a001_sc1_t1", "a001_1-1", "b007_sc2_t2") == "b007_2-2"
}

test "a word shows nothing if both places have it, or if it only came after the number's own" {
  expect after("t1_t1", "t1", "t1_t2") is none
  expect after("sc1_t1_wide", "1_wide", "sc1_t2_wide") is none
}
