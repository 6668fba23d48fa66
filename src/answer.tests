import ./linking
import ./samples { clip, file, on_card }

fn wanted() -> Clip { clip("1", file("/old/c1")) }
fn trimmed() -> Media { on_card("A", file("/new/c1", 5, 90)) }

fn given(verdict: Verdict) -> Answer {
  Lists([wanted()], [trimmed()]).new_answer(verdict, "1", "/new/c1")
}

test "an impossible match can be rejected, but not confirmed" {
  lists = Lists([wanted()], [file("short", 0, 50)])
  expect lists.new_answer(:confirm, "1", "short") fails :impossible(:missing_frames)
  expect lists.new_answer(:reject, "1", "short").verdict == :reject
  expect lists.new_answer(:reject, "2", "short") fails :unknown_clip
  expect lists.new_answer(:reject, "1", "Short") fails :unknown_file
}

test "a confirmation follows its clip and its file to new places in the lists" {
  lists = Lists([clip("0", file("x")), wanted()], [file("x"), file("y"), trimmed()])
  expect lists.job([given(:confirm)]).confirmed == [Match { clip: 1, file: 2 }]
}

test "a confirmation lapses when a recut uses a frame that the file lacks" {
  var recut = wanted()
  recut.uses[0].start_frame = 4
  expect Lists([recut], [trimmed()]).in_force(given(:confirm)) is none
}

test "a confirmation lapses when other footage takes its id or its path, and a rejection doesn't" {
  for lists in [
    Lists([clip("1", file("/other/c1"))], [trimmed()]),
    Lists([wanted()], [file("/new/c1")]),
    Lists([wanted()], [on_card("B", trimmed())]),
  ] {
    expect lists.in_force(given(:confirm)) is none
    expect lists.in_force(given(:reject)) is not none
  }
}

test "a confirmation is accepted, and stays in force, however its card's label is spelled" {
  (clips, found) = ([clip("1", on_card("Été", file("/old/c1")))], file("/new/c1"))
  confirmation = Lists(clips, [on_card("été", found)]).new_answer(:confirm, "1", "/new/c1")
  expect Lists(clips, [on_card("ÉTÉ", found)]).in_force(confirmation) is not none
}

test "a card that's stated after a confirmation isn't taken to be one that the editor accepted" {
  clips = [clip("1", file("/o/A001/c1")), clip("2", file("/o/A001/c2"))]
  files = [file("/n/c1"), file("/n/c2")]
  confirmation = Lists(clips, files).new_answer(:confirm, "1", "/n/c1")
  for (card, linked) in [("B001", 0), ("A001", 2)] {
    rescanned = Lists(clips, files.map(found => on_card(card, found)))
    expect linking.links_of(rescanned.job([confirmation])).size == linked
  }
}

test "a confirmation stays in force if both sides gain one label, or a label is dropped" {
  labeled = Lists([clip("1", on_card("Z", file("/old/c1")))], [on_card("Z", file("/new/c1"))])
  bare = Lists([wanted()], [file("/new/c1")])
  expect labeled.in_force(bare.new_answer(:confirm, "1", "/new/c1")) is not none
  half = Lists([wanted()], labeled.files)
  expect each(bare, half).in_force(labeled.new_answer(:confirm, "1", "/new/c1")) is not none
}
