import ./samples { clip, file, on_card }

test "a file that's one frame short at either end doesn't cover a clip" {
  wanted = clip("1", file("a", 1000, 100))
  expect mismatch(wanted, file("b", 1010, 80)) is none
  expect mismatch(wanted, file("b", 1011, 79)) == :missing_frames
  expect mismatch(wanted, file("b", 1010, 79)) == :missing_frames
}

test "every use counts" {
  var wanted = clip("1", file("a"))
  wanted.uses.push(Use { scene: "2", start_frame: 99, length: 1 })
  expect file("b", 10, 90).covers(wanted) and not file("b", 10, 89).covers(wanted)
}

test "a clip that no scene uses needs all of its frames" {
  unused = Clip { id: "1", media: file("a"), uses: [] }
  expect file("b").covers(unused) and not file("b", 0, 99).covers(unused)
}

test "cards differ only when both are known" {
  wanted = clip("1", on_card("A001", file("a")))
  expect mismatch(wanted, on_card("B001", file("a"))) == :other_card
  expect mismatch(wanted, on_card("a001", file("a"))) is none
  expect mismatch(wanted, file("a")) is none
}

test "a card's label is compared as a path is" {
  wanted = clip("1", on_card("Été", file("a")))
  expect mismatch(wanted, on_card(each("été", "E\u{301}TE\u{301}", " Été "), file("a"))) is none
  expect mismatch(wanted, on_card("Ete", file("a"))) == :other_card
}

test "a label of only spaces states no card" {
  wanted = clip("1", on_card("A001", file("a")))
  expect mismatch(wanted, on_card(each(" ", "\t "), file("a"))) is none
}
