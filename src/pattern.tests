fn moved() -> Pattern {
  Pattern {
    from: [:text("/old/"), :slot(:subfolders), :slot(:name), :slot(:extension)],
    to: [:text("/new/"), :kept(0), :kept(1), :text("_v2"), :kept(2)],
  }
}

fn shifted(offset: Int) -> Pattern {
  Pattern {
    from: [:slot(:folder), :text("/"), :slot(:word), :slot(:number)],
    to: [:kept(0), :kept(1), :renumbered(2, Renumbering { offset, width: 3 })],
  }
}

test "a pattern keeps subfolders of any depth" {
  expect moved().apply("/old/a/b/wide shot.mov") == "/new/a/b/wide shot_v2.mov"
  expect moved().apply("/old/c1") == "/new/c1_v2"
  expect moved().apply("/older/c1.mov") is none
}

test "a pattern only applies to paths of its shape" {
  expect shifted(-5).apply("a/c12") == "ac007"
  expect shifted(-5).apply(each("c12", "a/b/c12", "a/12", "a/c", "a/c12x")) is none
}

test "a slot can ask for the number of an earlier one, however it's padded" {
  pattern = Pattern { from: [:slot(:number), :text("-"), :equal_number(0)], to: [:kept(1)] }
  expect pattern.apply("7-007") == "007"
  expect pattern.apply(each("7-8", "7-", "7-x", "{"9".repeat(20)}-{"8".repeat(20)}")) is none
}

test "a number isn't shifted out of range" {
  expect shifted(-5).apply("a/c4") is none
  expect shifted(1).apply("a/c{Int.max_value()}") is none
}

expect moved().describe()
  == `/old/{subfolders}{name}{extension} -> /new/{subfolders}{name}_v2{extension}`

expect shifted(5).describe() == `{folder1}/{word2}{number3} -> {folder1}{word2}{number3+5:000}`
