test "a name is borne whole, or beside anything that isn't a letter or a digit" {
  before = each("", "t5_", "sc 7 ", "(", "sc7\u{2013}", "夜\u{3000}", "\u{2b50}\u{fe0f}")
  after = each("", " good", ".2", "-b", "\u{a0}ok")
  expect bears("{before}c0003{after}", "c0003")
}

test "a name isn't borne if a letter or a digit of any script touches it" {
  touching = each("1", "x", "é", "x\u{301}", "夜", "\u{663}")
  expect not bears(each("{touching}c0003", "c0003{touching}"), "c0003")
}

expect not bears("cafe\u{301}", "cafe")
expect bears("c00031 c0003", "c0003")
expect bears("xa_a_a", "a_a")
expect bears("t5 a001_c002 (1)", "a001_c002 (1)")
expect not bears("a001-c002", "a001_c002")
expect not bears("t5_dsc1", "_dsc1")
expect not bears("c0003", "t5_c0003")
expect not bears(each("", "a__b"), "")

test "each name that a file bears is found once, even if they overlap or repeat" {
  var finder = Finder()
  for name in ["c1", "c1 c2", "c2", "c3", "-"] { finder.add(name) }
  expect finder.borne_by("c1 c2 c1 {"-".repeat(900)}").map(name => name.utf8_lossy())
    == ["c1", "c1 c2", "c2", "-"]
}
