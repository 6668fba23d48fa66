import ./footage { Media }
import ./samples { file, job_of, on_card }

// Which of these files a search of /cut for .mov files finds for a clip called c1, from card A.
fn found_among(files: [Media], rejected: [Size] = []) -> Size? {
  catalog = job_of([on_card("A", file("/old/C1.mp4"))], files).catalog
  rejections = Set.of(rejected.map(at => Match { clip: 0, file: at }))
  Search("/cut", Source(file("/cut/c0.MOV"))).matches(catalog, rejections, [0]).first()?.file
}

test "a file is found at any depth, and however its path is spelled" {
  path = each("/cut/c1.mov", "/cut/a/b/t5_c1 good.mov", `\CUT\C1.MOV`, "/cut/c1_c1.mov")
  expect found_among([file(path)]) == 0
}

test "a file that isn't a candidate is neither found nor in the way of one that is" {
  other = each(
    file("/cutaways/c1.mov"),
    file("/spare/cut/c1.mov"),
    file("/cut/c1/dawn.mov"),
    file("/cut/c11.mov"),
    file("/cut/c1.mp4"),
    file("/cut/c1.mov", 11, 89),
    on_card("B", file("/cut/c1.mov")),
  )
  expect found_among([other]) is none
  expect found_among([other, file("/cut/sc7/c1.mov", 5, 90)]) == 1
}

test "two candidates lead to neither, until one is rejected" {
  length = each(100, 95)
  files = [file("/cut/sc7/c1.mov", 0, length), file("/cut/sc8/t2 c1.mov", 0, length)]
  expect found_among(files) is none
  expect found_among(files, [0]) == 1
}

test "a card in a candidate's path doesn't rule it out" {
  expect found_among([file("/cut/A/c1.mov"), file("/cut/B/c1.mov")]) is none
}

test "an exact copy is the only candidate beside trimmed ones, unless it's rejected" {
  files = [file("/cut/sc7/c1.mov", 5, 90), file("/cut/sc8/c1.mov")]
  expect found_among(files) == 1
  expect found_among(files, [1]) == 0
}
