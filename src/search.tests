import ./footage { Media }
import ./samples { file, job_of, on_card }

// Which of these files a search of /cut for .mov files finds for a clip called c1, from card A.
fn found_among(files: [Media], rejected: [Size] = []) -> Size? {
  catalog = job_of([on_card("A", file("/old/C1.mp4"))], files).catalog
  rejections = Set.of(rejected.map(at => Match { clip: 0, file: at }))
  mp4_to_mov().matches(catalog, rejections, [0]).first()?.file
}

fn mp4_to_mov() -> Search {
  Search("/cut", Source(file("/old/c0.MP4")), Source(file("/cut/c0.MOV")))
}

test "a file is found at any depth, and however its path is spelled" {
  path = each("/cut/c1.mov", "/cut/a/b/t5_c1 good.mov", `\CUT\C1.MOV`, "/cut/c1_c1.mov")
  expect found_among([file(path)]) == 0
}

test "a file that isn't a candidate is neither found nor in the way of one that is" {
  other = each(
    file("/cutaways/c1.mov"),
    file("/spare/cut/c1.mov"),
    file("/cut/c1/dawn.mov"),
    file("/cut/c11.mov"),
    file("/cut/c1.mp4"),
    file("/cut/c1.mov", 11, 89),
    on_card("B", file("/cut/c1.mov")),
  )
  expect found_among([other]) is none
  expect found_among([other, file("/cut/sc7/c1.mov", 5, 90)]) == 1
}

test "two candidates lead to neither, until one is rejected" {
  length = each(100, 95)
  files = [file("/cut/sc7/c1.mov", 0, length), file("/cut/sc8/t2 c1.mov", 0, length)]
  expect found_among(files) is none
  expect found_among(files, [0]) == 1
}

test "a card in a candidate's path doesn't rule it out" {
  expect found_among([file("/cut/A/c1.mov"), file("/cut/B/c1.mov")]) is none
}

test "an exact copy is the only candidate beside trimmed ones, unless it's rejected" {
  files = [file("/cut/sc7/c1.mov", 5, 90), file("/cut/sc8/c1.mov")]
  expect found_among(files) == 1
  expect found_among(files, [1]) == 0
}

test "only the clips with the confirmed clip's extension are served" {
  clips = [file("/old/c1.wav"), file("/old/c1.Mp4"), file("/old/c1.mov"), file("/old/c1")]
  catalog = job_of(clips, [file("/cut/c1.mov")]).catalog
  expect mp4_to_mov().matches(catalog, Set(), [0, 1, 2, 3]) == [Match { clip: 1, file: 0 }]
}

test "a file is no candidate if it also bears a longer listed name that contains the clip's" {
  for (other, name, is_found) in [
    ("c1 2.mp4", "t5_c1 2 ok", false),
    ("a_c1.wav", "a_c1", false),
    ("c11.mp4", "c11 c1", false),
    ("c1 2.mp4", "c1 20", true),
    ("c1 2.mp4", "c1", true),
    ("harbor.mp4", "harbor c1", true),
  ] {
    catalog = job_of([file("/old/c1.mp4"), file("/b/{other}")], [file("/cut/{name}.mov")]).catalog
    expect mp4_to_mov().matches(catalog, Set(), [0]).is_empty() != is_found
  }
}
