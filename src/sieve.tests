import ./learning
import ./samples { job_of }
import ./shoot { Drawn, Sorted }

test "a number has the hash of its padded digits" {
  (number, width) = (each(0, 7, 10, 1234, Int.max_value()), each(0, 1, 4, 25))
  expect Hashed.of_number(number, width) == Hashed(number.zero_pad(width))
}

test "a text's hash can be built from its parts" (first: Text, second: Text) {
  expect Hashed(second).added_to(Hashed(first).hash) == Hashed(first + second).hash
}

fn check_every_pattern(catalog: Catalog) {
  (clips, files) = (List.filled_by(catalog.clips.size, at => Size(at)), file_hashes(catalog))
  for clip in catalog.expected {
    for file in catalog.found {
      learned = learning.learn(clip.path, file.path)
      placed = clips.filter(
        at => learned.apply(catalog.expected[at].path) is some(path)
          and not catalog.files_at(path).is_empty()
      )
      expect Sieve(catalog, learned.from, clips).clips_for(learned.to, files) == placed
    }
  }
}

test "it passes just the clips that a pattern puts where a file is" (
  clips: [Drawn; 7],
  files: [Drawn; 9],
  sorted: [Sorted; 9],
) {
  job = job_of(clips.map(drawn => drawn.media()), files.map(drawn => drawn.media()))
  check_every_pattern(job.catalog)
  check_every_pattern(shoot.sorted_by_hand(sorted).catalog)
}
