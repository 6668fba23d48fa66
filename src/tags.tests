import ./samples { file }

test "a card is known by its own folder, and not by those that its camera made" {
  clip = Source(file("/Day01/A001/PRIVATE/M4ROOT/CLIP/C1.mp4"))
  expect file_has_card_name(Source.of_file(file("/new/A001/C1.mp4")), clip, Starts([clip]))
  expect not file_has_card_name(Source.of_file(file("/new/Day01/CLIP/C1.mp4")), clip, Starts([
    clip,
  ]))
}
