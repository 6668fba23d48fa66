fn name_of(path: Str) -> Str { name_span(path).text(path) }

expect normalize(`D:\Café\C1.MOV`) == normalize("d:/cafe\u{301}/c1.mov")

expect name_of("/a.b/take.2.mov") == "take.2"
expect name_of("/a.b/take") == "take"
expect name_of(".hidden") == ".hidden"
expect name_of("a/") == ""

expect extension("/a.b/take.2.mov") == ".mov"
expect extension("/a.b/take") == ""

expect folder_prefix(each("/new/Cut", "/new/cut/", ` \NEW\cut\ `)) == "/new/cut/"
expect folder_prefix("/") == "/"

expect enclosing_folders(`E:\Été/Sc7\c1.mov`) == [`E:\Été/Sc7\`, `E:\Été/`, `E:\`]
expect enclosing_folders("/c1.mov") == ["/"]
expect enclosing_folders("c1.mov").is_empty()

expect words("/day01/été_2") == ["day01", "été", "2"]

test "tokens are the runs of letters and of digits before the extension" {
  path = "/day01/été 2.mp4"
  expect tokens(path).map(token => token.span.text(path)) == ["day", "01", "été", "2"]
  expect tokens(path).filter_map(token => token.number) == [1, 2]
  expect tokens(path).count(token => token.is_in_name) == 2
}
