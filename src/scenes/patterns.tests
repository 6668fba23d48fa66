// What a confirmation's pattern leads to.
import server/scenarios { TestClient, kill, start }
import ../samples { file, on_card, used_once }
import ./films { with_moved_clips }
import ./steps { answer, file_list, table_of, with_lists }

test "a file that's found later is linked by what was learned, and can be rejected" with scenarios {
  with_moved_clips((ann, project) => {
    expect answer(ann, project, "1", "/new/C1.mov").status() == 201
    expect ann.put("{project}/files", file_list([file("/new/C4.mov", 3000), file("/new/C1.mov")]))
        .status()
      == 204
    expect ann.get("{project}/links").text_at("clips.3.status") == "inferred"
    expect answer(ann, project, "4", "/new/C4.mov", "reject").status() == 201
    expect ann.get("{project}/links").text_at("clips.3.status") == "unlinked"
  })
}

test "of two good copies, a clip gets the one that the oldest confirmation leads to"
    with scenarios {
  with_moved_clips((ann, project) => {
    drives = ["one", "two"]
    files =
      drives.flat_map(drive => List.filled_by(3, at => file("/{drive}/C{at + 1}.mov", at * 1000)))
    expect ann.put("{project}/files", file_list(files)).status() == 204
    oldest = answer(ann, project, "2", "/two/C2.mov").text_at("id")
    expect answer(ann, project, "1", "/one/C1.mov").status() == 201

    kill()
    start([])
    expect ann.get("{project}/answers").text_at("answers.0.id") == oldest
    expect ann.get("{project}/links").text_at("clips.2.new_path") == "/two/C3.mov"

    // Given again, it's the newest.
    expect ann.delete("{project}/answers/{oldest}").status() == 204
    expect answer(ann, project, "2", "/two/C2.mov").status() == 201
    expect ann.get("{project}/links").text_at("clips.2.new_path") == "/one/C3.mov"
  })
}

// Runs a scene with three takes of scene 1, and trimmed files with these names.
fn with_three_takes(names: [Str], scenario: fn(TestClient, Str)) {
  clips = List.filled_by(3, at => {
    media = file("/raid/A001/Sc1_T{at + 1}.mov", 0, [500, 900, 700][at])
    used_once(["a", "b", "c"][at], on_card("A001", media))
  })

  with_lists(clips, names.map(name => on_card("A001", file("/new/{name}.mov", 50, 200))), scenario)
}

test "a yes to Sc1_T1 as 1-1 doesn't say which number is the take, but one to Sc1_T2 does"
    with scenarios {
  with_three_takes(["1-1", "1-2", "1-3", "2-2"], (ann, project) => {
    expect answer(ann, project, "a", "/new/1-1.mov").status() == 201
    expect table_of(ann, project)[1..] == ["unlinked", "unlinked"]
    expect answer(ann, project, "b", "/new/1-2.mov").status() == 201
    expect table_of(ann, project)[2] == "inferred /new/1-3.mov"
  })
}

test "kept words do say which number is the take" with scenarios {
  with_three_takes(["T1_Sc1", "T2_Sc1", "T3_Sc1"], (ann, project) => {
    expect answer(ann, project, "a", "/new/T1_Sc1.mov").status() == 201
    expect table_of(ann, project)[1..] == ["inferred /new/T2_Sc1.mov", "inferred /new/T3_Sc1.mov"]
  })
}
