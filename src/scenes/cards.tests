// Keeping a clip from getting another card's take, above all among trimmed copies.
import server/scenarios { TestClient }
import ../footage { Clip, Media }
import ../samples { backup_of, file, used_once }
import ./films { four_clips }
import ./steps { answer, asked_about, file_list, missing_scenes, table_of, with_lists }

// Runs a scene with these files, and an edit that takes clips a and c from day 1's card, and b and
// d from day 2's.
fn with_two_days(files: List<Media>, scenario: fn(TestClient, Str)) {
  with_lists(four_clips(["Day1/CamA", "Day2/CamA", "Day1/CamA", "Day2/CamA"]), files, scenario)
}

// The first day also has takes with the names of b and d, from the same times of day.
fn trimmed_days(first: Str, second: Str) -> List<Media> {
  [
    file("/new/{first}/CamA/C0001.MP4", 1050, 200),
    file("/new/{first}/CamA/C0002.MP4", 5040, 300),
    file("/new/{first}/CamA/C0003.MP4", 9050, 200),
    file("/new/{first}/CamA/C0004.MP4", 13040, 300),
    file("/new/{second}/CamA/C0002.MP4", 5050, 200),
    file("/new/{second}/CamA/C0004.MP4", 13050, 200),
  ]
}

test "trimmed copies in renamed day folders wait for a yes to a clip from their own card"
    with scenarios {
  with_two_days(trimmed_days("Mon", "Tue"), (ann, project) => {
    expect answer(ann, project, "a", "/new/Mon/CamA/C0001.MP4").status() == 201
    (a, c) = ("confirmed /new/Mon/CamA/C0001.MP4", "inferred /new/Mon/CamA/C0003.MP4")
    expect table_of(ann, project) == [a, "unlinked", c, "unlinked"]
    expect missing_scenes(ann, project) == ["b", "d"]

    id = answer(ann, project, "b", "/new/Tue/CamA/C0002.MP4").text_at("id")
    expect table_of(ann, project)
      == [a, "confirmed /new/Tue/CamA/C0002.MP4", c, "inferred /new/Tue/CamA/C0004.MP4"]

    expect ann.delete("{project}/answers/{id}").status() == 204
    expect table_of(ann, project) == [a, "unlinked", c, "unlinked"]
  })
}

test "one yes links every card's trimmed copies if they name their cards" with scenarios {
  with_two_days(trimmed_days("Day1", "Day2"), (ann, project) => {
    expect answer(ann, project, "a", "/new/Day1/CamA/C0001.MP4").status() == 201
    expect table_of(ann, project) == [
      "confirmed /new/Day1/CamA/C0001.MP4",
      "inferred /new/Day2/CamA/C0002.MP4",
      "inferred /new/Day1/CamA/C0003.MP4",
      "inferred /new/Day2/CamA/C0004.MP4",
    ]
  })
}

test "one yes links every card's exact copies, though they don't name their cards" with scenarios {
  files = List.filled_by(4, at => file("/new/CamA/C000{at + 1}.MP4", 1000 + at * 4000, 500))
  with_two_days(files, (ann, project) => {
    expect answer(ann, project, "a", files[0].path).status() == 201
    expect table_of(ann, project)[1..] == files[1..].map(found => "inferred {found.path}")
  })
}

test "a yes to a longer copy links a longer file, and a yes to a trimmed one doesn't"
    with scenarios {
  (start_frame, length, c) = each((1050, 200, "unlinked"), (990, 520, "inferred /new/C0003.MP4"))
  files: List<Media> = [
    file("/new/C0001.MP4", start_frame, length),
    file("/new/C0003.MP4", 8990, 520),
  ]
  with_two_days(files, (ann, project) => {
    expect answer(ann, project, "a", "/new/C0001.MP4").status() == 201
    expect table_of(ann, project) == ["confirmed /new/C0001.MP4", "unlinked", c, "unlinked"]
  })
}

test "another day's take isn't asked about until the clip's exact copy is rejected" with scenarios {
  files: List<Media> = [
    file("/new/Mon/CamA/C0001.MP4", 1000, 500),
    file("/new/Mon/CamA/C0002.MP4", 5040, 300),
    file("/new/Mon/CamA/C0003.MP4", 9000, 500),
    file("/new/Mon/CamA/C0004.MP4", 13040, 300),
    file("/new/Tue/CamA/C0002.MP4", 5000, 500),
    file("/new/Tue/CamA/C0004.MP4", 13000, 500),
  ]
  with_two_days(files, (ann, project) => {
    first = ann.get("{project}/question")
    expect asked_about(first) == "a /new/Mon/CamA/C0001.MP4"
    expect first.int_at("question.settles") == 1

    only_b = "{project}/question?skip=a&skip=c&skip=d"
    expect asked_about(ann.get(only_b)) == "b /new/Tue/CamA/C0002.MP4"
    expect answer(ann, project, "b", "/new/Tue/CamA/C0002.MP4", "reject").status() == 201
    expect asked_about(ann.get(only_b)) == "b /new/Mon/CamA/C0002.MP4"
  })
}

// Two cards' folders are called what the camera begins every name with.
fn dji_clips() -> List<Clip> {
  [
    used_once("a", file("/raid/DJI/DJI_0002.MP4", 0, 700)),
    used_once("b", file("/raid/DJI/DJI_0001.MP4", 0, 900)),
    used_once("c", file("/raid/DJI 2/DJI_0001.MP4", 0, 500)),
  ]
}

test "a trimmed file that could be from DJI or DJI 2 is asked about" with scenarios {
  files: List<Media> = [file("/new/DJI_0002.MP4", 50, 200), file("/new/DJI_0001.MP4", 50, 200)]
  with_lists(dji_clips(), files, (ann, project) => {
    expect answer(ann, project, "a", files[0].path).status() == 201
    expect table_of(ann, project)[1..] == ["unlinked", "unlinked"]
    expect ann.get("{project}/question").text_at("question.file.path") == files[1].path
  })
}

test "a plain move of DJI and DJI 2 takes one answer" with scenarios {
  files = dji_clips().map(listed => backup_of(listed.media))
  with_lists(dji_clips(), files, (ann, project) => {
    expect ann.get("{project}/question").int_at("question.settles") == 2
    expect answer(ann, project, "a", files[0].path).status() == 201
    expect table_of(ann, project)[1..] == files[1..].map(found => "inferred {found.path}")
  })
}

test "a clip doesn't go by a start that two cards' names share, so its copy there waits for a yes"
    with scenarios {
  clips: List<Clip> = [
    used_once("a", file("/raid/A001/A001_C001.mov", 1000, 500)),
    used_once("b", file("/raid/Selects/A001_C002.mov", 5000, 500)),
    used_once("c", file("/raid/Selects/A001_C003.mov", 9000, 500)),
  ]
  files = List.filled_by(3, at => file("/new/A001/A001_C00{at + 1}.mov", 1000 + at * 4000, 500))
  with_lists(clips, files, (ann, project) => {
    expect answer(ann, project, "a", files[0].path, search: "/new").status() == 201
    expect table_of(ann, project)[1..] == ["unlinked", "unlinked"]
    expect answer(ann, project, "b", files[1].path).status() == 201
    expect table_of(ann, project)[2] == "inferred {files[2].path}"
  })
}

test "a camera's own folder isn't taken for the card" with scenarios {
  inner = each("CONTENTS/CLIPS001", "CRM/REEL_001", "PRIVATE/PANA_GRP/001YAQAM", "X.RDC")
  clips: List<Clip> = [
    used_once("a", file("/raid/A001/{inner}/C0001.MXF", 0, 500)),
    used_once("b", file("/raid/A001/{inner}/C0002.MXF", 0, 900)),
  ]
  first = file("/new/A001/{inner}/C0001.MXF", 50, 200)
  with_lists(clips, [first, file("/new/B001/{inner}/C0002.MXF", 40, 300)], (ann, project) => {
    expect answer(ann, project, "a", first.path, search: "/new").status() == 201
    expect table_of(ann, project)[1] == "unlinked"

    own = file("/new/A001/{inner}/C0002.MXF", 40, 300)
    expect ann.put("{project}/files", file_list([first, own])).status() == 204
    expect table_of(ann, project)[1] == "inferred {own.path}"
  })
}

test "a camera's own folders still tell two namesakes apart" with scenarios {
  own = ["CLIPS001", "CLIPS002"].map(inner => file("/raid/A001/CONTENTS/{inner}/C0001.MXF", 0, 500))
  files = own.map(media => Media { ..media, path: media.path.replace("/raid", "/new") })
  with_lists([used_once("a", own[0]), used_once("b", own[1])], files, (ann, project) => {
    expect answer(ann, project, "a", files[0].path).status() == 201
    expect table_of(ann, project) == ["confirmed {files[0].path}", "inferred {files[1].path}"]
  })
}
