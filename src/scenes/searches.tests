// Searching a folder for clips that were sorted by hand.
import csv
import json
import server/scenarios { kill, start }
import ../footage { Clip, Media }
import ../samples { backup_of, file, used_once }
import ./films { with_two_cards }
import ./steps { answer, asked_about, file_list, missing_scenes, table_of, with_lists }

const copy_of_a = "/new/Cut/Sc7/C0001.MP4"

// The exact copies of clips a to d, which were sorted by hand.
fn sorted_files() -> List<Media> {
  [
    file(copy_of_a, 1000, 500),
    file("/new/Cut/Sc9/T5_C0002.MP4", 5000, 500),
    file("/new/Cut/Night/Boat/c0003 good.mp4", 9000, 500),
    file("/new/Cutaways/C0004.MP4", 13000, 500),
  ]
}

// The table once /new/Cut has been searched for those.
const found_in_cut: List<Text> = [
  "confirmed /new/Cut/Sc7/C0001.MP4",
  "inferred /new/Cut/Sc9/T5_C0002.MP4",
  "inferred /new/Cut/Night/Boat/c0003 good.mp4",
  "unlinked",
]

test "a search links the clips that were sorted into its folder, until it's withdrawn"
    with scenarios {
  with_two_cards(sorted_files(), (ann, project) => {
    given = answer(ann, project, "a", copy_of_a, search: "/new/Cut")
    id = given.text_at("id")
    expect given.text_at("search") == "/new/Cut"
    for _ in 0..2 {
      expect table_of(ann, project) == found_in_cut
      expect missing_scenes(ann, project) == ["d"]
      expect ann.get("{project}/answers").text_at("answers.0.search") == "/new/Cut"
      (links, rows) =
        (ann.get("{project}/links"), csv.rows(ann.get("{project}/links.csv").body, ','))
      expect links.text_at("clips.0.pattern").contains(" -> ")
      for at in [1, 2] {
        expect links.text_at("clips.{at}.confirmation") == id
        expect links.text_at("clips.{at}.pattern") == "search /new/Cut"
        expect rows[at + 1][2] == "inferred" and rows[at + 1][5..] == [id, "search /new/Cut"]
      }

      kill()
      start([])
    }

    expect answer(ann, project, "a", copy_of_a, search: "/new").status() == 409
    expect ann.delete("{project}/answers/{id}").status() == 204
    expect ann.get("{project}/links").int_at("linked") == 0

    expect not answer(ann, project, "a", copy_of_a).body.contains("search")
    expect missing_scenes(ann, project) == ["b", "c", "d"]
  })
}

test "a search works from the current lists, and lapses with its confirmation" with scenarios {
  with_two_cards(sorted_files(), (ann, project) => {
    expect answer(ann, project, "a", copy_of_a, search: "/new/Cut").status() == 201
    var moved = sorted_files()
    moved[3].path = "/new/Cut/Late/C0004.MP4"
    all_four = found_in_cut[..3] + ["inferred /new/Cut/Late/C0004.MP4"]
    expect ann.put("{project}/files", file_list(moved)).status() == 204
    expect table_of(ann, project) == all_four

    expect ann.put("{project}/files", file_list(copy moved[1..])).status() == 204
    expect ann.get("{project}/answers").json_at("answers.0.lapsed") == "true"
    expect ann.get("{project}/links").int_at("linked") == 0

    expect ann.put("{project}/files", file_list(moved)).status() == 204
    expect table_of(ann, project) == all_four
  })
}

test "a search needs a yes to a file that's under its folder, and that bears the clip's name"
    with scenarios {
  with_two_cards(sorted_files() + [file("/new/Cut/dawn.MP4", 1000, 500)], (ann, project) => {
    unnamed = answer(ann, project, "a", "/new/Cut/dawn.MP4", search: "/new/Cut")
    expect unnamed.status() == 422 and unnamed.text_at("error") == "name_not_borne"
    for folder in ["/new/Cu", "/new/Cutaways", "Cut", "/new/Cut/Sc7/C0001.MP4"] {
      outside = answer(ann, project, "a", copy_of_a, search: folder)
      expect outside.status() == 422 and outside.text_at("error") == "outside_folder"
    }

    for blank in ["", " \t", "\u{a0}"] {
      expect answer(ann, project, "a", copy_of_a, search: blank).status() == 400
    }

    expect answer(ann, project, "a", copy_of_a, "reject", search: "/new/Cut").status() == 400
    expect ann.get("{project}/answers").int_at("answers.size") == 0

    expect answer(ann, project, "a", copy_of_a, search: `\NEW\cut\`).status() == 201
    expect table_of(ann, project) == found_in_cut
    expect ann.get("{project}/links").text_at("clips.1.pattern") == `search \NEW\cut\`
  })
}

test "a question and a search each have their own rule for a name inside a file's" with scenarios {
  (name, is_asked_about, is_borne) =
    each(("C0001_good", true, true), ("C0001\u{2013}good", false, true), ("C0001S03", false, false))
  found = file("/new/A001/{name}.MP4", 990, 520)
  with_lists([used_once("a", file("/raid/A001/C0001.MP4", 1000, 500))], [found], (ann, project) => {
    asked = ann.get("{project}/question")
    if is_asked_about {
      expect asked_about(asked) == "a {found.path}"
    } else {
      expect asked.json_at("question") == "null"
    }

    given = answer(ann, project, "a", found.path, search: "/new")
    if is_borne {
      expect given.status() == 201
    } else {
      expect given.status() == 422 and given.text_at("error") == "name_not_borne"
    }
  })
}

test "a question offers the folder that would settle the most, if a search would help"
    with scenarios {
  (listed, offer) = each(
    (4, `{"folder":"/new/","settles":3}`),
    (3, `{"folder":"/new/Cut/","settles":2}`),
    (1, "null"),
  )
  with_two_cards(copy sorted_files()[..listed], (ann, project) => {
    asked = ann.get("{project}/question?skip=b&skip=c&skip=d")
    expect asked.text_at("question.clip.id") == "a" and asked.int_at("question.settles") == 0
    expect asked.json_at("question.file") == json.encode(sorted_files()[0])
    expect asked.json_at("question.search") == offer
  })
}

test "a search doesn't choose between two candidates, but a rejection does" with scenarios {
  others: List<Media> = [
    file("/new/Cut/Sc8/C0002.MP4", 5000, 500),
    file("/new/Cut/Sc8/C0003.MP4", 9050, 200),
    file("/new/Cut/Sc8/C0003.mov", 9000, 500),
    file("/new/Cut/Sc8/C00031.MP4", 9000, 500),
  ]
  with_two_cards(sorted_files() + others, (ann, project) => {
    without_b = [found_in_cut[0], "unlinked", found_in_cut[2], "unlinked"]
    expect answer(ann, project, "a", copy_of_a, search: "/new/Cut").status() == 201
    expect table_of(ann, project) == without_b
    expect ann.get("{project}/question?skip=d").text_at("question.clip.id") == "b"

    id = answer(ann, project, "b", "/new/Cut/Sc8/C0002.MP4", "reject").text_at("id")
    expect table_of(ann, project) == found_in_cut
    expect ann.delete("{project}/answers/{id}").status() == 204
    expect table_of(ann, project) == without_b
  })
}

test "the oldest confirmation wins, whether by its pattern or by its search" with scenarios {
  others: List<Media> = [
    file("/new/Cut/Sc7/C0002.MP4", 5000, 500),
    file("/spare/C0003.MP4", 9000, 500),
    file("/spare/C0004.MP4", 13000, 500),
  ]
  with_two_cards(sorted_files() + others, (ann, project) => {
    (a, c) = (found_in_cut[0], found_in_cut[2])
    (b, d) = ("inferred /new/Cut/Sc7/C0002.MP4", "confirmed /spare/C0004.MP4")
    id = answer(ann, project, "a", copy_of_a, search: "/new/Cut").text_at("id")
    expect table_of(ann, project) == [a, b, c, "unlinked"]
    expect ann.get("{project}/links").text_at("clips.1.pattern").contains(" -> ")

    expect answer(ann, project, "d", "/spare/C0004.MP4").status() == 201
    expect table_of(ann, project) == [a, b, c, d]
    expect ann.delete("{project}/answers/{id}").status() == 204
    expect table_of(ann, project) == ["unlinked", "unlinked", "inferred /spare/C0003.MP4", d]
  })
}

test "a search finds a trimmed copy only after a trimmed yes, and if it names its card"
    with scenarios {
  (start_frame, length, c) =
    each((1050, 200, "inferred /new/Cut/Sc8/B001/C0003.MP4"), (1000, 500, "unlinked"))
  files: List<Media> = [
    file(copy_of_a, start_frame, length),
    file("/new/Cut/Sc9/C0002.MP4", 5050, 200),
    file("/new/Cut/Sc8/B001/C0003.MP4", 9050, 200),
    file("/new/Cut/Sc6/B001/C0004.MP4", 12990, 520),
  ]
  with_two_cards(files, (ann, project) => {
    expect answer(ann, project, "a", copy_of_a, search: "/new/Cut").status() == 201
    expect table_of(ann, project) == [found_in_cut[0], "unlinked", c, "unlinked"]
  })
}

test "a search tells namesakes apart by their frames, or else links neither" with scenarios {
  clips: List<Clip> = [
    used_once("p", file("/raid/A001/C0001.MP4", 0, 500)),
    used_once("q", file("/raid/B001/C0001.MP4", 0, 500)),
    used_once("r", file("/raid/A001/C0002.MP4", 0, 600)),
    used_once("s", file("/raid/B001/C0002.MP4", 0, 700)),
  ]
  files: List<Media> = [
    file("/new/Sc7/C0002.MP4", 0, 600),
    file("/new/Sc8/C0002.MP4", 0, 700),
    file("/new/Sc9/C0001.MP4", 0, 500),
  ]
  with_lists(clips, files, (ann, project) => {
    expect answer(ann, project, "r", "/new/Sc7/C0002.MP4", search: "/new").status() == 201
    expect table_of(ann, project)
      == ["unlinked", "unlinked", "confirmed /new/Sc7/C0002.MP4", "inferred /new/Sc8/C0002.MP4"]
  })
}

test "a search for a sound doesn't give a lost picture its sound's backup" with scenarios {
  (s1, s2) = (file("/raid/A001/C0001.WAV", 1000, 500), file("/raid/A001/C0002.WAV", 5000, 500))
  p2 = file("/raid/A001/C0002.MP4", 5000, 500)
  clips: List<Clip> = [used_once("s1", s1), used_once("p2", p2), used_once("s2", s2)]
  with_lists(clips, [s2, backup_of(s1), backup_of(s2)], (ann, project) => {
    expect ann.get("{project}/question?skip=p2").json_at("question.search") == "null"
    expect answer(ann, project, "s1", "/spare/A001/C0001.WAV", search: "/spare").status() == 201
    expect table_of(ann, project)[1..] == ["unlinked", "in_place {s2.path}"]
    expect missing_scenes(ann, project) == ["p2"]
  })
}

test "a search doesn't unlink a picture by giving its file to its sound too" with scenarios {
  moves = [
    ("p", "A001", "A001", "C0001.MP4", 1000),
    ("s", "A001", "A001", "C0001.WAV", 1000),
    ("q", "A001", "A001", "C0002.MP4", 5000),
    ("x", "B001", "Sc7", "C0003.MP4", 9000),
    ("y", "B001", "Sc9", "C0004.MP4", 13000),
  ]
  clips =
    moves.map(((id, was, _, name, first)) => used_once(id, file("/raid/{was}/{name}", first, 500)))
  files = moves.map(((_, _, now, name, first)) => file("/new/{now}/{name}", first, 500))
  with_lists(clips, files, (ann, project) => {
    expect answer(ann, project, "q", files[2].path).status() == 201
    expect answer(ann, project, "x", files[3].path, search: "/new").status() == 201
    for at, status in ["inferred", "inferred", "confirmed", "confirmed", "inferred"] {
      expect table_of(ann, project)[at] == "{status} {files[at].path}"
    }
  })
}

test "a search doesn't give Interview the backup of Interview 2" with scenarios {
  j = file("/raid/A001/Interview 2.mov", 0, 500)
  clips: List<Clip> = [
    used_once("h", file("/raid/A001/Harbor.mov", 0, 700)),
    used_once("i", file("/raid/A001/Interview.mov", 0, 900)),
    used_once("j", j),
  ]
  files: List<Media> = [j, backup_of(j), file("/spare/A001/Harbor.mov", 0, 600)]
  with_lists(clips, files, (ann, project) => {
    expect answer(ann, project, "h", "/spare/A001/Harbor.mov", search: "/spare").status() == 201
    expect table_of(ann, project)[1..] == ["unlinked", "in_place {j.path}"]
    expect missing_scenes(ann, project) == ["i"]

    own = file("/spare/A001/Sc3/Interview.mov", 0, 800)
    expect ann.put("{project}/files", file_list(files + [own])).status() == 204
    expect table_of(ann, project)[1] == "inferred {own.path}"
  })
}
