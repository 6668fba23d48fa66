// Clips whose files are still at their own paths.
import csv
import json
import server/scenarios { kill, start }
import ../footage { Clip, Media }
import ../samples { backup_of, file, on_card, used_once }
import ./films { four_clips, with_two_cards }
import ./steps { answer, asked_about, file_list, missing_scenes, table_of, with_lists }

// The own files of the first clips, and then a backup of all four.
fn own_files_and_backups(own_count: Size = 2) -> List<Media> {
  own = four_clips(["A001", "A001", "B001", "B001"]).map(listed => listed.media)
  own[..own_count] + own.map(backup_of)
}

// The table for those, before any answer.
const half_in_place: List<Text> = [
  "in_place /raid/A001/C0001.MP4",
  "in_place /raid/A001/C0002.MP4",
  "unlinked",
  "unlinked",
]

test "clips that haven't moved are in place with no answer, and make no scene missing"
    with scenarios {
  with_two_cards(own_files_and_backups(), (ann, project) => {
    for _ in 0..2 {
      expect table_of(ann, project) == half_in_place
      (links, rows) =
        (ann.get("{project}/links"), csv.rows(ann.get("{project}/links.csv").body, ','))
      for at, id in ["a", "b"] {
        path = "/raid/A001/C000{at + 1}.MP4"
        row = json.object().put("clip", id).put("old_path", path).put("status", "in_place")
        expect links.json_at("clips.{at}")
          == row.put("new_path", path).put("frame_offset", 0).finish()
        expect rows[at + 1] == [id, path, "in_place", path, "0", "", ""]
      }

      for counts in [links, ann.get("{project}/question")] {
        expect counts.int_at("linked") == 2 and counts.int_at("unlinked") == 2
      }

      expect missing_scenes(ann, project) == ["c", "d"]
      kill()
      start([])
    }
  })
}

test "which clips are in place follows the current lists" with scenarios {
  with_two_cards(own_files_and_backups(), (ann, project) => {
    (a, c) = (half_in_place[0], "confirmed /spare/B001/C0003.MP4")
    expect answer(ann, project, "c", "/spare/B001/C0003.MP4").status() == 201
    expect ann.put("{project}/files", file_list(own_files_and_backups(1))).status() == 204
    expect table_of(ann, project)
      == [a, "inferred /spare/A001/C0002.MP4", c, "inferred /spare/B001/C0004.MP4"]

    expect ann.put("{project}/files", file_list(own_files_and_backups(4))).status() == 204
    expect table_of(ann, project) == [a, half_in_place[1], c, "in_place /raid/B001/C0004.MP4"]
  })
}

test "a yes to a lost clip's backup settles only the lost clips, with a search or without"
    with scenarios {
  with_two_cards(own_files_and_backups(), (ann, project) => {
    asked = ann.get("{project}/question?skip=d")
    expect asked_about(asked) == "c /spare/B001/C0003.MP4"
    expect asked.int_at("question.settles") == 1 and asked.json_at("question.search") == "null"

    given = if each(false, true) {
      answer(ann, project, "c", "/spare/B001/C0003.MP4", search: "/spare")
    } else {
      answer(ann, project, "c", "/spare/B001/C0003.MP4")
    }

    expect table_of(ann, project)
      == half_in_place[..2] + ["confirmed /spare/B001/C0003.MP4", "inferred /spare/B001/C0004.MP4"]
    expect ann.delete("{project}/answers/{given.text_at("id")}").status() == 204
    expect table_of(ann, project) == half_in_place
  })
}

test "a clip that's in place can be confirmed, as another file or as its own" with scenarios {
  with_two_cards(own_files_and_backups(), (ann, project) => {
    id = answer(ann, project, "a", "/spare/A001/C0001.MP4").text_at("id")
    expect table_of(ann, project) == [
      "confirmed /spare/A001/C0001.MP4",
      half_in_place[1],
      "inferred /spare/B001/C0003.MP4",
      "inferred /spare/B001/C0004.MP4",
    ]

    expect ann.delete("{project}/answers/{id}").status() == 204
    expect table_of(ann, project) == half_in_place
    expect answer(ann, project, "a", "/raid/A001/C0001.MP4").status() == 201
    expect table_of(ann, project) == ["confirmed /raid/A001/C0001.MP4"] + half_in_place[1..]
  })
}

test "only a confirmation takes its file from a clip that's in place" with scenarios {
  (renamed, own) =
    (file("/raid/A001/new_C0001.MP4", 1000, 500), file("/raid/A001/new_C0002.MP4", 5000, 500))
  clips = four_clips(["A001"; 4])[..2] + [used_once("e", own)]
  with_lists(clips, [own, renamed], (ann, project) => {
    a = "confirmed {renamed.path}"
    expect answer(ann, project, "a", renamed.path).status() == 201
    expect table_of(ann, project) == [a, "unlinked", "in_place {own.path}"]
    expect ann.get("{project}/question").json_at("question") == "null"

    expect answer(ann, project, "b", own.path).status() == 201
    expect table_of(ann, project) == [a, "confirmed {own.path}", "unlinked"]
  })
}

test "a clip whose own file is rejected, or lacks a used frame, is relinked like a lost one"
    with scenarios {
  var files = own_files_and_backups()
  files[0] = file(files[0].path, 1050, 200)
  files[1].length = 149
  with_two_cards(files, (ann, project) => {
    expect missing_scenes(ann, project) == ["b", "c", "d"]
    expect ann.get("{project}/links").int_at("clips.0.frame_offset") == -50

    id = answer(ann, project, "a", files[0].path, "reject").text_at("id")
    expect ann.get("{project}/links").int_at("linked") == 0
    expect answer(ann, project, "c", "/spare/B001/C0003.MP4").status() == 201
    b = "inferred /spare/A001/C0002.MP4"
    expect table_of(ann, project)[..2] == ["inferred /spare/A001/C0001.MP4", b]

    expect ann.delete("{project}/answers/{id}").status() == 204
    expect table_of(ann, project)[..2] == [half_in_place[0], b]
  })
}

test "another spelling of a clip's path is asked about" with scenarios {
  with_two_cards([file("/RAID/A001/C0001.MP4", 1000, 500)], (ann, project) => {
    expect ann.get("{project}/links").int_at("linked") == 0
    expect asked_about(ann.get("{project}/question")) == "a /RAID/A001/C0001.MP4"
  })
}

test "a shorter file is in place, and so is a longer one if it and its clip state the same card"
    with scenarios {
  a = file("/raid/A001/C0001.MP4", 0, 500)
  (listed, found) =
    each((a, file(a.path, 0, 499)), (on_card("A001", a), on_card("A001", file(a.path, 0, 1300))))
  with_lists([used_once("a", listed)], [backup_of(a), found], (ann, project) => {
    expect table_of(ann, project) == ["in_place {a.path}"]
  })
}

test "a shorter file at a clip's path is asked about if that path can't name the clip's card"
    with scenarios {
  (path, lists_pickup, is_in_place) = each(
    ("/Volumes/Film/C0001.MP4", false, true),
    (`D:\Video\C0001.MP4`, false, false),
    ("/Volumes/Film/C0001.MP4", true, false),
  )
  var clips: List<Clip> = [used_once("a", file(path, 1000, 500))]
  if lists_pickup {
    clips.push(used_once("b", file("/Volumes/Pickups/Film/C0002.MP4", 5000, 500)))
  }

  with_lists(clips, [file(path, 1000, 499)], (ann, project) => {
    if is_in_place {
      expect table_of(ann, project)[0] == "in_place {path}"
    } else {
      expect table_of(ann, project)[0] == "unlinked"
      expect asked_about(ann.get("{project}/question")) == "a {path}"
    }
  })
}

test "a longer take at a clip's path isn't in place, though the editor may confirm it"
    with scenarios {
  a = file("/raid/A001/C0001.MP4", 0, 500)
  with_lists([used_once("a", a)], [backup_of(a), file(a.path, 0, 1300)], (ann, project) => {
    expect table_of(ann, project) == ["unlinked"]
    expect asked_about(ann.get("{project}/question")) == "a /spare/A001/C0001.MP4"
    expect answer(ann, project, "a", a.path).status() == 201
    expect table_of(ann, project) == ["confirmed {a.path}"]
  })
}

test "when two cards' folders are swapped, neither clip is in place on the other's frames"
    with scenarios {
  (a, b) = (file("/raid/A001/C0001.MP4", 0, 500), file("/raid/B001/C0001.MP4", 0, 900))
  swapped: List<Media> = [file(a.path, 0, 900), file(b.path, 0, 500)]
  with_lists([used_once("a", a), used_once("b", b)], swapped, (ann, project) => {
    expect table_of(ann, project) == ["unlinked", "unlinked"]
    expect missing_scenes(ann, project) == ["a", "b"]
    expect asked_about(ann.get("{project}/question?skip=b")) == "a {b.path}"
  })
}

test "namesakes with the same frames are in place, unless their files state each other's cards"
    with scenarios {
  (a, b) = (file("/raid/A001/C0001.MP4", 0, 500), file("/raid/B001/C0001.MP4", 0, 500))
  with_lists([used_once("a", a), used_once("b", b)], [a, b], (ann, project) => {
    expect table_of(ann, project) == ["in_place {a.path}", "in_place {b.path}"]
    swapped = file_list([on_card("B001", a), on_card("A001", b)])
    expect ann.put("{project}/files", swapped).status() == 204
    expect table_of(ann, project) == ["unlinked", "unlinked"]
  })
}
