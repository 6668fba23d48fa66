// The question, the relinking table and the missing scenes.
import csv
import server/scenarios
import ../footage { Clip, Use }
import ../samples { file, used_once }
import ./films { with_moved_clips }
import ./steps { answer, file_list, missing_scenes, with_lists }

test "the editor is asked until nothing is left in doubt" with scenarios {
  with_moved_clips((ann, project) => {
    asked = ann.get("{project}/question")
    expect asked.text_at("question.clip.id") == "1" and asked.int_at("question.settles") == 1
    expect ann.get("{project}/question?skip=1").text_at("question.clip.id") == "2"
    expect answer(ann, project, "1", asked.text_at("question.file.path")).status() == 201
    expect ann.get("{project}/question").body == `{"linked":2,"unlinked":2,"question":null}`
  })
}

test "a confirmation fills the table and shortens the missing scenes, until it's withdrawn"
    with scenarios {
  with_moved_clips((ann, project) => {
    (table_before, scenes_before) =
      (ann.get("{project}/links"), ann.get("{project}/missing-scenes"))
    expect table_before.int_at("unlinked") == 4 and scenes_before.int_at("scenes.size") == 4

    id = answer(ann, project, "1", "/new/C1.mov").text_at("id")
    links = ann.get("{project}/links")
    expect List.filled_by(4, at => links.text_at("clips.{at}.status"))
      == ["confirmed", "inferred", "unlinked", "unlinked"]
    expect links.text_at("clips.1.new_path") == "/new/C2.mov"
    expect links.text_at("clips.1.confirmation") == id
    scenes = ann.get("{project}/missing-scenes")
    expect scenes.int_at("scenes.size") == 2
    expect scenes.json_at("scenes.0")
      == `{"scene":"3","gaps":[{"clip":"3","start_frame":2010,"length":80}]}`

    expect ann.delete("{project}/answers/{id}").status() == 204
    expect ann.get("{project}/links").body == table_before.body
    expect ann.get("{project}/missing-scenes").body == scenes_before.body
  })
}

test "missing scenes and their gaps come in the order of the clips and their uses" with scenarios {
  clips: List<Clip> = [
    Clip {
      id: "a",
      media: file("/raid/a.mov", 0, 500),
      uses: [
        Use { scene: "10", start_frame: 200, length: 50 },
        Use { scene: "2", start_frame: 100, length: 50 },
      ],
    },
    Clip {
      id: "b",
      media: file("/raid/b.mov", 0, 500),
      uses: [
        Use { scene: "1", start_frame: 0, length: 20 },
        Use { scene: "10", start_frame: 30, length: 40 },
      ],
    },
  ]
  with_lists(clips, [], (ann, project) => {
    expect missing_scenes(ann, project) == ["10", "2", "1"]
    expect ann.get("{project}/missing-scenes").json_at("scenes.0.gaps")
      == `[{"clip":"a","start_frame":200,"length":50},{"clip":"b","start_frame":30,"length":40}]`
  })
}

test "the table downloads as CSV, with how far a trimmed copy has shifted" with scenarios {
  with_moved_clips((ann, project) => {
    expect ann.put("{project}/files", file_list([file("/a,b/C1.mp4", 5, 90)])).status() == 204
    id = answer(ann, project, "1", "/a,b/C1.mp4").text_at("id")
    rows = csv.rows(ann.get("{project}/links.csv").body, ',')
    pattern = `/ann/{subfolders}{name}{extension} -> /a,b/{subfolders}{name}{extension}`
    expect rows[0].join(" ") == "clip old_path status new_path frame_offset confirmation pattern"
    expect rows[1] == ["1", "/ann/C1.mp4", "confirmed", "/a,b/C1.mp4", "-5", id, pattern]
    expect rows[2] == ["2", "/ann/C2.mp4", "unlinked", "", "", "", ""]
  })
}

test "the CSV marks what could run as a formula, and the JSON table is exact" with scenarios {
  clips: List<Clip> = [
    used_once("=1+1", file("-take.mov", 0, 500)),
    used_once("007", file("/raid/b.mov", 0, 500)),
  ]
  with_lists(clips, [], (ann, project) => {
    rows = csv.rows(ann.get("{project}/links.csv").body, ',')
    expect rows[1][..2] == ["'=1+1", "'-take.mov"] and rows[2][..2] == ["007", "/raid/b.mov"]
    links = ann.get("{project}/links")
    for at, listed in clips {
      expect links.text_at("clips.{at}.clip") == listed.id
      expect links.text_at("clips.{at}.old_path") == listed.media.path
    }
  })
}
