// Submitting the clips and the files.
import server/scenarios { kill, start }
import ../footage { Clip }
import ../samples { clip, file, used_once }
import ./films { submit_moved_clips }
import ./steps {
  clip_list, file_list, hire, new_project, sign_up, table_of, with_lists, with_server,
}

test "an assistant's lists survive a crash" with scenarios {
  with_server(() => {
    (ann, bo) = (sign_up("ann"), sign_up("bo"))
    project = new_project(ann)
    _ = hire(ann, project, bo)
    expect ann.get("{project}/clips").int_at("clips.size") == 0
    submit_moved_clips(bo, project)

    kill()
    start([])
    expect ann.get("{project}/clips").text_at("clips.3.media.path") == "/bo/C4.mp4"
    expect ann.get("{project}/files").int_at("files.size") == 3
  })
}

test "a list that contradicts itself is refused, and the reply says where" with scenarios {
  with_server(() => {
    ann = sign_up("ann")
    project = new_project(ann)
    one = clip("1", file("a"))
    overused = Clip { ..one, media: file("a", 0, 50) }
    expect ann.put("{project}/clips", clip_list([one, one])).text_at("field") == "clips[1].id"
    expect ann.put("{project}/clips", clip_list([overused])).text_at("field") == "clips[0].uses"
    twice = file_list([file("a"), file("a")])
    expect ann.put("{project}/files", twice).text_at("field") == "files[1].path"
    empty = `{"files":[{"path":"a","start_frame":0,"length":0}]}`
    expect ann.put("{project}/files", empty).text_at("field") == "files[0].length"
  })
}

test "a list that's too long or has an empty card is refused, and the last one stays"
    with scenarios {
  own = file("/raid/A001/C0001.MP4", 1000, 500)
  with_lists([used_once("a", own)], [own], (ann, project) => {
    empty_card: Text = `{"files":[{"path":"a","card":"","start_frame":0,"length":1}]}`
    for (list, body, field) in [
      ("clips", clip_list(List.filled_by(2_501, at => clip("{at}", own))), "clips"),
      ("files", file_list(List.filled_by(10_001, at => file("{at}"))), "files"),
      ("files", empty_card, "files[0].card"),
    ] {
      refused = ann.put("{project}/{list}", body)
      expect refused.status() == 400 and refused.text_at("field") == field
      expect ann.get("{project}/clips").body == clip_list([used_once("a", own)])
      expect table_of(ann, project) == ["in_place {own.path}"]
    }
  })
}
