// Giving answers: which are refused, when they lapse, and that they're kept.
import tasks
import server/scenarios { Reply, TestClient }
import ../footage { Clip }
import ../samples { clip, file, on_card, used_once }
import ./films { with_moved_clips }
import ./steps { answer, clip_list, file_list, table_of, with_lists }

test "an impossible or contradictory answer is refused" with scenarios {
  with_moved_clips((ann, project) => {
    expect answer(ann, project, "3", "/new/C3.mov").text_at("error") == "missing_frames"
    expect answer(ann, project, "4", "/new/C4.mov").text_at("error") == "unknown_file"
    expect answer(ann, project, "1", "/new/C1.mov", "reject").status() == 201
    expect answer(ann, project, "1", "/new/C1.mov").text_at("error") == "already_answered"
  })
}

test "when a file moves again its confirmation lapses, and a new one replaces it" with scenarios {
  with_moved_clips((ann, project) => {
    expect answer(ann, project, "1", "/new/C1.mov").json_at("lapsed") == "false"
    expect ann.put("{project}/files", file_list([file("/newer/C1.mov")])).status() == 204
    expect ann.get("{project}/answers").json_at("answers.0.lapsed") == "true"
    expect answer(ann, project, "1", "/newer/C1.mov").status() == 201
    expect ann.get("{project}/answers").int_at("answers.size") == 1
  })
}

test "a confirmation lapses if its file gains a label that the editor didn't see, even as a start"
    with scenarios {
  clips: List<Clip> = [
    used_once("a", file("/raid/DJI 2/DJI_0001.MP4", 0, 500)),
    used_once("b", file("/raid/DJI/DJI_0002.MP4", 0, 700)),
  ]
  found = file("/new/DJI_0001.MP4", 0, 500)
  with_lists(clips, [found], (ann, project) => {
    expect answer(ann, project, "a", found.path).status() == 201
    for (card, lapsed, a) in [
      ("DJI", "false", "confirmed /new/DJI_0001.MP4"),
      ("B001", "true", "unlinked"),
    ] {
      expect ann.put("{project}/files", file_list([on_card(card, found)])).status() == 204
      expect ann.get("{project}/answers").json_at("answers.0.lapsed") == lapsed
      expect table_of(ann, project)[0] == a
    }
  })
}

test "when one file is confirmed for two clips at once, only one gets it" with scenarios {
  with_moved_clips((ann, project) => {
    twins = clip_list([clip("0", file("/A/C1.mp4")), clip("1", file("/B/C1.mp4"))])
    expect ann.put("{project}/clips", twins).status() == 204
    statuses = simulate(
      only: [],
      () => tasks.map_index(2, at => answer(ann, project, "{at}", "/new/C1.mov").status()),
    )
    expect statuses.sorted() == [201, 409]
  })
}

fn confirm_once(editor: TestClient, project: Str, number: Int) -> Reply {
  keyed = editor.with_header("idempotency-key", "key-{number}")
  answer(keyed, project, "{number}", "/new/C{number}.mov")
}

test "whatever fails, an acknowledged answer is kept and a retry doesn't save it twice"
    with scenarios {
  with_moved_clips((ann, project) => {
    replies = simulate(() => tasks.map_index(2, at => confirm_once(ann, project, at + 1)))
    saved = ann.get("{project}/answers")
    for reply in replies {
      if reply.end is :status(201) { expect saved.contains(reply.text_at("id")) }
    }

    for number in [1, 2] { expect confirm_once(ann, project, number).status() == 201 }
    expect ann.get("{project}/answers").int_at("answers.size") == 2
  })
}
