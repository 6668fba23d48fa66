// Accounts and projects, and what an editor and an assistant may each do.
import server/scenarios { day, wait }
import ./films { with_moved_clips }
import ./steps { answer, as_assistant, hire, new_project, sign_up, with_server }

test "a project needs a name" with scenarios {
  with_server(() => {
    ann = sign_up("ann")
    expect ann.post("/projects", `{"name":"Film"}`).text_at("name") == "Film"
    expect ann.post("/projects", `{"name":""}`).status() == 400
  })
}

test "an assistant sees a project until they leave or are dismissed, and can't manage it"
    with scenarios {
  with_server(() => {
    (ann, bo) = (sign_up("ann"), sign_up("bo"))
    project = new_project(ann)
    for remover in [ann, bo] {
      seat = hire(ann, project, bo)
      expect bo.get("/projects").text_at("projects.0.name") == "ann's film"
      expect ann.post("{project}/assistants", as_assistant(bo)).status() == 409
      expect bo.post("{project}/assistants", as_assistant(bo)).status() == 403
      expect bo.delete(project).status() == 403
      expect remover.delete(seat).status() == 204
      expect bo.get("/projects").int_at("projects.size") == 0
      expect bo.delete(project).status() == 404
    }

    expect ann.post("{project}/assistants", `{"member":"bo"}`).status() == 400
    expect ann.delete(project).status() == 204
    expect ann.get("/projects").int_at("projects.size") == 0
  })
}

test "only the editor answers, or withdraws an answer" with scenarios {
  with_moved_clips((ann, project) => {
    bo = sign_up("bo")
    _ = hire(ann, project, bo)
    expect answer(bo, project, "1", "/new/C1.mov").status() == 403
    given = "{project}/answers/{answer(ann, project, "1", "/new/C1.mov").text_at("id")}"
    expect bo.delete(given).status() == 403
    expect ann.delete(given).status() == 204
    expect ann.delete(given).status() == 404
  })
}

test "an old session needs the password to delete the account" with scenarios {
  with_server(() => {
    ann = sign_up("ann")
    wait(day)
    expect ann.delete("/me").status() == 403
    expect ann.call("DELETE", "/me", `{"password":"ann password"}`).status() == 204
  })
}
