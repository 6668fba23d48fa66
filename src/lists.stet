// The routes by which the crew submit the expected clips and the files found.
import error
import json { Json }
import server/http { Request, Response, SignedIn }
import server/private_rows { Private }
import server/verbs { Verbs }
import ./access
import ./footage { Clip, Media }
import ./state { ClipList, database, FileList }

pub fn add_routes(edit router: http.Router<Text>) {
  router.with(http.Options { max_body: 8 << 20, cpu: 2s }, group => {
    group.write("PUT /projects/:project/clips", replace_clips)
    group.write("PUT /projects/:project/files", replace_files)
  })

  router.read("GET /projects/:project/clips", show_clips)
  router.read("GET /projects/:project/files", show_files)
}

type SomeClips = List<Clip> where it.size <= 2_500
type SomeFiles = List<Media> where it.size <= 10_000

data Clips is Json { clips: SomeClips }
data Files is Json { files: SomeFiles }

fn check_clips(clips: [Clip]) {
  var ids = Set<Text>()
  for at, clip in clips {
    if not ids.add(clip.id) {
      fail error.with_field(error.bad_request("two clips have the same id"), "clips[{at}].id")
    }

    if not clip.media.covers(clip) {
      fail error.with_field(
        error.bad_request("a use is outside its clip's frames"),
        "clips[{at}].uses",
      )
    }
  }
}

fn check_files(files: [Media]) {
  var paths = Set<Text>()
  for at, file in files {
    if not paths.add(file.path) {
      fail error.with_field(error.bad_request("two files have the same path"), "files[{at}].path")
    }
  }
}

fn replace_clips(caller: SignedIn<Text>, request: Request, project: Str, sent: Clips) -> Response {
  check_clips(sent.clips)
  database.write(request, caller, (state, tx) => {
    _ = access.writer_for(state, tx, project, :submit)
    state.clips.put(project, Private(project, ClipList { clips: sent.clips }))
    http.empty(204)
  })
}

fn replace_files(caller: SignedIn<Text>, request: Request, project: Str, sent: Files) -> Response {
  check_files(sent.files)
  database.write(request, caller, (state, tx) => {
    _ = access.writer_for(state, tx, project, :submit)
    state.files.put(project, Private(project, FileList { files: sent.files }))
    http.empty(204)
  })
}

fn show_clips(caller: SignedIn<Text>, request: Request, project: Str) -> Clips {
  database.read(request, state => Clips {
    clips: access.viewer_for(state, caller, project).clips(state),
  })
}

fn show_files(caller: SignedIn<Text>, request: Request, project: Str) -> Files {
  database.read(request, state => Files {
    files: access.viewer_for(state, caller, project).files(state),
  })
}
