# Relink the Missing Footage

An HTTP service that reconnects a film edit to its moved and renamed clips. Give it the clips that
the edit expects and the files that you found. It asks about one match at a time, learns a pattern
from each yes, and links the other clips that follow it. You get a relinking table, and the scenes
that are still missing pictures.

## Running it
`stet run` serves it at 127.0.0.1:8080 and keeps its data in data/. Set HOST, PORT or DATA to change
those. Then, in another shell:

```sh
field() { python3 -c "import json, sys; print(json.load(sys.stdin)['$1'])"; }
api() { curl -s -H "Authorization: Bearer $TOKEN" "$@"; }

TOKEN=$(curl -s 127.0.0.1:8080/join --json '{"name": "ann", "password": "a long password"}' | field token)
FILM=127.0.0.1:8080/projects/$(api 127.0.0.1:8080/projects --json '{"name": "Harbor"}' | field id)

api -X PUT $FILM/clips --json '{"clips": [
  {"id": "wide", "media": {"path": "/raid/A001/C0001.MP4", "start_frame": 0, "length": 500},
   "uses": [{"scene": "1", "start_frame": 100, "length": 50}]},
  {"id": "close", "media": {"path": "/raid/B001/C0001.MP4", "start_frame": 0, "length": 500},
   "uses": [{"scene": "1", "start_frame": 20, "length": 80}]},
  {"id": "boat", "media": {"path": "/raid/B001/C0002.MP4", "start_frame": 0, "length": 900},
   "uses": [{"scene": "2", "start_frame": 700, "length": 100}]}]}'
api -X PUT $FILM/files --json '{"files": [
  {"path": "/shuttle/A001_C0001.mov", "start_frame": 0, "length": 500},
  {"path": "/shuttle/B001_C0001.mov", "start_frame": 0, "length": 500},
  {"path": "/shuttle/B001_C0002.mov", "start_frame": 0, "length": 750}]}'

api $FILM/question        # Is "wide" now A001_C0001.mov? That would settle one other.
ANSWER=$(api $FILM/answers --json \
  '{"clip": "wide", "file": "/shuttle/A001_C0001.mov", "verdict": "confirm"}' | field id)
api $FILM/links.csv       # "close" is inferred. The copy of "boat" ends too soon.
api $FILM/missing-scenes  # Scene 2.
api -X DELETE $FILM/answers/$ANSWER  # Both links go.
```

## Routes
| Under /projects/:project | Does |
|-|-|
| `PUT`, `GET` /clips and /files | Replaces or shows a list. A clip's `media` and a file may also state their `card` |
| `GET` /question | The next match to decide, its `pattern`, and how many others it `settles`. It's null when nothing is in doubt. `?skip=ID&skip=ID` passes over clips that you can't judge or know to be lost |
| `POST`, `GET` /answers | Records a `confirm` or a `reject` of any match, asked about or not, or lists the answers |
| `DELETE` /answers/:id | Withdraws an answer |
| `GET` /links or /links.csv | Each clip's `status`, `new_path`, and the `confirmation` and `pattern` behind it. Add `frame_offset` to a position in the old file to get its position in the new one |
| `GET` /missing-scenes | Each scene that uses an unlinked clip, with the frames that it lacks |
| `POST` /assistants, `DELETE` /assistants/:member | Adds `{"member": ID}`, who gets their id from `GET /me`, or removes them |

There are also `POST` and `GET /projects`, `DELETE /projects/:project`, `POST /join`, `/login` and
`/logout`, and `DELETE /me`. A write that repeats an `idempotency-key` header is done once.

A project holds up to 2,500 clips, 10,000 files (8 MiB for each list), 10,000 answers and 50
assistants, and a member edits up to 20 projects.

It learns new drives and folders, dropped folders, prefixes, suffixes, extensions, parts that move
between folder and name, and numbers that are padded differently or shifted. Names that were typed by
hand, or that each gained their own scene and take, need an answer each.

## What's proved
- Every link, confirmed or inferred, is to a file that has every frame that the edit uses, even after
  a list is replaced. The table's rows give exactly those files.
- Inference never gives two clips one file. It links a clip only if the file is told apart from every
  listed clip of that name from another folder or card. With equal frames, a file that mentions
  neither the clip's card nor any of its folders never is.
- Every link rests on a confirmation that's in force, so with none there are no links. A confirmed
  clip is linked, and a rejected match is never inferred.
- A scene is listed as missing exactly when it uses an unlinked clip.
- Only its crew read or change a project's lists, and only its editor changes its answers.

## What's only tested
- Which answers are in force, and that an inferred link follows its confirmation's pattern.
- Learning patterns, and reading names, folders and cards from paths.
- That a question settles as many as it says, and no other doubtful match would settle more.
- Writing the replies, keeping the list of projects private, and keeping data through crashes.
- The largest shoot: test/run.stet relinks 2,500 clips among 10,000 files in four answers.

That no clip or file is confirmed twice is checked on every write.
