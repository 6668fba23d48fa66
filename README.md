# Relink the Missing Footage

After footage is copied between drives, a film's edit can lose track of its clips. This HTTP service
finds them again. You give it the clips that the edit expects and the files that you found. It asks about
one match at a time, learns a pattern from each yes, and links the other clips that follow that pattern.
You get a relinking table, and a list of the scenes that are still missing pictures.

## Relinking a film
`stet run` starts the service at 127.0.0.1:8080, and keeps its data in data/. Set HOST, PORT or DATA to
change those.

Then run this in another shell, with curl and python3. It signs up, submits the two lists, and answers one
question. Frames are numbered as the camera numbered them, and a clip's `uses` are the parts that scenes show.

```sh
field() { python3 -c "import json, sys; print(json.load(sys.stdin)['$1'])"; }
api() { curl -s -H "Authorization: Bearer $TOKEN" "$@"; }

TOKEN=$(curl -s 127.0.0.1:8080/join --json '{"name": "ann", "password": "a long password"}' | field token)
FILM=127.0.0.1:8080/projects/$(api 127.0.0.1:8080/projects --json '{"name": "Harbor"}' | field id)

api -X PUT $FILM/clips --json '{"clips": [
  {"id": "wide", "media": {"path": "/raid/A001/C0001.MP4", "start_frame": 0, "length": 500},
   "uses": [{"scene": "1", "start_frame": 100, "length": 50}]},
  {"id": "close", "media": {"path": "/raid/B001/C0001.MP4", "start_frame": 0, "length": 500},
   "uses": [{"scene": "1", "start_frame": 20, "length": 80}]},
  {"id": "boat", "media": {"path": "/raid/B001/C0002.MP4", "start_frame": 0, "length": 900},
   "uses": [{"scene": "2", "start_frame": 700, "length": 100}]}]}'
api -X PUT $FILM/files --json '{"files": [
  {"path": "/shuttle/A001_C0001.mov", "start_frame": 0, "length": 500},
  {"path": "/shuttle/B001_C0001.mov", "start_frame": 0, "length": 500},
  {"path": "/shuttle/B001_C0002.mov", "start_frame": 0, "length": 750}]}'

api $FILM/question        # Is "wide" now A001_C0001.mov? That would settle one other.
ANSWER=$(api $FILM/answers --json \
  '{"clip": "wide", "file": "/shuttle/A001_C0001.mov", "verdict": "confirm"}' | field id)
api $FILM/links.csv       # "close" is inferred. The copy of "boat" ends too soon.
api $FILM/missing-scenes  # Scene 2.
api -X DELETE $FILM/answers/$ANSWER  # Both links go.
```

In the table, each clip has one of four statuses:
- It's `in_place` if its file is still at its own path, spelled exactly the same. That takes no answer,
  and only an answer about that clip or file overrules it.
- It's `confirmed` if you said yes to its file.
- It's `inferred` if a yes to another clip led to its file. A pattern can have new drives and folders,
  dropped folders, prefixes, suffixes, extensions, parts that move between folder and name, and numbers
  that are padded differently or shifted.
- Otherwise it's `unlinked`, and its scenes are listed as missing.

### Searching a folder
No pattern describes footage that was sorted by hand. If each file's name still has its clip's name in it,
a yes can search a folder for the rest, at any depth. Go on in the same shell:

```sh
api -X PUT $FILM/files --json '{"files": [
  {"path": "/cut/Sc1/A001_C0001.mov", "start_frame": 0, "length": 500},
  {"path": "/cut/Sc1/B001_C0001.mov", "start_frame": 0, "length": 500},
  {"path": "/cut/Sc2/T5_C0002.mov", "start_frame": 0, "length": 900}]}'

api $FILM/question   # A plain yes settles 1, but it offers "search": {"folder": "/cut/", "settles": 2}.
api $FILM/answers --json \
  '{"clip": "wide", "file": "/cut/Sc1/A001_C0001.mov", "verdict": "confirm", "search": "/cut"}'
api $FILM/links.csv  # "close" is inferred by the pattern, and "boat" by "search /cut".
```

To add or change a search, withdraw the answer and give it again.

### Camera cards
Cameras reuse names, so two cards may each have a C0001. Such clips are namesakes. The surest way to keep
them apart is to state a label, such as `"card": "A001"`, in each clip's `media` and in each file. Otherwise
a clip's card is taken to be the innermost folder that its camera didn't make. These folders are known to
be cameras' own, in any case of letters:
- AVCHD, BDMV, BPAV, CLIP, CLPR, CONTENTS, M4ROOT, PRIVATE, STREAM, VIDEO and XDROOT
- CONTENTS/CLIPS001 and CRM/REEL_001, with any digits
- DCIM and PANA_GRP, and all that's inside them
- a folder whose name ends in .RDC, or is the clip's own name

## Routes
| Under /projects/:project | What it does |
|-|-|
| `PUT`, `GET` /clips and /files | Replaces or shows a list. |
| `GET` /question | Gives the next match to decide, or null, with its `pattern` and how many others it `settles`. Its `search` is the folder that would settle the most, or null if none beats a plain yes. `?skip=ID&skip=ID` passes over clips. |
| `POST`, `GET` /answers | Records a `confirm` or a `reject` of any match, asked about or not, or lists the answers. A `search` gets 422 if the file is outside the folder (`outside_folder`) or lacks its clip's name (`name_not_borne`), and 400 if it's blank or on a rejection. |
| `DELETE` /answers/:id | Withdraws an answer. |
| `GET` /links or /links.csv | Gives each clip's `status` and `new_path`, and any `confirmation` and `pattern` behind it. Add `frame_offset` to a position in the old file to get its position in the new one. |
| `GET` /missing-scenes | Lists each scene that uses an unlinked clip, with the frames that it lacks. |
| `POST` /assistants, `DELETE` /assistants/:member | Adds `{"member": ID}`, who gets their id from `GET /me`, or removes them. Assistants submit lists and read, but don't answer. |

There are also `POST` and `GET /projects`, `DELETE /projects/:project`, `POST /join`, `/login` and
`/logout`, and `DELETE /me`. A write that repeats an `idempotency-key` header is done once.

## Limits

### These can make a wrong link
The service never sees the pictures, and a wrong link keeps its scene off the missing list.
- Unless both lists state cards, a clip can get a namesake that the edit doesn't list, even if its own copy
  is listed too. That can be a take with the clip's exact frames, a shorter one at the clip's own path, or
  one that passes for a trimmed or longer copy, as Tue/CamA's may if the edit lists only one CamA.
- A camera whose folders aren't listed above needs stated cards. Otherwise a folder that every card has is
  taken for the card.
- A drive's name or a scene's number can choose between namesakes, if only one had a folder of that name.
- Copies that were numbered afresh can mislead. If C0001, C0003 and C0004 became Harbor_1 to Harbor_3, a yes
  to the first can give C0003 the copy of C0004.
- So can a number that goes into a folder. A yes to Sc01_T01_wide as 01/T01_wide can give Sc01_T02_wide the
  file 02/T02_wide.
- Even with stated cards, a search can take Interview 2.mov for Interview.mov, if the edit doesn't list
  Interview 2. It can also take a proxy that has the confirmed file's extension.

### These can leave a clip unlinked
- Cutting a confirmed clip from the list unlinks all that followed only from it.
- If a yes leads a second clip to an inferred file, neither gets it, and `settles` doesn't count that loss.
- A rejection goes by id and path, even once those are other footage's.
- A file that was imported twice links only one clip.
- A copy whose frame numbering was reset can't be linked, nor can a clip whose uses were split among files.
- A copy of C0001 may not be asked about if it's called C0001–good, with an en dash, or C0001S03, though
  C0001_good is. You can confirm any of them, but a search doesn't see the name in C0001S03.

### These can cost more answers
- Files that were renamed by hand, and no longer have their clips' names, need an answer each.
- Trimmed copies whose paths and labels don't name their cards need an answer for each card, or for each
  clip that has no timecode. A search never links them.
- Trimmed copies that each lost a folder of their own, as RED's may, can need an answer each.
- Files that state cards which their clips' paths don't mention may need an answer for each card.
- A trimmed file at its clip's own path is asked about, and isn't in place, if that path can't name the card.
  That happens in D:\Video, and in /Volumes/Film if another clip is in /Volumes/Pickups/Film.
- A search keeps to the extensions of the confirmed clip and file. It leaves a clip with several candidates
  to you. That includes namesakes with equal frames, unless both lists state their cards.
- A yes to Sc1_T1 as 1-1 doesn't show which number is the take, so it leads only to clips like Sc2_T2. Its
  pattern shows that as `{number3=number2}`. A yes to Sc1_T2 as 1-2 teaches the rest.
- A sound file may be asked about ahead of a trimmed picture.

### Sizes, spreadsheets and networks
- A project holds up to 2,500 clips, 10,000 files (8 MiB for each list), 10,000 answers and 50 assistants,
  and a member edits up to 20 projects.
- Skipped ids have to fit in the address, so 800 skipped UUIDs get 414.
- The CSV puts a ' before whatever could run as a formula, such as =1+1 or -take.mov. It leaves 007 alone,
  which a spreadsheet may turn into 7. A program should read the JSON from /links, which is exact.
- The service is for a trusted network. Anyone who can reach it may sign up, there are no other quotas, and
  one account's large lists or costly questions can slow everyone else.

## What's proved
NOTES.md defines the terms that these rules use, such as naming a card.
- **Frames and cards.** A linked file has every frame that the edit uses, or all of a clip that no scene
  uses. It and its clip never state different cards, and nothing else makes a match impossible.
- **Answers.** Links come from just the stored lists and the answers that haven't lapsed. A confirmed match
  is linked, a rejected one never is, and no two clips share a file. A confirmation lapses if its clip or
  file gains a label that the editor couldn't see, unless both then state it.
- **Withdrawal.** An inferred link follows from the pattern or the search of one confirmation that's in
  force, so it can't outlast the last one that leads to it.
- **Clips in place.** A clip is in place only at its own path, and no pattern or search moves it or takes its
  file. If two clips had that path, the file tells them apart. Unless both state the same card, the file has
  no frame that the clip never had, and doesn't have a listed namesake's exact frames or state its card in
  place of the clip's. An exact copy at a path that only its clip had is always in place, unless a stated
  card or an answer says otherwise.
- **Namesakes.** A file is inferred for one of two listed namesakes only if it has frames, a card or a folder
  that are just that one's, and never if its frames or the other's stated card point to the other. A start
  that two cards' names share, as in DJI_0001, never counts as a card.
- **Other cards.** A file that seems to be from another card is inferred only from a yes between the same
  two cards.
- **Trimmed copies.** A file with other frames is in place or inferred only if it names its clip's card, or
  if the clip has a timecode and a yes to a clip from that card led to it. A yes to a file that lies within
  its clip's frames leads only to files that lie within theirs.
- **Searches.** A search links only a clip with the confirmed clip's extension, to its only candidate. That
  file is under the folder, bears the clip's name and no longer listed name that contains it, and has its
  exact frames or names its card. A search finds every such candidate, though other rules may hold it back,
  and is refused only as "Routes" says.
- **Plain copies.** If a pattern or a search leads to an exact copy, no other clip has that clip's name, and
  nothing points to another card, the clip is linked. The exceptions are a rejected match, and a file that's
  taken or that a second clip is led to. A later confirmation's copy never wins over it.
- **What's shown.** The table's rows give exactly the links' files, statuses and frame offsets. A scene is
  missing exactly when it uses an unlinked clip. A question is about an unlinked clip and a free file that
  could be its own, and never about a rejected match.
- **Access.** Only a project's editor and assistants read or change its lists, or read its answers, and only
  its editor changes the answers. An outsider's read is refused as if there were no such project.

The proofs cover the calls that return, and trust the store. They also rely on rules that are checked on
every write: no clip or file is confirmed twice, no match has two answers, and no list repeats a clip's id
or a file's path.

## What's only tested
- Reading paths and labels is only tested, and the proofs rest on it. That includes ignoring case and
  slashes, finding names and extensions, choosing a card's folder, and telling letters from punctuation.
- Learning and applying patterns is only tested. So is that any but a plain copy does get linked or stay in
  place, and that a confirmation's pattern goes ahead of its search.
- Tests check which matches are doubtful, that a question and its search settle as many as they say, and
  that no other would settle more.
- Generated shoots check that no clip gets another card's take.
- The routes and their replies are compared with a plain model, through generated answers, withdrawals, new
  lists and crashes. Other tests cover signing in, the limits on clips, files, answers and projects, and
  that no reply to an outsider depends on what an editor has done.
- test/run.stet relinks five shoots through the built server, each of 2,500 clips among 10,000 files, in at
  most four answers.
