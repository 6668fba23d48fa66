# Relink the Missing Footage

An HTTP service that reconnects a film edit to its moved and renamed clips. Give it the clips that
the edit expects and the files that you found. It leaves the clips that haven't moved where they are.
For the rest, it asks about one match at a time, learns a pattern from each yes, and links the other
clips that follow it. You get a relinking table, and the scenes that are still missing pictures.

## Running it
`stet run` serves it at 127.0.0.1:8080 and keeps its data in data/. Set HOST, PORT or DATA to change
those. The service is for a trusted network: anyone who can reach it may sign up, there are no quotas,
and one account's large lists or costly questions can slow everyone else.

Then, in another shell:

```sh
field() { python3 -c "import json, sys; print(json.load(sys.stdin)['$1'])"; }
api() { curl -s -H "Authorization: Bearer $TOKEN" "$@"; }

TOKEN=$(curl -s 127.0.0.1:8080/join --json '{"name": "ann", "password": "a long password"}' | field token)
FILM=127.0.0.1:8080/projects/$(api 127.0.0.1:8080/projects --json '{"name": "Harbor"}' | field id)

api -X PUT $FILM/clips --json '{"clips": [
  {"id": "wide", "media": {"path": "/raid/A001/C0001.MP4", "start_frame": 0, "length": 500},
   "uses": [{"scene": "1", "start_frame": 100, "length": 50}]},
  {"id": "close", "media": {"path": "/raid/B001/C0001.MP4", "start_frame": 0, "length": 500},
   "uses": [{"scene": "1", "start_frame": 20, "length": 80}]},
  {"id": "boat", "media": {"path": "/raid/B001/C0002.MP4", "start_frame": 0, "length": 900},
   "uses": [{"scene": "2", "start_frame": 700, "length": 100}]}]}'
api -X PUT $FILM/files --json '{"files": [
  {"path": "/shuttle/A001_C0001.mov", "start_frame": 0, "length": 500},
  {"path": "/shuttle/B001_C0001.mov", "start_frame": 0, "length": 500},
  {"path": "/shuttle/B001_C0002.mov", "start_frame": 0, "length": 750}]}'

api $FILM/question        # Is "wide" now A001_C0001.mov? That would settle one other.
ANSWER=$(api $FILM/answers --json \
  '{"clip": "wide", "file": "/shuttle/A001_C0001.mov", "verdict": "confirm"}' | field id)
api $FILM/links.csv       # "close" is inferred. The copy of "boat" ends too soon.
api $FILM/missing-scenes  # Scene 2.
api -X DELETE $FILM/answers/$ANSWER  # Both links go.
```

## Clips that haven't moved
When a file is listed at a clip's own path, spelled exactly the same, the clip is linked to it at once,
with the status `in_place`. Its row has a `new_path` and a `frame_offset`, but no `confirmation` or
`pattern`. It makes no scene missing, you aren't asked about it or its file, and it teaches nothing.

No pattern or search moves it, so a yes to a lost clip's backup leaves it alone. You can still confirm
it as that file or another, confirm its file for another clip, or reject the match. Your answer wins
until you withdraw it.

A file at a clip's own path isn't in place if:
- it lacks a frame that the edit uses, or it and the clip state different cards.
- another clip has that very path, and neither frames nor a card say whose the file is.
- it has other frames and doesn't name the clip's card, as when the clip states A001 and the file at
  /Volumes/Untitled/C0001.MP4 states nothing.
- it has a frame that the clip never had, or has a listed namesake's exact frames or states its card,
  and not the clip's. None of that counts if it and the clip state the same card.

Otherwise the path is trusted. So another card's take that now lies at that path can still be linked in
the clip's place if it lies within the clip's frames, unless both lists state their cards.

## Searching a folder
No pattern describes footage that was sorted into scene folders, or that gained a scene and take in its
name. If each file kept its clip's name, a yes can look for the rest in a folder, at any depth:

```sh
api -X PUT $FILM/files --json '{"files": [
  {"path": "/cut/Sc1/A001_C0001.mov", "start_frame": 0, "length": 500},
  {"path": "/cut/Sc1/B001_C0001.mov", "start_frame": 0, "length": 500},
  {"path": "/cut/Sc2/T5_C0002.mov", "start_frame": 0, "length": 900}]}'

api $FILM/question   # A plain yes settles 1, but it offers "search": {"folder": "/cut/", "settles": 2}.
api $FILM/answers --json \
  '{"clip": "wide", "file": "/cut/Sc1/A001_C0001.mov", "verdict": "confirm", "search": "/cut"}'
api $FILM/links.csv  # "close" is inferred by the pattern, and "boat" by "search /cut".
```

A search serves only the clips with the confirmed clip's extension, and keeps to the confirmed file's,
ignoring case. It doesn't take Interview 2.mov for Interview.mov if the edit lists both, and it leaves a
clip that has several candidates to you. That includes two cards' namesakes with the same frames, even if
their paths name the cards, unless both lists state them. NOTES.md has its rules.

To add or change a search, withdraw the answer and give it again. You get 422 if the confirmed file
isn't under the folder (`outside_folder`) or doesn't bear its clip's name (`name_not_borne`), and 400
for a blank folder or a search on a rejection.

## Cards and cameras' folders
Unless a clip states its `card`, its card is taken to be the innermost folder that the camera didn't make.
These are known to be cameras' own, in any case of letters:
- AVCHD, BDMV, BPAV, CLIP, CLPR, CONTENTS, M4ROOT, PRIVATE, STREAM, VIDEO and XDROOT
- CONTENTS/CLIPS001 and CRM/REEL_001, with any digits
- DCIM and PANA_GRP, and all that's inside them
- a folder whose name ends in .RDC, or is the clip's own name

**Other cameras need stated cards,** in both lists. Without them, a folder that every card has is taken
for the card, and a clip can get another card's take.

## Routes
| Under /projects/:project | Does |
|-|-|
| `PUT`, `GET` /clips and /files | Replaces or shows a list. A clip's `media` and a file may also state their `card` |
| `GET` /question | The next match to decide, its `pattern`, and how many others it `settles`. Its `search` is the folder that would settle the most, or null if none would settle more. The question is null when nothing is in doubt. `?skip=ID&skip=ID` passes over clips that you can't judge or know to be lost |
| `POST`, `GET` /answers | Records a `confirm` or a `reject` of any match, asked about or not, or lists the answers. A `confirm` may have a folder to `search` |
| `DELETE` /answers/:id | Withdraws an answer |
| `GET` /links or /links.csv | Each clip's `status` (`in_place`, `confirmed`, `inferred` or `unlinked`), `new_path`, and the `confirmation` and `pattern` behind it. Add `frame_offset` to a position in the old file to get its position in the new one |
| `GET` /missing-scenes | Each scene that uses an unlinked clip, with the frames that it lacks |
| `POST` /assistants, `DELETE` /assistants/:member | Adds `{"member": ID}`, who gets their id from `GET /me`, or removes them |

The CSV is for a spreadsheet, and puts a ' before whatever could run as a formula, as in the path
-take.mov. A program should read the JSON from /links, which is exact.

There are also `POST` and `GET /projects`, `DELETE /projects/:project`, `POST /join`, `/login` and
`/logout`, and `DELETE /me`. A write that repeats an `idempotency-key` header is done once.

A project holds up to 2,500 clips, 10,000 files (8 MiB for each list), 10,000 answers and 50
assistants, and a member edits up to 20 projects.

It learns new drives and folders, dropped folders, prefixes, suffixes, extensions, parts that move
between folder and name, and numbers that are padded differently or shifted. Files that were renamed by
hand, and no longer bear their clips' names, need an answer each. Files that state cards which
their clips' paths don't mention may need an answer for each card. Trimmed copies of clips with no
timecode need an answer each, unless their paths or labels say which card they're from. With a timecode,
those that don't say need an answer for each card, since the time of day repeats, and a search never
links them. The start of a name says which card it is, as in A001_C0002, only if no listed clip from
another card starts that way. So DJI_0001 doesn't choose between the folders DJI and DJI 2.

A yes to Sc1_T1 as 1-1 doesn't show which number is the take, so it leads only to clips like Sc2_T2. Its
pattern shows that as `{number3=number2}`. A yes to Sc1_T2 as 1-2 teaches the rest. **Copies that were
numbered afresh, in order, can still be linked wrongly.** If C0001, C0003 and C0004 became Harbor_1 to
Harbor_3, a yes to the first can give C0003 the copy of C0004. Nor is a number doubted if it only went
into a folder's name, as in Sc01_T01_wide as 01/wide.

**Without stated cards, a namesake that the edit doesn't list can still be linked in a clip's place.**
That can happen, by a pattern or a search, if it has the clip's exact frames. With other frames, it
has to meet the rules for trimmed copies below: a yes to a clip from the same card leads to it, or its
path seems to name the clip's card, as Tue/CamA does if the edit lists only one CamA. State cards in
both lists to rule that out.

## What's proved
Of every link:
- **Frames.** Its file has every frame that the edit uses, even after a list is replaced. A clip that no
  scene uses is linked only to a file with all of its frames.
- **Stated cards.** It never joins a clip and a file that state different cards.
- **Answers.** Links come from just the project's stored lists and its answers that are in force. A
  confirmed match is linked, a rejected one never is, and no two clips share a file. A match is called
  impossible only if frames or stated cards rule it out. A confirmation lapses if its clip or file
  gains a card's label that the editor couldn't see, unless both then state it.
- **Withdrawal.** Unless it's in place, a link is confirmed, or follows from the pattern or the search of
  one confirmation that's in force. So it can't outlast the last confirmation that leads to it.

Of clips that are in place:
- A clip is in place only at its own path. If another clip has that path too, the file has frames or a
  card that are this clip's and not the other's.
- No pattern or search moves it, or gives its file to another clip.
- An exact copy at a path that only its clip had is always in place, unless their stated cards differ, the
  editor has rejected the match, the clip or the file is confirmed, or only the file states a card and
  that's a namesake's.
- Unless both state the same card, a clip is never in place on a file that has a frame it never had, or that
  has a listed namesake's exact frames or states its card, and not the clip's.
- A file with other frames is in place only if it names the clip's card. If the clip states no card, the
  path itself usually counts as naming it, so this doesn't keep out a shorter take from an unlisted card.

Of inferred links. These rules don't protect a clip that's in place:
- **Another card.** A file that seems to be from another card, as NOTES.md defines that, is inferred only
  if the editor has confirmed a match between the same two cards.
- **Namesakes.** If another listed clip has the same name, from another folder or card, a file is
  inferred only if it has frames, a card or a folder that are this clip's and not the other's. It never
  is if its frames, or the other's stated card, point to the other.
- **Trimmed copies.** A file with other frames than its clip's is inferred only if it names the clip's
  card, or if the clip has a timecode and the link follows from a yes to a clip from that card. If cards
  are known by the folders Day1/CamA and Day2/CamA, then CamA alone names neither. A yes to a file that
  lies within its clip's frames leads only to files that lie within theirs.
- **Starts of names.** In those three rules, the start of a file's name never counts for a clip's card if a
  listed clip from another card starts that way, nor for any card if two cards' names share it. So a file
  with just the name of two cards' namesakes needs frames, a label or a folder to be inferred for either.
- **Searches.** A file that a search links is under its folder, bears the clip's name, and is the clip's
  only candidate, as NOTES.md defines that. It has the clip's exact frames, or names its card. It bears no
  longer listed name that contains the clip's, and the clip has the confirmed clip's extension. A search
  finds every such only candidate for a clip that's neither confirmed nor in place, though the other rules
  may keep it from being linked. A search is refused only for the four reasons under "Searching a folder".
- **Plain copies.** A pattern or a search accepts a file that it leads to if the file has the clip's exact
  frames, no other clip has that clip's name, and nothing points to another card. The exceptions are a
  rejected match, and a clip or a file that's confirmed or in place.
- **Two copies.** If a file is accepted for just one clip, that clip is linked, to that file or to another
  copy. A later confirmation's copy never wins over it.

Of the service:
- **What's shown.** The table's rows give exactly the links' files, statuses and frame offsets. A scene
  is listed as missing exactly when it uses an unlinked clip. Any question is about an unlinked clip and
  a free file that could be its own, and never about a rejected match.
- **Access.** Only a project's editor and assistants read or change its lists, or read its answers, and only
  its editor changes the answers. An outsider who tries to read those is refused exactly as if there were
  no such project. That an outsider's write is refused in the same words is only tested.

## Where the proofs stop
- They don't say that a linked file is the right footage, and a wrong link keeps its scene off the missing
  list. A namesake that the edit doesn't list can get through, as the limit above says. Even with stated
  cards, a search can take Interview 2.mov for Interview.mov if the edit doesn't list Interview 2. It can
  also take a proxy that has the confirmed file's extension.
- They don't say that a yes keeps the links that you had. If its pattern or search leads a second clip to
  an inferred file, neither gets it, and `settles` doesn't count that loss.
- They don't say that a learned pattern is a good one, that any but a plain copy is accepted, or that a
  question is asked whenever there's one to ask.
- Reading paths and labels is only tested. That includes ignoring case and slashes, finding a name, its
  extension and its folders, choosing the folder that stands for a card, and telling letters from punctuation.
- They cover the calls that return, and take the store's word for its rows and the order of its ids.
- They end at the table's rows, the scenes' names and the question. Writing replies is only tested.

## What's checked as it runs
- Every write is refused if it would confirm a clip or a file twice, or save two answers about one
  match. The proofs that answers are obeyed, and that no file is shared, rely on that.
- So is one that would pass the limit on answers or on projects.
- A list that repeats a clip's id or a file's path is refused, and that's checked again before linking.

## What's only tested
- That the routes save and withdraw the right answer, refuse one that contradicts another, and name
  the right confirmation in the table. The server is compared with a plain model, src/model.tests,
  through generated answers, withdrawals, new lists and crashes.
- Learning and applying patterns, that a shifted number is only trusted with equal frames, and that one
  that could be from two places leads only to clips with equal numbers in them.
- That no clip gets another card's take, in the generated shoots of src/shoot.tests, and that a yes to
  a trimmed copy does link its card's other copies.
- Which matches are doubtful, including that no file with other frames is while a clip has a usable
  copy with its name and exact frames, and that a shared start of a name is no clue.
- That a trimmed file at its clip's path is in place if it names the card, and a longer one if both state
  it, and that frames or a card do put one of two clips with the same path in place.
- That a confirmation's pattern goes ahead of its search, and the `pattern` that a row shows. Links by
  searches are compared with a plain version in src/linking.tests.
- That a question and its search settle as many as they say, and that no other doubtful match, or other
  folder for that match, would settle more.
- Signing in, and that no reply to an outsider depends on what an editor has done.
- Keeping data through crashes.
- The largest shoots: test/run.stet relinks five, each of 2,500 clips among 10,000 files, in at most
  four answers. One of them was sorted into scene folders, one was mostly in place, and one has the cards
  DJI to DJI 50.
