# Reviews

## 2027-01-08, of d0fba42
I found three bugs, all through the built server. Frames are written as start+length. No card is stated
unless it says so. Each clip is used once, for 50 frames that begin 100 after its start, in a scene
that's named like its id.

### Bugs, worst first
**1. A search links a lost clip to another listed clip's backup, and its scene stops being missing.**

| Clip | Path | Frames | Files listed, with those frames |
|-|-|-|-|
| s1 | /raid/A001/C0001.WAV | 1000+500 | /spare/A001/C0001.WAV |
| p2 | /raid/A001/C0002.MP4 | 5000+500 | none |
| s2 | /raid/A001/C0002.WAV | 5000+500 | its own, and /spare/A001/C0002.WAV |

The question is about s1, and offers the search /spare/A001/. Confirm it with that search.
- Right: p2 stays unlinked, and scene p2 is missing. No picture file is listed at all, and SPEC.md
  promises the scenes that are still missing pictures.
- Seen: p2 is `inferred` as /spare/A001/C0002.WAV. No scene is missing, and the question is null.

It happens with another take too, even if every clip and file states the card A001. The clips, in
/raid/A001, are Harbor.mov (0+700), Interview.mov (0+900) and Interview 2.mov (0+500). The files are
Interview 2's own, and in /spare/A001, Harbor.mov (0+600) and Interview 2.mov (0+500). Confirm Harbor
with the offered search, /spare/A001/. Interview should stay lost, but is inferred as Interview 2's backup.

In both, the lost clip stays unlinked if the other clip isn't in place. NOTES.md's rules allow these
links, but I don't think that any owner would want them.

**2. An offered search that "settles 1" unlinks 99 clips that were rightly linked, with no warning.**
For N from 1 to 100, /raid/A001 has a picture and its sound, C0001.MP4 and C0001.WAV and so on, both at
1000N+500. All 200 have exact copies in /new/A001. There are also x (/raid/B001/C0201.MP4, 201000+500) and
y (/raid/B001/C0202.MP4, 202000+500), with exact copies /new/Sc7/C0201.MP4 and /new/Sc9/C0202.MP4. Say yes
to the first question, which links 200. The next is about x, and offers `{"folder": "/new/", "settles": 1}`.
Confirm it with that search.
- Right: 202 clips are linked, or else that search isn't offered as better than a plain yes. Both
  answers were true, and every clip has just one copy.
- Seen: 103 are linked, and the missing scenes go from 2 to 99. The next question settles 0.
  Withdrawing the answer brings the links back.

This too keeps to the letter of NOTES.md, where a file that's inferred for two clips goes to neither.

**3. A clip isn't in place at its own path, and a pattern moves it, if an unrelated clip's folder has the
same name.** The clips are a (/raid/Footage/a.mov, 1000+500) and b (/raid/Pickups/Footage/b.mov, 5000+500).
The files are /raid/Footage/a.mov (1000+499), and exact backups of both with /spare in place of /raid.
- Right: a is `in_place`, as TICKET.md asks, and as it is when b isn't listed. Its file covers the edit,
  and has every folder that the clip had.
- Seen: a is unlinked, and scene a is missing. A yes to b's backup then moves a to /spare.

A lone clip whose file is a frame short isn't in place either at D:\Video\C0001.MP4,
/Volumes/Video/C0001.MP4, E:\C0001.MP4 or C0001.MP4, though it is at /Volumes/Film/C0001.MP4. The open
question in NOTES.md tells the owner only of clips that state a card.

### For the owner to decide
I saw each of these. They follow the written rules, but could hurt an editor.
- **Two cards that swap mount points swap their footage.** The clips are /Volumes/Untitled/C0001.MP4
  (0+500) and /Volumes/Untitled 1/C0001.MP4 (0+900), and each path now has the other's frames. Both are
  `in_place`, and nothing is asked. The first is also put in place on a file that states B001 and has the
  exact frames of a listed B001 namesake, which stays missing. Should a path outrank rule 2?
- **A search can take a proxy while the original is in the folder.** After a yes to a .mov clip with the
  offered search /cut/, /raid/B001/C0002.MXF is linked to /cut/Proxy/C0002.mov, and not /cut/Sc2/C0002.MXF.
- **A search can take an unlisted take.** Interview gets Interview 2.mov, as in bug 1, when the edit
  doesn't list that either, and stating cards doesn't help. Without stated cards, /raid/A001/C0002.MP4
  gets /new/B001/C0002.MP4 if their frames are equal, which is the limit that you've accepted.
- **A rejection outlasts the footage that was rejected.** Reject another card's take (0+900) at a clip's
  own path, and then list the right file (0+500) there. The clip stays unlinked, and isn't asked about.
- **A file that the edit imported twice can't be fully relinked.** Two clips with the same path and frames
  are both unlinked though the file is there. Confirming the second gets 409, so its scene stays missing.
- **Some copies are never asked about.** One is /new/dawn.MP4 (0+300), for a clip at 0+500. One whose
  numbering was reset can't be confirmed either, even at the clip's own path.
- **Skipping has a limit that isn't written down.** With UUIDs for ids, 700 skips work, and 800 get
  `long_address`.

### Tried, with nothing found
- 11,246 small random projects with odd paths, cards, trims and files in place. Each yes newly linked as
  many clips as it promised, withdrawing it restored the table, no file was shared, the missing scenes
  agreed with the table, and nothing panicked.
- A stranger, an assistant and a removed assistant on twelve routes, and deleting either kind of account.
- Sixteen equal answers at once, a repeated idempotency key, and a kill during writes. Every answer that
  got 201 was kept.
- Commas, quotes, line breaks and formulas in the CSV.
- Sixteen kinds of shoot with 2,500 clips and 10,000 files, one with 2,500 searches. The slowest question
  took 2.9 s. With lists near 8 MiB and 10,000 answers, every read took under 0.2 s.

## 2027-01-08, of 7a67181
The code is the same as above, so I looked elsewhere: at real cameras' names and folders, at what a
pattern learns, and at the stored data. I found four more bugs, all through the built server. Frames,
cards and uses are as above.

### Bugs, worst first
**1. Namesakes from two cards are merged on name alone if one card's folder is called what the camera's
names begin with.** The only files are /new/DJI_0002.MP4 and /new/DJI_0001.MP4, both 50+200.

| Clip | Path | Frames |
|-|-|-|
| a | /raid/DJI/DJI_0002.MP4 | 0+700 |
| b | /raid/DJI/DJI_0001.MP4 | 0+900 |
| c | /raid/DJI 2/DJI_0001.MP4 | 0+500 |

Say yes to the first question, which is about a and DJI_0002.
- Right: b and c stay unlinked, and I'm asked. Only its name ties DJI_0001 to either, and SPEC.md says
  that's never enough. That's what happens if the folder DJI is called DJI 1.
- Seen: b is `inferred` as DJI_0001, which may be c's footage. Scene c is missing, and the question is null.

It also happens when the clips state different cards, if b, c and DJI_0001 are all 0+500 and DJI_0002 is 0+700.

Those two folders go wrong in two more ways, and neither happens with DJI 1:
- **A file under the other listed card is taken.** Rename c to DJI_0003.MP4. The files, all 50+200, are
  /new/DJI/DJI_0002.MP4, and DJI_0001.MP4 and DJI_0003.MP4 in /new/DJI 2. Confirm c with the offered
  search, /new/DJI 2/. Then b should stay lost, but is inferred as DJI 2's DJI_0001, and no scene is missing.
- **A plain move takes 50 answers, where one should do.** Both folders hold DJI_0001 to DJI_0050, which
  all start at 0 and differ in length. Each has an exact copy with /new in place of /raid.

**2. A true yes links another take, though the right copy is listed and everything states the card A001.**
The clips, in /raid/A001, are a (Sc1_T1.mov, 0+500) and b (Sc1_T2.mov, 0+900). The files, in /new, are
named by scene and take: 1-1.mov, 1-2.mov and 2-2.mov, all 50+200. Say yes to the first question, which
is about a and 1-1.
- Right: b gets 1-2.mov, or I'm asked about it. That yes is no evidence that scene 1 became scene 2.
- Seen: b is `inferred` as 2-2.mov. No scene is missing, and the question is null.

Copies that were numbered in order go wrong too. The clips are C0001.MP4 (0+500), C0003.MP4 (0+900) and
C0004.MP4 (0+700), and their copies are Harbor_1.MP4 to Harbor_3.MP4 (50+200). After a yes to the first
question, C0003 is inferred as Harbor_3, which is C0004's, and I'm asked whether C0004 is Harbor_2.

NOTES.md allows both, and README.md doesn't promise that a pattern is a good one. I count the first,
since no owner would want it. The second may be for the owner to decide.

**3. A folder that the camera made is taken for the card.** The clips, in /raid/A001/CONTENTS/CLIPS001,
are a (C0001.MXF, 0+500) and b (C0002.MXF, 0+900). The files are /new/A001/CONTENTS/CLIPS001/C0001.MXF
(50+200) and /new/B001/CONTENTS/CLIPS001/C0002.MXF (40+300). Confirm a with the offered search, /new/.
- Right: b stays unlinked, by rule 12 and SPEC.md's rule on namesakes. B001's file has other frames, and
  doesn't name A001. That's what happens with PRIVATE/M4ROOT/CLIP in place of CONTENTS/CLIPS001.
- Seen: b is `inferred` as B001's take. No scene is missing, and the question is null. It's the same with
  PRIVATE/PANA_GRP/001YAQAM and CRM/REEL_001.

README.md warns that a path may seem to name a card, but here both paths plainly name different ones.

It also holds back right links. For N from 1 to 50, the clips are
/raid/A001/A001_C001.RDC/A001_C001_001.R3D and so on, at 1000N+500. Their copies, at (1000N+50)+200, are
/new/A001/A001_C001_001.R3D and so on. README.md says that takes at most an answer for each card. It took
50, and takes one without the .RDC folders.

**4. A copy whose name contains its clip's is never asked about, unless ASCII punctuation or a plain space
sets the clip's name off.** The only clip is /raid/A001/C0001.MP4 (1000+500), and the only file is
/new/A001/C0001–good.MP4 (990+520), with an en dash.
- Right: I'm asked about it, as I am about C0001_good.MP4. NOTES.md says that a file qualifies by "a name
  that contains or is contained in the clip's".
- Seen: the question is null, so the clip looks lost. It's the same for C0001（1）.MP4, 【OK】C0001.MP4
  and C0001S03.MP4, and for a file at 0+499 whose clip is 0+500.

### For the owner to decide
I saw each of these. They follow the written rules, but could hurt an editor.
- **A drive's name or a scene's number can choose between namesakes.** The clips are
  /Volumes/RAID/Footage/C0001.MP4 (0+900) and /Volumes/Shuttle/Footage/C0001.MP4 (0+500). After a yes to
  another RAID clip, the first gets /Volumes/RAID/Cut/Footage/C0001.MP4 (50+200), though either's copy could
  have been put on that drive. With cards in /raid/1 and /raid/2, a search gives card 2 the file in Scenes/2.
- **Cutting one clip from the edit can undo the whole repair.** One yes linked 100 clips. Listing the clips
  again without the confirmed one left none linked, with no warning. Putting it back restored them.
- **A rejection passes to whichever clip next has that id.** Reject a file for clip 1, and list the clips
  again with ids 1 and 2 swapped. The file's real clip is now never asked about, and confirming it gets 409.
- **A sound file is asked about ahead of the picture.** For C0001.MXF (1000+500), the question is about
  C0001.WAV (1000+500), though a trimmed C0001.MXF (1050+200) lies beside it.
- **An empty card refuses the whole list.** `"card": ""` gets 400, while `"card": " "` is accepted.
  NOTES.md says only that a blank label states no card.
- **The CSV doesn't protect ids such as 007, 1E5 and 3-4.** They get no ', and the CSV library's page says
  that a spreadsheet changes those. I didn't open it in one.

### Tried, with nothing more found
- 280 shoots, with the questions answered truly: ten kinds of camera path, seven kinds of move or renaming,
  with and without timecode, trimmed and exact. One ended with wrong links, 10 of its 58, as in bug 2.
- Data saved by an early version (aa84aa6) keeps its login, lists and answers, and gains `in_place`.
- Each data file cut short, or with a byte changed. The server either refuses to start or gives the same
  table. It refuses a second server on the same data, reached through a link.
- An upload that's cut short, malformed lists, ids with odd characters in `skip`, and an idempotency key
  that's reused for another body or project.
- Eight callers racing past the limit of 10,000 answers, and then deleting that account. A 21st project, and
  paging through 122.
- 25 shoots of 2,500 clips and about 10,000 files, with up to 170,000 uses. The slowest question took 6.4 s,
  when every clip had the same name. With up to 500 cards, none took over 2.8 s.
