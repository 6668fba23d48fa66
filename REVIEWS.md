# Reviews

## 2027-01-08, of d0fba42
I found three bugs, all through the built server. Frames are written as start+length. No card is stated
unless it says so. Each clip is used once, for 50 frames that begin 100 after its start, in a scene
that's named like its id.

### Bugs, worst first
**1. A search links a lost clip to another listed clip's backup, and its scene stops being missing.**

| Clip | Path | Frames | Files listed, with those frames |
|-|-|-|-|
| s1 | /raid/A001/C0001.WAV | 1000+500 | /spare/A001/C0001.WAV |
| p2 | /raid/A001/C0002.MP4 | 5000+500 | none |
| s2 | /raid/A001/C0002.WAV | 5000+500 | its own, and /spare/A001/C0002.WAV |

The question is about s1, and offers the search /spare/A001/. Confirm it with that search.
- Right: p2 stays unlinked, and scene p2 is missing. No picture file is listed at all, and SPEC.md
  promises the scenes that are still missing pictures.
- Seen: p2 is `inferred` as /spare/A001/C0002.WAV. No scene is missing, and the question is null.

It happens with another take too, even if every clip and file states the card A001. The clips, in
/raid/A001, are Harbor.mov (0+700), Interview.mov (0+900) and Interview 2.mov (0+500). The files are
Interview 2's own, and in /spare/A001, Harbor.mov (0+600) and Interview 2.mov (0+500). Confirm Harbor
with the offered search, /spare/A001/. Interview should stay lost, but is inferred as Interview 2's backup.

In both, the lost clip stays unlinked if the other clip isn't in place. NOTES.md's rules allow these
links, but I don't think that any owner would want them.

**2. An offered search that "settles 1" unlinks 99 clips that were rightly linked, with no warning.**
For N from 1 to 100, /raid/A001 has a picture and its sound, C0001.MP4 and C0001.WAV and so on, both at
1000N+500. All 200 have exact copies in /new/A001. There are also x (/raid/B001/C0201.MP4, 201000+500) and
y (/raid/B001/C0202.MP4, 202000+500), with exact copies /new/Sc7/C0201.MP4 and /new/Sc9/C0202.MP4. Say yes
to the first question, which links 200. The next is about x, and offers `{"folder": "/new/", "settles": 1}`.
Confirm it with that search.
- Right: 202 clips are linked, or else that search isn't offered as better than a plain yes. Both
  answers were true, and every clip has just one copy.
- Seen: 103 are linked, and the missing scenes go from 2 to 99. The next question settles 0.
  Withdrawing the answer brings the links back.

This too keeps to the letter of NOTES.md, where a file that's inferred for two clips goes to neither.

**3. A clip isn't in place at its own path, and a pattern moves it, if an unrelated clip's folder has the
same name.** The clips are a (/raid/Footage/a.mov, 1000+500) and b (/raid/Pickups/Footage/b.mov, 5000+500).
The files are /raid/Footage/a.mov (1000+499), and exact backups of both with /spare in place of /raid.
- Right: a is `in_place`, as TICKET.md asks, and as it is when b isn't listed. Its file covers the edit,
  and has every folder that the clip had.
- Seen: a is unlinked, and scene a is missing. A yes to b's backup then moves a to /spare.

A lone clip whose file is a frame short isn't in place either at D:\Video\C0001.MP4,
/Volumes/Video/C0001.MP4, E:\C0001.MP4 or C0001.MP4, though it is at /Volumes/Film/C0001.MP4. The open
question in NOTES.md tells the owner only of clips that state a card.

### For the owner to decide
I saw each of these. They follow the written rules, but could hurt an editor.
- **Two cards that swap mount points swap their footage.** The clips are /Volumes/Untitled/C0001.MP4
  (0+500) and /Volumes/Untitled 1/C0001.MP4 (0+900), and each path now has the other's frames. Both are
  `in_place`, and nothing is asked. The first is also put in place on a file that states B001 and has the
  exact frames of a listed B001 namesake, which stays missing. Should a path outrank rule 2?
- **A search can take a proxy while the original is in the folder.** After a yes to a .mov clip with the
  offered search /cut/, /raid/B001/C0002.MXF is linked to /cut/Proxy/C0002.mov, and not /cut/Sc2/C0002.MXF.
- **A search can take an unlisted take.** Interview gets Interview 2.mov, as in bug 1, when the edit
  doesn't list that either, and stating cards doesn't help. Without stated cards, /raid/A001/C0002.MP4
  gets /new/B001/C0002.MP4 if their frames are equal, which is the limit that you've accepted.
- **A rejection outlasts the footage that was rejected.** Reject another card's take (0+900) at a clip's
  own path, and then list the right file (0+500) there. The clip stays unlinked, and isn't asked about.
- **A file that the edit imported twice can't be fully relinked.** Two clips with the same path and frames
  are both unlinked though the file is there. Confirming the second gets 409, so its scene stays missing.
- **Some copies are never asked about.** One is /new/dawn.MP4 (0+300), for a clip at 0+500. One whose
  numbering was reset can't be confirmed either, even at the clip's own path.
- **Skipping has a limit that isn't written down.** With UUIDs for ids, 700 skips work, and 800 get
  `long_address`.

### Tried, with nothing found
- 11,246 small random projects with odd paths, cards, trims and files in place. Each yes newly linked as
  many clips as it promised, withdrawing it restored the table, no file was shared, the missing scenes
  agreed with the table, and nothing panicked.
- A stranger, an assistant and a removed assistant on twelve routes, and deleting either kind of account.
- Sixteen equal answers at once, a repeated idempotency key, and a kill during writes. Every answer that
  got 201 was kept.
- Commas, quotes, line breaks and formulas in the CSV.
- Sixteen kinds of shoot with 2,500 clips and 10,000 files, one with 2,500 searches. The slowest question
  took 2.9 s. With lists near 8 MiB and 10,000 answers, every read took under 0.2 s.
