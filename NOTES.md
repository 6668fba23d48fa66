# Notes

## Open questions about the spec
- May a camera's own folder still tell two namesakes apart? It's never taken for a card, but it's taken to
  tell them apart, as it did before, since one card may have a C0001 in both CLIPS001 and CLIPS002.
- Does rule 17 cover a clip's own name? It's taken to, so that a clip in DJI 2 doesn't get a file from DJI.
  But if A001_C001 is in the folder A001 and A001_C002 in Selects, a file for the second that's in A001, or
  states it, then waits for one yes between those two.

## Rules that must always hold
1. A file is never linked unless it covers every frame that my edit uses.
2. Clips with the same name from different camera cards are never merged on name alone.
3. When I withdraw a confirmation, every link inferred only from it goes too.
4. My answers are obeyed: a match that I confirmed is linked, and one that I rejected never is.
5. I'm asked about the doubtful match whose plain yes would settle the most others.
6. A scene is listed as missing pictures exactly when it uses a clip that has no link.
7. Nobody outside my project sees or changes it, and only I answer its questions.
8. A file with other frames than its clip's is never inferred or in place unless it names that clip's
   card, or follows from my yes to a clip from that card.
9. A yes to a trimmed copy never links a file that has a frame its clip never had.
10. A search never chooses between two candidates for a clip.
11. A search never links a file that's outside its folder, or that doesn't bear the clip's name.
12. A search never links a file with other frames than its clip's, unless it names that clip's card.
13. A clip is `in_place` only at its own path.
14. No pattern or search moves a clip that's in place, or gives its file to another clip.
15. A clip is never in place on a file that has a frame it never had, unless both state the same card.
16. A search never links a clip whose extension differs from the confirmed clip's.
17. A start that two listed cards' names share never says which card a file is from.

## Other rules
- Frame numbers are the camera's own (timecode as a count of frames), at one rate for a clip and its
  file. So a copy whose numbering was reset doesn't cover its clip, and not even the editor can link it.
- A clip is in place, with no answer, if a file is listed at its path, spelled exactly the same, that the
  editor could confirm and hasn't rejected. With other frames, the file has to name the clip's card.
- Unless both state the same card, it isn't in place either if the file has a listed namesake's exact
  frames and not the clip's, or states a label or a folder of a namesake's that the clip lacks. The sound
  beside a picture is no namesake. That the file seems to be from any other card doesn't matter.
- If several clips have that very path, it's no more than a name. The file is then in place only for
  one that it tells apart from all the rest, whatever the editor has said of those.
- A confirmation of a clip, or of its own file, keeps it from being in place while that's in force.
- A clip that's in place teaches nothing, and contests no file. One that isn't, though a file is at its
  path, is inferred and asked about like any other.
- No two clips share a file. A subclip is listed as a use of its master clip.
- A card is known by the optional `card`, or else by the clip's folders. Any folder that only one of
  two namesakes was in may tell them apart, even if it's a drive's name. CRM, REEL_001 and CLIPS001 are a
  camera's only in the pairs that README.md lists, and on their own may be cards.
- Patterns and cards' labels ignore case, the direction of slashes, spaces at either end and how
  accents are encoded. A blank label states no card. Answers and the JSON table use a path exactly as
  it was listed.
- A list is refused whole if it repeats a clip's id or a file's path, or a use lies outside its clip.
- A clip that no scene uses needs a file with all of its frames.
- A file and a clip whose stated cards differ can't be linked, even by the editor. But a folder is only
  a guess at a card, so the editor may link a clip in A001's folder to a file that states B001.
- A file seems to be from another card if it states one that its clip doesn't mention, or if it
  states none, and its path has such a listed card without the clip's own further in. It's inferred
  only from a confirmation between the same two cards. But a stated card that's no listed clip's card
  or folder doesn't count if the innermost card in the file's path is the clip's, or if the file has
  the clip's frames and the clip has a timecode.
- A file's drive letter, or a leading /Volumes, /media or /mnt, says nothing about its card.
- A clip has a timecode if it starts after frame 0, at a frame where no other listed clip starts.
- Namesakes are told apart only if frames, card or folder point to one, and none points to the other.
- If a number in a confirmed file's name could be from several places in its clip's, the pattern leads only
  to clips with equal numbers there. If one of them was dropped, as in Sc1_T1 as Shot_1, it has to be the
  same number too. The whole name or a kept word shows which is which, as in Sc1-1, but padding doesn't,
  and nor does the last word of Sc1_T1_wide as 1_wide.
- A file whose frames differ from its clip's is inferred only from a confirmation of such a file, and
  never by a shifted number. If the clip has no timecode, the file always has to name the clip's card.
- Confirming a file that lies within its clip's frames leads only to files that lie within theirs.
  Confirming one with a frame outside its clip's leads to longer and shorter files alike.
- A file names a card by its label, one of its folders or the start of its name. If several listed
  cards' folders have one name, as Day1/CamA and Day2/CamA do, that takes Day1 too.
- The start of a name ends at a _, -, space or dot. It doesn't name a card if a listed clip from another
  card has a name that starts that way, or is just that. If two cards' names share it, it doesn't make a
  clip mention that card either, so a file in DJI seems to be from another card than DJI 2/DJI_0001.
- Two clips are from the same card if they state the same one, or if neither states one and their
  paths agree as far as the card's folder.
- A namesake that the edit doesn't list is inferred like any other file, where these rules allow it.
  An exact copy elsewhere doesn't stop that link.
- A match that rule 8 or 9 holds back may still be asked about and confirmed. It doesn't keep another
  clip from being inferred for that file.
- A file that's inferred for two clips goes to neither. A clip with two good copies gets the one that
  the oldest confirmation leads to. A confirmation takes a file from any clip that it was inferred for.
- A yes doesn't "link" a file just by ending a contest for it. If two clips are inferred for one file,
  and the editor confirms one of them elsewhere, the other gets the file by the earlier yes that led
  to it. Rules 8 and 9 go by that earlier yes, which the table names.
- A confirmation may search a folder that its file is under, if that file bears its clip's name. A file
  bears a name if its own contains it with no letter or digit, of any script, touching either end. An
  accent is part of its letter. No file bears an empty name.
- A clip's candidates are the files under the folder that bear its name, have the confirmed file's
  extension, and that the editor could confirm and hasn't rejected, even if they're linked to other
  clips. A file that also bears a longer listed clip's name that contains this clip's is none. If any has
  its exact frames, only those are. The search leads to a clip's only candidate.
- What a search leads to is inferred as if the confirmation's pattern had led to it, subject to rule 12.
  A confirmation's pattern goes ahead of its search, and both go ahead of a later confirmation.
- A search lapses and is withdrawn with its confirmation, and works from the current lists.
- A question offers the folder whose search would settle the most, and the innermost on a tie. It
  offers none unless that's more than a plain yes would settle.
- A link that another confirmation also leads to survives a withdrawal, unless the clip that's freed
  is then inferred for the same file.
- The doubtful matches are each unlinked clip's three likeliest free files that cover it. A file
  qualifies by equal frames, a name that contains or is contained in the clip's, or looking
  trimmed: it lies inside the clip with a later start, or starts on the clip's timecode. One under
  another listed card needs the first, or both of the others. So a renamed, shorter copy that starts
  where a clip with no timecode does is never asked about, though the editor may confirm it.
- While a clip has a free file with its exact frames and such a name, which the editor could confirm
  and hasn't rejected, no file with other frames is doubtful for it. The editor may still confirm one.
- A rejection is about one match, and teaches nothing.
- An answer that contradicts or repeats one in force gets 409, until that one is withdrawn.
- An answer lapses while its clip or file isn't listed. A confirmation also lapses while either has
  another path, frames or card, or the file no longer covers the edit. Dropping a card's label doesn't
  count. Nor does adding one that both then state, or that the editor saw in either's path or label,
  even as a start that other cards' names share.
  A lapsed answer links and teaches nothing, and a new answer that clashes with it replaces it.
- The CSV is for a spreadsheet, so a ' is put before whatever could run as a formula.
- Anyone may sign up, and there are no quotas beyond README.md's limits.
- Only the editor, who is whoever made the project, answers. Assistants submit and read.
- An assistant may leave. Deleting an account deletes the projects that it edits.
