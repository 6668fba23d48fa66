# Notes

## Open questions about the spec
- **What are frame numbers counted from?** We take them to be the camera's own (timecode as a count
  of frames), at one rate for a clip and its file. So a copy whose numbering was reset doesn't cover
  its clip, and not even the editor can link it.
- **May anything be linked before the editor has confirmed a match?** We say no, even for a file that
  hasn't moved. One answer settles all of those.
- **May two clips share a file?** We say no, since that's how two cards get merged. List a subclip as
  a use of its master clip.
- **How is a camera card known?** By the optional `card`, or else by the clip's folders. Any folder
  that only one of two namesakes was in may tell them apart, even if it's a drive's name.
- **How much more than a name is enough, if the namesake isn't in the edit?** Unless the file seems to
  be from another card, we accept each of these, and each can link another card's take. Stating cards
  in both lists rules that out. The alternative is to ask at least once for every card.
  - The clip's exact frames. With takes of one fixed length, a yes to Day1/CamA/C1 as D1/CamA/C1 links
    Day2/CamA/C2 to D1/CamA/C2.
  - Frames that overlap the clip's timecode, once a trimmed or longer copy from its card is confirmed.
    Two cameras that rolled together have those, and an exact copy elsewhere doesn't stop the link.
  - The name of the clip's folder, such as CamA, if the edit lists no other card of that name.
- **Which matches are doubtful?** Each clip's three likeliest, as the rules below say. So a fourth might
  settle more, and a renamed, shorter copy of a clip with no timecode is never asked about, though the
  editor may confirm it. Asking about every file that covers a lost clip would take endless answers.
- **Is the CSV for a spreadsheet or a program?** We say a spreadsheet, so a ' is put before whatever
  could run as a formula, as in the path -take.mov. A program needs the JSON, which is exact.
- **Is everyone who can reach the service trusted not to swamp it?** We assume so. Anyone may sign up,
  each account may keep 320 MiB of lists in memory, and one that asks many costly questions at once
  slows other editors' questions. The alternatives are invitations, or quotas.
- **May the editor link a clip in A001's folder to a file that says it's from B001?** We say yes, since
  a folder is only a guess at a card. Inference waits for that answer, as the rules below say, which
  can cost one answer for each card.
- **Who may answer?** Only the editor, who is whoever made the project. Assistants submit and read.

## Rules that must always hold
1. A file is never linked unless it covers every frame that my edit uses.
2. Clips with the same name from different camera cards are never merged on name alone.
3. When I withdraw a confirmation, every link inferred only from it goes too.
4. My answers are obeyed: a match that I confirmed is linked, and one that I rejected never is.
5. I'm asked about the doubtful match that would settle the most others.
6. A scene is listed as missing pictures exactly when it uses a clip that has no link.
7. Nobody outside my project sees or changes it, and only I answer its questions.
8. A file with other frames than its clip's is never inferred unless it names that clip's card, or
   follows from my yes to a clip from that card.
9. A yes to a trimmed copy never links a file that has a frame its clip never had.

## Other rules
- Patterns and cards' labels ignore case, the direction of slashes, spaces at either end and how
  accents are encoded. A blank label states no card. Answers and the JSON table use a path exactly as
  it was listed.
- A list is refused whole if it repeats a clip's id or a file's path, or a use lies outside its clip.
- A clip that no scene uses needs a file with all of its frames.
- A file and a clip whose stated cards differ can't be linked, even by the editor.
- A file seems to be from another card if it states one that its clip doesn't mention, or if it
  states none, and its path has such a listed card without the clip's own further in. It's inferred
  only from a confirmation between the same two cards. But a stated card that's no listed clip's card
  or folder doesn't count if the innermost card in the file's path is the clip's, or if the file has
  the clip's frames and the clip has a timecode.
- A file's drive letter, or a leading /Volumes, /media or /mnt, says nothing about its card.
- A clip has a timecode if it starts after frame 0, at a frame where no other listed clip starts.
- Namesakes are told apart only if frames, card or folder point to one, and none points to the other.
- A file whose frames differ from its clip's is inferred only from a confirmation of such a file, and
  never by a shifted number. If the clip has no timecode, the file always has to name the clip's card.
- Confirming a file that lies within its clip's frames leads only to files that lie within theirs.
  Confirming one with a frame outside its clip's leads to longer and shorter files alike.
- A file names a card by its label, one of its folders or the start of its name. If several listed
  cards' folders have one name, as Day1/CamA and Day2/CamA do, that takes Day1 too.
- Two clips are from the same card if they state the same one, or if neither states one and their
  paths agree as far as the card's folder.
- A file that's inferred for two clips goes to neither. A clip with two good copies gets the one that
  the oldest confirmation leads to. A confirmation takes a file from any clip that it was inferred for.
- A link that another confirmation also leads to survives a withdrawal, unless the clip that's freed
  is then inferred for the same file.
- The doubtful matches are each unlinked clip's three likeliest free files that cover it. A file
  qualifies by equal frames, a name that contains or is contained in the clip's, or looking
  trimmed: it lies inside the clip with a later start, or starts on the clip's timecode. One under
  another listed card needs the first, or both of the others.
- While a clip has a free file with its exact frames and such a name, which the editor could confirm
  and hasn't rejected, no file with other frames is doubtful for it. The editor may still confirm one.
- A rejection is about one match, and teaches nothing.
- An answer that contradicts or repeats one in force gets 409, until that one is withdrawn.
- An answer lapses while its clip or file isn't listed. A confirmation also lapses while either has
  another path, frames or card, or the file no longer covers the edit. Dropping a card's label doesn't
  count. Nor does adding one that both then state, or that the editor saw in either's path or label.
  A lapsed answer links and teaches nothing, and a new answer that clashes with it replaces it.
- An assistant may leave. Deleting an account deletes the projects that it edits.
