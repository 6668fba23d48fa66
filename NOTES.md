# Notes
There are no open questions about the spec.

## Rules that must always hold
1. A file is never linked unless it covers every frame that my edit uses.
2. Clips with the same name from different camera cards are never merged on name alone.
3. When I withdraw a confirmation, every link inferred only from it goes too.
4. My answers are obeyed: a match that I confirmed is linked, and one that I rejected never is.
5. I'm asked about the doubtful match whose plain yes would settle the most others.
6. A scene is listed as missing pictures exactly when it uses a clip that has no link.
7. Nobody outside my project sees or changes it, and only I answer its questions.
8. A file with other frames than its clip's is never inferred or in place unless it names that clip's
   card, or follows from the pattern (not the search) of my yes to a clip from that card.
9. A yes to a trimmed copy never links a file that has a frame its clip never had.
10. A search links only clips with the confirmed clip's extension, and only to files that are under its
    folder and bear their names. It never chooses between two candidates for a clip.
11. A clip is `in_place` only at its own path, and never on a file that has a frame it never had, unless
    both state the same card. No pattern or search moves it, or gives its file to another clip.
12. A start that two listed cards' names share never says which card a file is from.

## Other rules

### Lists and reports
- A frame number is timecode as a count of frames, at one rate for a clip and its file. A subclip is
  listed as a use of its master clip.
- A clip has a timecode if it starts after frame 0, at a frame where no other listed clip starts.
- A list is refused whole, and the last one stays, if it's too long, repeats a clip's id or a file's path,
  has a use outside its clip, or has an empty `card`. A label of only white space is accepted, and states
  no card.
- Patterns, searches and labels ignore case, the direction of slashes, spaces at either end and how
  accents are encoded. An answer gives a path exactly as it was listed.
- Missing scenes, and each one's gaps, come in the order of the unlinked clips and then of their uses.

### Cards
- Two clips are from the same card if they state the same one, or if neither states one and their
  paths agree as far as the card's folder. CRM, REEL_001 and CLIPS001 may be cards, except in the pairs
  that README.md lists as cameras' own.
- A file and a clip whose stated cards differ can't be linked, even by the editor. But a folder is only
  a guess at a card, so the editor may link a clip in A001's folder to a file that states B001.
- A file names a card by its label, by one of its folders or by the start of its name.
  - Its drive letter, or a leading /Volumes, /media or /mnt, doesn't count as a folder.
  - If several listed cards' folders have one name, as Day1/CamA and Day2/CamA do, it needs Day1 too.
  - A start ends at a _, -, space or dot. It doesn't count if a listed clip from another card has a name
    that starts that way, or is just that.
  - A clip goes by a card's name in the same three ways, but not by a start that two cards' names share.
    So if A001_C001 is in A001 and A001_C002 in Selects, a file in A001 seems to be from another card
    than the second.
- A file seems to be from another card if it states one that its clip doesn't go by, or if it
  states none, and its path has such a listed card without the clip's own further in. It's inferred
  only from a confirmation between the same two cards. But a stated card that's no listed clip's card
  or folder doesn't count if the innermost card in the file's path is the clip's, or if the file has
  the clip's frames and the clip has a timecode.
- Namesakes are told apart only if frames, card or folder point to one, and none points to the other.
  The folder is the innermost that only one of them was in, even a camera's own, since one card may
  have a C0001 in both CLIPS001 and CLIPS002. The sound beside a picture is no namesake.

### Clips in place
- A clip is in place if a file is listed at its path, spelled exactly the same, that the editor could
  confirm and hasn't rejected, even one that seems to be from another card. It teaches nothing, and
  contests no file. But it isn't in place if:
  - a confirmation of the clip or of the file is in force.
  - the file breaks rule 8 or 11.
  - the file has a listed namesake's exact frames and not the clip's, or states a label or a folder of a
    namesake's that the clip lacks. Neither counts if it and the clip state the same card.
  - other clips have that very path, and the file doesn't tell this one apart from them all, whatever
    the editor has said of those.

### Inferred links
- If a number in a confirmed file's name could be from several places in its clip's, the pattern leads only
  to clips with equal numbers there. If one of them was dropped, as in Sc1_T1 as Shot_1, it has to be the
  same number too. The whole name or a kept word shows which is which, as in Sc1-1, but padding doesn't,
  and nor does the last word of Sc1_T1_wide as 1_wide.
- A file whose frames differ from its clip's is inferred only from a confirmation of such a file, and
  never by a shifted number. If the clip has no timecode, the file always has to name the clip's card.
  Confirming a file with a frame outside its clip's leads to longer and shorter files alike.
- A search leads to each clip's only candidate in the current lists, which is then inferred as if the
  confirmation's pattern had led to it, subject to rule 8. It lapses and is withdrawn with its confirmation.
  - A file bears a name if its own contains it with no letter or digit, of any script, touching either
    end. An accent is part of its letter. No file bears an empty name.
  - A clip's candidates are the files under the folder that bear its name, have the confirmed file's
    extension, and that the editor could confirm and hasn't rejected, even if they're linked to other
    clips. A file that also bears a longer listed clip's name that contains this clip's is none. If any has
    the clip's exact frames, only those are.
- A clip with two good copies gets the one that the oldest confirmation leads to, by its pattern ahead of
  its search. A confirmation takes a file from any clip that it was inferred for.
- If two clips contest an inferred file, and the editor confirms one of them elsewhere, the other gets
  it by the earlier yes that led to it. Rules 8 and 9 go by that yes, which the table names.
- A match that rule 8 or 9 holds back may still be asked about and confirmed. It doesn't keep another
  clip from being inferred for that file.
- A link that another confirmation also leads to survives a withdrawal, unless the clip that's freed
  is then inferred for the same file.

### Questions
- The doubtful matches are each unlinked clip's three likeliest free files that cover it. A file
  qualifies by equal frames, a like name, or looking trimmed: it lies inside the clip with a later
  start, or starts on the clip's timecode. One under another listed card needs the first, or both of the
  others. So a renamed, shorter copy that starts where a clip with no timecode does is never asked about.
- Two names are alike if all the words of one are among the other's, in any order. A word is a run of
  letters, digits and characters outside ASCII, and only a name's last sixteen count.
- While a clip has a free file with its exact frames and a like name, which the editor could confirm
  and hasn't rejected, no file with other frames is doubtful for it.
- Of two folders whose searches would settle as many, a question offers the inner one.

### Answers and the crew
- A rejection is about one match, and teaches nothing.
- An answer that contradicts or repeats one in force gets 409, until that one is withdrawn.
- An answer lapses while its clip or file isn't listed. A confirmation also lapses while either has
  another path, frames or card, or the file no longer covers the edit. Dropping a card's label doesn't
  count. Nor does adding one that both then state, or that the editor saw in either's path or label,
  even as a start that other cards' names share.
  A lapsed answer links and teaches nothing, and a new answer that clashes with it replaces it.
- The editor is whoever made the project, and deleting their account deletes it. An assistant may leave.
