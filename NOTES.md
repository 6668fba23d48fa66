# Notes

## Open questions about the spec
- **What are frame numbers counted from?** We take them to be the camera's own (timecode as a count
  of frames), at one rate for a clip and its file. So a copy whose numbering was reset doesn't cover
  its clip, and not even the editor can link it.
- **May anything be linked before the editor has confirmed a match?** We say no, even for a file that
  hasn't moved. One answer settles all of those.
- **May two clips share a file?** We say no, since that's how two cards get merged. List a subclip as
  a use of its master clip.
- **Who may answer?** Only the editor, who is whoever made the project. Assistants submit and read.

## Rules that must always hold
1. A file is never linked unless it covers every frame that my edit uses.
2. Clips with the same name from different camera cards are never merged on name alone.
3. When I withdraw a confirmation, every link inferred only from it goes too.
4. My answers are obeyed: a match that I confirmed is linked, and one that I rejected never is.
5. I'm asked about the doubtful match that would settle the most others.
6. A scene is listed as missing pictures exactly when it uses a clip that has no link.
7. Nobody outside my project sees or changes it, and only I answer its questions.
