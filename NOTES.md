# Notes

## Rules that must always hold
1. What I get back after a crash is exactly a draft that I once had. A half-written record is never part of it.
2. Once the screen says that a change is safe, no crash or power cut loses it. The journal is only removed when the file has my draft, or I've said to discard that.
3. If my file was changed elsewhere, nothing in it is replaced until I've said so. Once I undo a review that I haven't saved, I have to say so again.
4. A crash while I'm recovering loses nothing more.
5. A review shows me every paragraph that differs, and I get exactly the versions that I chose.
6. My file only changes when I save, and a crash leaves the old file or the new one, never a part. A save changes no character of my draft but the CRs before its line breaks, and saving again writes the same bytes. What's saved reads back as my draft, but for those CRs and a byte-order mark that the draft itself starts with.
7. Ctrl-Q never leaves my draft in neither the file nor the journal, unless I've said to discard it.
8. When I choose between two versions, I've been shown where they first differ, and which one I'm keeping. That's about the selected difference: `<`, `>` and Enter needn't wait until I've seen the others.
9. Wherever a crash falls between a cut and its paste, the passage is in the draft that I get back, or Ctrl-V gives it whole. The same goes for a crash as I undo or redo a cut or its paste.
10. Replacing all changes exactly the matches that were counted. A crash leaves all of it or none, and one Ctrl-Z takes it back.
11. Selecting, copying and finding never change my draft.
12. Ctrl-V straight after a run of Ctrl-K that cut something gives back exactly the draft that I had before the run.
13. Ctrl-K never cuts just a part of a paragraph.
14. A save is refused while a cut can't be written, since my file may have the only copy of the passage.

## Other rules
These are the rules that neither SPEC.md nor README.md gives.

### The file
- "Changed elsewhere" goes by the file's contents, and includes a file that was deleted or created. A missing file has an empty text.
- In a file, all CRs directly before an LF belong to the line break. They're never shown, and never a difference. A CR anywhere else is text, and shows as `?`. So does one that the draft has of its own before a line break, as when she deletes what was between them, but a review doesn't show that one, and finishing the review drops it.
- A save writes CR LF if more than half of the breaks in the file being replaced have a CR, so a file that's missing gets LF. A byte-order mark is kept.
- A file that isn't UTF-8 is refused, unless there's a draft to recover for it. A review of such a file shows � for what it can't read, and warns that a save loses that.
- A file, a journal or a held cut that isn't an ordinary file, a link to one, or missing is refused with exit code 1, even if there's a draft to recover. If the file turns into such a thing later, it counts as unreadable.
- A symbolic link is followed once, at the start. If there's already a journal beside the link, that run uses it.

### The journal
- If the journal can't be written, typing goes on, the screen says so, and it's tried again every second. If it's still behind at the end, the exit code is 1.
- A journal or a held cut that's deleted or cut short while the editor is open is written again at the next change, save or exit. A crash before then loses it.
- If a journal's snapshot or a held cut can't be read at the start, the editor leaves it alone and doesn't start.
- Damage in the middle of a journal ends the replay there, and the review says how many bytes were ignored. If there's no review, the editor says so until the next save. That journal stays as it is, even through a quit or a crash, until she changes, saves or discards the draft, or presses Ctrl-R. Until she changes or saves it, Ctrl-Q in the editor doesn't look at the file.
- A second editor on the same file is refused with exit code 1. It can only get in while the journal's folder is deleted. The first then leaves the second's journal and held cut alone, and says that it can't write its own. It can still save, unless it has a cut to hold. It does the same if the folder is replaced by a copy.

### Quitting
- Quitting with no unsaved changes looks at the file each time, even if she only read it. If that lacks the draft's text, or can't be read, she gets the question about quitting, which says so. The draft then goes into the journal, and counts as not saved.
- Ctrl-K in that question, and Ctrl-Q in the review of a recovery, only quit once the journal has the draft. If it's gone and can't be written, the editor stays open and says so.
- Keys are ignored while a quit waits for the disk. The exception is a quit that waits for its save, when they go into the draft.
- A signal or a closed terminal leaves unsaved work in the journal. The exception is a disk that needs more than five seconds, which loses the changes that weren't yet called safe.

### The screen
- Every answer to a question is Esc or a Ctrl key, so that typing on can't answer one. Other keys are ignored while it's open.
- The rules for a review hold in a window down to 40 by 8. Help and explanations give way first, and then warnings are shortened, but never dropped. Down to that size, a question shows all of its answers and warnings without scrolling, and if it might not fit, it's worded briefly, without the file's name.
- A review also says that a cut is held, except at 8 rows with warnings about both the file and the journal.
- A paragraph of over 16 KB has a short row on the screen about every 16 KB.
- A selected line break shows as a highlighted space.

### The review
- A paragraph is the text between two Enters, so in a file that was wrapped by hand, each line is compared by itself. Blank lines go with the paragraph that they came or went with. Otherwise they're a difference of their own.
- If an edited paragraph and an unchanged one have changed places, it's the unchanged one that counts as moved. All the copies of a line such as `* * *` count as one pair.
- There's no review if the file already has the recovered text.
- Which side is kept stays in view as she scrolls, and PgUp and PgDn reach every row. While any of the selected difference's changed words or blank lines are out of view, the screen says so.
- A difference that can't be seen, such as a CR or a space of no width, shows as `?`. The exceptions are U+200C and U+200D.
- Finishing a review is one change. Until then, a crash drops its choices but neither version of the text, and the review starts again.
- Undoing a review that isn't saved also takes back any later Ctrl-R, even that of a review that changed nothing. A save that failed doesn't count as saving it.

### The cut
- The screen only calls a cut held once it's on disk. Until then neither the cut nor any later change goes into the journal.
- While a cut can't be written, the screen says that the journal can't be, and neither Ctrl-Q nor the question's Ctrl-K quits. Ctrl-D quits, but leaves the journal, and the exit code is 1. If it's an addition to a run's cut that can't be written, that goes for the whole cut, even if that press is undone.
- Only Ctrl-V in the draft counts as pasting a cut. The terminal's own paste doesn't, and nor does Ctrl-V in the line for finding. A copy isn't kept for the next start, and an empty file counts as no cut.
- Undoing a cut that was redone holds the cut that the redo took the place of, or else the one from the time before.
- Only one cut is on disk, so a crash between a new cut and its undo loses the cut that was held before it. A paragraph only comes off the cut on disk once its undo is safe, so a crash can leave it in both the cut and the draft.
- Ctrl-K only cuts while she's writing. In the question about quitting it can only keep the draft, and anywhere else it's ignored.
- For Ctrl-K, a line that has only spaces isn't empty. There's nothing to cut only when nothing is selected and the cursor is on an empty last line, and an earlier cut then stays held.
- Any other key ends a run of Ctrl-K, even Ctrl-S or one that means nothing. The exception is a key that isn't recognized, such as the keypad's 5 with Num Lock off. Waiting or resizing the window doesn't end it.

### Finding and replacing
- A match starts and ends between the characters that the cursor moves over. Ignoring case pairs one letter with one, so `ß` doesn't find `SS`.
- While the line has no match, the cursor is where it was, or after the last replacement. Ctrl-S, Ctrl-Q and a question close the line with its match still selected.
- In the line, pasted text stops at its first line break, and Ctrl-C copies the selection, or quits if there's none. Keys that have no meaning there, such as Ctrl-X, are ignored.
- While she's replacing, Enter with no match does nothing, so that one too many can't break a paragraph. Esc ends the selection, and leaves the cursor where it is.
- Ctrl-A leaves the cursor after the last replacement. How many it replaced is shown until she next moves, edits or finds.
