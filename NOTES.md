# Notes

## Open questions
- **What does undoing a cut hold, once that cut has been redone?** A copy in between can make two different cuts the one "just before it". Here it's the one that the redo took the place of, or if there was none, the one from the time before. That way neither is lost.

## Rules that must always hold
1. What I get back after a crash is exactly a draft that I once had. A half-written record is never part of it.
2. Once the screen says that a change is safe, no crash or power cut loses it. The journal is only removed when the file has my draft, or I've said to discard that.
3. If my file was changed elsewhere, nothing in it is replaced until I've said so. Once I undo a review that I haven't saved, I have to say so again.
4. A crash while I'm recovering loses nothing more.
5. A review shows me every paragraph that differs, and I get exactly the versions that I chose.
6. My file only changes when I save, and a crash leaves the old file or the new one, never a part. A save changes no character of my draft but the CRs before its line breaks, and saving again writes the same bytes. What's saved reads back as my draft, but for those CRs and a byte-order mark that the draft itself starts with.
7. Ctrl-Q never leaves my draft in neither the file nor the journal, unless I've said to discard it.
8. When I choose between two versions, I've been shown where they first differ, and which one I'm keeping. That's about the selected difference: `<`, `>` and Enter needn't wait until I've seen the others.
9. Wherever a crash falls between a cut and its paste, the passage is in the draft that I get back, or Ctrl-V gives it whole. The same goes for a crash as I undo or redo a cut or its paste.
10. Replacing all changes exactly the matches that were counted. A crash leaves all of it or none, and one Ctrl-Z takes it back.
11. Selecting, copying and finding never change my draft.
12. Ctrl-V straight after a run of Ctrl-K that cut something gives back exactly the draft that I had before the run.
13. Ctrl-K never cuts just a part of a paragraph.
14. A save is refused while a cut can't be written, since my file may have the only copy of the passage.

## Other rules
- A paragraph is the text between two Enters. In a file that was wrapped by hand, each line is compared by itself.
- Choices in an unfinished review don't survive a crash. Both versions of the text do, and the review starts again.
- A review starts with the recovered version of every paragraph kept. Finishing it is one change, which Ctrl-Z takes back.
- Undoing a review that isn't saved also takes back any later Ctrl-R, even that of a review that changed nothing. A save that failed doesn't count as saving it.
- When a review opens or she selects a difference, the row where its versions first differ is in view. Which side is kept stays in view as she scrolls, and PgUp and PgDn reach every row. While any of that difference's changed words or blank lines are out of view, the screen says so.
- That holds down to 40 by 8. Help and explanations give way first, and then warnings are shortened, but never dropped.
- There's no review if the file already has the recovered text.
- In a review, a difference that can't be seen, such as a CR or a space of no width, shows as `?`.
- If an edited paragraph and an unchanged one have changed places, it's the unchanged one that counts as moved. All the copies of a line such as `* * *` count as one pair.
- Blank lines go with the paragraph that they came or went with. Otherwise they're a difference of their own.
- "Changed elsewhere" goes by the file's contents, and includes a file that was deleted or created. A change in the instant between a save's last check and its rename can't be seen.
- Every answer to a question is Esc or a Ctrl key, so that typing on can't answer one. Other keys are ignored while it's open.
- Down to 40 by 8, a question shows all of its answers and warnings without scrolling. If it might not fit, it's worded briefly, without the file's name.
- If the journal can't be written, typing goes on, the screen says so, and it's tried again every second. If it's still behind at the end, the exit code is 1.
- A journal that's deleted or cut short while the editor is open is written again at the next change, save or exit. A crash before then loses it.
- Quitting with no unsaved changes looks at the file each time, even if she only read it. If that lacks the draft's text, or can't be read, she gets the question about quitting, which says so. The draft then goes into the journal, and counts as not saved. A missing file has an empty text.
- Ctrl-K in the question about quitting, and Ctrl-Q in the review of a recovery, only quit once the journal has the draft. If it's gone and can't be written, the editor stays open and says so.
- Keys are ignored while a quit waits for the disk.
- A signal or a closed terminal leaves unsaved work in the journal.
- Damage in the middle of a journal ends the replay there, and the review says how many bytes were ignored. If there's no review, the editor says so until the next save. That journal stays as it is, even through a quit or a crash, until she changes, saves or discards the draft, or presses Ctrl-R. Until she changes or saves it, Ctrl-Q in the editor doesn't look at the file.
- If a journal's snapshot can't be read, the editor leaves it alone and doesn't start.
- A second editor on the same file is refused. It can only get in while the journal's folder is deleted. The first then leaves the second's journal and held cut alone, and says that it can't write its own. It can still save, unless it has a cut to hold. It does the same if the folder is replaced by a copy.
- A symbolic link is followed once, at the start, and the journal is beside the file that it leads to. If there's already a journal beside the link, that run uses it instead.
- Anything that isn't an ordinary file, a link to one, or missing is refused with exit code 1, even if there's a draft to recover for it. So is such a journal. If the file turns into one later, it counts as unreadable.
- A file that isn't UTF-8 is refused, unless there's a draft to recover for it. A review of such a file shows � for what it can't read, and warns that a save loses that.
- A byte-order mark is kept.
- In a file, all CRs directly before an LF belong to the line break. They're never shown, and never a difference. A CR anywhere else is text, and shows as `?`.
- A save writes every line break in one kind: CR LF if more than half of the breaks in the file being replaced have a CR, and otherwise LF. So a file that's missing, or has no breaks, gets LF.
- The draft can have a CR of its own before a line break, as when she deletes what was between them. The editor shows that as `?`. A review doesn't, and finishing the review drops it.
- A paragraph of over 16 KB has a short row on the screen about every 16 KB.
- A selected line break shows as a highlighted space.
- The screen only calls a cut held once it's on disk. Until then neither the cut nor any later change goes into the journal.
- While a cut can't be written, the screen says that the journal can't be, and neither Ctrl-Q nor the question's Ctrl-K quits. Ctrl-D quits, but leaves the journal, and the exit code is 1.
- Only one cut is on disk. So a crash between a new cut and its undo still loses the cut that was held before it.
- A held cut that's deleted or cut short while the editor is open is written again, as the journal is. If one can't be read at the start, the editor leaves it alone and doesn't start.
- Only Ctrl-V in the draft counts as pasting a cut. The terminal's own paste doesn't, and nor does Ctrl-V in the line. A copy isn't kept for the next start.
- For Ctrl-K, a line that has only spaces isn't empty. There's nothing to cut only when nothing is selected and the cursor is on an empty last line, and an earlier cut then stays held.
- Any other key ends a run of Ctrl-K, even Ctrl-S or one that means nothing. Waiting or resizing the window doesn't.
- While an addition to a run's cut can't be written, the whole counts as a cut that can't be, even if that press is undone. A paragraph only comes off the cut on disk once its undo is safe, so a crash can leave it in both.
- Ctrl-K is ignored in a review, in the line, and in every question but the one about quitting. It never cuts there, even before keeping the draft is offered.
- A match starts and ends between the characters that the cursor moves over. Ignoring case pairs one letter with one, so `ß` doesn't find `SS`. An `é` typed as one character doesn't find `e` with a combining accent.
- While the line has no match, the cursor is where it was, or after the last replacement. Ctrl-S, Ctrl-Q and a question close the line with its match still selected.
- In the line, Ctrl-C copies the selection, or quits if there's none. Keys that have no meaning there, such as Ctrl-X and Ctrl-Z, are ignored.
- While she's replacing, Tab still switches whole words, and pasted text still stops at its first line break. Enter with no match does nothing, so that one too many can't break a paragraph. Esc ends the selection, and leaves the cursor where it is.
- Ctrl-A leaves the cursor after the last replacement. How many it replaced is shown until she next moves, edits or finds.
- A review also says that a cut is held, except at 8 rows with warnings about both the file and the journal.
