# Reviews

## 2027-01-07, at bf09317
I drove the built program in a real terminal, at 80 by 24 unless it says otherwise.

- About 4,200 generated reviews and 900 generated editing sessions, with odd text (CRs, form feeds, accents, emoji, characters of no width) and many window sizes. None panicked, `<` and `>` gave just their side, and undoing everything gave the first text back.
- Kills, signals and a closed terminal with a cut held. A journal or a cut that was deleted, cut short, damaged, replaced or unwritable. Links, a second editor, a file name that isn't UTF-8, and editing the held cut itself.
- A novel of 800,000 words with scenes moved, a name replaced and every line wrapped again, a paste of 20 MB, and 20,000 presses of Ctrl-K. Each review opened at once, and a key took under 1 ms.

I didn't try a real power cut, a real full disk or a user other than root.

### Bugs, worst first
**1. A review can pair a paragraph with its neighbour, and not with its own other version.**
- Input: the file is `It was raining.\n\nAnn fed the hens and counted the eggs.\n\nThe end.\n`. Press Ctrl-K and End, type ` Twice.`, press Enter twice, and type `A boat came in.` Wait until it's safe, kill the editor, and start it again.
- Right answer: the two versions of "Ann fed the hens…" are side by side, with `Twice.` underlined, and the cut paragraph and the new one are differences of their own. SPEC.md says that she "keeps either version of each paragraph". Without the boat, the review does pair them so.
- What it did: there are two differences. `It was raining.` is beside the recovered hens, and the saved hens are beside `A boat came in.` Keeping the saved hens (Down, Left, Enter, Ctrl-S) drops the boat, and leaves the hens in the file twice. Keeping the rain (Left, Enter, Ctrl-S) gives `It was raining.\n\nA boat came in.\n\nThe end.\n`, with neither version of the hens. No choices give the boat with just the saved hens.
- It can spread through a book. In 1,000 paragraphs that each have `Ann`, replace all with `Beth`, move the first paragraph to the end (Ctrl-Home, Ctrl-K, Ctrl-End, Ctrl-V), and kill the editor. Difference 500 of 1000 has paragraph 500 beside paragraph 501, and those around it are off by one too.

**2. Ctrl-Z in a question suspends the editor.**
- Input: from an interactive shell, open `a\n`, type `x`, and press Ctrl-Q and Ctrl-Z.
- Right answer: nothing happens. NOTES.md says of a question that "other keys are ignored while it's open", and README.md gives Ctrl-Z only as undo.
- What it did: the editor vanished, and the shell said `Stopped`. Starting it again is refused with `"n.txt" is open in another window`, though there's no such window. Ctrl-Z in a recovery's review, where she'd press it to take back a choice, suspends it too. `fg` brings it back, and no text is lost.

**3. A key that the editor doesn't recognize doesn't end a run of Ctrl-K.**
- Input: the file is `a\nb\nc\n`. Press Ctrl-K, the keypad's 5 with Num Lock off (`ESC [ E` or `ESC O E`), and Ctrl-K.
- Right answer: the cut is `b\n`. NOTES.md says that any other key ends a run, even "one that means nothing". F5, Insert and Ctrl-G do end it.
- What it did: the cut is `a\nb\n`, and the screen says that 2 words are held.

### For the owner to decide
I saw each of these. They're as README.md, NOTES.md or a ticket has them, or are left open there, but could hurt her. For 1 to 3, the file is `Scene.\nOld.\n`, and she has pressed Ctrl-K and Ctrl-S, so the cut is the scene's only copy.

1. **Should undoing a paste hold the cut again?** She pastes in the wrong place, presses Ctrl-Z, and the editor is killed. The scene is in neither the file nor the recovered draft, and nothing is held. Redoing a cut with Ctrl-Y is the same. The ticket on cutting calls both plain deletions, but rule 9 in NOTES.md makes no such exception.
2. **Should a cut from an earlier run be harder to lose?** She quits, and starts again. One stray Ctrl-K replaces the scene for good, even if she undoes it at once. Ctrl-C on a selection or a match drops it too. Neither warns.
3. **Should Ctrl-D keep a cut whose paste it discards?** After Ctrl-V, Ctrl-Q and Ctrl-D, the file is `Old.\n`, with nothing beside it. The question doesn't say that saved text goes with the draft.
4. **Should the editor notice a deleted journal while she's idle?** Three seconds after its folder was deleted, the screen still said "1 of 1 change safely written", and a kill lost that change.
5. **Should a journal or a cut that was shortened between runs be reported?** An emptied journal opens with no word of it. A cut of four words that was cut off at `One tw` is offered as "a cut of 2 words".
6. **Should a save remove the journal in a folder that was replaced by a copy,** as a syncing tool might do? She types on, saves and quits. The next start offers the older draft as "unsaved work", with that side kept, and says that the file was changed elsewhere.
7. **Should a question's answers be in view at 40 by 8?** The one after a review of a file that was changed elsewhere shows none, and the one about quitting hides Ctrl-D and Esc. PgDn scrolls to those, but only a scroll bar hints at it.
8. **Should a file keep its CR LF through a save with no line breaks?** With `a\r\nb\r\n`, Ctrl-K twice, Ctrl-S, Ctrl-V and Ctrl-S give `a\nb\n`.

## 2027-01-07, a second review, at 99d53bd
I drove the built program in a terminal at 80 by 24, and looked where the review above didn't. The code hasn't changed since then, so its bugs and questions still stand.

- A slow disk, with signals, two signals in a row and a closed terminal. A kill in the middle of a save, a limit on file size, and other programs' locks on the file, its folder and the journal.
- 200 generated sessions of 60 steps, sent in bursts and compared with a model of my own. They typed, selected, cut, pasted, undid, found, replaced, saved and pressed stray keys in a question. The journal, the file, the held cut and the counts on the screen always agreed with it.
- Generated reviews with mixed choices, which all kept one blank line between paragraphs. Differences that can't be seen, and tabs.
- Novels of up to 27 MB in Russian, Hindi, Korean, Thai and Chinese. Finding, replacing all and opening a review each took under half a second.
- Odd and long file names, a file or its folder renamed while open, the file's mode and attributes, pastes that come in pieces or have control characters, and windows from 0 by 0 to 500 by 200.

I didn't try a real power cut, a real full disk or a user other than root either. To slow each sync by 1.5 seconds, I ran:

    strace -DDD -f -o /dev/null -e trace=fsync,fdatasync -e inject=fsync,fdatasync:delay_enter=1500000 tmp/main n.txt

### Bugs, worst first
**1. On a slow disk, a signal or a closed terminal loses the last changes.**
- Input: the file is `a\n`, and each sync takes 1.5 seconds, as above. Type `x` and wait until it's safe. Press Ctrl-S, type `New words.` at once, and close the terminal or send SIGTERM. Start the editor again.
- Right answer: it recovers `xNew words.a\n`, as it does when a sync takes 1 second. NOTES.md says that "a signal or a closed terminal leaves unsaved work in the journal". The test "after a signal, it waits for a slow disk to take the last changes" expects that even of a disk that takes 10 seconds.
- What it did: it ended after about 5 seconds, with no journal. The next start shows `xa` and "no unsaved changes", and says nothing of the loss. After SIGTERM it prints `stopped: the grace period after a signal ran out` and a stack trace. The screen hadn't yet called the lost changes safe. With syncs of 4 seconds, it loses the last keys without any save.

**2. Keys still change the draft while a quit waits for its save.**
- Input: the file is `a\n`. Type `x`, and press Ctrl-Q and Ctrl-S. Before the save ends, type the shell's next command, `ls` and Enter. On a quick disk, send the keys in one burst. With syncs of 0.2 seconds, they can come after a pause. Ctrl-S and then Ctrl-Q is the same.
- Right answer: it saves `xa\n` and quits. NOTES.md says that "keys are ignored while a quit waits for the disk", and README.md that the draft can't change then. A Ctrl-Q with nothing to save does ignore them.
- What it did: the draft became `xls\na\n`, and the question about quitting came back, as if the save had failed. Answering Ctrl-S again put `ls` in the file. The test "what's typed during a save isn't taken for saved" expects such keys to be taken, so either it or the rule is wrong.

**3. A review doesn't show some invisible differences as `?`.**
- Input: the file is `Auflage\n`. Press Right three times, and type the zero-width non-joiner U+200C, which Persian and typeset German use. Wait until it's safe, kill the editor, and start it again.
- Right answer: the recovered side has a `?`, as it has for U+200B. NOTES.md says that in a review "a difference that can't be seen, such as a CR or a space of no width, shows as `?`".
- What it did: both sides read `Auflage`. The word is underlined, but nothing shows how the two differ, or which side has the character. U+200D is the same.

### For the owner to decide
I saw each of these. They're numbered on from the review above.

9. **Should undoing a review also take back her permission to replace the file?** Open `a\n`, type `x`, and add `Note.\n` to the file elsewhere. Ctrl-S, Ctrl-P, `<` and Enter say that her choices "leave out 0 paragraphs", and she presses Ctrl-R. Then Ctrl-Z, Ctrl-S and Ctrl-Q leave `xa\n`. The note is gone for good, with no question, though she never agreed to lose it.
10. **Should the editor warn when the book's folder is renamed while it's open?** Open `book/n.txt` by its absolute path, type `x`, rename `book` to `novel`, and type `y`. The editor makes a new `book` for its journal, and says "2 of 2 changes safely written". After a kill, `novel/n.txt` recovers only the `x`, with no hint that the rest is in the other folder.
11. **Should "Go back" return to a comparison?** In the review after a refused save, Ctrl-Q and Esc go to the draft, and all of her choices so far are dropped without warning.
12. **Should `=` put a blank line between the two versions, in a book that has one between paragraphs?** It gives `One.\n\nShe ran home.\nShe ran far home.\n\nEnd.\n`, which Markdown reads as one paragraph.
13. **What's a word in a language without spaces?** At the end of a Chinese paragraph, Ctrl-W deletes the whole paragraph.
