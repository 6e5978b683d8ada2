# Reviews

## 2027-01-07, at bf09317
I drove the built program in a real terminal, at 80 by 24 unless it says otherwise.

- About 4,200 generated reviews and 900 generated editing sessions, with odd text (CRs, form feeds, accents, emoji, characters of no width) and many window sizes. None panicked, `<` and `>` gave just their side, and undoing everything gave the first text back.
- Kills, signals and a closed terminal with a cut held. A journal or a cut that was deleted, cut short, damaged, replaced or unwritable. Links, a second editor, a file name that isn't UTF-8, and editing the held cut itself.
- A novel of 800,000 words with scenes moved, a name replaced and every line wrapped again, a paste of 20 MB, and 20,000 presses of Ctrl-K. Each review opened at once, and a key took under 1 ms.

I didn't try a real power cut, a real full disk or a user other than root.

### Bugs, worst first
**1. A review can pair a paragraph with its neighbour, and not with its own other version.**
- Input: the file is `It was raining.\n\nAnn fed the hens and counted the eggs.\n\nThe end.\n`. Press Ctrl-K and End, type ` Twice.`, press Enter twice, and type `A boat came in.` Wait until it's safe, kill the editor, and start it again.
- Right answer: the two versions of "Ann fed the hens…" are side by side, with `Twice.` underlined, and the cut paragraph and the new one are differences of their own. SPEC.md says that she "keeps either version of each paragraph". Without the boat, the review does pair them so.
- What it did: there are two differences. `It was raining.` is beside the recovered hens, and the saved hens are beside `A boat came in.` Keeping the saved hens (Down, Left, Enter, Ctrl-S) drops the boat, and leaves the hens in the file twice. Keeping the rain (Left, Enter, Ctrl-S) gives `It was raining.\n\nA boat came in.\n\nThe end.\n`, with neither version of the hens. No choices give the boat with just the saved hens.
- It can spread through a book. In 1,000 paragraphs that each have `Ann`, replace all with `Beth`, move the first paragraph to the end (Ctrl-Home, Ctrl-K, Ctrl-End, Ctrl-V), and kill the editor. Difference 500 of 1000 has paragraph 500 beside paragraph 501, and those around it are off by one too.

**2. Ctrl-Z in a question suspends the editor.**
- Input: from an interactive shell, open `a\n`, type `x`, and press Ctrl-Q and Ctrl-Z.
- Right answer: nothing happens. NOTES.md says of a question that "other keys are ignored while it's open", and README.md gives Ctrl-Z only as undo.
- What it did: the editor vanished, and the shell said `Stopped`. Starting it again is refused with `"n.txt" is open in another window`, though there's no such window. Ctrl-Z in a recovery's review, where she'd press it to take back a choice, suspends it too. `fg` brings it back, and no text is lost.

**3. A key that the editor doesn't recognize doesn't end a run of Ctrl-K.**
- Input: the file is `a\nb\nc\n`. Press Ctrl-K, the keypad's 5 with Num Lock off (`ESC [ E` or `ESC O E`), and Ctrl-K.
- Right answer: the cut is `b\n`. NOTES.md says that any other key ends a run, even "one that means nothing". F5, Insert and Ctrl-G do end it.
- What it did: the cut is `a\nb\n`, and the screen says that 2 words are held.

### For the owner to decide
I saw each of these. They're as README.md, NOTES.md or a ticket has them, or are left open there, but could hurt her. For 1 to 3, the file is `Scene.\nOld.\n`, and she has pressed Ctrl-K and Ctrl-S, so the cut is the scene's only copy.

1. **Should undoing a paste hold the cut again?** She pastes in the wrong place, presses Ctrl-Z, and the editor is killed. The scene is in neither the file nor the recovered draft, and nothing is held. Redoing a cut with Ctrl-Y is the same. The ticket on cutting calls both plain deletions, but rule 9 in NOTES.md makes no such exception.
2. **Should a cut from an earlier run be harder to lose?** She quits, and starts again. One stray Ctrl-K replaces the scene for good, even if she undoes it at once. Ctrl-C on a selection or a match drops it too. Neither warns.
3. **Should Ctrl-D keep a cut whose paste it discards?** After Ctrl-V, Ctrl-Q and Ctrl-D, the file is `Old.\n`, with nothing beside it. The question doesn't say that saved text goes with the draft.
4. **Should the editor notice a deleted journal while she's idle?** Three seconds after its folder was deleted, the screen still said "1 of 1 change safely written", and a kill lost that change.
5. **Should a journal or a cut that was shortened between runs be reported?** An emptied journal opens with no word of it. A cut of four words that was cut off at `One tw` is offered as "a cut of 2 words".
6. **Should a save remove the journal in a folder that was replaced by a copy,** as a syncing tool might do? She types on, saves and quits. The next start offers the older draft as "unsaved work", with that side kept, and says that the file was changed elsewhere.
7. **Should a question's answers be in view at 40 by 8?** The one after a review of a file that was changed elsewhere shows none, and the one about quitting hides Ctrl-D and Esc. PgDn scrolls to those, but only a scroll bar hints at it.
8. **Should a file keep its CR LF through a save with no line breaks?** With `a\r\nb\r\n`, Ctrl-K twice, Ctrl-S, Ctrl-V and Ctrl-S give `a\nb\n`.
