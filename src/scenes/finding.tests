// Finding and replacing. These are rules 10 and 11 in NOTES.md.
import server/scenarios { read_file }
import ../keyboard {
  backspace, cut, down, enter, escape, find, paste, quit, replace_all, replace_with, save, tab,
  undo, up,
}
import ../main {
  after_cutting, cut_name, draft_after_restart, editing, kill, press, safe_count, saved_after,
  screen, try_keys, while_writing,
}

const anns = "Ann met Anna.\nANN planned Ann's day.\n"

test "she finds a phrase, and types over the match that she chose" with scenarios {
  editing(anns, editor => {
    press(editor, "{find}ann", "match 1 of 5")
    press(editor, up, "match 5 of 5")
    press(editor, tab, "match 1 of 3, whole words")
    try_keys(editor, escape)
    press(editor, "{find}Ann{cut}{undo}", "match 1 of 3\n")
    expect screen(editor).contains("0 of 0 changes")
    expect saved_after(editor, "{down}{enter}H") == "Ann met Ha.\nANN planned Ann's day.\n"
  })
}

const rename = "{find}Ann{tab}{replace_with}Mary Ann{replace_all}"
const renamed = "Mary Ann met Anna.\nANN planned Mary Ann's day.\n"

test "replacing all is one change, for a crash and for undo" with scenarios {
  editing(anns, editor => {
    press(editor, rename, "1 of 1 change")
    expect screen(editor).contains("2 matches replaced") and not screen(editor).contains("Find:")
    if each(true, false) {
      kill(editor)
      expect draft_after_restart() == renamed
    } else {
      expect saved_after(editor, undo) == anns and not screen(editor).contains("replaced")
    }
  })
}

test "Ctrl-S and Ctrl-Q close the line for finding, and work as usual" with scenarios {
  (key, expected) = each<(Str, Str)>((save, "no unsaved changes"), (quit, "Discard it"))
  while_writing(editor => {
    press(editor, "{find}c.t", "no matches")
    press(editor, key, expected)
    expect not screen(editor).contains("Find:")
  })
}

test "a cut that's pasted into the line for finding stays held" with scenarios {
  after_cutting(editor => {
    try_keys(editor, "{find}{paste}")
    expect screen(editor).contains("Find: One.\n") and read_file(cut_name) == "One.\n\n"
  })
}

test "whatever fails as she replaces all, she gets back all of it or none" with scenarios {
  editing(anns, editor => {
    press(editor, "x{backspace}", "2 of 2 changes")
    simulate(() => try_keys(editor, rename))
    is_safe = safe_count(editor) == 3
    draft = draft_after_restart()
    expect draft == renamed or (draft == anns and not is_safe)
  })
}
