// Quitting, which never leaves the draft in neither the file nor the journal. This is rule 7 in
// NOTES.md, and the end of rule 2.
import server/scenarios { main_host, read_file, set_disk_fault, write_file }
import ../keyboard {
  backspace, compare, ctrl_c, discard, enter, escape, keep, left, quit, replace_it, save, undo,
}
import ../main {
  after_crash, after_saving, draft_after_restart, editing, finish, journal_name, journaled,
  no_longer, nothing_replaced, on_machine, open_editor, press, recovered, screen, try_keys,
  while_writing,
}
import ./mishaps { Mishap, each_loss }

test "a new file that's left empty leaves nothing behind" with scenarios {
  on_machine(() => {
    editor = open_editor("0 words")
    press(editor, "a{backspace}", "2 of 2 changes")
    finish(editor, quit)
    expect read_file("novel.txt") is none and journaled() is none
  })
}

test "quitting with unsaved work asks what to do with it" with scenarios {
  (key, in_file, in_journal) = each<(Str, Str, Str?)>(
    (save, "Dark night", none),
    (keep, "night", some("Dark night")),
    (discard, "night", none),
  )
  while_writing(editor => {
    press(editor, quit, "Your draft isn't saved")
    finish(editor, key)
    expect read_file("novel.txt") == in_file and journaled() == in_journal
  })
}

test "she can reach the question about quitting from a comparison, and go back from it"
    with scenarios {
  while_writing(editor => {
    write_file("novel.txt", "day")
    press(editor, save, nothing_replaced)
    press(editor, "{compare}{left}{quit}", "Discard it")
    press(editor, "{ctrl_c}!", "6 of 6 changes")
    expect read_file("novel.txt") == "day" and journaled() == "Dark !night"
  })
}

test "quitting asks if the file was deleted after her save, and can keep the draft" with scenarios {
  after_saving("Only copy.\n", editor => {
    scenarios.remove_file("novel.txt")
    press(editor, quit, no_longer)
    finish(editor, keep)
    expect read_file("novel.txt") is none

    next = open_editor("changed elsewhere")
    expect screen(next).contains("│ xOnly copy.")
    finish(next, "{enter}{replace_it}{save}{quit}")
    expect read_file("novel.txt") == "xOnly copy.\n"
  })
}

test "quitting asks each time if the file was overwritten, and can discard the draft"
    with scenarios {
  editing("Mine.\n", editor => {
    expect screen(editor).contains("Mine.")
    press(editor, "x{backspace}", "2 of 2 changes")
    write_file("novel.txt", "Newer.\n")
    press(editor, quit, no_longer)
    editor.type_text(escape)
    scenarios.wait(1s)
    expect screen(editor).contains("Mine.") and not screen(editor).contains("Discard it")
    expect not screen(editor).contains("no unsaved changes")

    press(editor, quit, no_longer)
    finish(editor, discard)
    expect read_file("novel.txt") == "Newer.\n" and journaled() is none
    _ = open_editor("no unsaved changes")
  })
}

test "quitting doesn't ask if the file has the same text with other line breaks" with scenarios {
  after_saving("Mine.\n", editor => {
    write_file("novel.txt", "xMine.\r\n")
    finish(editor, quit)
    expect read_file("novel.txt") == "xMine.\r\n" and journaled() is none
  })
}

test "whatever became of the file, quitting asks, and only Ctrl-D gives up the draft"
    with scenarios {
  (loss, key) = (each_loss(), each(keep, discard))
  (keys, draft) = each<(Text, Str)>(("", "night"), ("x{backspace}", "night"), ("x{save}", "xnight"))
  editing("night", editor => {
    expect screen(editor).contains("night")
    try_keys(editor, keys)
    loss.happen()
    in_file = main_host().edit_disk(disk => copy disk.files.get("novel.txt"))

    // An impatient second key mustn't get around the question.
    press(editor, each<Text>(quit, "{ctrl_c}{ctrl_c}"), no_longer)
    finish(editor, key)
    scenarios.power_loss()
    expect journaled() == if key == keep { some(draft) } else { none }
    expect main_host().edit_disk(disk => copy disk.files.get("novel.txt")) == in_file
  })
}

test "Ctrl-K keeps the draft even if the journal was deleted since her last key" with scenarios {
  while_writing(editor => {
    scenarios.remove_file(journal_name)
    finish(editor, "{quit}{keep}")
    expect journaled() == "Dark night"
  })
}

test "whatever becomes of the journal, she only leaves once the draft is in it" with scenarios {
  (mishap, is_in_review, is_full) = (each(Mishap.all), each(true, false), each(true, false))
  after_crash(() => {
    editor = open_editor("Recovered")
    if not is_in_review { press(editor, "{left}{enter}", "1 of 1 change") }
    (draft, keys) = (journaled(), if is_in_review { "{quit}" } else { "{quit}{keep}" })

    mishap.happen()
    if is_full {
      set_disk_fault(:full)
      press(editor, keys, "Can't write the journal")
      expect editor.wait_for_exit(3s) is none
      set_disk_fault(:ok)
      scenarios.wait(2s)
    }

    finish(editor, keys)
    expect journaled() == draft
  })
}

test "she can still leave a review on a full disk, if its journal is there" with scenarios {
  after_crash(() => {
    set_disk_fault(:full)
    editor = open_editor("Recovered")
    editor.type_text(quit)
    expect editor.wait_for_exit(3s) == 1 and journaled() == recovered
    set_disk_fault(:ok)
  })
}

test "however a save fails, undoing and quitting doesn't lose the draft" with scenarios {
  while_writing(editor => {
    // A save that fails after its rename has changed the file, and the editor can't know.
    simulate(only: [:error], () => try_keys(editor, save))
    scenarios.wait(1m)  // The simulation may have paused the whole editor for some seconds.
    press(editor, undo, "6 of 6 changes")
    if read_file("novel.txt") == "night" {
      finish(editor, quit)
    } else {
      press(editor, quit, "Your draft isn't saved")
      finish(editor, keep)
    }

    expect draft_after_restart() == "night"
  })
}

test "whatever fails as she quits, only Ctrl-D can lose the draft" with scenarios {
  key = each(save, keep, discard)
  while_writing(editor => {
    press(editor, quit, "Your draft isn't saved")
    simulate(() => try_keys(editor, key))
    expect read_file("novel.txt") == "night"
      or (read_file("novel.txt") == "Dark night" and key == save)
    draft = draft_after_restart()
    expect draft == "Dark night" or (draft == "night" and key == discard)
  })
}

test "whatever fails as she quits from a lost file, it only ends well with the draft kept"
    with scenarios {
  after_saving("night", editor => {
    scenarios.remove_file("novel.txt")
    simulate(() => for key in [quit, keep] { try_keys(editor, key) })
    scenarios.wait(1m)
    expect editor.exit_code() != 1 or journaled() == "xnight"
    if editor.exit_code() == 0 { expect draft_after_restart() == "xnight" }
  })
}
