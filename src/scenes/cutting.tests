// Cutting, copying and pasting, and the cut that's held on disk. These are rules 9 and 14 in
// NOTES.md.
import server/scenarios { main_host, read_file, set_disk_fault, write_file }
import ../keyboard {
  copy_it, cut, discard, down, enter, left, paste, paste_end, paste_start, quit, redo, replace_it,
  save, select_down, select_home, select_word, to_end, to_start, undo,
}
import ../main {
  after_cutting, after_kill, cut_name, editing, finish, journaled, kill, on_machine, one_word_held,
  open_editor, press, restart_after_power_cut, saved_after, screen, three_scenes, try_keys,
  while_writing,
}

test "a passage is moved by a cut and a paste" with scenarios {
  editing(three_scenes, editor => {
    press(editor, "{cut}{paste}{select_down}{paste}{select_down}{cut}", "1 of 1 change")
    expect screen(editor).contains(one_word_held)
    press(editor, "{down}{down}{paste}", "2 of 2 changes")
    expect not screen(editor).contains("held")
    finish(editor, "{save}{quit}")
    expect read_file("novel.txt") == "Two.\n\nOne.\n\nThree.\n"
    expect not main_host().edit_disk(disk => disk.is_folder("novel.txt.recovery"))
  })
}

test "Ctrl-C copies a selection and keeps it, and only quits if there's none" with scenarios {
  editing("red hat\r\nblue\r\n", editor => {
    try_keys(editor, "{select_down}{copy_it}{copy_it}")
    expect editor.exit_code() is none and screen(editor).contains("0 of 0 changes")
    expect not screen(editor).contains("held")
    press(editor, "{to_end}{paste}{to_start}{select_word}c", "2 of 2 changes")
    expect saved_after(editor, "") == "chat\r\nblue\r\nred hat\r\n"
    expect saved_after(editor, undo) == "red hat\r\nblue\r\nred hat\r\n"
    expect saved_after(editor, "{to_end}{paste}") == "red hat\r\nblue\r\nred hat\r\nred hat\r\n"
    finish(editor, copy_it)
  })
}

test "a cut stays held through a save, a kill and Ctrl-D, and causes no review" with scenarios {
  after_cutting(editor => {
    press(editor, save, "no unsaved changes")
    kill(editor)
    expect read_file("novel.txt") == "Two.\n\nThree.\n"
    finish(open_editor(one_word_held), "x{quit}{discard}")
    finish(open_editor(one_word_held), "{undo}{quit}")
    finish(open_editor(one_word_held), "{to_end}{paste}{save}{quit}")
    expect read_file("novel.txt") == "Two.\n\nThree.\nOne.\n\n" and read_file(cut_name) is none
  })
}

test "a cut of words that were never saved stays held through a review" with scenarios {
  after_kill("End.\n", "New words {select_home}{cut}", 11, () => {
    write_file("novel.txt", "Other.\n")
    finish(open_editor("changed elsewhere"), quit)
    editor = open_editor("changed elsewhere")
    press(editor, "{left}{enter}{replace_it}", "A cut of 2 words is held")
    expect saved_after(editor, "{to_start}{paste}") == "New words Other.\n"
  })
}

test "an empty file beside the journal counts as no cut" with scenarios {
  on_machine(() => {
    write_file("novel.txt", "a\n")
    write_file(cut_name, "")
    editor = open_editor("no unsaved changes")
    try_keys(editor, paste)
    expect screen(editor).contains("0 of 0 changes") and not screen(editor).contains("held")
  })
}

test "a cut is held until it's pasted or undone, or she cuts or copies again" with scenarios {
  (keys, held) = each<(Text, Str?)>(
    (paste, none),
    (undo, none),
    ("{undo}{redo}", some("One.\n\n")),
    ("{paste}{undo}", some("One.\n\n")),
    ("{select_down}{copy_it}", none),
    ("x y{undo}{undo}{undo}", none),
    ("x y{undo}{undo}", some("One.\n\n")),
    ("{cut}{paste_start}pasted{paste_end}", some("One.\n\n")),
    ("{select_down}{cut}", some("Two.\n")),
    ("{select_down}{cut}{undo}", some("One.\n\n")),
  )
  after_cutting(editor => {
    try_keys(editor, keys)
    expect read_file(cut_name) == held and screen(editor).contains("held") == (held is not none)
  })
}

test "a cut isn't called held on a full disk, and she can't quit without it" with scenarios {
  while_writing(editor => {
    set_disk_fault(:full)
    press(editor, "{select_home}{cut}{quit}", "5 of 6 changes safely written. Can't write")
    expect editor.wait_for_exit(3s) is none and not screen(editor).contains("held")
    set_disk_fault(:ok)
    finish(editor, quit)
    expect read_file(cut_name) == "Dark "
  })
}

test "while a cut can't be written, Ctrl-D leaves the journal, which still has the passage"
    with scenarios {
  while_writing(editor => {
    set_disk_fault(:full)
    editor.type_text("{select_home}{cut}x{quit}{discard}")
    expect editor.wait_for_exit(3s) == 1 and journaled() == "Dark night"
    set_disk_fault(:ok)
  })
}

// Types "New " in front of "old end", and then the keys, with faults. Each of the three words has
// to be in the draft that she gets back, once she has pressed Ctrl-V.
fn check_moving(keys: [Text]) {
  editing("old end", editor => {
    press(editor, "New {to_start}{select_word}", "4 of 4 changes")
    simulate(() => for key in keys { try_keys(editor, key) })
    draft =
      saved_after(restart_after_power_cut(), "{to_end}{paste}") else panic("it was just saved")
    expect ["New ", "old ", "end"].all(word => draft.contains(word))
  })
}

test "whatever fails between a cut and its paste or undo, the passage isn't lost" with scenarios {
  check_moving([cut, save, each<Text>("{to_end}{paste}", undo)])
}

test "whatever fails as she undoes a paste or redoes a cut, the passage isn't lost" with scenarios {
  check_moving(["{cut}{save}{to_end}{paste}", undo, each<Text>(redo, "{undo}{redo}")])
}

test "whatever fails as she cuts, pastes and cuts again at once, no passage is lost"
    with scenarios {
  check_moving(["{cut}{to_end}{paste}{to_start}{select_word}{cut}{save}"])
}

test "whatever fails as she cuts and quits at once, even with Ctrl-D, the passage isn't lost"
    with scenarios {
  check_moving([each<Text>("{cut}{quit}", "{cut}x{quit}{discard}")])
}
