// Saving, and what it does to line breaks. This is rule 6 in NOTES.md.
import server/scenarios { main_host, read_file, write_file }
import ../keyboard { backspace, down, end_key, enter, left, quit, replace_it, save, to_end }
import ../main {
  after_kill, editing, finish, journaled, on_machine, open_editor, press, screen, while_writing,
}

test "saving and quitting leaves only the file" with scenarios {
  while_writing(editor => {
    expect journaled() == "Dark night" and read_file("novel.txt") == "night"
    finish(editor, "{save}{quit}")
    expect read_file("novel.txt") == "Dark night"
    expect not main_host().edit_disk(disk => disk.is_folder("novel.txt.recovery"))
  })
}

test "a CR that she joins to a line break is saved as part of it, each time" with scenarios {
  line_break = each("\n", "\r\n")
  editing("a\rb{line_break}c", editor => {
    press(editor, "{to_end}{left}{left}{backspace}", "1 of 1 change")
    press(editor, save, "no unsaved changes")
    expect read_file("novel.txt") == "a{line_break}c"
    finish(editor, "{save}{quit}")
    expect read_file("novel.txt") == "a{line_break}c" and journaled() is none
  })
}

test "an LF line that's added to a CR LF file is one difference" with scenarios {
  contents = "One.\r\n\r\nTwo.\r\n\r\nThree.\r\n"
  after_kill(contents, "x", 1, () => {
    write_file("novel.txt", "{contents}Note.\n")
    editor = open_editor("difference 1 of 2")
    expect not screen(editor).contains("?")
    finish(editor, "{down}{left}{enter}{replace_it}{save}{quit}")
    expect read_file("novel.txt") == "xOne.\r\n\r\nTwo.\r\n\r\nThree.\r\nNote.\r\n"
  })
}

test "mixed line breaks stay until a save, which writes the commoner kind" with scenarios {
  (before, after) = each<(Str, Str)>(
    ("One.\r\nTwo.\r\nNote.\n", "One.x\r\nTwo.\r\nNote.\r\n"),
    ("a\r\nb\n", "ax\nb\n"),
    ("a\r\r\nb\rc\r\n", "ax\r\nb\rc\r\n"),
  )
  on_machine(() => {
    write_file("novel.txt", before)
    finish(open_editor("no unsaved changes"), quit)
    expect read_file("novel.txt") == before

    editor = open_editor("no unsaved changes")
    press(editor, "{end_key}x", "1 of 1 change")
    press(editor, save, "no unsaved changes")
    expect read_file("novel.txt") == after
    finish(editor, "{save}{quit}")
    expect read_file("novel.txt") == after
  })
}
