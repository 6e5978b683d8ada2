// Ctrl-K, and runs of it. These are rules 9 and 12 to 14 in NOTES.md.
import server/scenarios { main_host, read_file, set_disk_fault }
import ../keyboard {
  cut_paragraph, down, enter, escape, find, keep, paste, quit, right, save, select_down, to_end,
  to_start, undo,
}
import ../main {
  after_cutting, cut_name, draft_after_restart, editing, finish, journaled, kill, one_word_held,
  open_editor, press, saved_after, screen, three_scenes, try_keys,
}

test "Ctrl-K cuts a paragraph, and after another key it begins a new cut" with scenarios {
  editing("a\nb\nc\n", editor => {
    expect saved_after(editor, "{cut_paragraph}{down}{cut_paragraph}{to_start}{paste}") == "c\nb\n"
  })
}

test "Ctrl-K cuts every paragraph that has a selected character or line break" with scenarios {
  (keys, expected) = each<(Text, Str)>(
    ("{select_down}{cut_paragraph}{to_end}{paste}", "blue\r\nend\r\nred hat\r\n"),
    ("{right}{select_down}{cut_paragraph}", "end\r\n"),
  )
  editing("red hat\r\nblue\r\nend\r\n", editor => { expect saved_after(editor, keys) == expected })
}

test "Ctrl-K cuts all of a paragraph that's taller than the screen, and undo lets it go"
    with scenarios {
  contents = "{List.filled(300, "word").join(" ")}\n\nEnd.\n"
  editing(contents, editor => {
    editor.resize(40, 8)
    press(editor, "", "^K")
    press(editor, "{down.repeat(3)}{cut_paragraph}", "A cut of 300 words is held")
    expect journaled() == "End.\n"
    press(editor, undo, "2 of 2 changes")
    expect journaled() == contents and read_file(cut_name) is none
    expect not screen(editor).contains("held")
  })
}

test "with nothing to cut, Ctrl-K leaves an earlier cut held" with scenarios {
  after_cutting(editor => {
    try_keys(editor, "{to_end}{cut_paragraph}{cut_paragraph}")
    expect screen(editor).contains("1 of 1 change") and read_file(cut_name) == "One.\n\n"
    expect saved_after(editor, paste) == "Two.\n\nThree.\nOne.\n\n"
  })
}

test "Ctrl-K is ignored in the line for finding, and keeps the draft when she's quitting"
    with scenarios {
  editing("a\nb\n", editor => {
    try_keys(editor, "{find}a{cut_paragraph}{escape}")
    expect screen(editor).contains("0 of 0 changes")
    press(editor, "x", "1 of 1 change")
    finish(editor, "{quit}{keep}")
    next = open_editor("Recovered")
    expect not screen(next).contains("held") and saved_after(next, enter) == "xa\nb\n"
  })
}

test "a run of Ctrl-K is one cut" with scenarios {
  editing("One.\n\nTwo words.\n\nThree.\n", editor => {
    press(editor, "{right}{right}{cut_paragraph}", one_word_held)
    expect journaled() == "Two words.\n\nThree.\n"
    press(editor, cut_paragraph, "2 of 2 changes")
    expect screen(editor).contains("A cut of 3 words is held")
    finish(editor, "{to_end}{enter}{paste}{save}{quit}")
    expect read_file("novel.txt") == "Three.\n\nOne.\n\nTwo words.\n\n"
    expect not main_host().edit_disk(disk => disk.is_folder("novel.txt.recovery"))
  })
}

test "for Ctrl-K an empty line is a paragraph, and presses past the end add nothing"
    with scenarios {
  editing("a\n\n\nb", editor => {
    expect saved_after(editor, "{down}{cut_paragraph}") == "a\nb"
    try_keys(editor, cut_paragraph.repeat(3))
    expect journaled() == "a\n" and screen(editor).contains("2 of 2 changes")
    expect saved_after(editor, paste) == "a\nb"
  })
}

test "Ctrl-K doesn't add to a cut by Ctrl-X, or to one from before a crash" with scenarios {
  after_cutting(editor => {
    has_crashed = each(true, false)
    if has_crashed { kill(editor) }
    current = if has_crashed { open_editor("Recovered") } else { editor }
    if has_crashed { try_keys(current, "{enter}{to_start}") }
    try_keys(current, cut_paragraph)
    expect read_file(cut_name) == "Two.\n\n"
  })
}

test "a run of Ctrl-K on a full disk loses nothing, and can't be saved until it's pasted"
    with scenarios {
  editing(three_scenes, editor => {
    set_disk_fault(:full)
    press(editor, "{cut_paragraph}{cut_paragraph}{save}", "your cut can't be written")
    expect read_file("novel.txt") == three_scenes and not screen(editor).contains("held")
    try_keys(editor, "{to_end}{paste}")
    set_disk_fault(:ok)
    expect saved_after(editor, "") == "Three.\nOne.\n\nTwo.\n\n"
  })
}

// Types the keys into `three_scenes`, with faults. They cut from the start, and paste at the end.
fn check_run(keys: [Text]) {
  editing(three_scenes, editor => {
    simulate(() => for key in keys { try_keys(editor, key) })
    draft = draft_after_restart()
    held = read_file(cut_name)
    match draft {
      "Three.\n" => expect held == "One.\n\nTwo.\n\n"
      "Two.\n\nThree.\n" => expect held is "One.\n\n" | "One.\n\nTwo.\n\n"
      else => expect draft == three_scenes or draft == "Three.\nOne.\n\nTwo.\n\n"
    }
  })
}

test "whatever fails in a run of Ctrl-K, all that the draft lacks is held" with scenarios {
  check_run([cut_paragraph, cut_paragraph, each<Text>("{to_end}{paste}", undo)])
}

test "whatever fails as she presses Ctrl-K twice and saves at once, all that's cut is held"
    with scenarios {
  check_run(["{cut_paragraph}{cut_paragraph}{save}"])
}
