// Sharing the terminal: a small window, and Ctrl-Z, which never suspends the editor.
import server/scenarios { HostProcess, read_file, set_disk_fault, write_file }
import ../keyboard {
  backspace, compare, ctrl_c, enter, escape, find, keep, left, quit, replace_it, replace_with, save,
  undo,
}
import ../main {
  after_crash, editing, finish, no_longer, on_machine, open_by_name, open_editor, press,
  saved_after, screen, try_keys,
}

fn expect_all(editor: HostProcess, keys: Str, expected: [Str]) {
  try_keys(editor, keys)
  for text in expected { expect screen(editor).contains(text) }
}

test "at 40 by 8, each question shows its answers and its warning, with a long name"
    with scenarios {
  name = "n".repeat(100)
  on_machine(() => {
    write_file(name, "a\n")
    editor = open_by_name(name, "no unsaved changes")
    editor.resize(40, 8)
    press(editor, "x", "1 of 1 change")
    quit_answers = ["Ctrl-S  Save", "Ctrl-K  Keep", "Ctrl-D  Discard", "Esc     Go back"]
    expect_all(editor, quit, quit_answers)
    try_keys(editor, escape)

    write_file(name, "Other.\n")
    expect_all(editor, save, [
      "hanged elsewhere", "Ctrl-P  Compare", "Ctrl-R  Replace", "Esc     Go back",
    ])
    expect_all(editor, "{compare}{enter}", [
      "leave out 1 paragraph",
      "Ctrl-R  Carry on",
      "Esc     Go back",
    ])
    try_keys(editor, "{replace_it}{save}")
    expect read_file(name) == "xa\n"

    scenarios.remove_file(name)
    expect_all(editor, quit, quit_answers)
    expect screen(editor).contains(no_longer)
  })
}

test "Ctrl-Z does nothing in the question about quitting, or in a review" with scenarios {
  editing("a\n", editor => {
    press(editor, "x{quit}", "Keep it in the journal")
    shown = editor.terminal_output()
    try_keys(editor, undo)
    expect editor.terminal_output() == shown
    finish(editor, keep)

    next = open_editor("Recovered")
    press(next, left, "▌ [x] keep")
    reviewed = next.terminal_output()
    try_keys(next, undo)
    expect next.terminal_output() == reviewed and saved_after(next, enter) == "a\n"
  })
}

// The keys that lead from one screen to another, and what else can change the screen.
table Cue          | keys: Str {
  letter           | "x"
  enter            | enter
  back             | ctrl_c
  find             | find
  start_replacing  | replace_with
  save             | save
  compare          | compare
  replace          | replace_it
  keep             | keep
  quit             | quit
  change_elsewhere | ""
  slow_the_disk    | ""
  shrink           | ""
}

type Cues = List<Cue> where it.size <= 10

test "whatever is on the screen, Ctrl-Z never gives the terminal back to the shell" (cues: Cues)
    with scenarios {
  start = each<List<Cue>>([], [:enter], [:enter, :change_elsewhere, :save, :compare])
  after_crash(() => {
    editor = open_editor("Recovered")
    for number, cue in start + cues {
      match cue {
        :change_elsewhere => write_file("novel.txt", "Theirs {number}.")
        :slow_the_disk => set_disk_fault(:slow(100ms), optional: true)
        :shrink => editor.resize(1, 1)
        else => try_keys(editor, cue.keys)
      }

      try_keys(editor, undo)
      expect editor.terminal_output().count("\x1b[?1049h") == 1  // It takes the screen just once.
    }

    set_disk_fault(:ok)
  })
}

test "Ctrl-Z doesn't suspend the editor just as the keeper's answer changes the screen"
    with scenarios {
  (key, delay) = (each(save, quit), each(0..4))
  editing("a\n", editor => {
    write_file("novel.txt", "Theirs.")
    if delay > 0 { set_disk_fault(:slow(1ms * delay)) }
    editor.type_text("x{backspace}{key}")
    for _ in 0..100 {
      editor.type_text(undo)
      scenarios.wait(1ms)
    }

    set_disk_fault(:ok)
    press(editor, "", "Go back")
    expect editor.terminal_output().count("\x1b[?1049h") == 1
  })
}
