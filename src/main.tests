// These tests run the real main on a simulated machine, with a terminal of 80 by 24.
import extra/tui
import server/scenarios {
  HostProcess, becomes_true, main_host, read_file, run_command, set_disk_fault, start_command,
  write_file,
}
import ./journal

const quit = "\x11"
const save = "\x13"
const keep = "\x0b"
const discard = "\x04"
const replace_it = "\x12"
const escape = "\x1b"

fn screen(editor: HostProcess) -> Text {
  var pane = tui.Pane.new(80, 24, 0)
  _ = pane.push(editor.terminal_output().bytes)
  pane.frame(0).text()
}

// Types the keys, and waits for the screen to show the text.
fn press(editor: HostProcess, keys: Str, expected: Str) {
  editor.type_text(keys)
  _ = becomes_true(3s, () => screen(editor).contains(expected))
  expect screen(editor).contains(expected)
}

fn open_editor(expected: Str) -> HostProcess {
  editor = start_command("novel.txt", has_terminal: true)
  press(editor, "", expected)
  editor
}

fn finish(editor: HostProcess, keys: Str) {
  editor.type_text(keys)
  expect editor.wait_for_exit(3s) == 0
}

fn journaled() -> Text? {
  bytes = try scenarios.read_file_bytes("novel.txt.recovery/journal")
  journal.recover(bytes)?.text
}

// Runs `scene` with an editor in which "Dark " has been typed in front of the file's "night".
fn while_writing(scene: fn(HostProcess)) {
  scenarios.run(main, autostart: false, () => {
    write_file("novel.txt", "night")
    editor = open_editor("1 word, no unsaved changes")
    press(editor, "Dark ", "5 of 5 changes safely written")
    scene(editor)
  })
}

test "saving and quitting leaves only the file" with scenarios {
  while_writing(editor => {
    expect journaled() == "Dark night" and read_file("novel.txt") == "night"
    finish(editor, "{save}{quit}")
    expect read_file("novel.txt") == "Dark night"
    expect not main_host().edit_disk(disk => disk.is_folder("novel.txt.recovery"))
  })
}

test "quitting with unsaved work asks what to do with it" with scenarios {
  (key, in_file, in_journal) = each<(Str, Str, Str?)>(
    (save, "Dark night", none),
    (keep, "night", some("Dark night")),
    (discard, "night", none),
  )
  while_writing(editor => {
    press(editor, quit, "Your draft isn't saved")
    finish(editor, key)
    expect read_file("novel.txt") == in_file and journaled() == in_journal
  })
}

test "a save asks before it replaces a file that was changed elsewhere" with scenarios {
  while_writing(editor => {
    write_file("novel.txt", "day")
    press(editor, "{save}{quit}", "Nothing has been replaced")
    press(editor, "yes, really\r{escape}", "Dark night")
    expect read_file("novel.txt") == "day"
    press(editor, save, "Nothing has been replaced")
    press(editor, replace_it, "no unsaved changes")
    expect read_file("novel.txt") == "Dark night"
  })
}

test "typing goes on while the disk is full, and isn't called safe" with scenarios {
  while_writing(editor => {
    set_disk_fault(:full)
    press(editor, "red ", "5 of 9 changes safely written. Can't write the journal")
    press(editor, "{save}{quit}", "The file wasn't saved")
    set_disk_fault(:ok)
    press(editor, "", "9 of 9 changes safely written")
    expect journaled() == "Dark red night"
  })
}

test "typing doesn't wait for a slow disk" with scenarios {
  while_writing(editor => {
    set_disk_fault(:slow(10s))
    press(editor, "a", "5 of 6 changes")
    press(editor, "b", "5 of 7 changes")
    set_disk_fault(:ok)
  })
}

test "a signal leaves the draft in the journal" with scenarios {
  while_writing(editor => {
    editor.signal(each(:term, :hup))
    expect editor.wait_for_exit(3s) is not none and journaled() == "Dark night"
  })
}

test "a second editor is kept out" with scenarios {
  while_writing(editor => {
    second = start_command("novel.txt", has_terminal: true)
    editor.type_text("red ")
    expect second.wait_for_exit(3s) == 1
    press(editor, "", "9 of 9 changes")
    expect journaled() == "Dark red night"
  })
}

test "a file that isn't text is refused" with scenarios {
  scenarios.run(main, autostart: false, () => {
    write_file("novel.txt", [0xff, 0xfe])
    result = run_command("novel.txt", has_terminal: true)
    expect result.exit_code == 1
  })
}

test "it says so if there's no terminal" with scenarios {
  scenarios.run(main, autostart: false, () => {
    result = run_command("novel.txt")
    expect result.exit_code == 1 and result.stderr.contains("can't use the terminal")
  })
}
