// What the tests in scenes/ share. Each of those runs the real main on a simulated machine, with a
// terminal of 80 by 24. One that calls `simulate` is run again with a fault at each file operation
// in that call: a kill, a power cut or a disk error, unless it names fewer.
import extra/tui
import server/scenarios { HostProcess, becomes_true, read_file, start_command, write_file }
import ./journal
import ./keyboard { cut, enter, quit, replace_it, save, select_down, to_end }

pub const journal_name = "novel.txt.recovery/journal"
pub const cut_name = "novel.txt.recovery/cut"

// What the screen says when a save is refused, when a quit finds the file changed, and of a cut.
pub const nothing_replaced = "Nothing has been replaced"
pub const no_longer = "The file no longer has the draft"
pub const one_word_held = "A cut of 1 word is held"

// Reading the screen and the disk.

pub fn frame_of(editor: HostProcess) -> tui.Frame {
  var pane = tui.Pane.new(80, 24, 0)
  _ = pane.push(editor.terminal_output().bytes)
  pane.frame(0)
}

pub fn screen(editor: HostProcess) -> Text { frame_of(editor).text() }

// Returns the number of changes that the screen calls safe.
pub fn safe_count(editor: HostProcess) -> Int {
  some(status) =
    screen(editor).lines().first_where(line => line.contains("safely written")) else return 0
  (status.words().first() else "").to_int() else panic("the line starts with a number")
}

pub fn journaled() -> Text? {
  bytes = try scenarios.read_file_bytes(journal_name)
  journal.recover(bytes)?.text
}

// Pressing keys.

// Types the keys, and waits for the screen to show the text.
pub fn press(editor: HostProcess, keys: Str, expected: Str) {
  editor.type_text(keys)
  _ = becomes_true(3s, () => screen(editor).contains(expected))
  expect screen(editor).contains(expected)
}

// Types the keys and gives them time, unless the editor has died.
pub fn try_keys(editor: HostProcess, keys: Str) {
  if editor.exit_code() is none { editor.type_text(keys) }
  scenarios.wait(200ms)
}

// Types the keys, saves, and returns what the file then has.
pub fn saved_after(editor: HostProcess, keys: Str) -> Text? {
  try_keys(editor, "{keys}{save}")
  read_file("novel.txt")
}

// Starting and ending the editor.

pub fn open_by_name(name: Str, expected: Str) -> HostProcess {
  editor = start_command(name, has_terminal: true)
  press(editor, "", expected)
  editor
}

pub fn open_editor(expected: Str) -> HostProcess { open_by_name("novel.txt", expected) }

pub fn finish(editor: HostProcess, keys: Str) {
  editor.type_text(keys)
  expect editor.wait_for_exit(3s) == 0
}

pub fn kill(editor: HostProcess) {
  editor.signal(:kill)
  _ = editor.wait_for_exit(3s)
}

// Cuts the power, starts the editor, and keeps all that it recovers.
pub fn restart_after_power_cut() -> HostProcess {
  scenarios.power_loss()
  editor = open_editor("novel.txt")
  if screen(editor).contains("difference") { editor.type_text("{enter}{replace_it}") }
  editor
}

// Returns what a save writes after such a restart.
pub fn draft_after_restart() -> Text {
  finish(restart_after_power_cut(), "{save}{quit}")
  read_file("novel.txt") else panic("it was just saved")
}

// Where scenes begin.

// Runs `scene` on a machine that has the editor, and no files.
pub fn on_machine(scene: fn()) { scenarios.run(main, autostart: false, scene) }

// Runs `scene` with an editor that has just opened a file of `contents`.
pub fn editing(contents: Str, scene: fn(HostProcess)) {
  on_machine(() => {
    write_file("novel.txt", contents)
    scene(open_editor("no unsaved changes"))
  })
}

// Runs `scene` with an editor in which "Dark " has been typed in front of the file's "night".
pub fn while_writing(scene: fn(HostProcess)) {
  editing("night", editor => {
    expect screen(editor).contains("1 word, no unsaved changes")
    press(editor, "Dark ", "5 of 5 changes safely written")
    scene(editor)
  })
}

// Runs `scene` once she has typed "x" in front of `contents`, and saved that.
pub fn after_saving(contents: Str, scene: fn(HostProcess)) {
  editing(contents, editor => {
    press(editor, "x", "1 of 1 change")
    press(editor, save, "no unsaved changes")
    scene(editor)
  })
}

// Runs `scene` after the editor was killed, with `count` safe changes made to a file of `contents`.
pub fn after_kill(contents: Str, keys: Str, count: Size, scene: fn()) {
  editing(contents, editor => {
    press(editor, keys, "{count} of {count} change")
    kill(editor)
    scene()
  })
}

pub const recovered = "No. One.\n\nTwo. Three."

// Runs `scene` after a power cut that came when the draft of "One.\n\nTwo." was `recovered`.
pub fn after_crash(scene: fn()) {
  editing("One.\n\nTwo.", editor => {
    expect screen(editor).contains("One.")
    press(editor, "No. ", "4 of 4 changes")
    press(editor, "{to_end} Three.", "11 of 11 changes")
    scenarios.power_loss()
    scene()
  })
}

pub const three_scenes = "One.\n\nTwo.\n\nThree.\n"

// Runs `scene` once the first of the three scenes is cut and held.
pub fn after_cutting(scene: fn(HostProcess)) {
  editing(three_scenes, editor => {
    press(editor, "{select_down}{select_down}{cut}", one_word_held)
    scene(editor)
  })
}
