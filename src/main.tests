// These tests run the real main on a simulated machine, with a terminal of 80 by 24. One that calls
// `simulate` is run again with a fault at each file operation in that call: a kill, a power cut or
// a disk error, unless it names fewer.
import extra/tui
import server/scenarios { HostProcess, becomes_true, read_file, start_command, write_file }
import ./journal
import ./keyboard {
  backspace, cut, delete, discard, down, enter, escape, find, keep, paste, quit, replace_all,
  replace_it, replace_with, save, select_down, tab, to_end, to_row_start, undo, up,
}

pub const journal_name = "novel.txt.recovery/journal"
pub const cut_name = "novel.txt.recovery/cut"

// What the screen says when a save is refused, when a quit finds the file changed, and of a cut.
pub const nothing_replaced = "Nothing has been replaced"
pub const no_longer = "The file no longer has the draft"
pub const one_word_held = "A cut of 1 word is held"

// Reading the screen and the disk.

pub fn frame_of(editor: HostProcess) -> tui.Frame {
  var pane = tui.Pane.new(80, 24, 0)
  _ = pane.push(editor.terminal_output().bytes)
  pane.frame(0)
}

pub fn screen(editor: HostProcess) -> Text { frame_of(editor).text() }

// Returns the number of changes that the screen calls safe.
pub fn safe_count(editor: HostProcess) -> Int {
  some(status) =
    screen(editor).lines().first_where(line => line.contains("safely written")) else return 0
  (status.words().first() else "").to_int() else panic("the line starts with a number")
}

pub fn journaled() -> Text? {
  bytes = try scenarios.read_file_bytes(journal_name)
  journal.recover(bytes)?.text
}

// Pressing keys.

// Types the keys, and waits for the screen to show the text.
pub fn press(editor: HostProcess, keys: Str, expected: Str) {
  editor.type_text(keys)
  _ = becomes_true(3s, () => screen(editor).contains(expected))
  expect screen(editor).contains(expected)
}

// Types the keys and gives them time, unless the editor has died.
pub fn try_keys(editor: HostProcess, keys: Str) {
  if editor.exit_code() is none { editor.type_text(keys) }
  scenarios.wait(200ms)
}

// Types the keys, saves, and returns what the file then has.
pub fn saved_after(editor: HostProcess, keys: Str) -> Text? {
  try_keys(editor, "{keys}{save}")
  read_file("novel.txt")
}

// Starting and ending the editor.

pub fn open_by_name(name: Str, expected: Str) -> HostProcess {
  editor = start_command(name, has_terminal: true)
  press(editor, "", expected)
  editor
}

pub fn open_editor(expected: Str) -> HostProcess { open_by_name("novel.txt", expected) }

pub fn finish(editor: HostProcess, keys: Str) {
  editor.type_text(keys)
  expect editor.wait_for_exit(3s) == 0
}

pub fn kill(editor: HostProcess) {
  editor.signal(:kill)
  _ = editor.wait_for_exit(3s)
}

// Cuts the power, starts the editor, and keeps all that it recovers.
pub fn restart_after_power_cut() -> HostProcess {
  scenarios.power_loss()
  editor = open_editor("novel.txt")
  if screen(editor).contains("difference") { editor.type_text("{enter}{replace_it}") }
  editor
}

// Returns what a save writes after such a restart.
pub fn draft_after_restart() -> Text {
  finish(restart_after_power_cut(), "{save}{quit}")
  read_file("novel.txt") else panic("it was just saved")
}

// Where scenes begin.

// Runs `scene` on a machine that has the editor, and no files.
pub fn on_machine(scene: fn()) { scenarios.run(main, autostart: false, scene) }

// Runs `scene` with an editor that has just opened a file of `contents`.
pub fn editing(contents: Str, scene: fn(HostProcess)) {
  on_machine(() => {
    write_file("novel.txt", contents)
    scene(open_editor("no unsaved changes"))
  })
}

// Runs `scene` with an editor in which "Dark " has been typed in front of the file's "night".
pub fn while_writing(scene: fn(HostProcess)) {
  editing("night", editor => {
    expect screen(editor).contains("1 word, no unsaved changes")
    press(editor, "Dark ", "5 of 5 changes safely written")
    scene(editor)
  })
}

// Runs `scene` once she has typed "x" in front of `contents`, and saved that.
pub fn after_saving(contents: Str, scene: fn(HostProcess)) {
  editing(contents, editor => {
    press(editor, "x", "1 of 1 change")
    press(editor, save, "no unsaved changes")
    scene(editor)
  })
}

// Runs `scene` after the editor was killed, with `count` safe changes made to a file of `contents`.
pub fn after_kill(contents: Str, keys: Str, count: Size, scene: fn()) {
  editing(contents, editor => {
    press(editor, keys, "{count} of {count} change")
    kill(editor)
    scene()
  })
}

pub const recovered = "No. One.\n\nTwo. Three."

// Runs `scene` after a power cut that came when the draft of "One.\n\nTwo." was `recovered`.
pub fn after_crash(scene: fn()) {
  editing("One.\n\nTwo.", editor => {
    expect screen(editor).contains("One.")
    press(editor, "No. ", "4 of 4 changes")
    press(editor, "{to_end} Three.", "11 of 11 changes")
    scenarios.power_loss()
    scene()
  })
}

pub const three_scenes = "One.\n\nTwo.\n\nThree.\n"

// Runs `scene` once the first of the three scenes is cut and held.
pub fn after_cutting(scene: fn(HostProcess)) {
  editing(three_scenes, editor => {
    press(editor, "{select_down}{select_down}{cut}", one_word_held)
    scene(editor)
  })
}

const anns = "Ann met Anna.\nANN planned Ann's day.\n"

test "she finds a phrase, and types over the match that she chose" with scenarios {
  editing(anns, editor => {
    press(editor, "{find}ann", "match 1 of 5")
    press(editor, up, "match 5 of 5")
    press(editor, tab, "match 1 of 3, whole words")
    try_keys(editor, escape)
    press(editor, "{find}Ann{cut}{undo}", "match 1 of 3\n")
    expect screen(editor).contains("0 of 0 changes")
    expect saved_after(editor, "{down}{enter}H") == "Ann met Ha.\nANN planned Ann's day.\n"
  })
}

const rename = "{find}Ann{tab}{replace_with}Mary Ann{replace_all}"
const renamed = "Mary Ann met Anna.\nANN planned Mary Ann's day.\n"

test "replacing all is one change, for a crash and for undo" with scenarios {
  editing(anns, editor => {
    press(editor, rename, "1 of 1 change")
    expect screen(editor).contains("2 matches replaced") and not screen(editor).contains("Find:")
    if each(true, false) {
      kill(editor)
      expect draft_after_restart() == renamed
    } else {
      expect saved_after(editor, undo) == anns and not screen(editor).contains("replaced")
    }
  })
}

test "Ctrl-S and Ctrl-Q close the line for finding, and work as usual" with scenarios {
  (key, expected) = each<(Str, Str)>((save, "no unsaved changes"), (quit, "Discard it"))
  while_writing(editor => {
    press(editor, "{find}c.t", "no matches")
    press(editor, key, expected)
    expect not screen(editor).contains("Find:")
  })
}

test "a cut that's pasted into the line for finding stays held" with scenarios {
  after_cutting(editor => {
    try_keys(editor, "{find}{paste}")
    expect screen(editor).contains("Find: One.\n") and read_file(cut_name) == "One.\n\n"
  })
}

// The last three aren't keys. She types and deletes at the start of the text.
table Action       | keys: Str {
  type_letter      | "{to_row_start}a"
  delete_letter    | "{to_row_start}{delete}"
  save             | save
  quit             | quit
  quit_and_save    | "{quit}{save}"
  quit_and_keep    | "{quit}{keep}"
  quit_and_discard | "{quit}{discard}"
  replace          | replace_it
  go_back          | escape
  change_elsewhere | ""
  kill             | ""
  cut_power        | ""
}

type Actions = List<Action> where it.size <= 12

// What README.md and NOTES.md say of a text of one line. `agreed` is the version of the file that a
// save may replace.
type Model {
  file: Text = "b",
  agreed: Text = "b",
  draft: Text = "b",
  has_journal: Bool = false,
  stage: Stage = :writing,
}

type Stage = writing | asked_to_quit | asked_to_replace(Text) | ended

fn Model.act(edit self, action: Action) {
  match (@stage, action) {
    (:writing, :type_letter) => (@draft, @has_journal) = ("a{@draft}", true)
    (:writing, :delete_letter) if @draft != "" => (@draft, @has_journal) = ("{@draft[1..]}", true)
    (:writing, :save) => @save(:writing)
    (:writing, :quit | :quit_and_save | :quit_and_keep | :quit_and_discard) => @quit(action)
    (:asked_to_quit, :save | :quit_and_save) => @save(:ended)
    (:asked_to_quit, :quit_and_keep) => @stage = :ended
    (:asked_to_quit, :quit_and_discard) => (@stage, @has_journal) = (:ended, false)
    (:asked_to_replace(version), :replace) => {
      (@agreed, @has_journal) = (version, true)
      @save(:writing)
    }
    (_, :go_back) => @stage = :writing
    (_, :change_elsewhere) => @file += "c"
    (_, :kill | :cut_power) => @stage = :ended
    else => {}
  }
}

// A key that comes while it's looking at the file answers nothing.
fn Model.quit(edit self, action: Action) {
  if @draft != @agreed {
    @stage = :asked_to_quit
    @act(action)
  } else if @file == @draft {
    (@stage, @has_journal) = (:ended, false)
  } else {
    (@stage, @has_journal) = (:asked_to_quit, true)
  }
}

fn Model.save(edit self, next: Stage) {
  if @file == @agreed or @file == @draft {
    (@file, @agreed, @has_journal, @stage) = (@draft, @draft, false, next)
  } else {
    @stage = :asked_to_replace(@file)
  }
}

// Starts the editor again, and keeps all that it recovers.
fn Model.reopen(edit self) -> HostProcess {
  @stage = :writing
  if not @has_journal or @draft == @file {
    (@draft, @agreed) = (@file, @file)
    return open_editor("no unsaved changes")
  }

  editor = open_editor("Recovered")
  expect screen(editor).contains("changed elsewhere") == (@file != @agreed)
  press(editor, "{enter}{replace_it}", "not saved")
  @agreed = @file
  editor
}

fn check_against_model(actions: [Action]) {
  on_machine(() => {
    var model = Model {}
    write_file("novel.txt", model.file)
    var editor = model.reopen()
    for action in [Action.type_letter] + actions {
      model.act(action)
      match action {
        :change_elsewhere => write_file("novel.txt", model.file)
        :kill => editor.signal(:kill)
        :cut_power => scenarios.power_loss()
        else => editor.type_text(action.keys)
      }

      scenarios.wait(200ms)
      expect read_file("novel.txt") == model.file
      expect journaled() == if model.has_journal { some(model.draft) } else { none }
      expect (editor.exit_code() is not none) == (model.stage is :ended)
      if model.stage is :ended { editor = model.reopen() }
    }
  })
}

test "whatever she does, the file and the journal hold what a plain model says" (actions: Actions)
    with scenarios {
  check_against_model(actions)
}

test "Ctrl-R starts a journal, even if the save is then refused again" with scenarios {
  check_against_model([:save, :change_elsewhere, :save, :change_elsewhere, :replace, :cut_power])
}

test "whatever fails as she replaces all, she gets back all of it or none" with scenarios {
  editing(anns, editor => {
    press(editor, "x{backspace}", "2 of 2 changes")
    simulate(() => try_keys(editor, rename))
    is_safe = safe_count(editor) == 3
    draft = draft_after_restart()
    expect draft == renamed or (draft == anns and not is_safe)
  })
}
