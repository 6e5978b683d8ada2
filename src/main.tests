// These tests run the real main on a simulated machine, with a terminal of 80 by 24. One that calls
// `simulate` is run again with a fault at each file operation in that call: a kill, a power cut or
// a disk error, unless it names fewer.
import extra/tui
import server/scenarios {
  HostProcess, becomes_true, main_host, read_file, set_disk_fault, start_command, write_file,
}
import ./journal
import ./keyboard {
  backspace, copy_it, cut, cut_paragraph, delete, discard, down, enter, escape, find, keep, left,
  paste, paste_end, paste_start, quit, redo, replace_all, replace_it, replace_with, right, save,
  select_down, select_home, select_word, tab, to_end, to_row_start, to_start, undo, up,
}

pub const journal_name = "novel.txt.recovery/journal"
pub const cut_name = "novel.txt.recovery/cut"

// What the screen says when a save is refused, when a quit finds the file changed, and of a cut.
pub const nothing_replaced = "Nothing has been replaced"
pub const no_longer = "The file no longer has the draft"
pub const one_word_held = "A cut of 1 word is held"

// Reading the screen and the disk.

pub fn frame_of(editor: HostProcess) -> tui.Frame {
  var pane = tui.Pane.new(80, 24, 0)
  _ = pane.push(editor.terminal_output().bytes)
  pane.frame(0)
}

pub fn screen(editor: HostProcess) -> Text { frame_of(editor).text() }

// Returns the number of changes that the screen calls safe.
pub fn safe_count(editor: HostProcess) -> Int {
  some(status) =
    screen(editor).lines().first_where(line => line.contains("safely written")) else return 0
  (status.words().first() else "").to_int() else panic("the line starts with a number")
}

pub fn journaled() -> Text? {
  bytes = try scenarios.read_file_bytes(journal_name)
  journal.recover(bytes)?.text
}

// Pressing keys.

// Types the keys, and waits for the screen to show the text.
pub fn press(editor: HostProcess, keys: Str, expected: Str) {
  editor.type_text(keys)
  _ = becomes_true(3s, () => screen(editor).contains(expected))
  expect screen(editor).contains(expected)
}

// Types the keys and gives them time, unless the editor has died.
pub fn try_keys(editor: HostProcess, keys: Str) {
  if editor.exit_code() is none { editor.type_text(keys) }
  scenarios.wait(200ms)
}

// Types the keys, saves, and returns what the file then has.
pub fn saved_after(editor: HostProcess, keys: Str) -> Text? {
  try_keys(editor, "{keys}{save}")
  read_file("novel.txt")
}

// Starting and ending the editor.

pub fn open_by_name(name: Str, expected: Str) -> HostProcess {
  editor = start_command(name, has_terminal: true)
  press(editor, "", expected)
  editor
}

pub fn open_editor(expected: Str) -> HostProcess { open_by_name("novel.txt", expected) }

pub fn finish(editor: HostProcess, keys: Str) {
  editor.type_text(keys)
  expect editor.wait_for_exit(3s) == 0
}

pub fn kill(editor: HostProcess) {
  editor.signal(:kill)
  _ = editor.wait_for_exit(3s)
}

// Cuts the power, starts the editor, and keeps all that it recovers.
pub fn restart_after_power_cut() -> HostProcess {
  scenarios.power_loss()
  editor = open_editor("novel.txt")
  if screen(editor).contains("difference") { editor.type_text("{enter}{replace_it}") }
  editor
}

// Returns what a save writes after such a restart.
pub fn draft_after_restart() -> Text {
  finish(restart_after_power_cut(), "{save}{quit}")
  read_file("novel.txt") else panic("it was just saved")
}

// Where scenes begin.

// Runs `scene` on a machine that has the editor, and no files.
pub fn on_machine(scene: fn()) { scenarios.run(main, autostart: false, scene) }

// Runs `scene` with an editor that has just opened a file of `contents`.
pub fn editing(contents: Str, scene: fn(HostProcess)) {
  on_machine(() => {
    write_file("novel.txt", contents)
    scene(open_editor("no unsaved changes"))
  })
}

// Runs `scene` with an editor in which "Dark " has been typed in front of the file's "night".
pub fn while_writing(scene: fn(HostProcess)) {
  editing("night", editor => {
    expect screen(editor).contains("1 word, no unsaved changes")
    press(editor, "Dark ", "5 of 5 changes safely written")
    scene(editor)
  })
}

// Runs `scene` once she has typed "x" in front of `contents`, and saved that.
pub fn after_saving(contents: Str, scene: fn(HostProcess)) {
  editing(contents, editor => {
    press(editor, "x", "1 of 1 change")
    press(editor, save, "no unsaved changes")
    scene(editor)
  })
}

// Runs `scene` after the editor was killed, with `count` safe changes made to a file of `contents`.
pub fn after_kill(contents: Str, keys: Str, count: Size, scene: fn()) {
  editing(contents, editor => {
    press(editor, keys, "{count} of {count} change")
    kill(editor)
    scene()
  })
}

pub const recovered = "No. One.\n\nTwo. Three."

// Runs `scene` after a power cut that came when the draft of "One.\n\nTwo." was `recovered`.
pub fn after_crash(scene: fn()) {
  editing("One.\n\nTwo.", editor => {
    expect screen(editor).contains("One.")
    press(editor, "No. ", "4 of 4 changes")
    press(editor, "{to_end} Three.", "11 of 11 changes")
    scenarios.power_loss()
    scene()
  })
}

pub const three_scenes = "One.\n\nTwo.\n\nThree.\n"

// Runs `scene` once the first of the three scenes is cut and held.
pub fn after_cutting(scene: fn(HostProcess)) {
  editing(three_scenes, editor => {
    press(editor, "{select_down}{select_down}{cut}", one_word_held)
    scene(editor)
  })
}

test "a passage is moved by a cut and a paste" with scenarios {
  editing(three_scenes, editor => {
    press(editor, "{cut}{paste}{select_down}{paste}{select_down}{cut}", "1 of 1 change")
    expect screen(editor).contains(one_word_held)
    press(editor, "{down}{down}{paste}", "2 of 2 changes")
    expect not screen(editor).contains("held")
    finish(editor, "{save}{quit}")
    expect read_file("novel.txt") == "Two.\n\nOne.\n\nThree.\n"
    expect not main_host().edit_disk(disk => disk.is_folder("novel.txt.recovery"))
  })
}

test "Ctrl-C copies a selection and keeps it, and only quits if there's none" with scenarios {
  editing("red hat\r\nblue\r\n", editor => {
    try_keys(editor, "{select_down}{copy_it}{copy_it}")
    expect editor.exit_code() is none and screen(editor).contains("0 of 0 changes")
    expect not screen(editor).contains("held")
    press(editor, "{to_end}{paste}{to_start}{select_word}c", "2 of 2 changes")
    expect saved_after(editor, "") == "chat\r\nblue\r\nred hat\r\n"
    expect saved_after(editor, undo) == "red hat\r\nblue\r\nred hat\r\n"
    expect saved_after(editor, "{to_end}{paste}") == "red hat\r\nblue\r\nred hat\r\nred hat\r\n"
    finish(editor, copy_it)
  })
}

test "a cut stays held through a save, a kill and Ctrl-D, and causes no review" with scenarios {
  after_cutting(editor => {
    press(editor, save, "no unsaved changes")
    kill(editor)
    expect read_file("novel.txt") == "Two.\n\nThree.\n"
    finish(open_editor(one_word_held), "x{quit}{discard}")
    finish(open_editor(one_word_held), "{undo}{quit}")
    finish(open_editor(one_word_held), "{to_end}{paste}{save}{quit}")
    expect read_file("novel.txt") == "Two.\n\nThree.\nOne.\n\n" and read_file(cut_name) is none
  })
}

test "a cut of words that were never saved stays held through a review" with scenarios {
  after_kill("End.\n", "New words {select_home}{cut}", 11, () => {
    write_file("novel.txt", "Other.\n")
    finish(open_editor("changed elsewhere"), quit)
    editor = open_editor("changed elsewhere")
    press(editor, "{left}{enter}{replace_it}", "A cut of 2 words is held")
    expect saved_after(editor, "{to_start}{paste}") == "New words Other.\n"
  })
}

test "a cut is held until it's pasted or undone, or she cuts or copies again" with scenarios {
  (keys, held) = each<(Text, Str?)>(
    (paste, none),
    (undo, none),
    ("{undo}{redo}", some("One.\n\n")),
    ("{paste}{undo}", some("One.\n\n")),
    ("{select_down}{copy_it}", none),
    ("x y{undo}{undo}{undo}", none),
    ("x y{undo}{undo}", some("One.\n\n")),
    ("{cut}{paste_start}pasted{paste_end}", some("One.\n\n")),
    ("{select_down}{cut}", some("Two.\n")),
    ("{select_down}{cut}{undo}", some("One.\n\n")),
  )
  after_cutting(editor => {
    try_keys(editor, keys)
    expect read_file(cut_name) == held and screen(editor).contains("held") == (held is not none)
  })
}

test "a cut isn't called held on a full disk, and she can't quit without it" with scenarios {
  while_writing(editor => {
    set_disk_fault(:full)
    press(editor, "{select_home}{cut}{quit}", "5 of 6 changes safely written. Can't write")
    expect editor.wait_for_exit(3s) is none and not screen(editor).contains("held")
    set_disk_fault(:ok)
    finish(editor, quit)
    expect read_file(cut_name) == "Dark "
  })
}

test "while a cut can't be written, Ctrl-D leaves the journal, which still has the passage"
    with scenarios {
  while_writing(editor => {
    set_disk_fault(:full)
    editor.type_text("{select_home}{cut}x{quit}{discard}")
    expect editor.wait_for_exit(3s) == 1 and journaled() == "Dark night"
    set_disk_fault(:ok)
  })
}

test "Ctrl-K cuts a paragraph, and after another key it begins a new cut" with scenarios {
  editing("a\nb\nc\n", editor => {
    expect saved_after(editor, "{cut_paragraph}{down}{cut_paragraph}{to_start}{paste}") == "c\nb\n"
  })
}

test "Ctrl-K cuts every paragraph that has a selected character or line break" with scenarios {
  (keys, expected) = each<(Text, Str)>(
    ("{select_down}{cut_paragraph}{to_end}{paste}", "blue\r\nend\r\nred hat\r\n"),
    ("{right}{select_down}{cut_paragraph}", "end\r\n"),
  )
  editing("red hat\r\nblue\r\nend\r\n", editor => { expect saved_after(editor, keys) == expected })
}

test "Ctrl-K cuts all of a paragraph that's taller than the screen, and undo lets it go"
    with scenarios {
  contents = "{List.filled(300, "word").join(" ")}\n\nEnd.\n"
  editing(contents, editor => {
    editor.resize(40, 8)
    press(editor, "", "^K")
    press(editor, "{down.repeat(3)}{cut_paragraph}", "A cut of 300 words is held")
    expect journaled() == "End.\n"
    press(editor, undo, "2 of 2 changes")
    expect journaled() == contents and read_file(cut_name) is none
    expect not screen(editor).contains("held")
  })
}

test "with nothing to cut, Ctrl-K leaves an earlier cut held" with scenarios {
  after_cutting(editor => {
    try_keys(editor, "{to_end}{cut_paragraph}{cut_paragraph}")
    expect screen(editor).contains("1 of 1 change") and read_file(cut_name) == "One.\n\n"
    expect saved_after(editor, paste) == "Two.\n\nThree.\nOne.\n\n"
  })
}

test "Ctrl-K is ignored in the line for finding, and keeps the draft when she's quitting"
    with scenarios {
  editing("a\nb\n", editor => {
    try_keys(editor, "{find}a{cut_paragraph}{escape}")
    expect screen(editor).contains("0 of 0 changes")
    press(editor, "x", "1 of 1 change")
    finish(editor, "{quit}{keep}")
    next = open_editor("Recovered")
    expect not screen(next).contains("held") and saved_after(next, enter) == "xa\nb\n"
  })
}

test "a run of Ctrl-K is one cut" with scenarios {
  editing("One.\n\nTwo words.\n\nThree.\n", editor => {
    press(editor, "{right}{right}{cut_paragraph}", one_word_held)
    expect journaled() == "Two words.\n\nThree.\n"
    press(editor, cut_paragraph, "2 of 2 changes")
    expect screen(editor).contains("A cut of 3 words is held")
    finish(editor, "{to_end}{enter}{paste}{save}{quit}")
    expect read_file("novel.txt") == "Three.\n\nOne.\n\nTwo words.\n\n"
    expect not main_host().edit_disk(disk => disk.is_folder("novel.txt.recovery"))
  })
}

test "for Ctrl-K an empty line is a paragraph, and presses past the end add nothing"
    with scenarios {
  editing("a\n\n\nb", editor => {
    expect saved_after(editor, "{down}{cut_paragraph}") == "a\nb"
    try_keys(editor, cut_paragraph.repeat(3))
    expect journaled() == "a\n" and screen(editor).contains("2 of 2 changes")
    expect saved_after(editor, paste) == "a\nb"
  })
}

test "a run of Ctrl-K holds the paragraphs of the presses that aren't undone" with scenarios {
  (keys, draft, held) = each<(Text, Str, Str?)>(
    (undo, "Two.\n\nThree.\n", some("One.\n\n")),
    ("{undo}{redo}", "Three.\n", some("One.\n\nTwo.\n\n")),
    ("{undo}{undo}", three_scenes, none),
    ("{undo}{cut_paragraph}", "Two.\n\n", some("Three.\n")),
    (paste, three_scenes, none),
  )
  editing(three_scenes, editor => {
    try_keys(editor, "{cut_paragraph}{cut_paragraph}{keys}")
    expect journaled() == draft and read_file(cut_name) == held
  })
}

test "Ctrl-K doesn't add to a cut by Ctrl-X, or to one from before a crash" with scenarios {
  after_cutting(editor => {
    has_crashed = each(true, false)
    if has_crashed { kill(editor) }
    current = if has_crashed { open_editor("Recovered") } else { editor }
    if has_crashed { try_keys(current, "{enter}{to_start}") }
    try_keys(current, cut_paragraph)
    expect read_file(cut_name) == "Two.\n\n"
  })
}

test "a run of Ctrl-K on a full disk loses nothing, and can't be saved until it's pasted"
    with scenarios {
  editing(three_scenes, editor => {
    set_disk_fault(:full)
    press(editor, "{cut_paragraph}{cut_paragraph}{save}", "your cut can't be written")
    expect read_file("novel.txt") == three_scenes and not screen(editor).contains("held")
    try_keys(editor, "{to_end}{paste}")
    set_disk_fault(:ok)
    expect saved_after(editor, "") == "Three.\nOne.\n\nTwo.\n\n"
  })
}

test "undoing a paste holds its cut again, and redoing it lets that go" with scenarios {
  editing("Scene.\nOld.\n", editor => {
    press(editor, "{cut_paragraph}{save}{to_end}{paste}{undo}", "3 of 3 changes")
    expect screen(editor).contains(one_word_held)
    if each(true, false) {
      kill(editor)
      expect saved_after(open_editor(one_word_held), paste) == "Scene.\nOld.\n"
    } else {
      press(editor, redo, "4 of 4 changes")
      expect not screen(editor).contains("held")
      finish(editor, "{save}{quit}")
      expect read_file("novel.txt") == "Old.\nScene.\n"
      expect not main_host().edit_disk(disk => disk.is_folder("novel.txt.recovery"))
    }
  })
}

test "redoing a cut holds it again, and undoing one brings back the one before" with scenarios {
  editing("Scene.\nOld.\n", editor => {
    press(editor, "{cut_paragraph}{save}{undo}{redo}", "3 of 3 changes")
    kill(editor)
    next = open_editor(one_word_held)
    press(next, "{cut_paragraph}{undo}", "2 of 2 changes")
    kill(next)
    expect saved_after(open_editor(one_word_held), paste) == "Scene.\nOld.\n"
  })
}

test "undoing a press of a run takes its paragraph out of the cut" with scenarios {
  (keys, notice, expected) = each<(Text, Str?, Str)>(
    (undo, some(one_word_held), "b\nc\na\n"),
    ("{undo}{redo}", some("A cut of 2 words is held"), "c\na\nb\n"),
    ("{undo}{undo}", none, "a\nb\nc\na\n"),
  )
  editing("a\nb\nc\n", editor => {
    try_keys(editor, "{cut_paragraph}{cut_paragraph}{keys}")
    expect screen(editor).contains(notice else "held") == (notice is not none)
    expect saved_after(editor, "{to_end}{paste}") == expected
  })
}

const anns = "Ann met Anna.\nANN planned Ann's day.\n"

test "she finds a phrase, and types over the match that she chose" with scenarios {
  editing(anns, editor => {
    press(editor, "{find}ann", "match 1 of 5")
    press(editor, up, "match 5 of 5")
    press(editor, tab, "match 1 of 3, whole words")
    try_keys(editor, escape)
    press(editor, "{find}Ann{cut}{undo}", "match 1 of 3\n")
    expect screen(editor).contains("0 of 0 changes")
    expect saved_after(editor, "{down}{enter}H") == "Ann met Ha.\nANN planned Ann's day.\n"
  })
}

const rename = "{find}Ann{tab}{replace_with}Mary Ann{replace_all}"
const renamed = "Mary Ann met Anna.\nANN planned Mary Ann's day.\n"

test "replacing all is one change, for a crash and for undo" with scenarios {
  editing(anns, editor => {
    press(editor, rename, "1 of 1 change")
    expect screen(editor).contains("2 matches replaced") and not screen(editor).contains("Find:")
    if each(true, false) {
      kill(editor)
      expect draft_after_restart() == renamed
    } else {
      expect saved_after(editor, undo) == anns and not screen(editor).contains("replaced")
    }
  })
}

test "Ctrl-S and Ctrl-Q close the line for finding, and work as usual" with scenarios {
  (key, expected) = each<(Str, Str)>((save, "no unsaved changes"), (quit, "Discard it"))
  while_writing(editor => {
    press(editor, "{find}c.t", "no matches")
    press(editor, key, expected)
    expect not screen(editor).contains("Find:")
  })
}

test "a cut that's pasted into the line for finding stays held" with scenarios {
  after_cutting(editor => {
    try_keys(editor, "{find}{paste}")
    expect screen(editor).contains("Find: One.\n") and read_file(cut_name) == "One.\n\n"
  })
}

// The last three aren't keys. She types and deletes at the start of the text.
table Action       | keys: Str {
  type_letter      | "{to_row_start}a"
  delete_letter    | "{to_row_start}{delete}"
  save             | save
  quit             | quit
  quit_and_save    | "{quit}{save}"
  quit_and_keep    | "{quit}{keep}"
  quit_and_discard | "{quit}{discard}"
  replace          | replace_it
  go_back          | escape
  change_elsewhere | ""
  kill             | ""
  cut_power        | ""
}

type Actions = List<Action> where it.size <= 12

// What README.md and NOTES.md say of a text of one line. `agreed` is the version of the file that a
// save may replace.
type Model {
  file: Text = "b",
  agreed: Text = "b",
  draft: Text = "b",
  has_journal: Bool = false,
  stage: Stage = :writing,
}

type Stage = writing | asked_to_quit | asked_to_replace(Text) | ended

fn Model.act(edit self, action: Action) {
  match (@stage, action) {
    (:writing, :type_letter) => (@draft, @has_journal) = ("a{@draft}", true)
    (:writing, :delete_letter) if @draft != "" => (@draft, @has_journal) = ("{@draft[1..]}", true)
    (:writing, :save) => @save(:writing)
    (:writing, :quit | :quit_and_save | :quit_and_keep | :quit_and_discard) => @quit(action)
    (:asked_to_quit, :save | :quit_and_save) => @save(:ended)
    (:asked_to_quit, :quit_and_keep) => @stage = :ended
    (:asked_to_quit, :quit_and_discard) => (@stage, @has_journal) = (:ended, false)
    (:asked_to_replace(version), :replace) => {
      (@agreed, @has_journal) = (version, true)
      @save(:writing)
    }
    (_, :go_back) => @stage = :writing
    (_, :change_elsewhere) => @file += "c"
    (_, :kill | :cut_power) => @stage = :ended
    else => {}
  }
}

// A key that comes while it's looking at the file answers nothing.
fn Model.quit(edit self, action: Action) {
  if @draft != @agreed {
    @stage = :asked_to_quit
    @act(action)
  } else if @file == @draft {
    (@stage, @has_journal) = (:ended, false)
  } else {
    (@stage, @has_journal) = (:asked_to_quit, true)
  }
}

fn Model.save(edit self, next: Stage) {
  if @file == @agreed or @file == @draft {
    (@file, @agreed, @has_journal, @stage) = (@draft, @draft, false, next)
  } else {
    @stage = :asked_to_replace(@file)
  }
}

// Starts the editor again, and keeps all that it recovers.
fn Model.reopen(edit self) -> HostProcess {
  @stage = :writing
  if not @has_journal or @draft == @file {
    (@draft, @agreed) = (@file, @file)
    return open_editor("no unsaved changes")
  }

  editor = open_editor("Recovered")
  expect screen(editor).contains("changed elsewhere") == (@file != @agreed)
  press(editor, "{enter}{replace_it}", "not saved")
  @agreed = @file
  editor
}

fn check_against_model(actions: [Action]) {
  on_machine(() => {
    var model = Model {}
    write_file("novel.txt", model.file)
    var editor = model.reopen()
    for action in [Action.type_letter] + actions {
      model.act(action)
      match action {
        :change_elsewhere => write_file("novel.txt", model.file)
        :kill => editor.signal(:kill)
        :cut_power => scenarios.power_loss()
        else => editor.type_text(action.keys)
      }

      scenarios.wait(200ms)
      expect read_file("novel.txt") == model.file
      expect journaled() == if model.has_journal { some(model.draft) } else { none }
      expect (editor.exit_code() is not none) == (model.stage is :ended)
      if model.stage is :ended { editor = model.reopen() }
    }
  })
}

test "whatever she does, the file and the journal hold what a plain model says" (actions: Actions)
    with scenarios {
  check_against_model(actions)
}

test "Ctrl-R starts a journal, even if the save is then refused again" with scenarios {
  check_against_model([:save, :change_elsewhere, :save, :change_elsewhere, :replace, :cut_power])
}

// She cuts and copies the first paragraph, and pastes and adds at the end. `restart` isn't a key.
table Move      | keys: Str {
  cut_paragraph | "{to_start}{cut_paragraph}"
  cut_two       | "{to_start}{cut_paragraph}{cut_paragraph}"
  cut           | "{to_start}{select_down}{cut}"
  copy_it       | "{to_start}{select_down}{copy_it}"
  paste         | "{to_end}{paste}"
  add           | "{to_end}{paste_start}new\n{paste_end}"
  undo          | undo
  undo_two      | "{undo}{undo}"
  redo          | redo
  redo_two      | "{redo}{redo}"
  restart       | ""
}

type Moves = List<Move> where it.size <= 12

// One step for undo: the draft on each side of it, and what it did to the cut.
data Done { before: Text, after: Text, held: Text? = none, let_go: Text? = none }

// What README.md and NOTES.md say of the cut, with whole copies of everything.
type CutModel {
  draft: Text,
  held: Text? = none,
  clipboard: Text = "",
  undos: List<Done> = [],
  redos: List<Done> = [],
}

fn CutModel.first_paragraph(self) -> Text { "{@draft.cut('\n').0}\n" }

fn CutModel.hold(edit self, take passage: Text?) {
  if passage is some(text) { @clipboard = text }
  @held = passage
}

fn CutModel.change(edit self, after: Str, take held: Text?, take let_go: Text?) {
  @undos.push(Done { before: @draft, after, held, let_go })
  @redos.clear()
  @draft = after
}

fn CutModel.cut(edit self, earlier_in_run: Str) {
  if @draft.is_empty() { return }
  (paragraph, let_go) = (@first_paragraph(), copy @held)
  @hold("{earlier_in_run}{paragraph}")
  @change("{@draft[paragraph.size..]}", copy @held, let_go)
}

fn CutModel.undo(edit self) {
  done = @undos.pop() else return
  @draft = done.before
  if done.held is not none or done.let_go is not none { @hold(done.let_go) }
  @redos.push(done)
}

fn CutModel.redo(edit self) {
  var done = @redos.pop() else return
  @draft = done.after
  if done.held is not none and @held is not none { done.let_go = @held }
  if done.held is not none or done.let_go is not none { @hold(done.held) }
  @undos.push(done)
}

fn CutModel.act(edit self, move: Move) {
  match move {
    :cut_paragraph | :cut => @cut("")
    :cut_two => {
      @cut("")
      @cut(copy @clipboard)
    }
    :copy_it => (@clipboard, @held) = (@first_paragraph(), none)
    :paste => if not @clipboard.is_empty() {
      let_go = @held.take()
      @change("{@draft}{@clipboard}", none, let_go)
    }
    :add => @change("{@draft}new\n", none, none)
    :undo => @undo()
    :undo_two => for _ in 0..2 { @undo() }
    :redo => @redo()
    :redo_two => for _ in 0..2 { @redo() }
    :restart => self = CutModel { draft: @draft, held: @held, clipboard: @held else "" }
  }
}

fn check_against_cut_model(moves: [Move]) {
  var model = CutModel { draft: "a\nb\nc\nd\ne\n" }
  editing(copy model.draft, first => {
    var editor = first
    for move in moves + [Move.paste] {
      if move is :copy_it and model.draft.is_empty() { continue }  // That would quit.
      model.act(move)
      try_keys(editor, move.keys)
      if move is :restart {
        kill(editor)
        editor = open_editor("novel.txt")
        if screen(editor).contains("difference") { try_keys(editor, enter) }
      }

      expect (journaled() else read_file("novel.txt")) == model.draft
      expect read_file(cut_name) == model.held
      expect screen(editor).contains("is held") == (model.held is not none)
    }
  })
}

test "however she cuts, pastes, undoes and redoes, what's held is what a plain model says" (
  moves: Moves,
) with scenarios {
  check_against_cut_model([Move.cut_two] + moves)
}

test "when a copy has let the cut go, undo and redo hold what a plain model says" with scenarios {
  check_against_cut_model(
    each<List<Move>>(
      [:cut_two, :copy_it, :undo],
      [:cut_two, :undo, :copy_it, :redo],
      [:cut, :paste, :undo, :copy_it, :redo, :undo],
      [:cut, :copy_it, :paste, :undo_two, :redo_two],
      [:cut, :copy_it, :cut, :undo_two, :redo_two, :undo],
      [:cut, :cut, :undo, :copy_it, :redo, :undo],
    )
  )
}

// Types "New " in front of "old end", and then the keys, with faults. Each of the three words has
// to be in the draft that she gets back, once she has pressed Ctrl-V.
fn check_moving(keys: [Text]) {
  editing("old end", editor => {
    press(editor, "New {to_start}{select_word}", "4 of 4 changes")
    simulate(() => for key in keys { try_keys(editor, key) })
    draft =
      saved_after(restart_after_power_cut(), "{to_end}{paste}") else panic("it was just saved")
    expect ["New ", "old ", "end"].all(word => draft.contains(word))
  })
}

test "whatever fails between a cut and its paste or undo, the passage isn't lost" with scenarios {
  check_moving([cut, save, each<Text>("{to_end}{paste}", undo)])
}

test "whatever fails as she undoes a paste or redoes a cut, the passage isn't lost" with scenarios {
  check_moving(["{cut}{save}{to_end}{paste}", undo, each<Text>(redo, "{undo}{redo}")])
}

test "whatever fails as she cuts, pastes and cuts again at once, no passage is lost"
    with scenarios {
  check_moving(["{cut}{to_end}{paste}{to_start}{select_word}{cut}{save}"])
}

test "whatever fails as she cuts and quits at once, even with Ctrl-D, the passage isn't lost"
    with scenarios {
  check_moving([each<Text>("{cut}{quit}", "{cut}x{quit}{discard}")])
}

// Types the keys into `three_scenes`, with faults. They cut from the start, and paste at the end.
fn check_run(keys: [Text]) {
  editing(three_scenes, editor => {
    simulate(() => for key in keys { try_keys(editor, key) })
    draft = draft_after_restart()
    held = read_file(cut_name)
    match draft {
      "Three.\n" => expect held == "One.\n\nTwo.\n\n"
      "Two.\n\nThree.\n" => expect held is "One.\n\n" | "One.\n\nTwo.\n\n"
      else => expect draft == three_scenes or draft == "Three.\nOne.\n\nTwo.\n\n"
    }
  })
}

test "whatever fails in a run of Ctrl-K, all that the draft lacks is held" with scenarios {
  check_run([cut_paragraph, cut_paragraph, each<Text>("{to_end}{paste}", undo)])
}

test "whatever fails as she presses Ctrl-K twice and saves at once, all that's cut is held"
    with scenarios {
  check_run(["{cut_paragraph}{cut_paragraph}{save}"])
}

test "whatever fails as she replaces all, she gets back all of it or none" with scenarios {
  editing(anns, editor => {
    press(editor, "x{backspace}", "2 of 2 changes")
    simulate(() => try_keys(editor, rename))
    is_safe = safe_count(editor) == 3
    draft = draft_after_restart()
    expect draft == renamed or (draft == anns and not is_safe)
  })
}

test "undoing a redone run of Ctrl-K holds the cut from an earlier start again" with scenarios {
  editing("Scene.\nb\nc\nd\n", first => {
    finish(first, "{cut_paragraph}{save}{quit}")
    editor = open_editor(one_word_held)
    press(editor, cut_paragraph.repeat(2), "A cut of 2 words is held")
    press(editor, undo.repeat(2), "4 of 4 changes")
    expect read_file(cut_name) == "Scene.\n"
    press(editor, redo.repeat(2), "6 of 6 changes")
    expect read_file(cut_name) == "b\nc\n"
    press(editor, undo.repeat(2), "8 of 8 changes")
    kill(editor)

    next = open_editor("no unsaved changes")
    expect not screen(next).contains("difference")
    expect saved_after(next, paste) == "Scene.\nb\nc\nd\n"
  })
}

test "undoing a paste over a selection holds its cut again" with scenarios {
  editing("One.\nTwo.\nEnd.\n", editor => {
    press(editor, "{cut_paragraph}{select_down}{paste}{undo}", "3 of 3 changes")
    expect read_file(cut_name) == "One.\n"
    expect saved_after(editor, "") == "Two.\nEnd.\n"
    expect saved_after(editor, "{to_end}{paste}") == "Two.\nEnd.\nOne.\n"
  })
}

test "an empty file beside the journal counts as no cut" with scenarios {
  on_machine(() => {
    write_file("novel.txt", "a\n")
    write_file(cut_name, "")
    editor = open_editor("no unsaved changes")
    try_keys(editor, paste)
    expect screen(editor).contains("0 of 0 changes") and not screen(editor).contains("held")
  })
}
