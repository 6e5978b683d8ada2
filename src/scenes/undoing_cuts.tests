// What undo and redo do to the held cut. This is the second half of rule 9 in NOTES.md, whose
// simulations are in cutting.tests.
import server/scenarios { main_host, read_file }
import ../keyboard {
  copy_it, cut, cut_paragraph, enter, paste, paste_end, paste_start, quit, redo, save, select_down,
  to_end, to_start, undo,
}
import ../main {
  cut_name, editing, finish, journaled, kill, one_word_held, open_editor, press, saved_after,
  screen, three_scenes, try_keys,
}

test "undoing a paste holds its cut again, and redoing it lets that go" with scenarios {
  editing("Scene.\nOld.\n", editor => {
    press(editor, "{cut_paragraph}{save}{to_end}{paste}{undo}", "3 of 3 changes")
    expect screen(editor).contains(one_word_held)
    if each(true, false) {
      kill(editor)
      expect saved_after(open_editor(one_word_held), paste) == "Scene.\nOld.\n"
    } else {
      press(editor, redo, "4 of 4 changes")
      expect not screen(editor).contains("held")
      finish(editor, "{save}{quit}")
      expect read_file("novel.txt") == "Old.\nScene.\n"
      expect not main_host().edit_disk(disk => disk.is_folder("novel.txt.recovery"))
    }
  })
}

test "undoing a paste over a selection holds its cut again" with scenarios {
  editing("One.\nTwo.\nEnd.\n", editor => {
    press(editor, "{cut_paragraph}{select_down}{paste}{undo}", "3 of 3 changes")
    expect read_file(cut_name) == "One.\n"
    expect saved_after(editor, "") == "Two.\nEnd.\n"
    expect saved_after(editor, "{to_end}{paste}") == "Two.\nEnd.\nOne.\n"
  })
}

test "redoing a cut holds it again, and undoing one brings back the one before" with scenarios {
  editing("Scene.\nOld.\n", editor => {
    press(editor, "{cut_paragraph}{save}{undo}{redo}", "3 of 3 changes")
    kill(editor)
    next = open_editor(one_word_held)
    press(next, "{cut_paragraph}{undo}", "2 of 2 changes")
    kill(next)
    expect saved_after(open_editor(one_word_held), paste) == "Scene.\nOld.\n"
  })
}

test "undoing a press of a run takes its paragraph out of the cut" with scenarios {
  (keys, notice, expected) = each<(Text, Str?, Str)>(
    (undo, some(one_word_held), "b\nc\na\n"),
    ("{undo}{redo}", some("A cut of 2 words is held"), "c\na\nb\n"),
    ("{undo}{undo}", none, "a\nb\nc\na\n"),
  )
  editing("a\nb\nc\n", editor => {
    try_keys(editor, "{cut_paragraph}{cut_paragraph}{keys}")
    expect screen(editor).contains(notice else "held") == (notice is not none)
    expect saved_after(editor, "{to_end}{paste}") == expected
  })
}

test "a run of Ctrl-K holds the paragraphs of the presses that aren't undone" with scenarios {
  (keys, draft, held) = each<(Text, Str, Str?)>(
    (undo, "Two.\n\nThree.\n", some("One.\n\n")),
    ("{undo}{redo}", "Three.\n", some("One.\n\nTwo.\n\n")),
    ("{undo}{undo}", three_scenes, none),
    ("{undo}{cut_paragraph}", "Two.\n\n", some("Three.\n")),
    (paste, three_scenes, none),
  )
  editing(three_scenes, editor => {
    try_keys(editor, "{cut_paragraph}{cut_paragraph}{keys}")
    expect journaled() == draft and read_file(cut_name) == held
  })
}

test "undoing a redone run of Ctrl-K holds the cut from an earlier start again" with scenarios {
  editing("Scene.\nb\nc\nd\n", first => {
    finish(first, "{cut_paragraph}{save}{quit}")
    editor = open_editor(one_word_held)
    press(editor, cut_paragraph.repeat(2), "A cut of 2 words is held")
    press(editor, undo.repeat(2), "4 of 4 changes")
    expect read_file(cut_name) == "Scene.\n"
    press(editor, redo.repeat(2), "6 of 6 changes")
    expect read_file(cut_name) == "b\nc\n"
    press(editor, undo.repeat(2), "8 of 8 changes")
    kill(editor)

    next = open_editor("no unsaved changes")
    expect not screen(next).contains("difference")
    expect saved_after(next, paste) == "Scene.\nb\nc\nd\n"
  })
}

// She cuts and copies the first paragraph, and pastes and adds at the end. `restart` isn't a key.
table Move      | keys: Str {
  cut_paragraph | "{to_start}{cut_paragraph}"
  cut_two       | "{to_start}{cut_paragraph}{cut_paragraph}"
  cut           | "{to_start}{select_down}{cut}"
  copy_it       | "{to_start}{select_down}{copy_it}"
  paste         | "{to_end}{paste}"
  add           | "{to_end}{paste_start}new\n{paste_end}"
  undo          | undo
  undo_two      | "{undo}{undo}"
  redo          | redo
  redo_two      | "{redo}{redo}"
  restart       | ""
}

type Moves = List<Move> where it.size <= 12

// One step for undo: the draft on each side of it, and what it did to the cut.
data Done { before: Text, after: Text, held: Text? = none, let_go: Text? = none }

// What README.md and NOTES.md say of the cut, with whole copies of everything.
type CutModel {
  draft: Text,
  held: Text? = none,
  clipboard: Text = "",
  undos: List<Done> = [],
  redos: List<Done> = [],
}

fn CutModel.first_paragraph(self) -> Text { "{@draft.cut('\n').0}\n" }

fn CutModel.hold(edit self, take passage: Text?) {
  if passage is some(text) { @clipboard = text }
  @held = passage
}

fn CutModel.change(edit self, after: Str, take held: Text?, take let_go: Text?) {
  @undos.push(Done { before: @draft, after, held, let_go })
  @redos.clear()
  @draft = after
}

fn CutModel.cut(edit self, earlier_in_run: Str) {
  if @draft.is_empty() { return }
  (paragraph, let_go) = (@first_paragraph(), copy @held)
  @hold("{earlier_in_run}{paragraph}")
  @change("{@draft[paragraph.size..]}", copy @held, let_go)
}

fn CutModel.undo(edit self) {
  done = @undos.pop() else return
  @draft = done.before
  if done.held is not none or done.let_go is not none { @hold(done.let_go) }
  @redos.push(done)
}

fn CutModel.redo(edit self) {
  var done = @redos.pop() else return
  @draft = done.after
  if done.held is not none and @held is not none { done.let_go = @held }
  if done.held is not none or done.let_go is not none { @hold(done.held) }
  @undos.push(done)
}

fn CutModel.act(edit self, move: Move) {
  match move {
    :cut_paragraph | :cut => @cut("")
    :cut_two => {
      @cut("")
      @cut(copy @clipboard)
    }
    :copy_it => (@clipboard, @held) = (@first_paragraph(), none)
    :paste => if not @clipboard.is_empty() {
      let_go = @held.take()
      @change("{@draft}{@clipboard}", none, let_go)
    }
    :add => @change("{@draft}new\n", none, none)
    :undo => @undo()
    :undo_two => for _ in 0..2 { @undo() }
    :redo => @redo()
    :redo_two => for _ in 0..2 { @redo() }
    :restart => self = CutModel { draft: @draft, held: @held, clipboard: @held else "" }
  }
}

fn check_against_cut_model(moves: [Move]) {
  var model = CutModel { draft: "a\nb\nc\nd\ne\n" }
  editing(copy model.draft, first => {
    var editor = first
    for move in moves + [Move.paste] {
      if move is :copy_it and model.draft.is_empty() { continue }  // That would quit.
      model.act(move)
      try_keys(editor, move.keys)
      if move is :restart {
        kill(editor)
        editor = open_editor("novel.txt")
        if screen(editor).contains("difference") { try_keys(editor, enter) }
      }

      expect (journaled() else read_file("novel.txt")) == model.draft
      expect read_file(cut_name) == model.held
      expect screen(editor).contains("is held") == (model.held is not none)
    }
  })
}

test "however she cuts, pastes, undoes and redoes, what's held is what a plain model says" (
  moves: Moves,
) with scenarios {
  check_against_cut_model([Move.cut_two] + moves)
}

test "when a copy has let the cut go, undo and redo hold what a plain model says" with scenarios {
  check_against_cut_model(
    each<List<Move>>(
      [:cut_two, :copy_it, :undo],
      [:cut_two, :undo, :copy_it, :redo],
      [:cut, :paste, :undo, :copy_it, :redo, :undo],
      [:cut, :copy_it, :paste, :undo_two, :redo_two],
      [:cut, :copy_it, :cut, :undo_two, :redo_two, :undo],
      [:cut, :cut, :undo, :copy_it, :redo, :undo],
    )
  )
}
