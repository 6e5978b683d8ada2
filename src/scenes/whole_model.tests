// The whole program against a plain model of typing, saving, quitting, crashes and changes from
// elsewhere. It covers rules 1 to 3, 6 and 7 in NOTES.md together.
import server/scenarios { HostProcess, read_file, write_file }
import ../keyboard { delete, discard, enter, escape, keep, quit, replace_it, save, to_row_start }
import ../main { journaled, on_machine, open_editor, press, screen }

// The last three aren't keys. She types and deletes at the start of the text.
table Action       | keys: Str {
  type_letter      | "{to_row_start}a"
  delete_letter    | "{to_row_start}{delete}"
  save             | save
  quit             | quit
  quit_and_save    | "{quit}{save}"
  quit_and_keep    | "{quit}{keep}"
  quit_and_discard | "{quit}{discard}"
  replace          | replace_it
  go_back          | escape
  change_elsewhere | ""
  kill             | ""
  cut_power        | ""
}

type Actions = List<Action> where it.size <= 12

// What README.md and NOTES.md say of a text of one line. `agreed` is the version of the file that a
// save may replace.
type Model {
  file: Text = "b",
  agreed: Text = "b",
  draft: Text = "b",
  has_journal: Bool = false,
  stage: Stage = :writing,
}

type Stage = writing | asked_to_quit | asked_to_replace(Text) | ended

fn Model.act(edit self, action: Action) {
  match (@stage, action) {
    (:writing, :type_letter) => (@draft, @has_journal) = ("a{@draft}", true)
    (:writing, :delete_letter) if @draft != "" => (@draft, @has_journal) = ("{@draft[1..]}", true)
    (:writing, :save) => @save(:writing)
    (:writing, :quit | :quit_and_save | :quit_and_keep | :quit_and_discard) => @quit(action)
    (:asked_to_quit, :save | :quit_and_save) => @save(:ended)
    (:asked_to_quit, :quit_and_keep) => @stage = :ended
    (:asked_to_quit, :quit_and_discard) => (@stage, @has_journal) = (:ended, false)
    (:asked_to_replace(version), :replace) => {
      (@agreed, @has_journal) = (version, true)
      @save(:writing)
    }
    (_, :go_back) => @stage = :writing
    (_, :change_elsewhere) => @file += "c"
    (_, :kill | :cut_power) => @stage = :ended
    else => {}
  }
}

// A key that comes while it's looking at the file answers nothing.
fn Model.quit(edit self, action: Action) {
  if @draft != @agreed {
    @stage = :asked_to_quit
    @act(action)
  } else if @file == @draft {
    (@stage, @has_journal) = (:ended, false)
  } else {
    (@stage, @has_journal) = (:asked_to_quit, true)
  }
}

fn Model.save(edit self, next: Stage) {
  if @file == @agreed or @file == @draft {
    (@file, @agreed, @has_journal, @stage) = (@draft, @draft, false, next)
  } else {
    @stage = :asked_to_replace(@file)
  }
}

// Starts the editor again, and keeps all that it recovers.
fn Model.reopen(edit self) -> HostProcess {
  @stage = :writing
  if not @has_journal or @draft == @file {
    (@draft, @agreed) = (@file, @file)
    return open_editor("no unsaved changes")
  }

  editor = open_editor("Recovered")
  expect screen(editor).contains("changed elsewhere") == (@file != @agreed)
  press(editor, "{enter}{replace_it}", "not saved")
  @agreed = @file
  editor
}

fn check_against_model(actions: [Action]) {
  on_machine(() => {
    var model = Model {}
    write_file("novel.txt", model.file)
    var editor = model.reopen()
    for action in [Action.type_letter] + actions {
      model.act(action)
      match action {
        :change_elsewhere => write_file("novel.txt", model.file)
        :kill => editor.signal(:kill)
        :cut_power => scenarios.power_loss()
        else => editor.type_text(action.keys)
      }

      scenarios.wait(200ms)
      expect read_file("novel.txt") == model.file
      expect journaled() == if model.has_journal { some(model.draft) } else { none }
      expect (editor.exit_code() is not none) == (model.stage is :ended)
      if model.stage is :ended { editor = model.reopen() }
    }
  })
}

test "whatever she does, the file and the journal hold what a plain model says" (actions: Actions)
    with scenarios {
  check_against_model(actions)
}

test "Ctrl-R starts a journal, even if the save is then refused again" with scenarios {
  check_against_model([:save, :change_elsewhere, :save, :change_elsewhere, :replace, :cut_power])
}
