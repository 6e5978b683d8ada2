// Undoing a review takes back its Ctrl-R. This is the second half of rule 3 in NOTES.md, whose
// simulations are in changed_elsewhere.tests.
import server/scenarios { HostProcess, read_file, set_disk_fault, write_file }
import ../keyboard { compare, down, enter, escape, left, redo, replace_it, save, to_start, undo }
import ../main {
  editing, journaled, kill, nothing_replaced, open_editor, press, saved_after, screen, try_keys,
}

const with_note = "a\nNote.\n"

// Runs `scene` once a review has brought a note from elsewhere into her draft, "xa\n".
fn after_merging(scene: fn(HostProcess)) {
  editing("a\n", editor => {
    press(editor, "x", "1 of 1 change")
    write_file("novel.txt", with_note)
    press(editor, save, nothing_replaced)
    press(editor, "{compare}{down}{left}{enter}{replace_it}", "2 of 2 changes")
    expect journaled() == "xa\nNote.\n"
    scene(editor)
  })
}

test "undoing a review takes back its Ctrl-R, and a redo doesn't give that again" with scenarios {
  (keys, draft) = each<(Text, Str)>((undo, "xa\n"), ("{undo}{redo}", "xa\nNote.\n"))
  after_merging(editor => {
    press(editor, "{keys}{save}", nothing_replaced)
    expect read_file("novel.txt") == with_note
    press(editor, replace_it, "no unsaved changes")
    expect read_file("novel.txt") == draft
  })
}

test "a crash doesn't give back the Ctrl-R of a review that she undid" with scenarios {
  after_merging(editor => {
    press(editor, undo, "3 of 3 changes")
    kill(editor)
    press(open_editor("changed elsewhere since the journal began"), enter, "Carry on, and replace")
  })
}

test "once a review is saved, undoing it is a change like any other" with scenarios {
  after_merging(editor => {
    if each(true, false) {
      expect saved_after(editor, "") == "xa\nNote.\n"
    } else {
      editor.type_text(save)
    }

    expect saved_after(editor, undo) == "xa\n"
  })
}

test "a review whose save has failed is still taken back" with scenarios {
  after_merging(editor => {
    set_disk_fault(:full)
    press(editor, "{save}{undo}", "The file wasn't saved")
    set_disk_fault(:ok)
    press(editor, save, nothing_replaced)
  })
}

test "a review that changes nothing leaves its Ctrl-R standing, whatever she undoes"
    with scenarios {
  after_merging(editor => {
    expect saved_after(editor, "") == "xa\nNote.\n"
    write_file("novel.txt", "Other.\n")
    press(editor, save, nothing_replaced)
    expect saved_after(editor, "{compare}{enter}{replace_it}{undo}") == "xa\n"
  })
}

test "undoing a review that isn't saved also takes back a later Ctrl-R" with scenarios {
  after_merging(editor => {
    press(editor, "{undo}{redo}{save}", nothing_replaced)
    press(editor, "{compare}{enter}{replace_it}{undo}", "5 of 5 changes")
    press(editor, save, nothing_replaced)
    expect read_file("novel.txt") == with_note
  })
}

test "once a review is undone, a file that's changed back no longer counts as changed"
    with scenarios {
  after_merging(editor => {
    write_file("novel.txt", "a\n")
    expect saved_after(editor, undo) == "xa\n"
  })
}

test "undoing the second of two reviews leaves the first one's Ctrl-R standing" with scenarios {
  editing("a\n", editor => {
    press(editor, "x", "1 of 1 change")
    for done, version in ["a\nOne.\n", "a\nOne.\nTwo.\n"] {
      write_file("novel.txt", version)
      press(editor, save, nothing_replaced)
      press(editor, "{compare}{down}{left}{enter}{replace_it}", "{done + 2} of {done + 2} changes")
    }

    press(editor, "{undo}{save}", nothing_replaced)
    try_keys(editor, escape)
    write_file("novel.txt", "a\nOne.\n")
    expect saved_after(editor, "") == "xa\nOne.\n" and not screen(editor).contains(nothing_replaced)
  })
}

// `merge` tries to save, and if it's asked, keeps the file's side of a comparison. `add_note` is
// done elsewhere, and `restart` keeps the file's side of a recovery.
type Turn = type_word | undo | redo | save | merge | add_note | restart
type Turns = List<Turn> where it.size <= 10

// Answers any question that's about the file by keeping all of that.
fn keep_the_file(editor: HostProcess) {
  if screen(editor).contains(nothing_replaced) { try_keys(editor, compare) }
  if screen(editor).contains("difference") { try_keys(editor, "<{enter}") }
  if screen(editor).contains("leave out 0 paragraphs") { try_keys(editor, replace_it) }
}

// She never agrees to leave out a note, so none may go until a save of her own has had it.
fn check_notes(turns: [Turn]) {
  editing("a\n", first => {
    var editor = first, unsaved_notes = List<Text>()
    for number, turn in turns + [Turn.undo, :save] {
      before = read_file("novel.txt") else panic("there's a file")
      match turn {
        :type_word => try_keys(editor, "{to_start}x ")
        :undo => try_keys(editor, undo)
        :redo => try_keys(editor, redo)
        :save | :merge => try_keys(editor, save)
        :add_note => {
          unsaved_notes.push("Note {number}.")
          write_file("novel.txt", "{before}Note {number}.\n")
        }
        :restart => {
          scenarios.power_loss()
          editor = open_editor("novel.txt")
          keep_the_file(editor)
        }
      }

      file = read_file("novel.txt") else panic("there's a file")
      expect unsaved_notes.all(note => file.contains(note))
      if not screen(editor).contains(nothing_replaced) {
        if turn is :save | :merge { unsaved_notes.clear() }
      } else if turn is :merge {
        keep_the_file(editor)
      } else {
        try_keys(editor, escape)
      }
    }
  })
}

test "however she merges, undoes and redoes, no save drops a note from elsewhere unasked" (
  turns: Turns,
) with scenarios {
  check_notes([Turn.type_word, :add_note, each(Turn.merge, :restart)] + turns)
}
