// A file that something else has changed isn't replaced until she says so. This is rule 3 in
// NOTES.md, whose second half is in undoing_reviews.tests.
import server/scenarios { HostProcess, read_file, set_disk_fault, start_command, write_file }
import ../keyboard { compare, enter, escape, left, quit, replace_it, save, undo }
import ../main {
  after_crash, draft_after_restart, finish, journaled, nothing_replaced, open_editor, press,
  recovered, safe_count, screen, try_keys, while_writing,
}

test "a change that's made elsewhere during a slow save is noticed" with scenarios {
  while_writing(editor => {
    copies = scenarios.count_files_containing("Dark night")
    set_disk_fault(:slow(1s))
    editor.type_text(save)

    // By now the save has read the file, and written the copy that's to take its place.
    scenarios.wait_for(1m, () => scenarios.count_files_containing("Dark night") > copies)
    write_file("novel.txt", "day")
    set_disk_fault(:ok)
    press(editor, "", nothing_replaced)
    expect read_file("novel.txt") == "day" and journaled() == "Dark night"
  })
}

test "a save asks before it replaces a file that was changed elsewhere" with scenarios {
  while_writing(editor => {
    write_file("novel.txt", "day")
    press(editor, "{save}{quit}", nothing_replaced)
    press(editor, "yes, really{enter}{escape}", "Dark night")
    expect read_file("novel.txt") == "day"
    press(editor, save, nothing_replaced)
    press(editor, replace_it, "no unsaved changes")
    expect read_file("novel.txt") == "Dark night"
  })
}

test "a file that was changed elsewhere can be merged with the draft" with scenarios {
  while_writing(editor => {
    write_file("novel.txt", "Chapter 1\nnight")
    press(editor, save, nothing_replaced)
    press(editor, compare, "difference 1 of 2")
    press(editor, "{left}{enter}", "leave out 1 paragraph ")
    finish(editor, "{replace_it}{save}{quit}")
    expect read_file("novel.txt") == "Chapter 1\nDark night"
  })
}

test "leaving a refused save's comparison changes nothing, and the next save asks again"
    with scenarios {
  while_writing(editor => {
    write_file("novel.txt", "day")
    press(editor, save, nothing_replaced)
    press(editor, "{compare}{left}", "Your draft")
    press(editor, escape, "5 of 5 changes")
    press(editor, save, nothing_replaced)
    expect read_file("novel.txt") == "day" and journaled() == "Dark night"
  })
}

test "she's warned before she takes paragraphs from a file that isn't UTF-8" with scenarios {
  while_writing(editor => {
    write_file("novel.txt", concat(["caf", [0xe9]]))
    press(editor, save, nothing_replaced)
    press(editor, "{compare}<{enter}", "Carry on, and replace the file")
    expect screen(editor).contains("isn't UTF-8")
  })
}

test "a recovery asks before replacing a file that was changed since the journal began"
    with scenarios {
  after_crash(() => {
    write_file("novel.txt", "One!\n\nTwo.")
    editor = open_editor("changed elsewhere since the journal began")
    press(editor, enter, "leave out 2 paragraphs")
    press(editor, "{save}{enter}y{escape}", "[x] keep")
    scenarios.wait(1s)
    press(editor, "{left}{enter}", "leave out 1 paragraph ")
    press(editor, replace_it, "not saved")
    expect read_file("novel.txt") == "One!\n\nTwo."
    finish(editor, "{save}{quit}")
    expect read_file("novel.txt") == "One!\n\nTwo. Three."
  })
}

const theirs = "One!\n\nTwo."

test "whatever fails before her Ctrl-R, both versions are left and she's asked again"
    with scenarios {
  after_crash(() => {
    write_file("novel.txt", theirs)
    simulate(() => {
      editor = start_command("novel.txt", has_terminal: true)
      for key in ["", left, enter, save] { try_keys(editor, key) }
    })

    scenarios.power_loss()
    press(open_editor("changed elsewhere since the journal began"), enter, "leave out 2 paragraphs")
    expect read_file("novel.txt") == theirs and journaled() == recovered
  })
}

const merged = "One!\n\nTwo. Three."

// Runs `scene` at the question that ends a review of a file that was changed elsewhere.
fn at_the_question(choices: Str, scene: fn(HostProcess)) {
  after_crash(() => {
    write_file("novel.txt", theirs)
    editor = open_editor("changed elsewhere since the journal began")
    press(editor, "{choices}{enter}", "Carry on, and replace the file")
    scene(editor)
  })
}

test "whatever fails at her Ctrl-R, that answer never survives without her choices" with scenarios {
  at_the_question(left, editor => {
    simulate(() => try_keys(editor, replace_it))
    is_choice_safe = safe_count(editor) == 1

    scenarios.power_loss()
    is_asked_again = screen(open_editor("Recovered")).contains("changed elsewhere")
    expect read_file("novel.txt") == theirs
    expect journaled() == if is_asked_again { recovered } else { merged }
    expect not (is_choice_safe and is_asked_again)
  })
}

test "whatever fails, a Ctrl-R that changes no text loses none" with scenarios {
  at_the_question("", editor => {
    simulate(() => try_keys(editor, replace_it))
    expect read_file("novel.txt") == theirs and draft_after_restart() == recovered
  })
}

test "whatever fails as she presses Ctrl-R, saves and quits at once, all that she chose is left"
    with scenarios {
  at_the_question(left, editor => {
    simulate(() => try_keys(editor, "{replace_it}{save}{quit}"))
    has_quit = editor.exit_code() == 0
    is_choice_safe = safe_count(editor) == 1

    scenarios.power_loss()
    expect read_file("novel.txt") == merged or (read_file("novel.txt") == theirs and not has_quit)
    if journaled() == recovered {
      expect not is_choice_safe
      _ = open_editor("changed elsewhere since the journal began")
    } else {
      expect draft_after_restart() == merged
    }
  })
}

test "whatever fails as she undoes her choices, her Ctrl-R never survives without them"
    with scenarios {
  at_the_question(left, editor => {
    press(editor, replace_it, "1 of 1 change")
    simulate(() => for key in [undo, save] { try_keys(editor, key) })
    is_undo_safe = safe_count(editor) == 2

    scenarios.power_loss()
    is_asked_again = screen(open_editor("Recovered")).contains("changed elsewhere")
    expect read_file("novel.txt") == theirs
    expect if journaled() == merged {
      not is_undo_safe
    } else {
      journaled() == recovered and is_asked_again
    }
  })
}

test "her Ctrl-R doesn't cover a version that came while the question was open" with scenarios {
  at_the_question(left, editor => {
    write_file("novel.txt", "Later.")
    press(editor, replace_it, "1 of 1 change")
    press(editor, save, nothing_replaced)
    scenarios.power_loss()
    _ = open_editor("changed elsewhere since the journal began")
    expect read_file("novel.txt") == "Later." and journaled() == merged
  })
}

test "whatever fails, a file that was changed elsewhere isn't replaced without her answer"
    with scenarios {
  while_writing(editor => {
    write_file("novel.txt", "day")
    simulate(() => for key in ["a", save, escape, "b", save] { try_keys(editor, key) })
    scenarios.power_loss()
    _ = open_editor("changed elsewhere since the journal began")
    expect read_file("novel.txt") == "day"
  })
}
