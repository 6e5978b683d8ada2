// Recovering after a crash, and its review. These are rules 4, 5 and 8 in NOTES.md.
import server/scenarios { HostProcess, read_file, set_disk_fault, start_command, write_file }
import ../keyboard {
  backspace, cut_paragraph, down, end_key, enter, home, left, page_down, page_up, quit, replace_it,
  save, tab, to_end, to_next_word, to_row_end, to_row_start, undo,
}
import ../main {
  after_crash, after_kill, draft_after_restart, editing, finish, frame_of, journaled, on_machine,
  open_editor, press, recovered, safe_count, saved_after, screen, try_keys, while_writing,
}

test "README.md's example runs as it's shown" with scenarios {
  editing("She ran home.\n", editor => {
    press(editor, "{to_next_word}{to_next_word}all the way ", "12 of 12 changes safely written")
    editor.signal(:hup)
    expect editor.wait_for_exit(3s) is not none

    next = open_editor("difference 1 of 1")
    shown = [
      "  On disk                                 Recovered",
      "▌ [ ]                                   │ [x] keep",
      "▌ She ran home.                         │ She ran all the way home.",
    ]
    expect screen(next).contains(shown.join("\n"))
    finish(next, "{enter}{save}{quit}")
    expect read_file("novel.txt") == "She ran all the way home.\n"
  })
}

test "after a power cut, she keeps either version of each paragraph and carries on" with scenarios {
  after_crash(() => {
    editor = open_editor("difference 1 of 2")
    expect screen(editor).contains("Two. Three.") and not screen(editor).contains("elsewhere")
    press(editor, "{left}{down}{enter}", "3 words, not saved")
    expect read_file("novel.txt") == "One.\n\nTwo."
    finish(editor, " Four.{save}{quit}")
    expect read_file("novel.txt") == "One.\n\nTwo. Three. Four." and journaled() is none
  })
}

test "Ctrl-A and Ctrl-E go to a row's ends, and End, Home and Tab move through a review"
    with scenarios {
  after_kill("a\nb\nc\n", "{to_row_end}1{down}{to_row_end}2{down}{to_row_start}3", 3, () => {
    editor = open_editor("difference 1 of 3")
    press(editor, end_key, "difference 3 of 3")
    press(editor, home, "difference 1 of 3")
    press(editor, tab, "difference 2 of 3")
    expect saved_after(editor, "{left}{enter}!") == "a1\nb!\n3c\n"
  })
}

test "a paragraph is beside its other version, between a cut one and a new one" with scenarios {
  hens = "Ann fed the hens and counted the eggs."
  (keys, start) =
    each<(Text, Text)>(("{down}{left}", hens), (left, "It was raining.\n\n{hens} Twice."))
  typed = "{cut_paragraph}{end_key} Twice.{enter}{enter}A boat came in."
  after_kill("It was raining.\n\n{hens}\n\nThe end.\n", typed, 25, () => {
    editor = open_editor("difference 1 of 3")
    expect saved_after(editor, "{keys}{enter}") == "{start}\n\nA boat came in.\n\nThe end.\n"
  })
}

test "two paragraphs are paired if they share exactly half of their words, and not with fewer"
    with scenarios {
  (typed, count) = each<(Str, Int)>(("one two five six", 3), ("one five six seven", 2))
  keys = "{cut_paragraph}{cut_paragraph}{typed}{enter}Boat.{enter}"
  after_kill("Rain.\none two three four\n", keys, typed.size + 9, () => {
    _ = open_editor("difference 1 of {count}")
  })
}

test "the terminal shows the recovered words underlined" with scenarios {
  after_crash(() => {
    runs = frame_of(open_editor("Three.")).runs().flat_map(row => row)
    underlined = runs.filter(run => run.style.underline and not run.text.is_blank())
    expect underlined.map(run => run.text.trim()).join(" ") == "On disk Recovered No. Three."
  })
}

const out_of_view = "More changed words"

// Runs `scene` in the review of " ZEBRA" at the end of 300 words, with `prefix` typed before them.
fn in_long_review(prefix: Str, scene: fn(HostProcess)) {
  words = List.filled_by(300, n => "w{(n + 1).zero_pad(3)}").join(" ")
  after_kill("{words}\n", "{prefix}{to_end}{left} ZEBRA", prefix.size + 6, () => {
    scene(open_editor("difference 1 of 1"))
  })
}

fn shows_marks(editor: HostProcess, in_file: Str, in_draft: Str) -> Bool {
  screen(editor).lines().any(row => row.starts_with("▌ {in_file}") and row.contains("│ {in_draft}"))
}

test "a review opens at the word that was added to a long paragraph" with scenarios {
  is_small = each(false, true)
  in_long_review("", editor => {
    if is_small {
      editor.resize(40, 8)
      scenarios.wait(1s)
      expect screen(editor).lines().count(row => not row.is_blank()) <= 8
    }

    expect screen(editor).contains("ZEBRA") and shows_marks(editor, "[ ]", "[x] keep")
    expect not screen(editor).contains(out_of_view)
    press(editor, left, "▌ [x] keep")
    expect screen(editor).contains("ZEBRA") and shows_marks(editor, "[x] keep", "[ ]")
    press(editor, page_up.repeat(100), "w001")
    expect shows_marks(editor, "[x] keep", "[ ]") and screen(editor).contains(out_of_view)
  })
}

test "a review opens at the first of a long paragraph's changes, and says that there's more"
    with scenarios {
  in_long_review("A", editor => {
    expect screen(editor).contains("Aw001") and screen(editor).contains(out_of_view)
    press(editor, page_down.repeat(5), "ZEBRA")
  })
}

test "undo takes back the choices of a review" with scenarios {
  after_crash(() => {
    editor = open_editor("Recovered")
    press(editor, "<{enter}", "no unsaved changes")
    press(editor, undo, "2 of 2 changes")
    expect journaled() == recovered
  })
}

test "a review that's left or cut short starts again" with scenarios {
  after_crash(() => {
    finish(open_editor("difference 1 of 2"), "<{quit}")
    press(open_editor("difference 1 of 2"), "{left}{down}", "difference 2 of 2")
    scenarios.power_loss()
    _ = open_editor("difference 1 of 2")
    expect journaled() == recovered and read_file("novel.txt") == "One.\n\nTwo."
  })
}

test "a draft is recovered even if its file is gone or garbled" with scenarios {
  after_crash(() => {
    if each(true, false) {
      scenarios.remove_file("novel.txt")
    } else {
      write_file("novel.txt", [0xff, 0])
    }

    finish(open_editor("changed elsewhere"), "{enter}{replace_it}{save}{quit}")
    expect read_file("novel.txt") == recovered
  })
}

test "there's no review if the file has all that the journal has" with scenarios {
  after_crash(() => {
    write_file("novel.txt", recovered)
    finish(open_editor("no unsaved changes"), quit)
    expect journaled() is none
  })
}

test "there's no review if the draft's own CR has become part of the file's line break"
    with scenarios {
  on_machine(() => {
    write_file("novel.txt", "a\rb\nc")
    press(open_editor("no unsaved changes"), "{to_end}{left}{left}{backspace}", "1 of 1 change")
    scenarios.power_loss()
    write_file("novel.txt", each("a\r\nc", "a\nc"))
    finish(open_editor("no unsaved changes"), quit)
    expect journaled() is none
  })
}

test "whatever fails during a recovery, nothing more is lost" with scenarios {
  after_crash(() => {
    var is_choice_safe = false
    simulate(() => {
      editor = start_command("novel.txt", has_terminal: true)
      for key in ["", left, enter, save, quit] {
        try_keys(editor, key)
        if safe_count(editor) == 1 { is_choice_safe = true }
      }
    })

    draft = draft_after_restart()
    expect draft == "One.\n\nTwo. Three." or (draft == recovered and not is_choice_safe)
  })
}

test "a draft that a review has shown survives a power cut, even if it was never synced"
    with scenarios {
  while_writing(editor => {
    set_disk_fault(:slow(10s))
    press(editor, "red ", "5 of 9 changes")
    scenarios.wait(15s * each(0..3))
    editor.signal(:kill)
    set_disk_fault(:ok)
    _ = open_editor("Recovered")
    shown = journaled()
    expect draft_after_restart() == shown
  })
}
