// The journal as she writes, with a full disk, a slow one, signals and faults. These are rules 1
// and 2 in NOTES.md.
import server/scenarios { HostProcess, read_file, set_disk_fault, write_file }
import ../keyboard { backspace, paste_end, paste_start, quit, save }
import ../main {
  draft_after_restart, journaled, on_machine, open_editor, press, safe_count, screen, try_keys,
  while_writing,
}
import ./mishaps { Mishap }

test "typing goes on while the disk is full, and isn't called safe" with scenarios {
  while_writing(editor => {
    set_disk_fault(:full)
    press(editor, "red ", "5 of 9 changes safely written. Can't write the journal")
    press(editor, "{save}{quit}", "The file wasn't saved")
    set_disk_fault(:ok)
    press(editor, "", "9 of 9 changes safely written")
    expect journaled() == "Dark red night"
  })
}

test "typing doesn't wait for a slow disk" with scenarios {
  while_writing(editor => {
    set_disk_fault(:slow(10s))
    press(editor, "a", "5 of 6 changes")
    press(editor, "b", "5 of 7 changes")
    set_disk_fault(:ok)
  })
}

test "a signal leaves the draft in the journal" with scenarios {
  while_writing(editor => {
    editor.signal(each(:term, :hup))
    expect editor.wait_for_exit(3s) is not none and journaled() == "Dark night"
  })
}

test "after a signal, the keeper waits for a slow disk to take the last changes" with scenarios {
  while_writing(editor => {
    set_disk_fault(:slow(10s))
    press(editor, "red ", "5 of 9 changes")
    editor.signal(each(:term, :hup))
    expect editor.wait_for_exit(10m) is not none and journaled() == "Dark red night"
    set_disk_fault(:ok)
  })
}

test "a signal doesn't wait for a journal that can't be written, and it says so" with scenarios {
  while_writing(editor => {
    Mishap.deleted.happen()
    set_disk_fault(:full)
    editor.signal(:term)
    expect editor.wait_for_exit(3s) is not none
    expect editor.terminal_output().contains("the journal couldn't be written")
    set_disk_fault(:ok)
  })
}

test "a signal leaves the draft in the journal, whatever had become of that" with scenarios {
  while_writing(editor => {
    each(Mishap.all).happen()
    editor.signal(each(:term, :hup))
    expect editor.wait_for_exit(3s) is not none and journaled() == "Dark night"
  })
}

// Why the journal is folded after a paste: that's long, or it comes after a long pause.
table Fold | paste_size: Size | pause: Duration {
  by_size  | 33_000           | 0s
  by_age   | 3                | 5m
}

test "a long paste, or one after a long pause, has the journal folded" with scenarios {
  fold = each(Fold.all)
  while_writing(editor => {
    press(editor, "a", "6 of 6 changes")
    expect not screen(editor).contains("snapshot + 0")
    scenarios.wait(fold.pause)
    press(editor, "{paste_start}{"z".repeat(fold.paste_size)}{paste_end}", "snapshot + 0")
  })
}

// She waits for `pause` before a paste. `safe` is the most changes that she has seen called safe.
type Typist { editor: HostProcess, pause: Duration, safe: Int = 0 }

fn Typist.press_each(edit self, keys: [Str]) {
  for key in keys {
    if key.starts_with(paste_start) { scenarios.wait(@pause) }
    try_keys(@editor, key)
    @safe = max(@safe, safe_count(@editor))
  }
}

// Presses six keys, of which those in `first..end` meet the faults. She then has to get back a
// draft with all that was called safe.
fn check_writing(fold: Fold, first: Size, end: Size) {
  on_machine(() => {
    write_file("novel.txt", "!")
    pasted = "z".repeat(fold.paste_size)
    keys = ["a", "b", save, "c", "{paste_start}{pasted}{paste_end}", backspace]
    drafts = ["!", "a!", "ab!", "abc!", "abc{pasted}!", "abc{pasted[1..]}!"]

    var typist = Typist { editor: open_editor("!"), pause: fold.pause }
    typist.press_each(keys[..first])
    simulate(() => typist.press_each(keys[first..end]))

    // The power is cut either now, or once she has written on top of what the fault left.
    if end < keys.size and each(true, false) { typist.press_each(keys[end..]) }

    expect read_file("novel.txt") is "!" | "ab!"
    expect drafts[typist.safe..].has(draft_after_restart())
  })
}

test "whatever fails while she writes, she gets back a draft with all that was called safe"
    with scenarios {
  check_writing(:by_age, 0, 6)
}

// A long paste makes each run too costly for one test to have every fault, so three share the keys.
test "whatever fails as a journal is started, a long paste later loses nothing safe"
    with scenarios {
  check_writing(:by_size, 0, 2)
}

test "whatever fails around a save, a long paste later loses nothing safe" with scenarios {
  check_writing(:by_size, 2, 4)
}

test "whatever fails around the fold of a long paste, nothing safe is lost" with scenarios {
  check_writing(:by_size, 4, 6)
}
