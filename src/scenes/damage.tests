// Journals that are half written or damaged. These are rules 1 and 4 in NOTES.md.
import server/scenarios { HostProcess, read_file, run_command, write_file }
import ../keyboard { backspace, enter, left, quit, save }
import ../main { after_crash, editing, finish, journal_name, journaled, open_editor, press, screen }
import ./mishaps { Exit }

test "a half-written last record is ignored" with scenarios {
  after_crash(() => {
    bytes = scenarios.read_file_bytes(journal_name) else panic("there's a journal")
    write_file(journal_name, bytes[..bytes.size - 1])
    finish(open_editor("ignored (28 bytes)"), "{enter}{save}{quit}")
    expect read_file("novel.txt") == "No. One.\n\nTwo. Three"
  })
}

// Runs `scene` on a journal whose records lead back to the file's "night", and then have a damaged
// one, with four more after it.
fn after_damage(scene: fn(HostProcess, [u8])) {
  editing("night", editor => {
    expect screen(editor).contains("night")
    press(editor, "x", "1 of 1 change")
    press(editor, "{backspace}Dark ", "7 of 7 changes")
    scenarios.power_loss()

    var damaged = scenarios.read_file_bytes(journal_name) else panic("there's a journal")
    damaged[damaged.size - 145] ^= 1
    write_file(journal_name, damaged)
    expect journaled() == "night"
    scene(open_editor("ignored (145 bytes)"), damaged)
  })
}

test "ignored bytes are reported even with no review, and quitting leaves them" with scenarios {
  after_damage((editor, damaged) => {
    expect screen(editor).contains("no unsaved changes")
    finish(editor, quit)
    expect scenarios.read_file_bytes(journal_name) == damaged
    _ = open_editor("ignored (145 bytes)")
  })
}

test "the report of ignored bytes stays while she types, and goes when she saves" with scenarios {
  after_damage((editor, _) => {
    press(editor, "A ", "2 of 2 changes")
    expect screen(editor).contains("ignored (145 bytes)") and journaled() == "A night"
    press(editor, save, "no unsaved changes")
    expect not screen(editor).contains("ignored") and journaled() is none
  })
}

test "leaving a review for later keeps what follows damage in the journal" with scenarios {
  after_crash(() => {
    var damaged = scenarios.read_file_bytes(journal_name) else panic("there's a journal")
    damaged[damaged.size - 145] ^= 1
    write_file(journal_name, damaged)
    finish(open_editor("ignored (145 bytes)"), quit)
    expect scenarios.read_file_bytes(journal_name) == damaged
    _ = open_editor("ignored (145 bytes)")
  })
}

// The journal of `after_crash` is a snapshot of 90 bytes, and then a record for each of seven keys.
const records_size = 7 * 29

// How far from the journal's end the damage is.
type Distance = Int where 1 <= it <= 290
type Damage = cut_off | wrong_byte | junk_after

test "however a journal is damaged and its review is left, the next start finds just the same" (
  damage: Damage,
  distance: Distance,
  exit: Exit,
) with scenarios {
  after_crash(() => {
    var damaged = scenarios.read_file_bytes(journal_name) else panic("there's a journal")
    match damage {
      :cut_off => damaged.truncate(damaged.size - distance)
      :wrong_byte => damaged[damaged.size - distance] ^= 1
      :junk_after => damaged.grow_by(distance, 0)
    }

    write_file(journal_name, damaged)
    if damage is not :junk_after and distance > records_size {
      expect open_editor("is damaged").wait_for_exit(3s) == 1
      expect scenarios.read_file_bytes(journal_name) == damaged
      return
    }

    editor = open_editor("Recovered")
    first_screen = screen(editor)
    press(editor, left, "▌ [x] keep")
    match exit {
      :quit => editor.type_text(quit)
      :hang_up => editor.signal(:hup)
      :kill => editor.signal(:kill)
      :cut_power => scenarios.power_loss()
    }

    expect editor.wait_for_exit(3s) is not none
    expect scenarios.read_file_bytes(journal_name) == damaged
    expect screen(open_editor("Recovered")) == first_screen
  })
}

test "a journal that can't be read is left alone" with scenarios {
  after_crash(() => {
    write_file(journal_name, "drafts journal 2, from a later version")
    expect run_command("novel.txt", has_terminal: true).exit_code == 1
    expect read_file(journal_name) == "drafts journal 2, from a later version"
  })
}
