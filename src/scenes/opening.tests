// Which files the editor opens, by which names, and what it refuses.
import file_details
import io
import server/scenarios { main_host, read_file, run_command, start_command, write_file }
import ../keyboard { discard, enter, quit, save }
import ../main {
  after_crash, after_cutting, cut_name, finish, journal_name, journaled, kill, on_machine,
  one_word_held, open_by_name, press, recovered, screen, while_writing,
}
import ./mishaps { Oddity }

// Makes latest.txt a link to novel.txt, and desk.txt a link to that.
fn make_links() {
  main_host()
    .run_function(
      () => {
        file_details.make_symlink("novel.txt", "latest.txt")
        file_details.make_symlink("latest.txt", "desk.txt")
      } catch e {
        panic("{e}")
      }
    )
}

test "a draft is recovered when its file is opened through a link" with scenarios {
  after_crash(() => {
    make_links()
    _ = open_by_name("latest.txt", "Two. Three.")
  })
}

const names: List<Text> = ["novel.txt", "./novel.txt", "latest.txt", "desk.txt"]

test "all of a file's names share one lock and one journal, even before it exists" with scenarios {
  (name, other_name, old_text) = (each(names), each(names), each("night", ""))
  on_machine(() => {
    if old_text != "" { write_file("novel.txt", old_text) }
    make_links()
    press(open_by_name(name, "no unsaved changes"), "Dark ", "5 of 5 changes")
    expect start_command(other_name, has_terminal: true).wait_for_exit(3s) == 1

    scenarios.power_loss()
    editor = open_by_name(other_name, "Recovered")
    expect screen(editor).contains(other_name)
    finish(editor, "{enter}{save}{quit}")
    expect read_file("novel.txt") == "Dark {old_text}" and journaled() is none
  })
}

test "a journal that's beside a link is still recovered" with scenarios {
  after_crash(() => {
    make_links()
    main_host().run_function(() => {
      io.rename("novel.txt.recovery", "latest.txt.recovery") catch e { panic("{e}") }
    })

    finish(open_by_name("latest.txt", "Recovered"), "{enter}{save}{quit}")
    expect read_file("novel.txt") == recovered
  })
}

test "a cut that was left beside a link is still found" with scenarios {
  after_cutting(editor => {
    kill(editor)
    make_links()
    main_host().run_function(() => {
      io.rename("novel.txt.recovery", "latest.txt.recovery") catch e { panic("{e}") }
    })

    finish(open_by_name("latest.txt", "Recovered"), "{enter}{save}{quit}")
    _ = open_by_name("latest.txt", one_word_held)
  })
}

test "a file that isn't text is refused" with scenarios {
  on_machine(() => {
    write_file("novel.txt", [0xff, 0xfe])
    result = run_command("novel.txt", has_terminal: true)
    expect result.exit_code == 1
  })
}

fn expect_refusal(name: Str) {
  editor = start_command(name, has_terminal: true)
  expect editor.wait_for_exit(3s) == 1
  expect editor.terminal_output().contains("isn't an ordinary file")
}

test "whatever isn't an ordinary file is refused by any name, and nothing is left" with scenarios {
  (oddity, name) = (each(Oddity.all), each(names))
  on_machine(() => {
    oddity.take_name("novel.txt")
    make_links()
    expect_refusal(name)
    for path in names + ["/dev/null"] {
      expect not main_host().edit_disk(disk => disk.is_folder("{path}.recovery"))
    }
  })
}

test "an odd file or journal is refused even with a draft to recover, and the other is kept"
    with scenarios {
  (oddity, is_journal) = (each(Oddity.all), each(true, false))
  after_crash(() => {
    oddity.take_name(if is_journal { journal_name } else { "novel.txt" })
    expect_refusal("novel.txt")
    if is_journal {
      expect read_file("novel.txt") == "One.\n\nTwo."
    } else {
      expect journaled() == recovered
    }
  })
}

test "if the file stops being an ordinary one, a save fails and the journal goes on"
    with scenarios {
  while_writing(editor => {
    each(Oddity.all).take_name("novel.txt")
    press(editor, save, "The file wasn't saved")
    press(editor, "red ", "9 of 9 changes")
    finish(editor, "{quit}{discard}")
  })
}

test "a held cut that can't be read is left alone" with scenarios {
  after_cutting(editor => {
    kill(editor)
    write_file(cut_name, [0xff])
    expect run_command("novel.txt", has_terminal: true).exit_code == 1
    expect scenarios.read_file_bytes(cut_name) is some([0xff])
    each(Oddity.all).take_name(cut_name)
    expect_refusal("novel.txt")
  })
}

test "a mistyped folder isn't created" with scenarios {
  on_machine(() => {
    expect run_command(each("boks/novel.txt", "boks/"), has_terminal: true).exit_code == 1
    expect not main_host().edit_disk(disk => disk.is_folder("boks"))
  })
}

test "the editor says so if there's no terminal" with scenarios {
  on_machine(() => {
    result = run_command("novel.txt")
    expect result.exit_code == 1 and result.stderr.contains("can't use the terminal")
  })
}
