// Two editors on one file.
import server/scenarios { HostProcess, read_file, start_command }
import ../keyboard { cut, discard, keep, paste, quit, save, select_home, select_word, undo }
import ../main {
  cut_name, editing, finish, journaled, open_editor, press, screen, try_keys, while_writing,
}
import ./mishaps { Exit, Mishap }

test "a second editor is kept out" with scenarios {
  while_writing(editor => {
    second = start_command("novel.txt", has_terminal: true)
    editor.type_text("red ")
    expect second.wait_for_exit(3s) == 1
    press(editor, "", "9 of 9 changes")
    expect journaled() == "Dark red night"
  })
}

test "a second editor says that the file is open in another window" with scenarios {
  editing("a\n", _ => {
    expect open_editor("is open in another window").wait_for_exit(3s) == 1
  })
}

test "a second editor is still kept out once a deleted folder has been made again" with scenarios {
  while_writing(editor => {
    Mishap.folder_deleted.happen()
    press(editor, "red ", "9 of 9 changes")
    expect start_command("novel.txt", has_terminal: true).wait_for_exit(3s) == 1
  })
}

// Runs `scene` with the first editor and a second, which got in while the folder was gone.
fn with_two_editors(scene: fn(HostProcess, HostProcess)) {
  while_writing(first => {
    Mishap.folder_deleted.happen()
    scene(first, open_editor("no unsaved changes"))
  })
}

test "whatever one editor does, it leaves alone a journal that another wrote" with scenarios {
  keys = each<Text>("red ", save, "{save}red ", "{quit}{keep}", "{quit}{discard}", "{undo}{quit}")
  with_two_editors((first, second) => {
    press(second, "Last ", "5 of 5 changes")
    match each<Exit?>(none, :quit, :kill) {
      some(:quit) => finish(second, "{quit}{keep}")
      some(_) => second.signal(:kill)
      none => {}
    }

    scenarios.wait(200ms)
    first.type_text(keys)
    scenarios.wait(3s)
    expect journaled() == "Last night"
    if keys.ends_with("red ") or keys.ends_with(keep) {
      expect screen(first).contains("Can't write the journal") and first.exit_code() is none
    }
  })
}

test "when two editors type at once, only one is told that it's safe" with scenarios {
  with_two_editors((first, second) => {
    first.type_text("red ")
    press(second, "Last ", "5 of 5 changes")
    press(first, "", "5 of 9 changes safely written. Can't write the journal")
    expect journaled() == "Last night"

    finish(second, "{quit}{discard}")
    press(first, "", "9 of 9 changes")
    expect journaled() == "Dark red night"
  })
}

test "an editor that quits leaves another's lock alone" with scenarios {
  with_two_editors((first, _) => {
    first.type_text("{quit}{discard}")
    expect first.wait_for_exit(3s) is not none
    expect start_command("novel.txt", has_terminal: true).wait_for_exit(3s) == 1
  })
}

test "one editor leaves alone a cut that another holds" with scenarios {
  with_two_editors((first, second) => {
    press(second, "{select_word}{cut}{save}", "0 words, no unsaved changes")
    if each(true, false) { finish(second, quit) }
    try_keys(first, "{select_home}{cut}{each("", paste)}")
    expect read_file(cut_name) == "night"
  })
}
