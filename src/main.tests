// These tests run the real main on a simulated machine, with a terminal of 80 by 24.
import extra/tui
import server/scenarios { HostProcess, becomes_true, run_command, start_command, write_file }

const quit = "\x11"

fn screen(editor: HostProcess) -> Text {
  var pane = tui.Pane.new(80, 24, 0)
  _ = pane.push(editor.terminal_output().bytes)
  pane.frame(0).text()
}

// Types the keys, and waits for the screen to show the text.
fn press(editor: HostProcess, keys: Str, expected: Str) {
  editor.type_text(keys)
  _ = becomes_true(3s, () => screen(editor).contains(expected))
  expect screen(editor).contains(expected)
}

fn open_editor(expected: Str) -> HostProcess {
  editor = start_command("novel.txt", has_terminal: true)
  press(editor, "", expected)
  editor
}

test "it shows the file, takes keys and quits" with scenarios {
  scenarios.run(main, autostart: false, () => {
    write_file("novel.txt", "It was a dark night.\n")
    editor = open_editor("It was a dark night.")
    press(editor, "Chapter 1\r", "7 words")
    editor.type_text(quit)
    expect editor.wait_for_exit(1s) == 0
  })
}

test "a file that isn't text is refused" with scenarios {
  scenarios.run(main, autostart: false, () => {
    write_file("novel.txt", [0xff, 0xfe])
    result = run_command("novel.txt", has_terminal: true)
    expect result.exit_code == 1
  })
}

test "it says so if there's no terminal" with scenarios {
  scenarios.run(main, autostart: false, () => {
    result = run_command("novel.txt")
    expect result.exit_code == 1 and result.stderr.contains("can't use the terminal")
  })
}
