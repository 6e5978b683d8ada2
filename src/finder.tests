const up = "\x1b[A"
const down = "\x1b[B"
const escape = "\x1b"

// Opens the line with the cursor at `origin`, and presses the keys.
fn after_keys(text: Str, origin: Size, keys: Str) -> (Draft, Finder, Outcome) {
  var draft = Draft.new(text), finder = Finder.new(origin), input = tui.InputParser.new(1000)
  draft.move_to(origin)
  input.push(keys.bytes)
  input.flush()
  var outcome = Outcome.still_open
  while input.next() is some(event) { outcome = finder.handle(edit draft, event) }
  (draft, finder, outcome)
}

// Returns the draft with its selection in brackets.
fn shown(text: Str, origin: Size, keys: Str) -> Text {
  (draft, _, _) = after_keys(text, origin, keys)
  span = draft.selection()
  "{draft.text[..span.start]}[{draft.selected_text()}]{draft.text[span.end..]}"
}

test "the first match at or after the cursor is selected, going around the end" {
  expect shown("ab ab ab", 3, "ab") == "ab [ab] ab"
  expect shown("ab ab ab", 4, "ab") == "ab ab [ab]"
  expect shown("ab ab ab", 7, "ab") == "[ab] ab ab"
}

test "Down and Up go around too" {
  expect shown("ab ab ab", 3, "ab{down}{down}") == "[ab] ab ab"
  expect shown("ab ab ab", 3, "ab{up}{up}") == "ab ab [ab]"
  expect shown("ab", 1, "x{up}{down}") == "a[]b"
}

test "a change of the phrase or the switch starts again from where the cursor was" {
  expect shown("ab ab ab", 3, each<Text>("a{down}b", "ab{down}\t", "ab{down}x\x7f")) == "ab [ab] ab"
  expect shown("ab ab ab", 3, "ab{down}\x1b[200~\n\x1b[201~") == "ab ab [ab]"
}

test "pasted text stops at its first line break, and Backspace takes a whole character" {
  expect after_keys("", 0, "a\x1b[200~b c{each("\r", "\n")}d\x1b[201~").1.query.phrase == "ab c"
  expect after_keys("", 0, "\x7fae\u{301}\x7f").1.query.phrase == "a"
}

test "Enter closes the line on its match, and Esc or no match puts the cursor back" {
  (keys, expected) =
    each<(Text, Str)>(("b\r", "a [b]"), ("b{escape}", "a[] b"), ("bx\r", "a[] b"), ("\r", "a[] b"))
  expect shown("a b", 1, keys) == expected and after_keys("a b", 1, keys).2 is :closed
}
