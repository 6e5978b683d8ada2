import ./keyboard {
  backspace, down, enter, escape, paste_end, paste_start, replace_all, replace_with, tab, up,
}

// Opens the line with the cursor at `origin`, and presses the keys.
fn after_keys(text: Str, origin: Size, keys: Str) -> (Draft, Finder, Outcome) {
  var draft = Draft.new(text), finder = Finder.new(origin), input = tui.InputParser.new(1000)
  draft.move_to(origin)
  input.push(keys.bytes)
  input.flush()
  var outcome = Outcome.still_open
  while input.next() is some(event) { outcome = finder.handle(edit draft, event) }
  (draft, finder, outcome)
}

// Returns the draft with its selection in brackets.
fn shown(text: Str, origin: Size, keys: Str) -> Text {
  (draft, _, _) = after_keys(text, origin, keys)
  span = draft.selection()
  "{draft.text[..span.start]}[{draft.selected_text()}]{draft.text[span.end..]}"
}

test "the first match at or after the cursor is selected, going around the end" {
  expect shown("ab ab ab", 3, "ab") == "ab [ab] ab"
  expect shown("ab ab ab", 4, "ab") == "ab ab [ab]"
  expect shown("ab ab ab", 7, "ab") == "[ab] ab ab"
}

test "Down and Up go around too" {
  expect shown("ab ab ab", 3, "ab{down}{down}") == "[ab] ab ab"
  expect shown("ab ab ab", 3, "ab{up}{up}") == "ab ab [ab]"
  expect shown("ab", 1, "x{up}{down}") == "a[]b"
}

test "a change of the phrase or the switch starts again from where the cursor was" {
  expect shown("ab ab ab", 3, each<Text>("a{down}b", "ab{down}{tab}", "ab{down}x{backspace}"))
    == "ab [ab] ab"
  expect shown("ab ab ab", 3, "ab{down}{paste_start}\n{paste_end}") == "ab ab [ab]"
}

test "pasted text stops at its first line break, and Backspace takes a whole character" {
  expect after_keys("", 0, "a{paste_start}b c{each("\r", "\n")}d{paste_end}").1.query.phrase
    == "ab c"
  expect after_keys("", 0, "{backspace}ae\u{301}{backspace}").1.query.phrase == "a"
}

test "Enter closes the line on its match, and Esc or no match puts the cursor back" {
  (keys, expected) = each<(Text, Str)>(
    ("b{enter}", "a [b]"),
    ("b{escape}", "a[] b"),
    ("bx{enter}", "a[] b"),
    (enter, "a[] b"),
  )
  expect shown("a b", 1, keys) == expected and after_keys("a b", 1, keys).2 is :closed
}

test "Enter replaces a match and selects the first after the new text, and Down skips one" {
  keys = "cat{replace_with}cats{enter}"
  expect shown("aaaaa cat cat cat\n", 0, keys) == "aaaaa cats [cat] cat\n"
  expect shown("aaaaa cat cat cat\n", 0, "{keys}{down}{enter}") == "aaaaa [cat]s cat cats\n"
  expect shown("aaaaa cat cat cat\n", 0, "{keys}{down}{enter}{escape}") == "aaaaa cat[]s cat cats\n"
}

test "the new text may be empty, and keeps its own case" {
  expect shown("Cat cat", 0, "cat{replace_with}dOg{replace_all}") == "dOg dOg[]"
  expect shown("a cat", 5, "cat{replace_with}x{backspace}{backspace}{enter}{enter}{tab}") == "a []"
}

test "nothing is replaced without Ctrl-T, and that needs a match" {
  expect shown("cat", 0, "cat{replace_all}") == "[cat]"
  expect after_keys("cat", 0, "x{replace_with}").1.new_text is none
}

test "Ctrl-A replaces the matches that the draft has by then" {
  (draft, _, outcome) = after_keys("a a", 0, "a{replace_with}aa{enter}{replace_all}")
  expect draft.text == "aaaa aa" and outcome == :replaced_all(3) and draft.change_count == 2
}

table Step  | keys: Str {
  small     | "é"
  capital   | "É"
  space     | " "
  accent    | "\u{301}"
  backspace | backspace
  tab       | tab
  up        | up
  down      | down
  enter     | enter
}

test "whatever she has pressed, Ctrl-A changes just the counted matches, and one undo takes it back" (
  finding: List<Step>,
  replacing: List<Step>,
) {
  text = "éé É é\u{301} é\n é"
  keys = "é{finding.first_items(2).map(step => step.keys).join("")}"
  expect after_keys(text, 0, finding.map(step => step.keys).join("")).0.change_count == 0

  (before, opened, _) =
    after_keys(text, 0, "{keys}{replace_with}{replacing.map(step => step.keys).join("")}")
  new_text = opened.new_text else return
  expect opened.matches == opened.query.matches_in(before.text)
  var expected = copy before.text, draft = copy before, finder = copy opened
  for span in reverse opened.matches { expected.replace_range(span.start, span.end, new_text) }

  expect finder.handle(edit draft, :key(:char('a'), :ctrl)) == :replaced_all(opened.matches.size)
  expect draft.text == expected and draft.word_count == expected.words().count()
  if not opened.matches.is_empty() { draft.undo() }
  expect draft.text == before.text
}
