fn typed(keys: Str) -> Draft {
  var draft = Draft.new("")
  for c in keys.chars { draft.type_char(c) }
  draft
}

test "undo takes back a word at a time, and redo brings it back" {
  var draft = typed("call me Ishmael")
  draft.undo()
  expect draft.text == "call me "
  draft.undo()
  expect draft.text == "call " and draft.word_count == 1
  draft.redo()
  expect draft.text == "call me " and draft.cursor == 8
}

test "a letter and its accent are deleted together" {
  var draft = typed("cafe\u{301}")
  draft.delete_to(draft.previous_character())
  expect draft.text == "caf"
}

test "the cursor moves by words" {
  var draft = typed("one  two\nthree")
  expect draft.previous_word() == 9 and draft.next_word() == 14
  draft.move_to(5)
  expect draft.previous_word() == 0 and draft.next_word() == 9
}

type Step =
  | type_char(Char)
  | space
  | paste(Text)
  | backspace
  | delete
  | delete_word
  | left
  | right
  | next_word
  | select_left
  | select_word
  | undo
  | redo

fn Draft.perform(edit self, step: Step) {
  match step {
    :type_char(c) => @type_char(c)
    :space => @type_char(' ')
    :paste(text) => @insert(text)
    :backspace => @delete_to(@previous_character())
    :delete => @delete_to(@next_character())
    :delete_word => @delete_to(@previous_word())
    :left => @move_to(@previous_character())
    :right => @move_to(@next_character())
    :next_word => @move_to(@next_word())
    :select_left => @select_to(@previous_character())
    :select_word => @select_to(@next_word())
    :undo => @undo()
    :redo => @redo()
  }
}

test "the counts stay right, and everything can be undone" (start: Text, steps: List<Step>) {
  var draft = Draft.new(start), states: List<Text> = [start]
  for step in steps {
    draft.perform(step)
    states.push(draft.text)
    expect draft.word_count == draft.text.words().count()
  }

  expect draft.collect_changes().size == draft.change_count
  for _ in steps {
    draft.undo()
    expect states.has(draft.text)
  }

  expect draft.text == start
}

table Piece  | text: Str {
  letter     | "é"
  space      | " "
  cr         | "\r"
  line_break | "\n"
  empty_line | "\n\n"
}

// The plain rule, a line at a time.
fn plain_paragraphs(text: Str, selection: Span) -> Span {
  var taken = List<Span>(), start = 0
  for line in text.split('\n') {
    end = start + line.size + 1
    has_cursor = start <= selection.start < end
    is_selected = max(start, selection.start) < min(end, selection.end)
    follows = line.is_empty() and taken.last()?.end == start
    if has_cursor or is_selected or follows { taken.push(Span { start, end }) }
    start = end
  }

  Span { start: taken[0].start, end: min(taken[taken.size - 1].end, text.size) }
}

test "any cursor or selection widens to the paragraphs that the plain rule gives" (
  before: List<Piece>,
  inside: List<Piece>,
  after: List<Piece>,
) {
  parts = [before, inside, after].map(pieces => pieces.map(piece => piece.text).join(""))
  (start, end) = (parts[0].size, parts[0].size + parts[1].size)
  var draft = Draft.new(parts.join(""))
  draft.move_to(each(start, end))
  draft.select_to(each(start, end))
  expected = plain_paragraphs(draft.text, draft.selection())
  draft.select_paragraphs()
  expect draft.selection() == expected
}
