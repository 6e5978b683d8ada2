fn typed(keys: Str) -> Draft {
  var draft = Draft.new("")
  for c in keys.chars { draft.type_char(c) }
  draft
}

test "undo takes back a word at a time, and redo brings it back" {
  var draft = typed("call me Ishmael")
  draft.undo()
  expect draft.text == "call me "
  draft.undo()
  expect draft.text == "call " and draft.word_count == 1
  draft.redo()
  expect draft.text == "call me " and draft.cursor == 8
}

test "a letter and its accent are deleted together" {
  var draft = typed("cafe\u{301}")
  draft.delete_to(draft.previous_character())
  expect draft.text == "caf"
}

test "the cursor moves by words" {
  var draft = typed("one  two\nthree")
  expect draft.previous_word() == 9 and draft.next_word() == 14
  draft.move_to(5)
  expect draft.previous_word() == 0 and draft.next_word() == 9
}

type Step =
  | type_char(Char)
  | space
  | paste(Text)
  | backspace
  | delete
  | delete_word
  | left
  | right
  | next_word
  | select_left
  | select_word
  | undo
  | redo

fn Draft.perform(edit self, step: Step) {
  match step {
    :type_char(c) => @type_char(c)
    :space => @type_char(' ')
    :paste(text) => @insert(text)
    :backspace => @delete_to(@previous_character())
    :delete => @delete_to(@next_character())
    :delete_word => @delete_to(@previous_word())
    :left => @move_to(@previous_character())
    :right => @move_to(@next_character())
    :next_word => @move_to(@next_word())
    :select_left => @select_to(@previous_character())
    :select_word => @select_to(@next_word())
    :undo => @undo()
    :redo => @redo()
  }
}

test "the counts stay right, and everything can be undone" (start: Text, steps: List<Step>) {
  var draft = Draft.new(start), states: List<Text> = [start]
  for step in steps {
    draft.perform(step)
    states.push(draft.text)
    expect draft.word_count == draft.text.words().count()
  }

  expect draft.collect_changes().size == draft.change_count
  for _ in steps {
    draft.undo()
    expect states.has(draft.text)
  }

  expect draft.text == start
}
