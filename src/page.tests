const up = "\x1b[A"
const down = "\x1b[B"
const page_down = "\x1b[6~"
const end = "\x1b[F"

// Opens the text on a page of 12 by 3, and draws it before and after each key.
fn after_keys(text: Str, keys: Str) -> (Draft, tui.Frame) {
  var draft = Draft.new(text), page = Page.new(), input = tui.InputParser.new(1000)
  input.push(keys.bytes)
  loop {
    var frame = tui.Frame.new((12, 3))
    page.draw(draft, edit frame)
    event = input.next() else return (draft, frame)
    _ = page.handle(edit draft, event)
  }
}

test "typing wraps, and the cursor follows it" {
  (draft, frame) = after_keys("", "one two threx\x7fe\rfour")
  expect draft.text == "one two three\nfour"
  expect frame.text().lines() == [" one two", " three", " four"] and frame.cursor == (5, 2)
}

test "Down keeps its column across a short row" {
  (draft, _) = after_keys("abcde\nf\nghijklm", "{end}{down}{down}!")
  expect draft.text == "abcde\nf\nghijk!lm"
}

test "End stays on a row that wraps" {
  (draft, _) = after_keys("one two three", "{end}!")
  expect draft.text == "one two! three"
}

test "the page scrolls only when the cursor leaves it" {
  (_, frame) = after_keys("a\nb\nc\nd\ne", "{page_down}{up}")
  expect frame.text().lines() == [" b", " c", " d"] and frame.cursor == (1, 1)
}

test "a paste is one change, with plain line breaks" {
  (draft, _) = after_keys("", "\x1b[200~a\rb\r\nc\x1b[201~")
  expect draft.text == "a\nb\nc" and draft.change_count == 1
}

type Extent = Int where 1 <= it <= 9

test "the cursor stays on the page, whatever is pressed" (
  text: Text,
  keys: List<(tui.Key, Bool)>,
  columns: Extent,
  rows: Extent,
) {
  var draft = Draft.new(text), page = Page.new()
  for (key, has_ctrl) in keys {
    _ = page.handle(edit draft, :key(key, if has_ctrl { :ctrl } else { :plain }))
    var frame = tui.Frame.new((columns, rows))
    page.draw(draft, edit frame)
    expect frame.cursor is some((x, y)) and 0 <= x < columns and 0 <= y < rows
  }
}
