import ./change { Span }
import ./keyboard {
  backspace, delete, delete_word, down, end_key, enter, page_down, paste_end, paste_start, right,
  select_down, select_word, to_next_word, up,
}

// Opens the text on a page of 12 by 3, and draws it before and after each key.
fn after_keys(text: Str, keys: Str) -> (Draft, tui.Frame) {
  var draft = Draft.new(text), page = Page.new(), input = tui.InputParser.new(1000)
  input.push(keys.bytes)
  loop {
    var frame = tui.Frame.new((12, 3))
    page.draw(draft, edit frame)
    event = input.next() else return (draft, frame)
    _ = page.handle(edit draft, event)
  }
}

test "typing wraps, and the cursor follows it" {
  (draft, frame) = after_keys("", "one two threx{backspace}e{enter}four")
  expect draft.text == "one two three\nfour"
  expect frame.text().lines() == [" one two", " three", " four"] and frame.cursor == (5, 2)
}

test "Down keeps its column across a short row" {
  (draft, _) = after_keys("abcde\nf\nghijklm", "{end_key}{down}{down}!")
  expect draft.text == "abcde\nf\nghijk!lm"
}

test "End stays on a row that wraps" {
  (draft, _) = after_keys("one two three", "{end_key}!")
  expect draft.text == "one two! three"
}

test "the page scrolls only when the cursor leaves it" {
  (_, frame) = after_keys("a\nb\nc\nd\ne", "{page_down}{up}")
  expect frame.text().lines() == [" b", " c", " d"] and frame.cursor == (1, 1)
}

test "a paste is one change, with plain line breaks" {
  (draft, _) = after_keys("", "{paste_start}a\rb\r\nc{paste_end}")
  expect draft.text == "a\nb\nc" and draft.change_count == 1
}

fn highlights(take frame: tui.Frame) -> List<Text> {
  // `runs` leaves out the spaces that end a row.
  for y in 0..frame.rows { frame.put(frame.columns - 1, y, "|", tui.Style {}) }
  frame.runs().flat_map(row => row).filter(run => run.style.reverse).map(run => copy run.text)
}

test "with Shift, each key that moves the cursor selects what it passes" {
  key = each<tui.Key>(:left, :right, :up, :down, :home, :end, :page_up, :page_down)
  (plain, shifted) =
    each<(tui.Mods, tui.Mods)>((:plain, :shift), (:ctrl, :ctrl_shift), (:alt, :alt_shift))
  var moved = Draft.new("one\ntwo three four\nfive"), page = Page.new()
  moved.move_to(10)
  var selected = copy moved
  expect page.handle(edit moved, :key(key, plain))
    and page.handle(edit selected, :key(key, shifted))
  expect not moved.has_selection()
    and selected.cursor == moved.cursor
    and selected.change_count == 0
  expect selected.selection() == Span { start: min(moved.cursor, 10), end: max(moved.cursor, 10) }
}

test "a selection is highlighted, with its line breaks" {
  (_, frame) = after_keys("ab\n\ncd", "{right}{select_down}{select_down}")
  expect highlights(frame) == ["b ", " ", "c"]
}

test "highlighting moves no text" {
  var draft = Draft.new("a\t日"), page = Page.new(), frame = tui.Frame.new((20, 1))
  draft.select_to(each(0, 1, 2, 5))
  page.draw(draft, edit frame)
  expect frame.text().lines() == [" a       日"]
}

test "typing, pasting or a deleting key replaces the selection, as one change" {
  (keys, inserted) = each<(Text, Str)>(
    ("c", "c"),
    (enter, "\n"),
    ("{paste_start}top {paste_end}", "top "),
    (backspace, ""),
    (delete_word, ""),
    (delete, ""),
  )
  (draft, _) = after_keys("a red hat", "{to_next_word}{select_word}{keys}")
  expect draft.text == "a {inserted}hat" and draft.change_count == 1 and not draft.has_selection()
}

test "a word that's typed over a selection is undone in one go" {
  var draft = after_keys("red hat", "{select_word}top ").0
  draft.undo()
  expect draft.text == "red hat"
}

test "Esc or a plain move ends the selection, and starts from the cursor" {
  (event, cursor) = each<(tui.Event, Size)>((:key(:escape, :plain), 4), (:key(:left, :plain), 3))
  var draft = Draft.new("red hat"), page = Page.new()
  draft.select_to(4)
  expect page.handle(edit draft, event) and not draft.has_selection() and draft.cursor == cursor
}

type Extent = Int where 1 <= it <= 9

test "the cursor stays on the page, whatever is pressed" (
  text: Text,
  keys: List<(tui.Key, Bool, Bool)>,
  columns: Extent,
  rows: Extent,
) {
  var draft = Draft.new(text), page = Page.new()
  for (key, has_ctrl, has_shift) in keys {
    mods = tui.Mods.all[(if has_ctrl { 4 } else { 0 }) + (if has_shift { 1 } else { 0 })]
    _ = page.handle(edit draft, :key(key, mods))
    var frame = tui.Frame.new((columns, rows))
    page.draw(draft, edit frame)
    expect frame.cursor is some((x, y)) and 0 <= x < columns and 0 <= y < rows
  }
}
