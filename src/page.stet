// The part of the screen where the writer types: what it shows, and what each key does to the
// draft.
import extra/tui
import ./draft { Draft }
import ./layout { Layout, Width }

// Longer lines than this are tiring to read, so a wide screen gets margins.
const max_text_width = 72

// `top` is a position in the first row that's shown. `goal_column` is the column that a run of Up
// and Down keys began in, which the cursor returns to after a short row.
pub type Page {
  width: Width = max_text_width,
  height: Size = 1,
  top: Size = 0,
  goal_column: Size? = none,
}

pub fn Page.new() -> Page { Page {} }

fn Page.layout(self, draft: Draft) -> Layout { Layout { text: draft.text, width: @width } }

// Fits the page to the frame, scrolls as little as will show the cursor, and draws the text.
pub fn Page.draw(edit self, draft: Draft, edit frame: tui.Frame) {
  @width = (frame.columns - 2).clamp(1, max_text_width)
  @height = max(frame.rows, 1)
  layout = Layout { text: draft.text, width: @width }

  above = layout.rows_to(draft.cursor, @height)
  first = above.find_last_where(row => row.start <= @top) else 0
  @top = above[first].start

  margin = max(frame.columns - @width, 0) / 2
  for y, row in layout.rows_from(@top, @height) {
    frame.put(margin, y, layout.text_of(row), tui.Style {})
  }

  // Spaces at the end of a row may pass the edge of the screen.
  column = margin + layout.column_of(above[above.size - 1], draft.cursor)
  frame.cursor = (min(column, frame.columns - 1), above.size - 1 - first)
}

// Returns false if the event means nothing here.
pub fn Page.handle(edit self, edit draft: Draft, event: tui.Event) -> Bool {
  claim draft.collected == old draft.collected and draft.history.start == old draft.history.start

  goal_column = @goal_column.take()
  match event {
    :paste(text) => draft.insert(text.replace("\r\n", "\n").replace("\r", "\n"))
    :key(:char(c), :plain) => draft.type_char(c)
    :key(:enter, _) | :key(:char('j'), :ctrl) => draft.type_char('\n')
    :key(:tab, :plain) => draft.type_char('\t')
    :key(:backspace, :plain) | :key(:char('h'), :ctrl) =>
      draft.delete_to(draft.previous_character())
    :key(:backspace, _) | :key(:char('w'), :ctrl) => draft.delete_to(draft.previous_word())
    :key(:delete, _) => draft.delete_to(draft.next_character())
    :key(:char('z'), :ctrl) => draft.undo()
    :key(:char('y'), :ctrl) => draft.redo()
    :key(:left, :ctrl | :alt) => draft.move_to(draft.previous_word())
    :key(:right, :ctrl | :alt) => draft.move_to(draft.next_word())
    :key(:left, _) => draft.move_to(draft.previous_character())
    :key(:right, _) => draft.move_to(draft.next_character())
    :key(:home, :ctrl) => draft.move_to(0)
    :key(:end, :ctrl) => draft.move_to(draft.text.size)
    :key(:home, _) | :key(:char('a'), :ctrl) => @move_in_row(edit draft, 0)
    :key(:end, _) | :key(:char('e'), :ctrl) => @move_in_row(edit draft, Size.largest())
    :key(:up, _) => @move_by_rows(edit draft, -1, goal_column)
    :key(:down, _) => @move_by_rows(edit draft, 1, goal_column)
    :key(:page_up, _) => @move_by_rows(edit draft, -@height, goal_column)
    :key(:page_down, _) => @move_by_rows(edit draft, @height, goal_column)
    else => return false
  }

  true
}

fn Page.move_in_row(self, edit draft: Draft, column: Size) {
  layout = @layout(draft)
  draft.move_to(layout.position_in(layout.rows_from(draft.cursor, 1)[0], column))
}

// Moves down, or up if `count` is negative. Past the first or last row is that end of the text.
fn Page.move_by_rows(edit self, edit draft: Draft, count: Int, goal_column: Size?) {
  layout = @layout(draft)
  rows = if count < 0 {
    layout.rows_to(draft.cursor, 1 - count).reversed()
  } else {
    layout.rows_from(draft.cursor, 1 + count)
  }

  column = goal_column else layout.column_of(rows[0], draft.cursor)
  end_of_text = if count < 0 { 0 } else { draft.text.size }
  draft.move_to(
    if rows.get(count.abs()) is some(row) { layout.position_in(row, column) } else { end_of_text }
  )
  @goal_column = column
}
