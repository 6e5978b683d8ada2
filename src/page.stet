// The part of the screen where the writer types: what it shows, and what each key does to the
// draft.
import extra/tui
import ./draft { Draft }
import ./layout { Layout, Row, Width }

// Longer lines than this are tiring to read, so a wide screen gets margins.
const max_text_width = 72

const selected_style = tui.Style { reverse: true }

// `top` is a position in the first row that's shown. `goal_column` is the column that a run of Up
// and Down keys began in, which the cursor returns to after a short row.
pub type Page {
  width: Width = max_text_width,
  height: Size = 1,
  top: Size = 0,
  goal_column: Size? = none,
}

pub fn Page.new() -> Page { Page {} }

fn Page.layout(self, draft: Draft) -> Layout { Layout { text: draft.text, width: @width } }

// Has the next drawing show this position too, if it's above the cursor and there's room for both.
pub fn Page.scroll_up_to(edit self, at: Size) { @top = min(@top, at) }

// Fits the page to the frame, scrolls as little as will show the cursor, and draws the text.
pub fn Page.draw(edit self, draft: Draft, edit frame: tui.Frame) {
  @width = (frame.columns - 2).clamp(1, max_text_width)
  @height = max(frame.rows, 1)
  layout = Layout { text: draft.text, width: @width }

  above = layout.rows_to(draft.cursor, @height)
  first = above.find_last_where(row => row.start <= @top) else 0
  @top = above[first].start

  margin = max(frame.columns - @width, 0) / 2
  for y, row in layout.rows_from(@top, @height) { draw_row(edit frame, margin, y, draft, row) }

  // Spaces at the end of a row may pass the edge of the screen.
  column = margin + layout.column_of(above[above.size - 1], draft.cursor)
  frame.cursor = (min(column, frame.columns - 1), above.size - 1 - first)
}

// A selected line break shows as a space, so that she can see that a blank line is selected.
fn draw_row(edit frame: tui.Frame, x: Size, y: Size, draft: Draft, row: Row) {
  selection = draft.selection()
  start = selection.start.clamp(row.start, row.end)
  end = selection.end.clamp(row.start, row.end)
  frame.put(x, y, draft.text[row.start..start], tui.Style {})
  frame.append(draft.text[start..end], selected_style)
  frame.append(draft.text[end..row.end], tui.Style {})
  if selection.start <= row.end < selection.end and draft.text[row.end] == '\n' {
    frame.append(" ", selected_style)
  }
}

// Returns false if the event means nothing here.
pub fn Page.handle(edit self, edit draft: Draft, event: tui.Event) -> Bool {
  claim draft.collected == old draft.collected and draft.history.start == old draft.history.start

  // Moving and selecting never change the draft.
  claim if event is :key(:left | :right | :up | :down | :home | :end | :page_up | :page_down, _) {
    draft.history == old draft.history
  }

  goal_column = @goal_column.take()
  match event {
    :paste(text) => draft.insert(text.replace("\r\n", "\n").replace("\r", "\n"))
    :key(:char(c), :plain) => draft.type_char(c)
    :key(:enter, _) | :key(:char('j'), :ctrl) => draft.type_char('\n')
    :key(:tab, :plain) => draft.type_char('\t')
    :key(:backspace, :plain) | :key(:char('h'), :ctrl) =>
      draft.delete_to(draft.previous_character())
    :key(:backspace, _) | :key(:char('w'), :ctrl) => draft.delete_to(draft.previous_word())
    :key(:delete, _) => draft.delete_to(draft.next_character())
    :key(:escape, _) => draft.end_selection()
    :key(key, mods) => {
      at = @destination(draft, key, mods, goal_column) else return false

      // A letter has its Shift in its case.
      if mods.has_shift or key is :char('A'..='Z') {
        draft.select_to(at)
      } else {
        draft.move_to(at)
      }
    }
    else => return false
  }

  true
}

// Returns where a key takes the cursor, or none if it's not one that moves it.
fn Page.destination(
  edit self,
  draft: Draft,
  key: tui.Key,
  mods: tui.Mods,
  goal_column: Size?,
) -> Size? {
  match (key, mods) {
    (:left, :ctrl | :ctrl_shift | :alt | :alt_shift) => draft.previous_word()
    (:right, :ctrl | :ctrl_shift | :alt | :alt_shift) => draft.next_word()
    (:left, _) => draft.previous_character()
    (:right, _) => draft.next_character()
    (:home, :ctrl | :ctrl_shift) => 0
    (:end, :ctrl | :ctrl_shift) => draft.text.size
    (:home, _) | (:char('a' | 'A'), :ctrl) => @position_in_row(draft, 0)
    (:end, _) | (:char('e' | 'E'), :ctrl) => @position_in_row(draft, Size.largest())
    (:up, _) => @position_by_rows(draft, -1, goal_column)
    (:down, _) => @position_by_rows(draft, 1, goal_column)
    (:page_up, _) => @position_by_rows(draft, -@height, goal_column)
    (:page_down, _) => @position_by_rows(draft, @height, goal_column)
    else => none
  }
}

fn Page.position_in_row(self, draft: Draft, column: Size) -> Size {
  layout = @layout(draft)
  layout.position_in(layout.rows_from(draft.cursor, 1)[0], column)
}

// Goes down, or up if `count` is negative. Past the first or last row is that end of the text.
fn Page.position_by_rows(edit self, draft: Draft, count: Int, goal_column: Size?) -> Size {
  layout = @layout(draft)
  rows = if count < 0 {
    layout.rows_to(draft.cursor, 1 - count).reversed()
  } else {
    layout.rows_from(draft.cursor, 1 + count)
  }

  column = goal_column else layout.column_of(rows[0], draft.cursor)
  end_of_text = if count < 0 { 0 } else { draft.text.size }
  @goal_column = column
  if rows.get(count.abs()) is some(row) { layout.position_in(row, column) } else { end_of_text }
}
