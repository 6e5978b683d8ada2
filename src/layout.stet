// Wraps a text into the rows of a screen. Only the paragraphs that are asked about are wrapped, so
// the cost doesn't depend on the length of the book.
import unicode
import extra/tui

// The bytes of the text that one row shows, without any line break.
pub data Row { start: Size, end: Size } where start <= end

pub type Width = Size where it >= 1

// A text as it's wrapped to a width.
pub data Layout { text: Str, width: Width }

// Returns the rows of the paragraph that `at` is in. There's always at least one.
fn Layout.paragraph_rows(self, at: Size) -> List<Row> {
  start = if @text.bytes[..at].find_last('\n') is some(line_break) { line_break + 1 } else { 0 }
  end = at + @text.bytes[at..].find_or_end('\n')
  if start == end { return [Row { start, end }] }

  var rows = List<Row>(), row_start = start
  for runs in tui.wrap([tui.Run { text: @text[start..end] }], @width) {
    row_end = row_start + runs.sum(run => run.text.size)
    rows.push(Row { start: row_start, end: row_end })
    row_start = row_end
  }

  rows
}

// A position between two rows of a paragraph belongs to the second.
fn index_of(rows: [Row], at: Size) -> Size {
  rows.find_last_where(row => row.start <= at) else panic("the first row starts the paragraph")
}

// Returns up to `count` rows, starting with the one that `at` is in.
pub fn Layout.rows_from(self, at: Size, count: Size) -> List<Row> {
  first = @paragraph_rows(at)
  var rows = copy first[index_of(first, at)..]
  while rows.size < count and rows.last() is some(last) and last.end < @text.size {
    rows.append(@paragraph_rows(last.end + 1))
  }

  rows.truncate(count)
  rows
}

// Returns up to `count` rows, ending with the one that `at` is in.
pub fn Layout.rows_to(self, at: Size, count: Size) -> List<Row> {
  last = @paragraph_rows(at)
  var rows = copy last[..index_of(last, at) + 1]
  while rows.size < count and rows[0].start > 0 { rows = @paragraph_rows(rows[0].start - 1) + rows }
  copy rows.last_items(count)
}

pub fn Layout.text_of(self, row: Row) -> Str { @text[row.start..row.end] }

// Returns the column of a position in the row.
pub fn Layout.column_of(self, row: Row, at: Size) -> Size {
  tui.display_width(@text[row.start..at])
}

// Returns the last position in the row that isn't to the right of `column`.
pub fn Layout.position_in(self, row: Row, column: Size) -> Size {
  // The end of a row that wraps is the start of the next one, so the cursor can't rest there.
  wraps = row.end < @text.size and @text[row.end] != '\n'
  var at = row.start
  for grapheme in unicode.graphemes(@text_of(row)) {
    next = at + grapheme.size
    if @column_of(row, next) > column or (wraps and next == row.end) { break }
    at = next
  }

  at
}
