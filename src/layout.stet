// Wraps a text into the rows of a screen. Only the paragraphs that are asked about are wrapped, so
// the cost doesn't depend on the length of the book.
import unicode
import extra/tui

// The bytes of the text that one row shows, without any line break.
pub data Row { start: Size, end: Size } where start <= end

pub type Width = Size where it >= 1

// A text as it's wrapped to a width. A paragraph of more than `piece_size` bytes is wrapped in
// pieces, so that keys stay quick in it. The price is a short row at the end of each piece.
pub data Layout { text: Str, width: Width, piece_size: PieceSize = 16 << 10 }

pub type PieceSize = Size where it >= 8

// Returns where a piece of this paragraph starts, which is after a space if there's one near.
fn Layout.piece_start(self, paragraph: Str, piece: Size) -> Size {
  if piece * @piece_size >= paragraph.size { return paragraph.size }
  before = paragraph.first_bytes(piece * @piece_size)
  near = before.last_bytes(@piece_size / 2)
  if near.find_last(' ') is some(space) { before.size - near.size + space + 1 } else { before.size }
}

// Returns the start and the end of the paragraph, or the piece of one, that `at` is in.
fn Layout.piece_at(self, at: Size) -> (Size, Size) {
  start = if @text.bytes[..at].find_last('\n') is some(line_break) { line_break + 1 } else { 0 }
  paragraph = @text[start..at + @text.bytes[at..].find_or_end('\n')]
  offset = min(at - start, max(paragraph.size - 1, 0))
  var piece = offset / @piece_size
  if offset > 0 and @piece_start(paragraph, piece + 1) <= offset { piece += 1 }
  (start + @piece_start(paragraph, piece), start + @piece_start(paragraph, piece + 1))
}

// Returns the rows of the piece that `at` is in. There's always at least one.
fn Layout.piece_rows(self, at: Size) -> List<Row> {
  (start, end) = @piece_at(at)
  if start == end { return [Row { start, end }] }

  var rows = List<Row>(), row_start = start
  for runs in tui.wrap([tui.Run { text: @text[start..end] }], @width) {
    row_end = row_start + runs.sum(run => run.text.size)
    rows.push(Row { start: row_start, end: row_end })
    row_start = row_end
  }

  rows
}

// A position between two rows of a paragraph belongs to the second.
fn index_of(rows: [Row], at: Size) -> Size {
  rows.find_last_where(row => row.start <= at) else panic("the first row starts the piece")
}

// Returns up to `count` rows, starting with the one that `at` is in.
pub fn Layout.rows_from(self, at: Size, count: Size) -> List<Row> {
  first = @piece_rows(at)
  var rows = copy first[index_of(first, at)..]
  while rows.size < count and rows.last() is some(last) and last.end < @text.size {
    rows.append(@piece_rows(if @wraps(last) { last.end } else { last.end + 1 }))
  }

  rows.truncate(count)
  rows
}

// Returns up to `count` rows, ending with the one that `at` is in.
pub fn Layout.rows_to(self, at: Size, count: Size) -> List<Row> {
  last = @piece_rows(at)
  var rows = copy last[..index_of(last, at) + 1]
  while rows.size < count and rows[0].start > 0 { rows = @piece_rows(rows[0].start - 1) + rows }
  copy rows.last_items(count)
}

// Whether the row's paragraph goes on in the next row.
fn Layout.wraps(self, row: Row) -> Bool { row.end < @text.size and @text[row.end] != '\n' }

pub fn Layout.text_of(self, row: Row) -> Str { @text[row.start..row.end] }

// Returns the column of a position in the row.
pub fn Layout.column_of(self, row: Row, at: Size) -> Size {
  tui.display_width(@text[row.start..at])
}

// Returns the last position in the row that isn't to the right of `column`.
pub fn Layout.position_in(self, row: Row, column: Size) -> Size {
  // The end of a row that wraps is the start of the next one, so the cursor can't rest there.
  wraps = @wraps(row)
  var at = row.start
  for grapheme in unicode.graphemes(@text_of(row)) {
    next = at + grapheme.size
    if @column_of(row, next) > column or (wraps and next == row.end) { break }
    at = next
  }

  at
}
