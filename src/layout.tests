fn shown(layout: Layout, rows: [Row]) -> List<Text> { rows.map(row => "{layout.text_of(row)}") }

const story = "one two three\n\nfour"

test "paragraphs wrap between words" {
  layout = Layout { text: story, width: 8 }
  expect shown(layout, layout.rows_from(0, 9)) == ["one two ", "three", "", "four"]
  expect shown(layout, layout.rows_from(8, 2)) == ["three", ""]
  expect shown(layout, layout.rows_to(story.size, 3)) == ["three", "", "four"]
  expect shown(layout, layout.rows_to(7, 3)) == ["one two "]
}

test "a very long paragraph is wrapped in pieces that end at spaces" {
  layout = Layout { text: "one two three four five", width: 99, piece_size: 10 }
  expect shown(layout, layout.rows_from(0, 9)) == ["one two ", "three four ", "five"]
  expect shown(layout, layout.rows_to(8, 1)) == ["three four "]
}

test "a wide character takes two columns" {
  layout = Layout { text: "日本語", width: 8 }
  row = Row { start: 0, end: 9 }
  expect layout.column_of(row, 6) == 4
  expect layout.position_in(row, 3) == 3 and layout.position_in(row, 99) == 9
}

type SmallWidth = Int where 1 <= it <= 12

test "the rows show all of the text, whichever end they're counted from" (
  paragraphs: List<Text>,
  width: SmallWidth,
) {
  text = paragraphs.join("\n")
  layout = Layout { text, width, piece_size: each(8, 1000) }
  rows = layout.rows_from(0, 2 * text.size + 1)
  expect shown(layout, rows).join("") == text.replace("\n", "")
  expect layout.rows_to(text.size, 2 * text.size + 1) == rows
}
