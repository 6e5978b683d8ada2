const down = "\x1b[B"
const left = "\x1b[D"
const page_down = "\x1b[6~"

// Draws the review before and after each key, and returns it with the last frame.
fn after_keys(file: Str, draft: Str, keys: Str) -> (Review, tui.Frame) {
  var review = Review.of(file, draft) else panic("the texts differ")
  var input = tui.InputParser.new(1000)
  input.push(keys.bytes)
  loop {
    var frame = tui.Frame.new((56, 11))
    review.draw("Recovered", edit frame)
    event = input.next() else return (review, frame)
    _ = review.handle(event)
  }
}

const on_disk = "One.\n\nShe ran home.\n\nThe end."
const recovered = "One.\n\nShe ran all the way back home.\n\nThe end.\n\nOr not."

expect Review.of("same", "same") is none

test "the versions are side by side, and the kept ones are marked" {
  (review, frame) = after_keys(on_disk, recovered, left)
  expect frame.text().lines() == [
    "  On disk                     Recovered",
    "  One.                      │ One.",
    "                            │",
    "▌ [x] keep                  │ [ ]",
    "▌ She ran home.             │ She ran all the way back",
    "▌                           │ home.",
    "                            │",
    "  The end.                  │ The end.",
    "  [ ] (nothing here)        │ [x] keep",
    "                            │",
    "                            │ Or not.",
  ]
  expect review.comparison.merged() == "One.\n\nShe ran home.\n\nThe end.\n\nOr not."
  expect review.selected_end() == "One.\n\nShe ran home.".size and review.replaced_count() == 0
}

test "one key chooses a side for every paragraph" {
  expect after_keys(on_disk, recovered, "<").0.comparison.merged() == on_disk
  expect after_keys(on_disk, recovered, "<{down}{down}>").0.comparison.merged() == recovered
}

test "a paragraph that's taller than the screen can be read to its end" {
  long = "word ".repeat(200)
  expect not after_keys("{long}old", "{long}new", "").1.text().contains("new")
  expect after_keys("{long}old", "{long}new", page_down.repeat(20)).1.text().contains("new")
}

type Extent = Int where 0 <= it <= 12

test "any keys work at any size" (
  file: Text,
  draft: Text,
  keys: List<tui.Key>,
  columns: Extent,
  rows: Extent,
) {
  var review = Review.of(file, draft) else return
  for key in keys {
    var frame = tui.Frame.new((columns, rows))
    _ = review.handle(:key(key, :plain))
    review.draw("Recovered", edit frame)
    expect review.comparison.merged().is_boundary(review.selected_end())
  }
}
