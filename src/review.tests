import ./keyboard { down, left, page_down, right }

// Draws the review before and after each key, and returns it with the last frame.
fn after_keys(file: Str, draft: Str, keys: Str) -> (Review, tui.Frame) {
  var review = Review.of(file, draft) else panic("the texts differ")
  var input = tui.InputParser.new(1000)
  input.push(keys.bytes)
  loop {
    var frame = tui.Frame.new((56, 11))
    review.draw("Recovered", edit frame)
    event = input.next() else return (review, frame)
    _ = review.handle(event)
  }
}

const on_disk = "One.\n\nShe ran home.\n\nThe end."
const recovered = "One.\n\nShe ran all the way back home.\n\nThe end.\n\nOr not."

expect Review.of("same", "same") is none

test "the versions are side by side, and the kept ones are marked" {
  (review, frame) = after_keys(on_disk, recovered, left)
  expect frame.text().lines() == [
    "  On disk                     Recovered",
    "  One.                      │ One.",
    "                            │",
    "▌ [x] keep                  │ [ ]",
    "▌ She ran home.             │ She ran all the way back",
    "▌                           │ home.",
    "                            │",
    "  The end.                  │ The end.",
    "  [ ] (nothing here)        │ [x] keep",
    "                            │",
    "                            │ Or not.",
  ]
  expect review.comparison.merged() == "One.\n\nShe ran home.\n\nThe end.\n\nOr not."
  expect review.selected_end() == "One.\n\nShe ran home.".size and review.replaced_count() == 0
}

test "one key chooses a side for every paragraph" {
  expect after_keys(on_disk, recovered, "<").0.comparison.merged() == on_disk
  expect after_keys(on_disk, recovered, "<{down}{down}>").0.comparison.merged() == recovered
}

test "a paragraph that's taller than the screen can be read to its end" {
  long = "word ".repeat(200)
  (file, draft) = ("Old {long}end", "New {long}end")
  expect not after_keys(file, draft, "").1.text().contains("end")
  expect after_keys(file, draft, page_down.repeat(20)).1.text().contains("end")
}

test "the notice only shows while changed words are out of view, and says which way they are" {
  long = "word ".repeat(100)
  (file, draft) = ("Old {long}was {long}", "New {long}is {long}")
  var notices = List.filled_by(10, n => {
    "{after_keys(file, draft, page_down.repeat(n)).1.text().cut_text("out of view: ").1 else ""}"
  })

  notices.dedup()
  expect notices == ["PgDn", "PgUp/Dn", "PgUp"]
  expect not after_keys("Old {long}", "New {long}", "").1.text().contains("out of view")
}

test "a difference between two characters that can't be seen is still the first" {
  long = "word ".repeat(100)
  (_, frame) = after_keys("{long}\u{200b} {long}old", "{long}\u{feff} {long}new", "")
  expect styled(frame, style => style.underline) == (["?"], ["?"])
}

// Returns the runs of the file's column and of the draft's that have such a style.
fn styled(frame: tui.Frame, is_wanted: fn(tui.Style) -> Bool) -> (List<Text>, List<Text>) {
  var in_file = List<Text>(), in_draft = List<Text>()
  for row in frame.runs()[1..] {
    divider = row.find_where(run => run.text.contains("│")) else continue
    for at, run in row {
      if not is_wanted(run.style) { continue }
      if at < divider { in_file.push(run.text.trim()) } else { in_draft.push(run.text.trim()) }
    }
  }

  (in_file, in_draft)
}

test "just the changed words are underlined, each on its own side" {
  (_, frame) = after_keys("One.\nShe ran home.\nGone", "One.\nShe walked home.", each("", "<", "="))
  expect styled(frame, style => style.underline) == (["ran", "Gone"], ["walked"])
}

test "a kept version is green, a dropped one is red, and an unchanged paragraph is neither" {
  (file, draft) = ("Same.\nOld one.", "Same.\nNew one.")
  (_, frame) = after_keys(file, draft, "")
  expect styled(frame, style => style.color is :green) == ([], ["[x] keep", "New", "one."])
  expect styled(frame, style => style.color is :red) == (["[ ]", "Old", "one."], [])

  (_, swapped) = after_keys(file, draft, left)
  expect styled(swapped, style => style.color is :green) == (["[x] keep", "Old", "one."], [])
  expect styled(swapped, style => style.color is :red) == ([], ["[ ]", "New", "one."])

  (_, both) = after_keys(file, draft, "=")
  expect styled(both, style => style.reverse) == (["[x] keep"], ["[x] keep"])
  expect styled(both, style => style.color is :red) == ([], [])
}

test "a difference that's only white space is still marked" {
  (_, frame) = after_keys("a\nb", each("a \nb", "a\r\nb", "a\n\nb", "a\nb\n"), "")
  expect frame.text().lines().any(row => row.starts_with("▌ [ ]") and row.contains("│ [x] keep"))
}

test "a CR that only one version has is shown, as it is in the editor" {
  (_, frame) = after_keys("one\r\ntwo", "one\ntwo", "")
  expect styled(frame, style => style.underline) == (["?"], [])
}

fn check_underlined(extra: Char) {
  if extra == '\n' { return }
  changed = each("{extra}one, two", "one,{extra} two", "one, two{extra}")
  (_, frame) = after_keys(changed, "one, two", "")
  expect styled(frame, style => style.underline).0 != []
  (_, swapped) = after_keys("one, two", changed, "")
  expect styled(swapped, style => style.underline).1 != []
}

test "whatever character one version adds, something is underlined there" (extra: Char) {
  check_underlined(extra)
}

test "an added line break of any kind, or character that takes no room, is underlined" {
  check_underlined(
    each("\r\x0b\x0c\u{85}\u{2028}\u{2029}\u{feff}\u{200b}\u{200e}\u{ad} \t".char_list())
  )
}

test "an added space is underlined wherever it falls, even past the end of a full row" {
  start = "{"a".repeat(each(20..28))}{each("", " ", "  ")}"
  rest = each("", " bbbbbbbb")
  (_, frame) = after_keys("{start} {rest}", "{start}{rest}", "")
  expect styled(frame, style => style.underline).0 != []
  (_, swapped) = after_keys("{start}{rest}", "{start} {rest}", "")
  expect styled(swapped, style => style.underline).1 != []
}

// Whether a paragraph differs, and if so what she presses there.
table Fate   | keys: Str {
  same       | ""
  left_alone | ""
  file_kept  | left
  draft_kept | "{left}{right}"
  both_kept  | "="
}

type Fates = List<Fate> where it.size <= 12

test "Down shows each paragraph that differs, highlighted, and she gets what she chose there" (
  fates: Fates,
) {
  old_lines = List.filled_by(fates.size, n => "Part{n} of{n} is old")
  new_lines = List.filled_by(
    fates.size,
    n => "Part{n} of{n} is {if fates[n] is :same { "old" } else { "new" }}",
  )
  (file, draft) = (old_lines.join("\n"), new_lines.join("\n"))
  expect (Review.of(file, draft) is none) == (file == draft)
  if file == draft { return }

  var keys: Text = "", wanted = List<Text>()
  for n, fate in fates {
    if fate is :file_kept | :both_kept { wanted.push(old_lines[n]) }
    if fate is not :file_kept { wanted.push(new_lines[n]) }
    if fate is :same { continue }

    (_, frame) = after_keys(file, draft, keys)
    selected = frame.text().lines().find("▌ {old_lines[n].pad_end(25)} │ {new_lines[n]}")
    expect selected is some(y)
      and frame.runs()[y].filter(run => run.style.underline).map(run => run.text) == ["old", "new"]
    keys += "{fate.keys}{down}"
  }

  expect after_keys(file, draft, keys).0.comparison.merged() == wanted.join("\n")
}

type Extent = Int where 0 <= it <= 12

test "any keys work at any size" (
  file: Text,
  draft: Text,
  keys: List<tui.Key>,
  columns: Extent,
  rows: Extent,
) {
  var review = Review.of(file, draft) else return
  for key in keys {
    var frame = tui.Frame.new((columns, rows))
    _ = review.handle(:key(key, :plain))
    review.draw("Recovered", edit frame)
    expect review.comparison.merged().is_boundary(review.selected_end())
  }
}
