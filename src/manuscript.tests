import system { FakeDisk }

with Fs, Disk, FileInfo, FileControl = FakeDisk.new()

fn holding(text: Str) -> Manuscript { Manuscript.new(copy text.bytes) }

expect Manuscript.new(none).text() == ""
expect holding("\u{feff}a\r\nb\r\n").text() == "a\nb\n"
expect holding("a\r\nb\n").text() == "a\nb\n"
expect not Manuscript.new([0xff]).is_utf8() and Manuscript.new([0xff]).text() == "\u{fffd}"
expect Manuscript.new(none).fingerprint() != holding("").fingerprint()

table Piece       | text: Str {
  letter          | "a"
  line_feed       | "\n"
  carriage_return | "\r"
  mark            | "\u{feff}"
}

fn spelled(pieces: [Piece]) -> Text { pieces.map(piece => piece.text).join("") }

test "a file with one kind of line break keeps its bytes" (pieces: List<Piece>) {
  contents = plain_lines(spelled(pieces)).join(each("\n", "\r\n"))
  file = holding(contents)
  expect file.encode(file.text()) == contents.bytes
}

// Saves each draft in turn over a file that holds `contents`, and returns what it then holds.
fn after_saves(contents: Str, drafts: [Str]) -> Text {
  io.save("novel.txt", contents)
  for draft in drafts {
    expect save("novel.txt", read("novel.txt").fingerprint(), draft) is :saved(_)
  }

  io.read("novel.txt").utf8_lossy()
}

test "a CR or a mark that's in the draft isn't doubled" {
  expect after_saves("a\r\nb", ["a\r\nb", "a\r\nb"]) == "a\r\nb"
  expect after_saves("a\r\nb", ["a\r\nb", "a\r\nb\nd"]) == "a\r\nb\r\nd"
  expect after_saves("a", ["\u{feff}a", "\u{feff}a"]) == "\u{feff}a"
}

test "saving twice writes the same bytes" (in_file: List<Piece>, in_draft: List<Piece>) {
  (contents, draft) = (spelled(in_file), spelled(in_draft))
  expect after_saves(contents, [draft, draft]) == after_saves(contents, [draft])
}

test "what's saved reads back as the draft" (in_file: List<Piece>, in_draft: List<Piece>) {
  draft = spelled(in_draft)
  read_back = holding(after_saves(spelled(in_file), [draft])).text()
  plain = plain_lines(draft).join("\n")
  expect read_back == plain or "{byte_order_mark}{read_back}" == plain
  if not draft.starts_with(byte_order_mark) { expect read_back == plain }
}

// The rules for line breaks, said plainly. This is the text between them.
fn plain_lines(text: Str) -> List<Text> {
  parts = text.split('\n').list()
  List.filled_by(
    parts.size,
    n => "{if n < parts.size - 1 { parts[n].trim_end_chars("\r") } else { parts[n] }}",
  )
}

fn commoner_break(contents: Str) -> Str {
  with_cr = contents.count("\r\n")
  if with_cr > contents.count("\n") - with_cr { "\r\n" } else { "\n" }
}

test "whatever its line breaks, a file reads as its lines" (pieces: List<Piece>) {
  contents = "a{spelled(pieces)}"
  expect holding(contents).text() == plain_lines(contents).join("\n")
}

test "a save writes the draft's lines, with the commoner break of the file that it replaces" (
  in_file: List<Piece>,
  in_draft: List<Piece>,
) {
  (contents, draft) = ("a{spelled(in_file)}", spelled(in_draft))
  expect after_saves(contents, [draft]) == plain_lines(draft).join(commoner_break(contents))
}

test "new lines get the file's kind of line break" {
  io.save("novel.txt", "a\r\n")
  expect save("novel.txt", holding("a\r\n").fingerprint(), "a\nb\n") is :saved(_)
  expect io.read_text("novel.txt") == "a\r\nb\r\n"
}

test "a file that was changed, created or deleted elsewhere is left alone" {
  expect save("novel.txt", holding("a").fingerprint(), "mine") is :changed_elsewhere(_)
  expect not io.exists("novel.txt")

  io.save("novel.txt", "b")
  expected = each(holding("a"), Manuscript.new(none)).fingerprint()
  expect save("novel.txt", expected, "mine") is :changed_elsewhere(now) and now.text() == "b"
  expect io.read_text("novel.txt") == "b"
}
