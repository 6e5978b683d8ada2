import system { FakeDisk }

with Fs, Disk, FileInfo, FileControl = FakeDisk.new()

fn holding(text: Str) -> Manuscript { Manuscript.new(copy text.bytes) }

expect Manuscript.new(none).text() == ""
expect holding("\u{feff}a\r\nb\r\n").text() == "a\nb\n"
expect holding("a\r\nb\n").text() == "a\r\nb\n"
expect not Manuscript.new([0xff]).is_utf8() and Manuscript.new([0xff]).text() == "\u{fffd}"
expect Manuscript.new(none).fingerprint() != holding("").fingerprint()

type Piece = letter | line_feed | carriage_return | mark

test "a file that's opened and saved keeps its bytes" (pieces: List<Piece>) {
  contents = pieces
    .map(piece => match piece {
      :letter => "a"
      :line_feed => "\n"
      :carriage_return => "\r"
      :mark => byte_order_mark
    })
    .join("")
  file = holding(contents)
  expect file.encode(file.text()) == contents.bytes
}

test "new lines get the file's kind of line break" {
  io.save("novel.txt", "a\r\n")
  expect save("novel.txt", holding("a\r\n").fingerprint(), "a\nb\n") is :saved(_)
  expect io.read_text("novel.txt") == "a\r\nb\r\n"
}

test "a file that was changed, created or deleted elsewhere is left alone" {
  expect save("novel.txt", holding("a").fingerprint(), "mine") is :changed_elsewhere(_)
  expect not io.exists("novel.txt")

  io.save("novel.txt", "b")
  expected = each(holding("a"), Manuscript.new(none)).fingerprint()
  expect save("novel.txt", expected, "mine") is :changed_elsewhere(now) and now.text() == "b"
  expect io.read_text("novel.txt") == "b"
}
