// Shows each difference as "file|draft", with / after each line.
fn differences(file: Str, draft: Str) -> List<Text> {
  Comparison.new(file, draft).sections.filter(section => section.differs()).map(section => {
    "{section.in_file.map(line => "{line}/").join("")}|{section.in_draft.map(line => "{line}/").join("")}"
  })
}

// Makes the choices for the differences, in order.
fn merged_with(file: Str, draft: Str, choices: [Choice]) -> Text {
  var comparison = Comparison.new(file, draft), next = 0
  for index in 0..comparison.sections.size {
    if comparison.sections[index].differs() {
      comparison.choose(index, choices[next % choices.size])
      next += 1
    }
  }

  comparison.merged()
}

expect differences("a\n\nb\n", "a\n\nb\n") == []
expect differences("a\n\nb\n\nc", "A\n\nb\n\nC") == ["a/|A/", "c/|C/"]
expect differences("", "new") == ["/|new/"]
expect differences("a\n", "a\nnew") == ["/|new/"]
expect differences("a\n", "a\n\nnew") == ["|new/"]
expect differences("a\n\ngone\n\nb", "a\n\nb") == ["gone//|"]
expect differences("a\nb", "a\n\nb") == ["|/"]

test "a new paragraph doesn't hide an edit to the one after it" {
  expect differences(
    "It rained.\n\nShe ran home.\n",
    "It rained.\n\nThunder!\n\nShe ran back home.\n",
  ) == ["|Thunder!//", "She ran home./|She ran back home./"]
}

test "each paragraph is chosen by itself, and keeps its spacing" {
  (file, draft) = ("a\n\nz", "a\n\nx\n\ny\n\nz")
  expect merged_with(file, draft, [:file, :draft]) == "a\n\ny\n\nz"
  expect merged_with(file, draft, [:draft, :file]) == "a\n\nx\n\nz"
  expect merged_with("a", "a\n\nx\n\ny", [:file, :draft]) == "a\n\ny"
}

test "both versions can be kept" {
  expect merged_with("a\ntheirs\n", "a\nmine\n", [:both]) == "a\ntheirs\nmine\n"
}

table Line  | text: Str {
  empty     | ""
  space     | " "
  rain      | "It rained."
  more_rain | "It rained all day."
  run       | "She ran."
  end       | "The end."
}

test "keeping one side throughout gives exactly that text" (left: List<Line>, right: List<Line>) {
  (file, draft) = (left.map(line => line.text).join("\n"), right.map(line => line.text).join("\n"))
  expect merged_with(file, draft, [:file]) == file and merged_with(file, draft, [:draft]) == draft
  for section in Comparison.new(file, draft).sections {
    expect section.in_file.count(line => not line.is_blank()) <= 1
    expect section.in_draft.count(line => not line.is_blank()) <= 1
  }
}
