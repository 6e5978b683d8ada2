import random

// Shows each difference as "file|draft", with / after each line.
fn differences(file: Str, draft: Str) -> List<Text> {
  Comparison.new(file, draft).sections.filter(section => section.differs()).map(section => {
    "{section.in_file.map(line => "{line}/").join("")}|{section.in_draft.map(line => "{line}/").join("")}"
  })
}

// Makes the choices for the differences, in order.
fn merged_with(file: Str, draft: Str, choices: [Choice]) -> Text {
  var comparison = Comparison.new(file, draft), next = 0
  for index in 0..comparison.sections.size {
    if comparison.sections[index].differs() {
      comparison.choose(index, choices[next % choices.size])
      next += 1
    }
  }

  comparison.merged()
}

expect differences("a\n\nb\n", "a\n\nb\n") == []
expect differences("a\n\nb\n\nc", "A\n\nb\n\nC") == ["a/|A/", "c/|C/"]
expect differences("", "new") == ["/|new/"]
expect differences("a\n", "a\nnew") == ["/|new/"]
expect differences("a\n", "a\n\nnew") == ["|new/"]
expect differences("a\n\ngone\n\nb", "a\n\nb") == ["gone//|"]
expect differences("a\nb", "a\n\nb") == ["|/"]

test "a new paragraph doesn't hide an edit to the one after it" {
  expect differences(
    "It rained.\n\nShe ran home.\n",
    "It rained.\n\nThunder!\n\nShe ran back home.\n",
  ) == ["|Thunder!//", "She ran home./|She ran back home./"]
}

test "each paragraph is chosen by itself, and keeps its spacing" {
  (file, draft) = ("a\n\nz", "a\n\nx\n\ny\n\nz")
  expect merged_with(file, draft, [:file, :draft]) == "a\n\ny\n\nz"
  expect merged_with(file, draft, [:draft, :file]) == "a\n\nx\n\nz"
  expect merged_with("a", "a\n\nx\n\ny", [:file, :draft]) == "a\n\ny"
}

test "both versions can be kept" {
  expect merged_with("a\ntheirs\n", "a\nmine\n", [:both]) == "a\ntheirs\nmine\n"
}

table Line  | text: Str {
  empty     | ""
  space     | " "
  rain      | "It rained."
  more_rain | "It rained all day."
  run       | "She ran."
  end       | "The end."
}

test "keeping one side throughout gives exactly that text" (left: List<Line>, right: List<Line>) {
  (file, draft) = (left.map(line => line.text).join("\n"), right.map(line => line.text).join("\n"))
  expect merged_with(file, draft, [:file]) == file and merged_with(file, draft, [:draft]) == draft
  for section in Comparison.new(file, draft).sections {
    expect section.in_file.count(line => not line.is_blank()) <= 1
    expect section.in_draft.count(line => not line.is_blank()) <= 1
  }
}

// What she does with a paragraph. One that's moved goes to the end.
type Fate = kept | edited | cut | added | moved | moved_and_edited
type Fates = List<Fate> where it.size <= 12

// Writes paragraphs of `size` words. Those in a book with a small vocabulary have no rare word.
type Author { rng: random.Rng, size: Size, vocabulary: Size }

fn Author.paragraph(edit self) -> List<Text> {
  List.filled_by(@size, _ => "w{@rng.below(@vocabulary)}")
}

// Changes about one word in eight.
fn Author.edited(edit self, words: [Text]) -> List<Text> {
  var changed = copy words
  for _ in 0..@size.ceil_div(8) { changed[@rng.below(@size)] = "Beth" }
  changed
}

// Each paragraph that's edited where it stands has to be beside its other version, and each that's
// left alone must be no difference. More stay after the last of `fates` than are moved.
fn check_pairs(fates: [Fate], stretch: Size, separator: Str, take author: Author) {
  var file = List<Text>(), draft = List<Text>(), moved = List<Text>()
  var pairs = List<(Text, Text)>()
  for fate in fates + List.filled(fates.size + stretch, Fate.edited) {
    words = author.paragraph()
    was = words.join(" ")
    now = if fate is :edited | :moved_and_edited {
      author.edited(words).join(" ")
    } else {
      copy was
    }

    if fate is not :added { file.push(was) }
    if fate is :kept | :edited | :added { draft.push(now) }
    if fate is :moved | :moved_and_edited { moved.push(now) }

    // Where unchanged lines have changed places, either may count as moved.
    if fate is :edited or (fate is :kept and separator.is_blank()) { pairs.push((was, now)) }
  }

  sections = Comparison.new(file.join(separator), (draft + moved).join(separator)).sections
  for (was, now) in pairs {
    expect sections.any(section => section.in_file.has(was) and section.in_draft.has(now))
  }
}

test "whatever becomes of its neighbours, a paragraph is beside its other version" (
  fates: Fates,
  seed: u8,
) {
  (size, vocabulary) = each<(Size, Size)>((4, 100_000), (12, 2000), (40, 150))
  author = Author { rng: random.new(seed), size, vocabulary }
  check_pairs(fates, each(1, 60), each("\n\n", "\n* * *\n"), author)
}

test "a paragraph is beside its other version when many neighbours come, go or move at once" {
  author = Author { rng: random.new(1), size: each(4, 80), vocabulary: 5000 }
  check_pairs(List.filled(700, each(Fate.cut, :added, :moved, :moved_and_edited)), 1, "\n", author)
}

test "a paragraph is beside its other version, even if scene breaks would line up better" {
  fates = each<List<Fate>>(
    [:added, :added, :edited, :moved_and_edited],
    [:added, :added, :added, :edited, :cut, :cut],
  )
  check_pairs(fates, 1, "\n* * *\n", Author { rng: random.new(0), size: 4, vocabulary: 100_000 })
}

test "an edited paragraph is beside its other version when it swaps with an unchanged one" {
  (hens, more_hens, rain) = ("Ann fed the hens.", "Ann fed the old hens.", "It rained all day.")
  expect differences("{rain}\n{hens}", "{more_hens}\n{rain}").has("{hens}/|{more_hens}/")
  expect differences("{hens}\n{rain}", "{rain}\n{more_hens}").has("{hens}/|{more_hens}/")
}

test "a cut line that's like a new one doesn't part the closer pair between them" {
  (yes, no) = ("Yes, she said.", "No, she said.")
  (hens, more_hens) = ("Ann fed the hens.", "Ann fed the old hens.")
  expect differences("{yes}\n{hens}", "{more_hens}\n{no}").has("{hens}/|{more_hens}/")
  expect differences("{hens}\n{yes}", "{no}\n{more_hens}").has("{hens}/|{more_hens}/")
}

test "a line that the book has twice is beside its other version where it was edited" {
  expect differences("Rain.\nNo, sir.\nEnd.\nNo, sir.", "No, no, sir.\nA boat.\nEnd.\nNo, sir.")
    == ["Rain./|", "No, sir./|No, no, sir./", "|A boat./"]
}

test "case and punctuation don't hide the words that two versions share" {
  expect differences("Rain.\nÉlan—go home", "“ÉLAN, go!”\nA boat.")
    == ["Rain./|", "Élan—go home/|“ÉLAN, go!”/", "|A boat./"]
}

test "a paragraph that's wholly rewritten in place is one difference, even among edited ones" {
  expect differences(
    "Rain.\nShe ran home.\nOld.\nThe end.",
    "She ran back home.\nNew!\nThe very end.",
  ) == ["Rain./|", "She ran home./|She ran back home./", "Old./|New!/", "The end./|The very end./"]
}
