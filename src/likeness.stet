// Finds the edited paragraphs of two texts by the words that they share, wherever they are.
import fnv
import unicode

// Up to this many changed paragraphs are each compared with all those of the other text.
const few = 32

// With more, they're only compared if they share a run of this many words, the longest first.
const run_sizes: List<Size> = [8, 4, 2, 1]

// Likeness is the thousandths of two paragraphs' words that they share.
const least_likeness = 500

// The index of a paragraph in each text. `likeness` is 0 unless `edited_pairs` has found them.
pub data Pair { left: Size, right: Size, likeness: Size = 0 }

// `words` has a hash of each word, in order.
data Paragraph { index: Size, words: List<u64>, sorted_words: List<u64> }

// Returns the pairs in no order. No paragraph is in two, and none that both texts have is in any.
pub fn edited_pairs(left: [Str], right: [Str]) -> List<Pair> {
  var unpaired = Unpaired { left: changed(left, right), right: changed(right, left) }
  var pairs = List<Pair>()
  for size in run_sizes {
    if not unpaired.are_few() {
      pairs.append(unpaired.take_best(unpaired.pairs_by_runs(size)))
    }
  }

  if unpaired.are_few() { pairs.append(unpaired.take_best(unpaired.all_pairs())) }
  pairs
}

// Returns the paragraphs that the other text doesn't have.
fn changed(paragraphs: [Str], other: [Str]) -> List<Paragraph> {
  known = Set.of(other)
  var found = List<Paragraph>()
  for index, text in paragraphs {
    if known.has(text) { continue }
    words = words_in(text)
    found.push(Paragraph { index, sorted_words: words.sorted(), words })
  }

  found
}

// Spaces and punctuation end a word, and case is ignored.
fn words_in(text: Str) -> List<u64> {
  var words = List<u64>(), word = ""
  for c in "{text} ".chars {
    if not c.is_space() and not unicode.is_punctuation_or_symbol(c) {
      word.push_char(unicode.fold_char(c))
    } else if not word.is_empty() {
      words.push(fnv.hash_64(word))
      word.clear()
    }
  }

  words
}

fn likeness_of(shared: Size, a: [u64], b: [u64]) -> Size { 1000 * 2 * shared / (a.size + b.size) }

// Returns none unless they're alike enough to be versions of one paragraph.
fn pair_if_alike(left: Paragraph, right: Paragraph) -> Pair? {
  (a, b) = (left.sorted_words[..], right.sorted_words[..])

  // This keeps a huge paragraph from being read once for each small one.
  if a.is_empty() or likeness_of(min(a.size, b.size), a, b) < least_likeness { return none }

  var shared = 0, i = 0, j = 0
  while i < a.size and j < b.size {
    (x, y) = (a[i], b[j])
    if x == y { shared += 1 }
    if x <= y { i += 1 }
    if y <= x { j += 1 }
  }

  likeness = likeness_of(shared, a, b)
  if likeness < least_likeness { return none }
  Pair { left: left.index, right: right.index, likeness }
}

// A hash of each run of `size` words.
fn Paragraph.runs(self, size: Size) -> List<u64> {
  List.filled_by(max(@words.size - size + 1, 0), start => {
    var hash: u64 = 0
    for word in @words[start..start + size] { hash = hash *% 0x9e37_79b9_7f4a_7c15 +% word }
    hash
  })
}

type Unpaired { left: List<Paragraph>, right: List<Paragraph> }

fn Unpaired.are_few(self) -> Bool { min(@left.size, @right.size) <= few }

fn Unpaired.all_pairs(self) -> List<Pair> {
  @left.flat_map(left => @right.filter_map(right => pair_if_alike(left, right)))
}

// Tries each paragraph on the left with just one on the right, so that a whole book takes no longer
// than reading it. That's the one with which it shares the most runs that no other there has.
fn Unpaired.pairs_by_runs(self, size: Size) -> List<Pair> {
  var owners = Map<u64, Size?>()
  for at, right in @right {
    for run in right.runs(size) {
      edit owner = owners.get_or_insert(run, at)
      if owner != at { owner = none }
    }
  }

  @left.filter_map(left => {
    votes = left.runs(size).filter_map(run => try owners.get(run)).sorted()
    most = try votes.chunks_by(at => at).max_by(same => same.size)
    pair_if_alike(left, @right[most[0]])
  })
}

// Takes out the candidates that are most alike, and returns them.
fn Unpaired.take_best(edit self, take candidates: List<Pair>) -> List<Pair> {
  candidates.sort_by(pair => -pair.likeness)
  var best = List<Pair>(), lefts = Set<Size>(), rights = Set<Size>()
  for pair in candidates {
    if lefts.has(pair.left) or rights.has(pair.right) { continue }
    lefts.add(pair.left)
    rights.add(pair.right)
    best.push(pair)
  }

  @left.retain(paragraph => not lefts.has(paragraph.index))
  @right.retain(paragraph => not rights.has(paragraph.index))
  best
}
