// Finds the edited paragraphs of two texts by the words that they share, wherever they are.
import fnv
import unicode

// Up to this many changed paragraphs are each compared with all those of the other text.
const few = 32

// With more, they're only compared if they share a run of this many words, the longest first.
const run_sizes: List<Size> = [8, 4, 2, 1]

// Likeness is the thousandths of two paragraphs' words that they share.
const least_likeness = 500

// The two versions of an edited paragraph, by its index in each text.
pub data Edit { left: Size, right: Size, likeness: Size }

// `words` has a hash of each word, in order.
data Paragraph { index: Size, words: List<u64>, sorted_words: List<u64> }

// Returns the edits in no order. No paragraph is in two, and none that both texts have is in any.
pub fn edits(left: [Str], right: [Str]) -> List<Edit> {
  var unpaired = Unpaired { left: changed(left, right), right: changed(right, left) }
  var found = List<Edit>()
  for size in run_sizes {
    if not unpaired.are_few() {
      found.append(unpaired.take_best(unpaired.candidates_by_runs(size)))
    }
  }

  if unpaired.are_few() { found.append(unpaired.take_best(unpaired.all_candidates())) }
  found
}

// Returns the paragraphs that the other text doesn't have.
fn changed(paragraphs: [Str], other: [Str]) -> List<Paragraph> {
  known = Set.of(other)
  var found = List<Paragraph>()
  for index, text in paragraphs {
    if known.has(text) { continue }
    words = words_in(text)
    found.push(Paragraph { index, sorted_words: words.sorted(), words })
  }

  found
}

// Spaces and punctuation end a word, and case is ignored.
fn words_in(text: Str) -> List<u64> {
  var words = List<u64>(), word = ""
  for c in "{text} ".chars {
    if not c.is_space() and not unicode.is_punctuation_or_symbol(c) {
      word.push_char(unicode.fold_char(c))
    } else if not word.is_empty() {
      words.push(fnv.hash_64(word))
      word.clear()
    }
  }

  words
}

fn likeness_of(shared: Size, a: [u64], b: [u64]) -> Size { 1000 * 2 * shared / (a.size + b.size) }

// Returns none unless they're alike enough to be versions of one paragraph.
fn edit_if_alike(left: Paragraph, right: Paragraph) -> Edit? {
  (a, b) = (left.sorted_words[..], right.sorted_words[..])

  // This keeps a huge paragraph from being read once for each small one.
  if a.is_empty() or likeness_of(min(a.size, b.size), a, b) < least_likeness { return none }

  var shared = 0, i = 0, j = 0
  while i < a.size and j < b.size {
    (x, y) = (a[i], b[j])
    if x == y { shared += 1 }
    if x <= y { i += 1 }
    if y <= x { j += 1 }
  }

  likeness = likeness_of(shared, a, b)
  if likeness < least_likeness { return none }
  Edit { left: left.index, right: right.index, likeness }
}

// A hash of each run of `size` words.
fn Paragraph.runs(self, size: Size) -> List<u64> {
  List.filled_by(max(@words.size - size + 1, 0), start => {
    var hash: u64 = 0
    for word in @words[start..start + size] { hash = hash *% 0x9e37_79b9_7f4a_7c15 +% word }
    hash
  })
}

type Unpaired { left: List<Paragraph>, right: List<Paragraph> }

fn Unpaired.are_few(self) -> Bool { min(@left.size, @right.size) <= few }

fn Unpaired.all_candidates(self) -> List<Edit> {
  @left.flat_map(left => @right.filter_map(right => edit_if_alike(left, right)))
}

// Tries each paragraph on the left with just one on the right, so that a whole book takes no longer
// than reading it. That's the one with which it shares the most runs that no other there has.
fn Unpaired.candidates_by_runs(self, size: Size) -> List<Edit> {
  var owners = Map<u64, Size?>()
  for at, right in @right {
    for run in right.runs(size) {
      edit owner = owners.get_or_insert(run, at)
      if owner != at { owner = none }
    }
  }

  @left.filter_map(left => {
    votes = left.runs(size).filter_map(run => try owners.get(run)).sorted()
    most = try votes.chunks_by(at => at).max_by(same => same.size)
    edit_if_alike(left, @right[most[0]])
  })
}

// Takes out the candidates that are most alike, and returns them.
fn Unpaired.take_best(edit self, take candidates: List<Edit>) -> List<Edit> {
  candidates.sort_by(candidate => -candidate.likeness)
  var best = List<Edit>(), lefts = Set<Size>(), rights = Set<Size>()
  for candidate in candidates {
    if lefts.has(candidate.left) or rights.has(candidate.right) { continue }
    lefts.add(candidate.left)
    rights.add(candidate.right)
    best.push(candidate)
  }

  @left.retain(paragraph => not lefts.has(paragraph.index))
  @right.retain(paragraph => not rights.has(paragraph.index))
  best
}
