// Decides which paragraphs of two texts are versions of each other. README.md gives the rule.
import diff
import ./likeness { Pair }

// Returns the pairs, which are in order on both sides.
pub fn pairs(left: [Str], right: [Str]) -> List<Pair> {
  // A paragraph that has a double elsewhere in the book is only settled among its neighbours.
  alike = with_gaps_paired(alike_in_order(left, right), left, right, alike_in_order)
  with_gaps_paired(alike, left, right, in_same_place)
}

// Adds what `pair_up` makes of each stretch between two pairs.
fn with_gaps_paired(
  known: [Pair],
  left: [Str],
  right: [Str],
  pair_up: fn([Str], [Str]) -> List<Pair>,
) -> List<Pair> {
  var found = List<Pair>(), i = 0, j = 0
  for next in known + [Pair { left: left.size, right: right.size }] {
    if i < next.left and j < next.right {
      for pair in pair_up(left[i..next.left], right[j..next.right]) {
        found.push(Pair { ..pair, left: i + pair.left, right: j + pair.right })
      }
    }

    found.push(next)
    (i, j) = (next.left + 1, next.right + 1)
  }

  _ = found.pop()
  found
}

fn in_same_place(left: [Str], right: [Str]) -> List<Pair> {
  diff.pair_lines(left, right, line => line.bytes).map(((i, j)) => Pair { left: i, right: j })
}

// Edited paragraphs are lined up together with unchanged ones. If those came first, one that was
// moved would part all the edited ones that it has passed.
fn alike_in_order(left: [Str], right: [Str]) -> List<Pair> {
  var candidates = likeness.edited_pairs(left, right), unedited = copy right
  for pair in candidates { unedited[pair.right] = left[pair.left] }
  for change in diff.items(left, unedited) {
    if change is :same(i, j) { candidates.push(Pair { left: i, right: j }) }
  }

  best_chain(candidates, left, right.size)
}

// What a pair counts for. The copies of an unchanged line such as "* * *" share that, or a few of
// them could line up unrelated scenes.
const full_weight = 1 << 32

// Pairs that are in order on both sides. `last` is an index into the candidates.
data Chain { weight: Int = 0, likeness: Int = 0, last: Size? = none }

fn better(a: Chain, b: Chain) -> Chain {
  if (a.weight, a.likeness) < (b.weight, b.likeness) { b } else { a }
}

// Returns as many of the candidates as can be in order on both sides. In a tie, edited pairs come
// before unchanged ones, since it's those that she has to compare.
fn best_chain(take candidates: List<Pair>, left: [Str], right_size: Size) -> List<Pair> {
  var copies = Map<Str, Int>()
  for text in left { copies.increment(text) }
  candidates.sort_by(pair => (pair.left, -pair.right))

  // A Fenwick tree, from which `best_before` reads.
  var tree = List.filled(right_size, Chain {}), previous = List<Size?>()
  for index, pair in candidates {
    before = best_before(tree, pair.right)
    previous.push(before.last)
    weight = if pair.likeness > 0 { full_weight } else { full_weight / copies[left[pair.left]] }
    chain = Chain {
      weight: before.weight + weight,
      likeness: before.likeness + pair.likeness,
      last: index,
    }

    var at = pair.right
    while at < tree.size {
      tree[at] = better(tree[at], chain)
      at |= at + 1
    }
  }

  var chosen = List<Pair>(), last = best_before(tree, right_size).last
  while last is some(index) {
    chosen.push(candidates[index])
    last = previous[index]
  }

  chosen.reversed()
}

// Returns the best chain so far that ends before this paragraph on the right.
fn best_before(tree: [Chain], right: Size) -> Chain {
  var best = Chain {}, end = right
  while end > 0 {
    best = better(best, tree[end - 1])
    end &= end - 1
  }

  best
}
