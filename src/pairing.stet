// Decides which paragraphs of two texts are versions of each other. README.md gives the rule.
import diff
import ./chain { Link }
import ./likeness { Edit }

// The index of a paragraph in each text.
pub data Pair { left: Size, right: Size }

// Returns the pairs, which are in order on both sides.
pub fn pairs(left: [Str], right: [Str]) -> List<Pair> {
  // A paragraph that has a double elsewhere in the book is only settled among its neighbours.
  alike = with_gaps_paired(alike_in_order(left, right), left, right, alike_in_order)
  with_gaps_paired(alike, left, right, in_same_place)
}

// Adds what `pair_up` makes of each stretch between two pairs.
fn with_gaps_paired(
  known: [Pair],
  left: [Str],
  right: [Str],
  pair_up: fn([Str], [Str]) -> List<Pair>,
) -> List<Pair> {
  var found = List<Pair>(), i = 0, j = 0
  for next in known + [Pair { left: left.size, right: right.size }] {
    if i < next.left and j < next.right {
      for pair in pair_up(left[i..next.left], right[j..next.right]) {
        found.push(Pair { left: i + pair.left, right: j + pair.right })
      }
    }

    found.push(next)
    (i, j) = (next.left + 1, next.right + 1)
  }

  _ = found.pop()
  found
}

fn in_same_place(left: [Str], right: [Str]) -> List<Pair> {
  diff.pair_lines(left, right, line => line.bytes).map(((i, j)) => Pair { left: i, right: j })
}

// What a pair counts for. The copies of an unchanged line such as "* * *" share that, or a few of
// them could line up unrelated scenes.
const full_weight = 1 << 32

// Returns as many edited and unchanged pairs as can be in order on both sides. They're lined up
// together, since if the unchanged ones came first, one that was moved would part all the edited
// ones that it has passed.
fn alike_in_order(left: [Str], right: [Str]) -> List<Pair> {
  edits = likeness.edits(left, right)
  links = edits.map(edit_link) + unchanged_links(left, right, edits)
  chain.best(links, right.size).map(link => Pair { left: link.left, right: link.right })
}

// In a tie, edited pairs come before unchanged ones, since it's those that she has to compare.
fn edit_link(found: Edit) -> Link {
  Link { left: found.left, right: found.right, weight: full_weight, tie_breaker: found.likeness }
}

// Links the paragraphs that are the same once the edits are taken back. So an edited pair may get a
// second link, which never beats its first.
fn unchanged_links(left: [Str], right: [Str], edits: [Edit]) -> List<Link> {
  var unedited = copy right, copies = Map<Str, Int>()
  for found in edits { unedited[found.right] = left[found.left] }
  for text in left { copies.increment(text) }
  diff.items(left, unedited).filter_map(change => {
    :same(i, j) = change else return none
    Link { left: i, right: j, weight: full_weight / copies[left[i]], tie_breaker: 0 }
  })
}
