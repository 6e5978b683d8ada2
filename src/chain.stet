// Picks the best set of links between two lists in which no two links cross.

// Joins an item on the left to one on the right, by their indexes.
pub data Link { left: Size, right: Size, weight: Int, tie_breaker: Int }

// Links that are in order on both sides, with their totals. `last` is the index of the last one.
data Chain { weight: Int = 0, tie_breaker: Int = 0, last: Size? = none }

// If they're equal, it's the first.
fn better(a: Chain, b: Chain) -> Chain {
  if (a.weight, a.tie_breaker) < (b.weight, b.tie_breaker) { b } else { a }
}

// Returns the links of the heaviest chain, in order. No item is in two of them.
pub fn best(take links: List<Link>, right_size: Size) -> List<Link> {
  // Those from one item on the left go backward, so that none of them can follow another.
  links.sort_by(link => (link.left, -link.right))

  var chains = BestChains.new(right_size), previous = List<Size?>()
  for index, link in links {
    before = chains.ending_before(link.right)
    previous.push(before.last)
    chains.add(link.right, Chain {
      weight: before.weight + link.weight,
      tie_breaker: before.tie_breaker + link.tie_breaker,
      last: index,
    })
  }

  var chosen = List<Link>(), last = chains.ending_before(right_size).last
  while last is some(index) {
    chosen.push(links[index])
    last = previous[index]
  }

  chosen.reversed()
}

// The best chains so far, by where they end on the right. This is a Fenwick tree, so each call
// takes about log n steps: `nodes[at]` is the best of those that end in `(at & (at + 1))..=at`.
type BestChains { nodes: List<Chain> }

fn BestChains.new(right_size: Size) -> BestChains {
  BestChains { nodes: List.filled(right_size, Chain {}) }
}

fn BestChains.add(edit self, right: Size, chain: Chain) {
  var at = right
  while at < @nodes.size {
    @nodes[at] = better(@nodes[at], chain)
    at |= at + 1  // The next node whose range has `right`.
  }
}

// This is an empty chain if there's none.
fn BestChains.ending_before(self, right: Size) -> Chain {
  var found = Chain {}, end = right
  while end > 0 {
    found = better(found, @nodes[end - 1])
    end &= end - 1  // Where that node's range starts.
  }

  found
}
