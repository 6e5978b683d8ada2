type Index = Int where 0 <= it <= 5
type Score = Int where 1 <= it <= 3
type Choices = List<(Index, Index, Score, Score)> where it.size <= 8

// Tries every chain that goes on from this place, and returns the best totals.
fn best_totals(links: [Link], left: Int, right: Int) -> (Int, Int) {
  var totals: (Int, Int) = (0, 0)
  for link in links.filter(link => link.left > left and link.right > right) {
    (weight, tie_breaker) = best_totals(links, link.left, link.right)
    longer = (link.weight + weight, link.tie_breaker + tie_breaker)
    if longer > totals { totals = longer }
  }

  totals
}

test "the best chain is in order on both sides, and no other is better" (choices: Choices) {
  links = choices.map(((left, right, weight, tie_breaker)) => {
    Link { left, right, weight, tie_breaker }
  })

  chosen = best(links, 6)
  expect chosen.all(link => links.has(link))
  for i in 1..chosen.size {
    expect chosen[i - 1].left < chosen[i].left and chosen[i - 1].right < chosen[i].right
  }

  expect (chosen.sum(link => link.weight), chosen.sum(link => link.tie_breaker))
    == best_totals(links, -1, -1)
}
