// Lines up the paragraphs of two texts. It only proposes where to divide them, so a mistake here
// can make a review harder to read, but can't hide or lose any text.
//
// There are four steps. likeness.stet finds the edited paragraphs, wherever they are. pairing.stet
// decides which paragraphs go side by side, and chain.stet keeps those in order for it. This file
// then fits the others and the blank lines in between.
import ./pairing

// A place at which both texts are divided, as the number of lines of each that come before it.
pub data Boundary { left: Size, right: Size }

// Returns the boundaries in order. The last is at the end of both texts. Between two, each text has
// at most one paragraph, with any blank lines that came or went along with it.
pub fn boundaries(left: [Str], right: [Str]) -> List<Boundary> {
  var divider = Divider { left, right }
  for paragraph in paragraphs_in_order(left, right) {
    divider.pass_shared_blanks()
    match paragraph {
      :same(i, j) => {
        divider.pass_other_blanks(i, j)
        divider.divide(i + 1, j + 1, is_change: false)
      }
      :edited(i, j) => divider.divide(i + 1, j + 1, is_change: true)
      :only_left(i) => {
        end = end_with_spacing(left, divider.at.left, i, blanks_at(right, divider.at.right))
        divider.divide(end, divider.at.right, is_change: true)
      }
      :only_right(j) => {
        end = end_with_spacing(right, divider.at.right, j, blanks_at(left, divider.at.left))
        divider.divide(divider.at.left, end, is_change: true)
      }
    }
  }

  divider.pass_shared_blanks()
  divider.pass_other_blanks(left.size, right.size)
  divider.boundaries
}

// Which of the texts have a paragraph, and at which line.
type Placement = same(Size, Size) | edited(Size, Size) | only_left(Size) | only_right(Size)

// Lists every paragraph of both texts, paired or not, in the order that a review shows them. Blank
// lines are left out, since they all look alike and would line up unrelated paragraphs.
fn paragraphs_in_order(left: [Str], right: [Str]) -> List<Placement> {
  (left_numbers, right_numbers) = (paragraph_numbers(left), paragraph_numbers(right))
  var placed = List<Placement>(), next_i = 0, next_j = 0
  for pair in pairing.pairs(left_numbers.map(i => left[i]), right_numbers.map(j => right[j])) {
    for number in left_numbers[next_i..pair.left] { placed.push(:only_left(number)) }
    for number in right_numbers[next_j..pair.right] { placed.push(:only_right(number)) }
    (i, j) = (left_numbers[pair.left], right_numbers[pair.right])
    placed.push(if left[i] == right[j] { :same(i, j) } else { :edited(i, j) })
    (next_i, next_j) = (pair.left + 1, pair.right + 1)
  }

  for number in left_numbers[next_i..] { placed.push(:only_left(number)) }
  for number in right_numbers[next_j..] { placed.push(:only_right(number)) }
  placed
}

fn paragraph_numbers(lines: [Str]) -> List<Size> {
  var numbers = List<Size>()
  for number, line in lines {
    if not line.is_blank() { numbers.push(number) }
  }

  numbers
}

fn blanks_at(lines: [Str], start: Size) -> Size {
  lines[start..].find_where(line => not line.is_blank()) else (lines.size - start)
}

// A paragraph that only one text has takes its spacing with it. That's the blank lines from `start`
// up to it, or else those after it that the other text has no match for.
fn end_with_spacing(lines: [Str], start: Size, paragraph: Size, other_blanks: Size) -> Size {
  after = paragraph + 1
  if start < paragraph { after } else { after + max(blanks_at(lines, after) - other_blanks, 0) }
}

// `at` is the last boundary, and `follows_change` says whether the texts differ just before it.
type Divider {
  left: [Str],
  right: [Str],
  boundaries: List<Boundary> = [],
  at: Boundary = Boundary { left: 0, right: 0 },
  follows_change: Bool = false,
}

fn Divider.divide(edit self, left: Size, right: Size, is_change: Bool) {
  @at = Boundary { left, right }
  @boundaries.push(@at)
  @follows_change = is_change
}

fn Divider.pass_shared_blanks(edit self) {
  while @left.get(@at.left) is some(line) and line.is_blank() and @right.get(@at.right) == line {
    @divide(@at.left + 1, @at.right + 1, is_change: false)
  }
}

// Blank lines that only one text has join the change before them, if there is one.
fn Divider.pass_other_blanks(edit self, left: Size, right: Size) {
  if @at == (Boundary { left, right }) { return }
  if @follows_change { _ = @boundaries.pop() }
  @divide(left, right, is_change: true)
}
