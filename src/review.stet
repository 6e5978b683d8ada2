// The two columns in which the writer compares the file with her draft: what they show, and what
// each key does.
import diff
import unicode
import extra/tui
import ./comparison { Choice, Comparison, Section }

// `differences` has the indexes of the sections that differ, and `selected` is an index into it.
// `scroll` is how many rows of the selected one have been scrolled past, for a long paragraph.
// Until `has_paged`, each drawing sets it so that the row where the versions first differ is in
// view.
pub type Review {
  pub readonly comparison: Comparison,
  pub readonly differences: List<Size>,
  pub readonly selected: Size = 0,
  scroll: Size = 0,
  has_paged: Bool = false,
  height: Size = 0,
} where selected < differences.size
  // Every section that differs is listed, once and in order, and no other is.
  claim lists_differences(@differences, @comparison.sections)

spec fn lists_differences(listed: [Size], sections: [Section]) -> Bool {
  (every i, section in sections { listed.has(i) == (section.in_file != section.in_draft) })
    and (every i in listed { i < sections.size })
    and (every k in 1..listed.size { listed[k - 1] < listed[k] })
}

// Returns none if there's nothing to choose. Each paragraph starts with the draft's version kept.
pub fn Review.of(file: Str, draft: Str) -> Review? {
  claim if result is some(review) {
    review.comparison.sections.flat_map(section => section.in_file).join("\n") == file
      and review.comparison.sections.flat_map(section => section.in_draft).join("\n") == draft
      and review.comparison.sections.all(section => section.choice is :draft)
  } else {
    file == draft
  }

  comparison = Comparison.new(file, draft)
  var differences = List<Size>()
  for index, section in comparison.sections {
    invariant lists_differences(differences, comparison.sections[..index])

    if section.differs() { differences.push(index) }
  }

  if differences.is_empty() { none } else { Review { comparison, differences } }
}

// The choice that an event makes for a section that differs, if it makes one.
spec fn choice_by(event: tui.Event, is_selected: Bool) -> Choice? {
  match event {
    :key(:left, :plain) if is_selected => Choice.file
    :key(:right, :plain) if is_selected => Choice.draft
    :key(:char('='), :plain) if is_selected => Choice.both
    :key(:char('<'), :plain) => Choice.file
    :key(:char('>'), :plain) => Choice.draft
    else => none
  }
}

// Returns false if the event means nothing here.
pub fn Review.handle(edit self, event: tui.Event) -> Bool {
  // A key makes just the choices that it stands for, and changes no text.
  claim @comparison.sections.size == (old @comparison.sections).size
  claim every i, was in old @comparison.sections {
    made = if was.differs() {
      choice_by(event, i == (old @differences)[old @selected])
    } else {
      none
    }

    @comparison.sections[i] == Section { ..was, choice: made else was.choice }
  }

  // Down passes over no difference.
  claim if event is :key(:down, :plain) {
    @selected == min(old @selected + 1, @differences.size - 1)
  }

  :key(key, :plain) = event else return false
  current = @differences[@selected]
  match key {
    :up => @select(max(@selected - 1, 0))
    :down | :tab => @select(min(@selected + 1, @differences.size - 1))
    :home => @select(0)
    :end => @select(@differences.size - 1)
    :page_up => @page_by(-@height.ceil_div(2))
    :page_down => @page_by(@height.ceil_div(2))
    :left => @comparison.choose(current, :file)
    :right => @comparison.choose(current, :draft)
    :char('=') => @comparison.choose(current, :both)
    :char('<') => @choose_all(:file)
    :char('>') => @choose_all(:draft)
    else => return false
  }

  true
}

fn Review.select(edit self, difference: Size) { (@selected, @has_paged) = (difference, false) }

fn Review.page_by(edit self, rows: Int) { (@scroll, @has_paged) = (max(@scroll + rows, 0), true) }

fn Review.choose_all(edit self, choice: Choice) {
  claim @comparison.sections.size == (old @comparison.sections).size
  claim every i, was in old @comparison.sections {
    @comparison.sections[i] == if was.differs() { Section { ..was, choice } } else { was }
  }

  for index in @differences { @comparison.choose(index, choice) }
}

// Returns how many of the file's paragraphs her choices leave out.
pub fn Review.replaced_count(self) -> Size {
  @comparison.sections.count(section => {
    section.differs()
      and section.choice is :draft
      and section.in_file.any(line => not line.is_blank())
  })
}

// Returns where the selected paragraph ends in the merged text.
pub fn Review.selected_end(self) -> Size {
  sections = @comparison.sections[..@differences[@selected] + 1]
  sections.flat_map(section => section.chosen()).join("\n").trim_end_chars("\n").size
}

data Cell { runs: List<tui.Run> = [] }
data Row { file: Cell, draft: Cell, is_selected: Bool }

// The titles, the marks, two rows of text and the notice about what's out of view. It takes two,
// since a changed word may wrap to the next row in just one version.
pub const min_rows = 5

fn Cell.text(self) -> Text { @runs.map(run => run.text).join("") }

fn Row.has_changed_run(self, is_wanted: fn(Str) -> Bool) -> Bool {
  @file.runs.any(run => run.style.underline and is_wanted(run.text))
    or @draft.runs.any(run => run.style.underline and is_wanted(run.text))
}

fn has_changes(rows: [Row]) -> Bool { rows.any(row => row.has_changed_run(_ => true)) }

// Returns where a difference's versions first differ, below their marks. That may be some rows into
// a long changed word. Two characters that can't be seen may differ, though each shows as a ?.
fn first_differing(rows: [Row]) -> Size {
  found = rows[1..].find_where(row => {
    row.file.text() != row.draft.text() or row.has_changed_run(text => text.contains("?"))
  })

  1 + (found else panic("the versions differ"))
}

// Draws the selected paragraph a little below the top, and as many others as fit around it.
pub fn Review.draw(edit self, draft_title: Str, edit frame: tui.Frame) {
  claim @comparison == old @comparison and @selected == old @selected

  width = max((frame.columns - 6) / 2, 1)
  @height = max(frame.rows - 1, 0)
  current = @differences[@selected]

  var rows = @rows_of(current, width), first = current
  (selected_size, margin) = (rows.size, max(@height / 4, 1))
  if not @has_paged {
    // It and the next row have to be above the last, which the notice may take.
    differing = first_differing(rows)
    @scroll = if margin + differing + 2 < @height { 0 } else { differing }
  }

  @scroll = min(@scroll, max(rows.size - @height / 2, 0))
  var top = @scroll - margin
  while top < 0 and first > 0 {
    first -= 1
    earlier = @rows_of(first, width)
    top += earlier.size
    rows = earlier + rows
  }

  top = max(top, 0)
  (start, end) = (rows.size - selected_size, rows.size)
  for index in current + 1..@comparison.sections.size {
    if rows.size >= top + @height { break }
    rows.append(@rows_of(index, width))
  }

  title_style = tui.Style { bold: true, underline: true }
  frame.put(2, 0, "On disk", title_style)
  frame.put(width + 5, 0, draft_title, title_style)

  var shown = copy rows[top..].first_items(@height)
  if top > start and not shown.is_empty() { shown[0] = rows[start] }  // The marks stay in view.
  if @height > 2 and notice(rows[start..end], top - start, @height) is some(text) {
    shown.truncate(@height - 1)
    frame.put(1, @height, text, tui.Style { color: :yellow, bold: true })
  }

  for y, row in shown {
    if row.is_selected { frame.put(0, y + 1, "▌", tui.Style { color: :cyan }) }
    frame.put_frame(2, y + 1, row.file.drawn(width))
    frame.put(width + 3, y + 1, "│", tui.Style { dim: true })
    frame.put_frame(width + 5, y + 1, row.draft.drawn(width))
  }
}

// Returns what to say in the last of `height` rows, if they leave out changes of this difference.
// They start at `top`, which is negative if they start above it. The marks cover the first.
fn notice(rows: [Row], top: Int, height: Size) -> Text? {
  is_above = has_changes(rows.first_items(max(top + 1, 0)))
  bottom = if is_above { top + height - 1 } else { top + height }
  is_below = has_changes(rows[min(bottom, rows.size)..])
  if not is_above and not is_below { return none }
  keys = if not is_below { "PgUp" } else if is_above { "PgUp/Dn" } else { "PgDn" }
  "More changed words out of view: {keys}"
}

// Spaces at the end of a row may pass the edge. A changed one shows in the gap after the column.
fn Cell.drawn(self, width: Size) -> tui.Frame {
  var frame = tui.Frame.new((width + 1, 1))
  for run in @runs {
    text = run.text.trim_suffix("\n")
    if frame.write_position().0 < width {
      frame.append(text, run.style)
    } else if run.style.underline and not text.is_empty() {
      frame.put(width, 0, " ", run.style)
    }
  }

  frame
}

fn Review.rows_of(self, index: Size, width: Size) -> List<Row> {
  section = @comparison.sections[index]
  (file, draft) = if section.differs() {
    highlighted(section, width)
  } else {
    unchanged(section, width)
  }

  is_selected = index == @differences[@selected]
  List.filled_by(max(file.size, draft.size), y => Row {
    file: file.get(y) else Cell {},
    draft: draft.get(y) else Cell {},
    is_selected,
  })
}

fn wrapped(runs: [tui.Run], width: Size) -> List<Cell> {
  tui.wrap(runs, width).map(row => Cell { runs: row })
}

fn joined(lines: [Text]) -> Text { lines.map(line => "{line}\n").join("") }

fn unchanged(section: Section, width: Size) -> (List<Cell>, List<Cell>) {
  cells =
    wrapped([tui.Run { text: joined(section.in_file), style: tui.Style { dim: true } }], width)
  (cells, cells)
}

fn highlighted(section: Section, width: Size) -> (List<Cell>, List<Cell>) {
  (file, draft) = (joined(section.in_file), joined(section.in_draft))
  words = diff.words(file, draft)
  (
    version(words.filter(word => word.kind is not :added), section.choice is not :draft, width),
    version(words.filter(word => word.kind is not :removed), section.choice is not :file, width),
  )
}

// One version of a paragraph, under a mark that says whether it's kept. The mark and the
// underlining still show without color.
fn version(words: [diff.Segment], is_kept: Bool, width: Size) -> List<Cell> {
  style = tui.Style { color: if is_kept { :green } else { :red } }
  changed_style = tui.Style { ..style, bold: true, underline: true }
  mark = if is_kept { "[x] keep" } else { "[ ]" }
  note = if words.is_empty() {
    " (nothing here)"
  } else if words.all(word => word.text.is_blank()) {
    " (blank space)"
  } else {
    ""
  }

  heading = Cell {
    runs: [tui.Run { text: "{mark}{note}", style: tui.Style { ..style, reverse: is_kept } }],
  }

  runs = words.map(word => tui.Run {
    text: if word.kind is :same { word.text } else { made_visible(word.text) },
    style: if word.kind is :same { style } else { changed_style },
  })

  [heading] + wrapped(runs, width)
}

// Puts a ? for each character that takes no room, so that there's something to underline.
fn made_visible(text: Str) -> Text {
  unicode.graphemes(text)
    .map(each => if tui.display_width(each) == 0 { "?" } else { each })
    .join("")
}
