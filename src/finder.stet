// The line in which the writer finds and replaces a phrase, and what each key does while it's open.
import unicode
import extra/tui
import ./change { Span, each_replaced }
import ./draft { Draft }
import ./search { Query }

// `current` is the index of the selected match, if there are any. `origin` is where the cursor was,
// or the end of the last replacement. `new_text` is none until she asks to replace.
pub type Finder {
  pub readonly query: Query = Query {},
  pub readonly matches: List<Span> = [],
  pub readonly current: Size = 0,
  pub readonly new_text: Text? = none,
  origin: Size,
}

pub fn Finder.new(origin: Size) -> Finder { Finder { origin } }

pub type Outcome = ignored | still_open | closed | replaced_all(count: Size)

pub fn Finder.handle(edit self, edit draft: Draft, event: tui.Event) -> Outcome {
  claim draft.collected == old draft.collected and draft.history.start == old draft.history.start

  // Nothing changes the draft until she has pressed Ctrl-T.
  claim if (old @new_text) is none {
    draft.history == old draft.history and (@new_text is none or event is :key(:char('t'), :ctrl))
  }

  // Replacing all changes exactly the matches that were counted, in one change.
  claim if (old @new_text) is some(new_text) and event is :key(:char('a'), :ctrl) {
    result == :replaced_all((old @matches).size)
      and each_replaced((old draft.text).bytes, old @matches, new_text.bytes) == draft.text.bytes
      and draft.change_count <= old draft.change_count + 1
  }

  match event {
    :key(:char(c), :plain) => @set_line(edit draft, "{@line()}{c}")
    :paste(text) => @set_line(edit draft, "{@line()}{first_line(text)}")
    :key(:backspace, _) | :key(:char('h'), :ctrl) => @set_line(edit draft, without_last(@line()))
    :key(:tab, :plain) => {
      @query.is_whole_words = not @query.is_whole_words
      @search(edit draft)
    }
    :key(:down, _) => @select(edit draft, @current + 1)
    :key(:up, _) => @select(edit draft, @current - 1)
    else => {
      new_text = copy @new_text else return @handle_finding(edit draft, event)
      return @handle_replacing(edit draft, event, new_text)
    }
  }

  :still_open
}

fn Finder.handle_finding(edit self, edit draft: Draft, event: tui.Event) -> Outcome {
  match event {
    :key(:enter, _) | :key(:char('j'), :ctrl) => {
      @select(edit draft, @current)
      :closed
    }
    :key(:escape, _) => {
      draft.move_to(@origin)
      :closed
    }
    :key(:char('t'), :ctrl) if not @matches.is_empty() => {
      @new_text = ""
      :still_open
    }
    else => :ignored
  }
}

fn Finder.handle_replacing(
  edit self,
  edit draft: Draft,
  event: tui.Event,
  new_text: Str,
) -> Outcome {
  match event {
    :key(:enter, _) | :key(:char('j'), :ctrl) => {
      span = @matches.get(@current) else return :ignored
      draft.replace_range(span.start, span.end, new_text)
      @origin = draft.cursor
      @search(edit draft)
      :still_open
    }
    :key(:escape, _) => {
      draft.end_selection()
      :closed
    }
    :key(:char('a'), :ctrl) => {
      draft.replace_each(@matches, new_text)
      :replaced_all(@matches.size)
    }
    else => :ignored
  }
}

// A terminal sends a pasted line break as a CR.
fn first_line(text: Str) -> Str { text.cut('\n').0.cut('\r').0 }

fn without_last(line: Str) -> Text { line[..unicode.grapheme_start(line, max(line.size - 1, 0))] }

// What she's typing.
fn Finder.line(self) -> Str { @new_text else @query.phrase }

fn Finder.set_line(edit self, edit draft: Draft, take line: Text) {
  if @new_text is not none {
    @new_text = line
  } else if line != @query.phrase {
    @query.phrase = line
    @search(edit draft)
  }
}

fn Finder.search(edit self, edit draft: Draft) {
  @matches = @query.matches_in(draft.text)
  @select(edit draft, @matches.partition_point(span => span.start < @origin))
}

// An index past either end goes around. With no match, the cursor goes back.
fn Finder.select(edit self, edit draft: Draft, index: Int) {
  if @matches.is_empty() {
    draft.move_to(@origin)
    return
  }

  @current = index.floor_mod(@matches.size)
  draft.move_to(@matches[@current].start)
  draft.select_to(@matches[@current].end)
}
