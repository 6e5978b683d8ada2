// What Ctrl-V pastes, and how undo and redo take a cut along. A method that changes which cut is
// held returns the request that tells the keeper so.
import ./mailbox { Request }

// The first `size` bytes of one of `Clipboard.passages`. The presses of a run share theirs, since a
// copy for each would take gigabytes in a long one.
data Cut { passage: Size, size: Size }

spec fn Cut.is_in(self, passages: [Text]) -> Bool {
  passages.get(@passage) is some(text) and @size <= text.size and text.is_boundary(@size)
}

type Contents =
  | copied(Text)
  // All of the last passage is held, and the next Ctrl-K adds to it.
  | growing
  | held(Cut)
  // This has been let go, but she can still paste it.
  | released(Cut)

// What a change to the draft did to the cut.
type Effect =
  // `earlier` is the cut that this one took the place of, or added to.
  | made(cut: Cut, earlier: Cut?)
  | pasted(Cut)

pub type Clipboard {
  contents: Contents = :copied(""),
  passages: List<Text> = [],           // All that she has cut, which undo may have to hold again.
  effects: Map<Size, Effect> = Map(),  // These go by the number of the change.
}
  // There's always a text to paste, now and after any undo or redo.
  claim match @contents {
    :copied(_) => true
    :growing => not @passages.is_empty()
    :held(cut) | :released(cut) => cut.is_in(@passages)
  }

  claim every _, effect in @effects {
    match effect {
      :made(cut, earlier) => cut.is_in(@passages)
        and if earlier is some(was) { was.is_in(@passages) } else { true }
      :pasted(cut) => cut.is_in(@passages)
    }
  }

// `found` is the cut that an earlier run has left on disk, which is empty if there's none.
pub fn Clipboard.new(found: Str) -> Clipboard {
  if found.is_empty() { return Clipboard {} }
  Clipboard { contents: :held(Cut { passage: 0, size: found.size }), passages: [found] }
}

pub fn Clipboard.text(self) -> Str {
  claim never panics

  match @contents {
    :copied(text) => text
    :growing => @passages[@passages.size - 1]
    :held(cut) | :released(cut) => @passages[cut.passage][..cut.size]
  }
}

// Whether she's in a run of Ctrl-K that has cut something.
pub fn Clipboard.is_growing(self) -> Bool { @contents is :growing }

fn Clipboard.last_passage(self) -> Cut {
  passage = @passages.size - 1
  Cut { passage, size: @passages[passage].size }
}

fn Clipboard.held_cut(self) -> Cut? {
  match @contents {
    :growing => @last_passage()
    :held(cut) => cut
    :copied(_) | :released(_) => none
  }
}

pub fn Clipboard.copy_text(edit self, text: Str) -> Request? {
  request = @release()
  @contents = :copied(text)
  request
}

// Here and below, `number` is that of the change to the draft.
pub fn Clipboard.cut(edit self, passage: Str, number: Size) -> Request {
  earlier = @held_cut()
  @passages.push(passage)
  @contents = :held(@last_passage())
  @effects[number] = :made(@last_passage(), earlier)
  :hold(passage)
}

// Begins a run of Ctrl-K, or adds to the one that she's in.
pub fn Clipboard.cut_in_run(edit self, paragraphs: Str, number: Size) -> Request {
  if not @is_growing() {
    request = @cut(paragraphs, number)
    @contents = :growing
    return request
  }

  earlier = @last_passage()
  @passages[earlier.passage] += paragraphs
  @effects[number] = :made(@last_passage(), earlier)
  :hold_more(paragraphs)
}

pub fn Clipboard.end_run(edit self) {
  if @is_growing() { @contents = :held(@last_passage()) }
}

pub fn Clipboard.paste(edit self, number: Size) -> Request? {
  @effects[number] = :pasted(try @held_cut())
  @release()
}

// These four do nothing unless the change was a cut or a paste, as their names say.

pub fn Clipboard.undo_cut(edit self, number: Size) -> Request? {
  :made(_, earlier) = try @effects.get(number) else return none
  if earlier is some(cut) { @hold(cut) } else { @release() }
}

pub fn Clipboard.redo_cut(edit self, number: Size) -> Request? {
  :made(cut, earlier) = try @effects.get(number) else return none
  @effects[number] = :made(cut, @held_cut() else earlier)
  @hold(cut)
}

pub fn Clipboard.undo_paste(edit self, number: Size) -> Request? {
  :pasted(cut) = try @effects.get(number) else return none
  @hold(cut)
}

pub fn Clipboard.redo_paste(edit self, number: Size) -> Request? {
  if @effects.get(number) is some(:pasted(_)) { @release() } else { none }
}

// Within one passage, the keeper is only told the difference.
fn Clipboard.hold(edit self, cut: Cut) -> Request {
  proved require cut.is_in(@passages)

  earlier = @held_cut()
  @contents = :held(cut)
  match earlier {
    some(was) if was.passage == cut.passage => if cut.size < was.size {
      :hold_less(was.size - cut.size)
    } else {
      :hold_more(@text()[was.size..])
    }
    else => :hold(@text())
  }
}

fn Clipboard.release(edit self) -> Request? {
  @contents = :released(try @held_cut())
  :release
}
