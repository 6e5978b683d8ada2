// What her keys do to the draft while she's writing or finding.
part of app

// This has to see every key and paste during a run of Ctrl-K, whatever goes on to handle it.
pub fn App.end_run_unless_ctrl_k(edit self, event: tui.Event) {
  if event is not :key(:char('k'), :ctrl) { @clipboard.end_run() }
}

// Returns false if the event means nothing while she's writing or finding.
pub fn App.edit_draft(edit self, event: tui.Event) -> Bool {
  :finding(finder) = edit @mode else {
    is_handled = @handle_writing(event)
    if is_handled { @replaced_count = none }
    return is_handled
  }

  typed: tui.Event = if event is :key(:char('v'), :ctrl) {
    :paste(@clipboard.text())
  } else {
    event
  }

  match finder.handle(edit @draft, typed) {
    :ignored => return false
    :still_open => @page.scroll_up_to(@draft.selection().start)
    :closed => @mode = :writing
    :replaced_all(count) => (@mode, @replaced_count) = (:writing, count)
  }

  true
}

pub fn App.stop_finding(edit self) {
  if @mode is :finding(_) { @mode = :writing }
}

fn App.handle_writing(edit self, event: tui.Event) -> Bool {
  if @page.handle(edit @draft, event) { return true }
  match event {
    :key(:char('z'), :ctrl) => @undo()
    :key(:char('y'), :ctrl) => @redo()
    :key(:char('x'), :ctrl) => @cut()
    :key(:char('k'), :ctrl) => return @cut_paragraphs()
    :key(:char('v'), :ctrl) => @paste()
    :key(:char('f'), :ctrl) => @mode = :finding(Finder.new(@draft.cursor))
    else => return false
  }

  true
}

// A passage is held before it leaves the draft, and only let go once it's back. Her answer about
// the file is taken back before her choices are.
fn App.undo(edit self) {
  number = @draft.next_undo() else return @draft.end_selection()
  if @accepted_reviews.has(number) { @request(:take_back(number)) }
  @request_if_any(@clipboard.undo_paste(number))
  @draft.undo()
  @request_if_any(@clipboard.undo_cut(number))
}

fn App.redo(edit self) {
  number = @draft.next_redo() else return @draft.end_selection()
  @request_if_any(@clipboard.redo_cut(number))
  @draft.redo()
  @request_if_any(@clipboard.redo_paste(number))
}

pub fn App.copy_selection(edit self) {
  require @draft.has_selection()

  claim @draft.history == old @draft.history

  @request_if_any(@clipboard.copy_text(@draft.selected_text()))
}

fn App.cut(edit self) {
  if not @draft.has_selection() { return }
  @request(@clipboard.cut(@draft.selected_text(), @draft.change_count + 1))
  @draft.insert("")
}

// The draft that Ctrl-V would give.
spec fn App.pasted(self) -> [u8]? {
  selection = @draft.selection()
  spliced(
    @draft.text.bytes,
    selection.start,
    selection.end - selection.start,
    @clipboard.text().bytes,
  )
}

spec fn App.is_at_paragraph_start(self) -> Bool {
  not @draft.has_selection() and starts_paragraph(@draft.text.bytes, @draft.cursor)
}

// Returns false if there's nothing to cut.
fn App.cut_paragraphs(edit self) -> Bool {
  // It never cuts a part of a paragraph, and it makes one change or none.
  claim before Draft.replace_range(edited, start, end, inserted) {
    is_paragraph_edge(edited.text.bytes, start)
      and is_paragraph_edge(edited.text.bytes, end)
      and inserted.is_empty()
  }

  claim if result {
    @draft.change_count == old @draft.change_count + 1
      and @clipboard.is_growing()
      and not @clipboard.text().is_empty()
  } else {
    @draft.history == old @draft.history
      and @clipboard.is_growing() == old @clipboard.is_growing()
      and @clipboard.text() == old @clipboard.text()
  }

  // After the first press, Ctrl-V gives the draft back. Each press leaves the cursor where the next
  // keeps that so.
  claim if result and not old @clipboard.is_growing() { @pasted() == (old @draft.text).bytes }
  claim @is_at_paragraph_start()
  claim if old @clipboard.is_growing() and old @is_at_paragraph_start() {
    @pasted() == old @pasted()
  }

  @draft.select_paragraphs()
  if not @draft.has_selection() { return false }
  @request(@clipboard.cut_in_run(@draft.selected_text(), @draft.change_count + 1))
  @draft.insert("")
  true
}

fn App.paste(edit self) {
  claim if not (old @clipboard.text()).is_empty() { old @pasted() == @draft.text.bytes }
  claim @draft.change_count <= old @draft.change_count + 1

  if @clipboard.text().is_empty() { return }
  @draft.insert(@clipboard.text())
  @request_if_any(@clipboard.paste(@draft.change_count))
}

// Takes over the cut that an earlier run has left, unless that's empty.
pub fn App.inherit_cut(edit self, passage: Str) { @clipboard = Clipboard.new(passage) }
