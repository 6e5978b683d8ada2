// The state of the editor, and what the writer can do to it. Nothing here touches the terminal or
// the disk: it makes requests for the keeper, and is given the keeper's reports.
import extra/tui
import ./change { Change, spliced }
import ./clipboard { Clipboard }
import ./draft { Draft, is_paragraph_edge, starts_paragraph }
import ./finder { Finder }
import ./journal { Recovered }
import ./keeper { Progress, Report, Request, changes_in }
import ./manuscript { Manuscript }
import ./page { Page }
import ./review { Review }
import ./saves { Saves }

// Why a review began. `ignored_size` is how many bytes at the end of the journal weren't a whole
// record.
pub type Occasion = recovery(ignored_size: Size) | refused_save

// A review of the draft against one version of the file.
pub data Comparing {
  review: Review,
  file: Manuscript,
  is_changed_elsewhere: Bool,
  occasion: Occasion,
}

// Whether this has `file` on the left and `draft` on the right, with all of the draft kept. Neither
// has the CRs of its line breaks.
spec fn Comparing.compares(self, file: Manuscript, draft: Str) -> Bool {
  sections = @review.comparison.sections
  @file == file
    and sections.flat_map(section => section.in_file).join("\n")
      == manuscript.decoded(file.contents()).utf8_lossy()
    and sections.flat_map(section => section.in_draft).join("\n")
      == manuscript.without_crs(draft.bytes).utf8_lossy()
    and sections.all(section => section.choice is :draft)
}

pub type Mode =
  | writing
  | finding(Finder)
  // She wants to quit, and the draft isn't saved.
  | asking_to_quit
  // She wants to save, and the file has become this version.
  | asking_to_replace(Manuscript)
  | comparing(Comparing)
  // She has made her choices, and they would replace a file that was changed elsewhere.
  | asking_to_accept(Comparing)
  | finished

pub type App {
  pub readonly name: Text,
  pub mode: Mode = :writing,

  pub readonly draft: Draft,
  pub page: Page = Page.new(),
  pub readonly clipboard: Clipboard = Clipboard.new(""),
  // Set if her last key replaced all the matches.
  pub readonly replaced_count: Size? = none,
  // The number of each change that was her choices in a review that she ended with Ctrl-R.
  accepted_reviews: Set<Size> = Set(),

  pub readonly saves: Saves,
  // Set while she waits to hear whether she may quit.
  pub readonly is_leaving: Bool = false,
  // How many bytes of an earlier run's journal were ignored, with no review to say so. That's shown
  // until she saves.
  pub readonly ignored_size: Size = 0,

  // What the keeper last reported.
  pub readonly progress: Progress = Progress {},
  // What `collect_requests` will return next, and the changes that it has returned so far.
  requests: List<Request> = [],
  pub readonly sent: ProofOnly<List<Change>> = proof_only([]),
}
  // No change is dropped, repeated or reordered on its way to the keeper.
  claim @sent + changes_in(@requests) == @draft.collected
  claim every method except [collect_requests] { @sent == old @sent }
  claim every method { @draft.history.start == old @draft.history.start }

  // Only the keeper says what's safe.
  claim every method except [receive] { @progress == old @progress }

pub fn App.new(name: Str, text: Str, ignored_size: Size = 0) -> App {
  App { name, draft: Draft.new(text), saves: Saves.new(text), ignored_size }
}

// Starts with a review of what was recovered. Returns none if the file already has all of that.
pub fn App.recovering(name: Str, file: Manuscript, found: Recovered) -> App? {
  claim if result is some(app) {
    app.draft.text == found.text
      and app.mode is :comparing(comparing)
      and comparing.compares(file, found.text)
      and comparing.is_changed_elsewhere == (file.fingerprint() != found.base)
  } else {
    manuscript.spells(file.contents(), found.text.bytes)
  }

  if file.has_text(found.text) { return none }
  file_text = file.text()
  comparing = Comparing {
    review: try Review.of(file_text, manuscript.with_plain_breaks(found.text)),
    file,
    is_changed_elsewhere: file.fingerprint() != found.base,
    occasion: :recovery(found.ignored_size),
  }

  App {
    name,
    draft: Draft.new(found.text),
    saves: Saves.new(file_text),
    mode: :comparing(comparing),
  }
}

pub fn App.is_saved(self) -> Bool {
  @draft.text == @saves.file_text and not @saves.file_lacks_draft
}

// Whether an earlier journal is as it was found. What was ignored in it may be work that the file
// lacks.
fn App.has_untouched_damage(self) -> Bool { @ignored_size > 0 and @draft.change_count == 0 }

// Whether the draft, as it is now, would survive a power cut.
pub fn App.is_safe(self) -> Bool {
  @progress.safe_count == @draft.change_count and @progress.problem is none
}

// This has to see every key and paste during a run of Ctrl-K, whatever goes on to handle it.
pub fn App.end_run_unless_ctrl_k(edit self, event: tui.Event) {
  if event is not :key(:char('k'), :ctrl) { @clipboard.end_run() }
}

// Returns false if the event means nothing while she's writing or finding.
pub fn App.edit_draft(edit self, event: tui.Event) -> Bool {
  :finding(finder) = edit @mode else {
    is_handled = @handle_writing(event)
    if is_handled { @replaced_count = none }
    return is_handled
  }

  typed: tui.Event = if event is :key(:char('v'), :ctrl) {
    :paste(@clipboard.text())
  } else {
    event
  }

  match finder.handle(edit @draft, typed) {
    :ignored => return false
    :still_open => @page.scroll_up_to(@draft.selection().start)
    :closed => @mode = :writing
    :replaced_all(count) => (@mode, @replaced_count) = (:writing, count)
  }

  true
}

pub fn App.stop_finding(edit self) {
  if @mode is :finding(_) { @mode = :writing }
}

fn App.handle_writing(edit self, event: tui.Event) -> Bool {
  if @page.handle(edit @draft, event) { return true }
  match event {
    :key(:char('z'), :ctrl) => @undo()
    :key(:char('y'), :ctrl) => @redo()
    :key(:char('x'), :ctrl) => @cut()
    :key(:char('k'), :ctrl) => return @cut_paragraphs()
    :key(:char('v'), :ctrl) => @paste()
    :key(:char('f'), :ctrl) => @mode = :finding(Finder.new(@draft.cursor))
    else => return false
  }

  true
}

// A passage is held before it leaves the draft, and only let go once it's back. Her answer about
// the file is taken back before her choices are.
fn App.undo(edit self) {
  number = @draft.next_undo() else return @draft.end_selection()
  if @accepted_reviews.has(number) { @request(:take_back(number)) }
  @request_if_any(@clipboard.undo_paste(number))
  @draft.undo()
  @request_if_any(@clipboard.undo_cut(number))
}

fn App.redo(edit self) {
  number = @draft.next_redo() else return @draft.end_selection()
  @request_if_any(@clipboard.redo_cut(number))
  @draft.redo()
  @request_if_any(@clipboard.redo_paste(number))
}

pub fn App.copy_selection(edit self) {
  require @draft.has_selection()

  claim @draft.history == old @draft.history

  @request_if_any(@clipboard.copy_text(@draft.selected_text()))
}

fn App.cut(edit self) {
  if not @draft.has_selection() { return }
  @request(@clipboard.cut(@draft.selected_text(), @draft.change_count + 1))
  @draft.insert("")
}

// The draft that Ctrl-V would give.
spec fn App.pasted(self) -> [u8]? {
  selection = @draft.selection()
  spliced(
    @draft.text.bytes,
    selection.start,
    selection.end - selection.start,
    @clipboard.text().bytes,
  )
}

spec fn App.is_at_paragraph_start(self) -> Bool {
  not @draft.has_selection() and starts_paragraph(@draft.text.bytes, @draft.cursor)
}

// Returns false if there's nothing to cut.
fn App.cut_paragraphs(edit self) -> Bool {
  // It never cuts a part of a paragraph, and it makes one change or none.
  claim before Draft.replace_range(edited, start, end, inserted) {
    is_paragraph_edge(edited.text.bytes, start)
      and is_paragraph_edge(edited.text.bytes, end)
      and inserted.is_empty()
  }

  claim if result {
    @draft.change_count == old @draft.change_count + 1
      and @clipboard.is_growing()
      and not @clipboard.text().is_empty()
  } else {
    @draft.history == old @draft.history
      and @clipboard.is_growing() == old @clipboard.is_growing()
      and @clipboard.text() == old @clipboard.text()
  }

  // After the first press, Ctrl-V gives the draft back. Each press leaves the cursor where the next
  // keeps that so.
  claim if result and not old @clipboard.is_growing() { @pasted() == (old @draft.text).bytes }
  claim @is_at_paragraph_start()
  claim if old @clipboard.is_growing() and old @is_at_paragraph_start() {
    @pasted() == old @pasted()
  }

  @draft.select_paragraphs()
  if not @draft.has_selection() { return false }
  @request(@clipboard.cut_in_run(@draft.selected_text(), @draft.change_count + 1))
  @draft.insert("")
  true
}

fn App.paste(edit self) {
  claim if not (old @clipboard.text()).is_empty() { old @pasted() == @draft.text.bytes }
  claim @draft.change_count <= old @draft.change_count + 1

  if @clipboard.text().is_empty() { return }
  @draft.insert(@clipboard.text())
  @request_if_any(@clipboard.paste(@draft.change_count))
}

// Takes over the cut that an earlier run has left, unless that's empty.
pub fn App.inherit_cut(edit self, passage: Str) { @clipboard = Clipboard.new(passage) }

// Returns what the keeper has to do, in order.
pub fn App.collect_requests(edit self) -> List<Request> {
  claim old @sent + changes_in(result) == @draft.history.changes and @sent == @draft.history.changes

  @record_changes()
  @sent = proof_only(@draft.collected)
  replace(edit @requests, [])
}

fn App.record_changes(edit self) {
  claim @draft.history == old @draft.history and @draft.collected == @draft.history.changes

  changes = @draft.collect_changes()
  for at, change in changes {
    invariant changes_in(@requests) == changes_in(old @requests) + changes[..at]

    @requests.push(:record(change))
  }
}

// A request is about the draft as it is now, so it goes after the changes that led to that.
fn App.request(edit self, take request: Request) {
  proved require request is not :record(_)
  claim @requests.last() == request and @sent + changes_in(@requests) == @draft.history.changes

  @record_changes()
  @requests.push(request)
}

fn App.request_if_any(edit self, take request: Request?) {
  proved require request is not some(:record(_))

  if take request is some(made) { @request(made) }
}

pub fn App.receive(edit self, report: Report) {
  claim @progress == if report is :progress(reported) { reported } else { old @progress }
  claim if @mode is :finished { (old @mode) is :finished or report is :may_quit }

  match report {
    :progress(progress) => @progress = progress
    :saved(text) => {
      @ignored_size = 0
      if @saves.end_well(text) { @quit() }
    }
    :save_failed(problem) => @saves.end_badly(problem)
    :changed_elsewhere(file) => {
      @saves.end_badly("it was changed elsewhere")

      // If another save is on its way, that one's answer is the one to ask about.
      if not @saves.are_pending() { @mode = :asking_to_replace(file) }
    }
    :may_quit => @mode = :finished
    :file_lacks_draft => {
      @saves.note_missing_draft()
      (@is_leaving, @mode) = (false, :asking_to_quit)
    }
    :journal_lacks_draft => @is_leaving = false
  }
}

pub fn App.save(edit self) {
  @request(:save)
  @saves.begin()
  @mode = :writing
}

// Her answer to `:asking_to_replace`.
pub fn App.replace_file(edit self) {
  claim before App.allow_replacing(_, allowed) {
    (old @mode) is :asking_to_replace(asked) and allowed == asked
  }

  :asking_to_replace(file) = @mode else return
  @allow_replacing(file)
  @save()
}

// The file can differ from the draft and still have its text, as when it's missing and that's
// empty.
pub fn App.can_compare(self) -> Bool {
  @mode is :asking_to_replace(file) and file.text() != manuscript.with_plain_breaks(@draft.text)
}

// Her other answer to `:asking_to_replace`.
pub fn App.compare_with_file(edit self) {
  claim if (old @mode) is :asking_to_replace(asked) and @mode is :comparing(comparing) {
    comparing.compares(asked, @draft.text) and comparing.is_changed_elsewhere
  }

  :asking_to_replace(file) = copy @mode else return
  review = Review.of(file.text(), manuscript.with_plain_breaks(@draft.text)) else return
  @mode =
    :comparing(Comparing { review, file, is_changed_elsewhere: true, occasion: :refused_save })
}

fn App.allow_replacing(edit self, file: Manuscript) {
  claim @requests.last() == :allow_replacing(file.fingerprint())

  @request(:allow_replacing(file.fingerprint()))
  @saves.settle_on(file.text())
}

pub fn App.finish_review(edit self) {
  claim if (old @mode) is :comparing(was) {
    if was.is_changed_elsewhere {
      @mode == :asking_to_accept(was) and @draft.text == old @draft.text
    } else {
      @draft.text == was.review.comparison.merged()
    }
  }

  :comparing(comparing) = @mode else return
  if comparing.is_changed_elsewhere {
    @mode = :asking_to_accept(comparing)
  } else {
    @carry_on(comparing.review)
  }
}

// Her answer to `:asking_to_accept`.
pub fn App.accept_review(edit self) {
  claim if (old @mode) is :asking_to_accept(was) { @draft.text == was.review.comparison.merged() }
  claim before App.allow_replacing(_, allowed) {
    (old @mode) is :asking_to_accept(asked) and allowed == asked.file
  }

  :asking_to_accept(comparing) = copy @mode else return
  count = @draft.change_count
  @carry_on(comparing.review)
  if @draft.change_count > count { @accepted_reviews.add(@draft.change_count) }
  @allow_replacing(comparing.file)
}

// All of her choices are one change, so a crash leaves all or none of them, and one undo takes them
// back.
fn App.carry_on(edit self, review: Review) {
  claim @draft.text == review.comparison.merged()

  merged = review.comparison.merged()
  if merged != @draft.text { @draft.replace_range(0, @draft.text.size, merged) }
  @draft.move_to(review.selected_end())
  @mode = :writing
}

pub fn App.go_back(edit self) {
  @mode = if @mode is :asking_to_accept(comparing) { :comparing(comparing) } else { :writing }
}

// Quits if that loses nothing, and otherwise asks.
pub fn App.quit(edit self) {
  // It waits for the keeper's word, except over a damaged journal that she hasn't touched.
  claim if @mode is :finished { (old @mode) is :finished or @has_untouched_damage() }

  if @saves.are_pending() {
    @saves.quit_after_next()
  } else if @has_untouched_damage() {
    @mode = :finished
  } else if @draft.text == @saves.file_text {
    @request(:close)
    @is_leaving = true
  } else {
    @mode = :asking_to_quit
  }
}

pub fn App.save_and_quit(edit self) {
  @save()
  @quit()
}

// The next start offers to recover the draft.
pub fn App.keep_and_quit(edit self) {
  claim @mode == old @mode

  @request(:keep)
  @is_leaving = true
}

pub fn App.discard_and_quit(edit self) {
  @request(:discard)
  @mode = :finished
}
