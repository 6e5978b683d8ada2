// The state of the editor, and what the writer can do to it. Nothing here touches the terminal or
// the disk: it makes requests for the keeper, and is given the keeper's reports.
part app_editing, app_reviewing, app_saving

import extra/tui
import ./change { Change, spliced }
import ./clipboard { Clipboard }
import ./draft { Draft, is_paragraph_edge, starts_paragraph }
import ./finder { Finder }
import ./journal { Recovered }
import ./mailbox { Progress, Report, Request, changes_in }
import ./manuscript { Manuscript }
import ./page { Page }
import ./review { Review }
import ./saves { Saves }

pub type Mode =
  | writing
  | finding(Finder)
  // She wants to quit, and the draft isn't saved.
  | asking_to_quit
  // She wants to save, and the file has become this version.
  | asking_to_replace(Manuscript)
  | comparing(Comparing)
  // She has made her choices, and they would replace a file that was changed elsewhere.
  | asking_to_accept(Comparing)
  | finished

pub type App {
  pub readonly name: Text,
  pub mode: Mode = :writing,

  pub readonly draft: Draft,
  pub page: Page = Page.new(),
  pub readonly clipboard: Clipboard = Clipboard.new(""),
  // Set if her last key replaced all the matches.
  pub readonly replaced_count: Size? = none,
  // The number of each change that was her choices in a review that she ended with Ctrl-R.
  accepted_reviews: Set<Size> = Set(),

  pub readonly saves: Saves,
  // Set while she waits to hear whether she may quit.
  pub readonly is_leaving: Bool = false,
  // How many bytes of an earlier run's journal were ignored, with no review to say so. That's shown
  // until she saves.
  pub readonly ignored_size: Size = 0,

  // What the keeper last reported.
  pub readonly progress: Progress = Progress {},
  // What `collect_requests` will return next, and the changes that it has returned so far.
  requests: List<Request> = [],
  pub readonly sent: ProofOnly<List<Change>> = proof_only([]),
}
  // No change is dropped, repeated or reordered on its way to the keeper.
  claim @sent + changes_in(@requests) == @draft.collected
  claim every method except [collect_requests] { @sent == old @sent }
  claim every method { @draft.history.start == old @draft.history.start }

  // Only the keeper says what's safe.
  claim every method except [receive] { @progress == old @progress }

pub fn App.new(name: Str, text: Str, ignored_size: Size = 0) -> App {
  App { name, draft: Draft.new(text), saves: Saves.new(text), ignored_size }
}

// Whether the draft, as it is now, would survive a power cut.
pub fn App.is_safe(self) -> Bool {
  @progress.safe_count == @draft.change_count and @progress.problem is none
}

pub fn App.go_back(edit self) {
  @mode = if @mode is :asking_to_accept(comparing) { :comparing(comparing) } else { :writing }
}

// Returns what the keeper has to do, in order.
pub fn App.collect_requests(edit self) -> List<Request> {
  claim old @sent + changes_in(result) == @draft.history.changes and @sent == @draft.history.changes

  @record_changes()
  @sent = proof_only(@draft.collected)
  replace(edit @requests, [])
}

fn App.record_changes(edit self) {
  claim @draft.history == old @draft.history and @draft.collected == @draft.history.changes

  changes = @draft.collect_changes()
  for at, change in changes {
    invariant changes_in(@requests) == changes_in(old @requests) + changes[..at]

    @requests.push(:record(change))
  }
}

// A request is about the draft as it is now, so it goes after the changes that led to that.
fn App.request(edit self, take request: Request) {
  proved require request is not :record(_)
  claim @requests.last() == request and @sent + changes_in(@requests) == @draft.history.changes

  @record_changes()
  @requests.push(request)
}

fn App.request_if_any(edit self, take request: Request?) {
  proved require request is not some(:record(_))

  if take request is some(made) { @request(made) }
}

pub fn App.receive(edit self, report: Report) {
  claim @progress == if report is :progress(reported) { reported } else { old @progress }
  claim if @mode is :finished { (old @mode) is :finished or report is :may_quit }

  match report {
    :progress(progress) => @progress = progress
    :saved(text) => {
      @ignored_size = 0
      if @saves.end_well(text) { @quit() }
    }
    :save_failed(problem) => @saves.end_badly(problem)
    :changed_elsewhere(file) => {
      @saves.end_badly("it was changed elsewhere")

      // If another save is on its way, that one's answer is the one to ask about.
      if not @saves.are_pending() { @mode = :asking_to_replace(file) }
    }
    :may_quit => @mode = :finished
    :file_lacks_draft => {
      @saves.note_missing_draft()
      (@is_leaving, @mode) = (false, :asking_to_quit)
    }
    :journal_lacks_draft => @is_leaving = false
  }
}
