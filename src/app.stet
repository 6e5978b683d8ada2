// The state of the editor, and what the writer can do to it. Nothing here touches the terminal or
// the disk: it makes requests for the keeper, and is given the keeper's reports.
import ./draft { Draft }
import ./keeper { Progress, Report, Request }
import ./manuscript { Manuscript }
import ./page { Page }

pub type Mode =
  | writing
  // She wants to quit, and the draft isn't saved.
  | asking_to_quit
  // She wants to save, and the file has become this version.
  | asking_to_replace(Manuscript)
  | finished

// `file_text` is the text of the version of the file that the draft may replace. `save_problem` is
// why the last save failed, if it did.
pub type App {
  pub readonly name: Text,
  pub draft: Draft,
  pub page: Page = Page.new(),
  pub readonly mode: Mode = :writing,
  pub readonly progress: Progress = Progress {},
  pub readonly save_problem: Text? = none,
  file_text: Text,
  requests: List<Request> = [],
  pending_saves: Size = 0,
  quits_after_save: Bool = false,
}

pub fn App.new(name: Str, text: Str) -> App {
  App { name, draft: Draft.new(text), file_text: text }
}

pub fn App.is_saved(self) -> Bool { @draft.text == @file_text }

// Whether the draft, as it is now, would survive a power cut.
pub fn App.is_safe(self) -> Bool {
  @progress.safe_count == @draft.change_count and @progress.problem is none
}

// Returns what the keeper has to do, in order.
pub fn App.collect_requests(edit self) -> List<Request> {
  @record_changes()
  replace(edit @requests, [])
}

fn App.record_changes(edit self) {
  for change in @draft.collect_changes() { @requests.push(:record(change)) }
}

// A request is about the draft as it is now, so it goes after the changes that led to that.
fn App.request(edit self, take request: Request) {
  @record_changes()
  @requests.push(request)
}

pub fn App.receive(edit self, report: Report) {
  match report {
    :progress(progress) => @progress = progress
    :saved(text) => {
      @file_text = text
      if @end_save(none) { @quit() }
    }
    :save_failed(problem) => _ = @end_save(problem)
    :changed_elsewhere(file) => {
      _ = @end_save("it was changed elsewhere")
      @mode = :asking_to_replace(file)
    }
  }
}

// Returns whether she was waiting for this save in order to quit.
fn App.end_save(edit self, take problem: Text?) -> Bool {
  @pending_saves -= 1
  @save_problem = problem
  replace(edit @quits_after_save, false)
}

pub fn App.save(edit self) {
  @request(:save)
  @pending_saves += 1
  @mode = :writing
}

// Her answer to `:asking_to_replace`.
pub fn App.replace_file(edit self) {
  :asking_to_replace(file) = @mode else return
  @request(:allow_replacing(file.fingerprint()))
  @save()
}

pub fn App.go_back(edit self) { @mode = :writing }

// Quits if that loses nothing, and otherwise asks.
pub fn App.quit(edit self) {
  if @pending_saves > 0 {
    @quits_after_save = true
  } else if @is_saved() {
    @discard_and_quit()
  } else {
    @mode = :asking_to_quit
  }
}

pub fn App.save_and_quit(edit self) {
  @save()
  @quit()
}

// The next start offers to recover the draft.
pub fn App.keep_and_quit(edit self) { @mode = :finished }

pub fn App.discard_and_quit(edit self) {
  @request(:discard)
  @mode = :finished
}
