// Does the editor's writing to disk, in the order that it was asked for. It runs in a task of its
// own, so that typing never waits for a slow disk.
import io
import tasks
import ./change { Change }
import ./manuscript { Fingerprint, Manuscript }
import ./recorder { Recorder }

const retry_interval = 1s

pub type Request =
  | record(Change)
  // Saves the draft, unless the file was changed elsewhere.
  | save
  // The writer has agreed that the draft may replace this version of the file.
  | allow_replacing(Fingerprint)
  // Removes the journal, if the file turns out to have the draft.
  | close
  // Removes the journal, since the writer has said that she doesn't want the draft.
  | discard

pub spec fn changes_in(requests: [Request]) -> [Change] {
  requests.flat_map(request => if request is :record(change) { [change] } else { [] })
}

// `safe_count` is how many of this run's changes would survive a power cut. `problem` is why the
// rest can't be written, if they can't.
pub data Progress { safe_count: Size = 0, changes_since_snapshot: Size = 0, problem: Text? = none }

pub type Report =
  | progress(Progress)
  | saved(Text)
  | save_failed(Text)
  | changed_elsewhere(Manuscript)

// How the editor and the keeper talk. Neither ever waits for the other, so the lists have no limit.
pub shared port Mail = Mailbox { send, stop, collect_reports, has_work, collect_work, report }
default Mail = Mailbox {}

pub type Mailbox {
  requests: List<Request> = [],
  reports: List<Report> = [],
  is_stopping: Bool = false,
}

const was_asked: tasks.Notify = tasks.Notify.new()
pub const has_reported: tasks.Notify = tasks.Notify.new()

fn Mailbox.send(edit self, take requests: List<Request>) {
  if requests.is_empty() { return }
  @requests.append(requests)
  was_asked.wake_all()
}

// The keeper still handles the requests that were sent before this.
fn Mailbox.stop(edit self) {
  @is_stopping = true
  was_asked.wake_all()
}

fn Mailbox.has_work(self) -> Bool { @is_stopping or not @requests.is_empty() }

// Returns the requests that are waiting, and whether they're the last.
fn Mailbox.collect_work(edit self) -> (List<Request>, Bool) {
  (replace(edit @requests, []), @is_stopping)
}

fn Mailbox.report(edit self, take report: Report) {
  @reports.push(report)
  has_reported.wake_all()
}

fn Mailbox.collect_reports(edit self) -> List<Report> { replace(edit @reports, []) }

pub type Keeper { recorder: Recorder, pub readonly progress: Progress = Progress {} }

pub fn Keeper.new(take recorder: Recorder) -> Keeper { Keeper { recorder } }

// For a draft that was recovered. Its journal is written afresh before anything is shown, since the
// run that crashed may not have synced the last records, and a power cut could still take them.
pub fn Keeper.resume(take recorder: Recorder) -> Keeper {
  var keeper = Keeper { recorder }
  keeper.recorder.restart(keeper.recorder.base)
  keeper.flush()
  Mail.report(:progress(keeper.progress))
  keeper
}

// Handles requests until `Mail.stop` is called. Those that arrive during a sync share the next one.
pub fn Keeper.run(edit self) {
  loop {
    patience = if @recorder.is_behind { retry_interval } else { forever }
    _ = was_asked.wait_until(patience, () => Mail.has_work())
    (requests, is_last) = Mail.collect_work()
    for request in requests { @handle(request) }
    @flush()
    Mail.report(:progress(@progress))
    if is_last or tasks.is_canceled() { return }
    @fold_if_due()
  }
}

fn Keeper.handle(edit self, request: Request) {
  // The journal is only removed at her word, or once its file is known to have the same draft.
  claim before Recorder.clear(cleared, _) {
    request is :discard
      or last manuscript.save(path: cleared.file, text: cleared.text) returned :saved(_)
      or last manuscript.confirm(cleared.file, cleared.text) returned true
  }

  claim before manuscript.save(_, _, _) { request is :save }

  match request {
    :record(change) => @recorder.record(change)
    :save => Mail.report(@save())
    :allow_replacing(fingerprint) => @recorder.restart(fingerprint)
    :close => @close() catch e { log_kept_journal(e) }
    :discard => @discard() catch e { log_kept_journal(e) }
  }
}

fn Keeper.flush(edit self) {
  @recorder.flush() catch e {
    @progress.problem = "{e.reason}"
    return
  }

  @progress = Progress {
    safe_count: @recorder.safe_count,
    changes_since_snapshot: @recorder.changes_since_snapshot,
  }
}

fn Keeper.fold_if_due(edit self) {
  if @recorder.is_behind { return }
  @recorder.fold_if_due()
  @progress.changes_since_snapshot = @recorder.changes_since_snapshot
  Mail.report(:progress(@progress))
}

fn Keeper.save(edit self) -> Report {
  claim before Recorder.clear(_, _) { manuscript.save returned :saved(_) }

  // If a crash comes between the save and the journal's removal, the two then hold the same text.
  @flush()

  outcome = manuscript.save(@recorder.file, @recorder.base, @recorder.text) catch e {
    return :save_failed("{e.reason}")
  }

  match outcome {
    :changed_elsewhere(file) => :changed_elsewhere(file)
    :saved(file) => {
      // A journal that can't be removed may be out of date, so it's written again instead.
      @recorder.clear(file.fingerprint()) catch _ { @recorder.restart(file.fingerprint()) }
      :saved(@recorder.text)
    }
  }
}

// The editor only knows what the file held at the start or at the last good save. Since then, a
// save may have failed after its rename, or something else may have changed it.
fn Keeper.close(edit self) {
  if manuscript.confirm(@recorder.file, @recorder.text) { @recorder.clear(@recorder.base) }
}

fn Keeper.discard(edit self) {
  manuscript.sync(@recorder.file)
  @recorder.clear(@recorder.base)
}

fn log_kept_journal(cause: io.Error) {
  Log.line("drafts: the journal was kept, because of {cause}")
}
