// What the editor and the keeper say to each other, and the mailbox that carries it between their
// tasks.
import tasks
import ./change { Change }
import ./manuscript { Fingerprint, Manuscript }

pub type Request =
  | record(Change)
  // This passage is the cut from now on. If it's still in the draft, the next change takes it out.
  | hold(Text)
  // The next change cuts this too, and it goes at the end of the cut that's held.
  | hold_more(Text)
  // The last change put this many bytes from the end of the cut back in the draft.
  | hold_less(Size)
  // The last change put the cut back in the draft, or she has copied something else.
  | release
  // Saves the draft, unless the file was changed elsewhere.
  | save
  // The writer has agreed that the draft may replace this version of the file.
  | allow_replacing(Fingerprint)
  // She's undoing the review that made the change with this number. Unless that has been saved, it
  // takes back what she has allowed since.
  | take_back(Size)
  // She wants to quit. Removes the journal if the file has the draft, and otherwise starts one.
  | close
  // She wants to quit, and leave the draft in the journal.
  | keep
  // Removes the journal, since the writer has said that she doesn't want the draft.
  | discard

pub spec fn changes_in(requests: [Request]) -> [Change] {
  requests.flat_map(request => if request is :record(change) { [change] } else { [] })
}

// `safe_count` is how many of this run's changes would survive a power cut. `problem` is why the
// rest can't be written, if they can't. `held_words` is the size of the cut that's on disk.
pub data Progress {
  safe_count: Size = 0,
  changes_since_snapshot: Size = 0,
  problem: Text? = none,
  held_words: Size? = none,
}

pub type Report =
  | progress(Progress)
  | saved(Text)
  | save_failed(Text)
  | changed_elsewhere(Manuscript)
  // The answer to `close` or `keep`, if the draft is where she means to leave it.
  | may_quit
  | file_lacks_draft
  | journal_lacks_draft

// How the editor and the keeper talk. Neither ever waits for the other, so the lists have no limit.
pub shared port Mail = Mailbox { send, stop, collect_reports, has_work, collect_work, report }
default Mail = Mailbox {}

pub type Mailbox {
  requests: List<Request> = [],
  reports: List<Report> = [],
  is_stopping: Bool = false,
}
  claim every method except [send, collect_work] { @requests == old @requests }
  claim every method except [report, collect_reports] { @reports == old @reports }

pub const was_asked: tasks.Notify = tasks.Notify.new()
pub const has_reported: tasks.Notify = tasks.Notify.new()

fn Mailbox.send(edit self, take requests: List<Request>) {
  claim @requests == old @requests + requests

  if requests.is_empty() { return }
  @requests.append(requests)
  was_asked.wake_all()
}

// The keeper still handles the requests that were sent before this.
fn Mailbox.stop(edit self) {
  @is_stopping = true
  was_asked.wake_all()
}

fn Mailbox.has_work(self) -> Bool { @is_stopping or not @requests.is_empty() }

// Returns the requests that are waiting, and whether they're the last.
fn Mailbox.collect_work(edit self) -> (List<Request>, Bool) {
  claim result.0 == old @requests and @requests == []

  (replace(edit @requests, []), @is_stopping)
}

fn Mailbox.report(edit self, take report: Report) {
  claim @reports == old @reports + [report]

  @reports.push(report)
  has_reported.wake_all()
}

fn Mailbox.collect_reports(edit self) -> List<Report> {
  claim result == old @reports and @reports == []

  replace(edit @reports, [])
}
