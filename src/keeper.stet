// Does the editor's writing to disk, in the order that it was asked for. It runs in a task of its
// own, so that typing never waits for a slow disk.
part keeper_rules

import io
import tasks
import ./answers { Answer, Answers }
import ./change { Change, History }
import ./holder { Holder }
import ./journal { text_in }
import ./mailbox { Mail, Progress, Report, Request, changes_in, was_asked }
import ./manuscript { Fingerprint }
import ./recorder { Recorder }

const retry_interval = 1s

// `waiting` is the change that made an unwritten cut, and those after it. They're kept from the
// recorder, so that the journal can't lose the passage before the disk holds it.
pub type Keeper {
  pub readonly recorder: Recorder,
  pub readonly progress: Progress = Progress {},
  holder: Holder,
  waiting: List<Change> = [],
  answers: Answers = Answers.new(),
}
  claim @progress.safe_count <= @recorder.safe_count
  claim @waiting.is_empty() or @holder.is_unwritten()

pub spec fn Keeper.history(self) -> History { @recorder.history.followed_by(@waiting) }

// The journal of a draft that was recovered is made durable before anything is shown.
pub fn Keeper.start(take recorder: Recorder, take holder: Holder) -> Keeper {
  claim result.history() == recorder.history and result.recorder.base == recorder.base

  var keeper = Keeper { recorder, holder }
  keeper.flush()
  keeper.report(:progress(keeper.progress))
  keeper
}

// Handles requests until `Mail.stop` is called. Those that arrive during a sync share the next one.
pub fn Keeper.run(edit self) {
  loop {
    patience = if @recorder.is_behind or @holder.is_behind() { retry_interval } else { forever }
    _ = was_asked.wait_until(patience, () => Mail.has_work())
    is_last = @handle_mail()
    @flush()
    @report(:progress(@progress))
    if is_last or tasks.is_canceled() { return }
    @fold_if_due()
  }
}

fn Keeper.report(self, take report: Report) {
  // The editor is never told that more is safe than is.
  proved require if report is :progress(progress) { progress.safe_count <= @recorder.safe_count }

  Mail.report(report)
}

// Handles the requests that are waiting, and returns whether they were the last.
fn Keeper.handle_mail(edit self) -> Bool {
  // Every change that it's sent is recorded or waits to be, once and in order.
  claim Mail.collect_work.calls.size == 1
  claim last Mail.collect_work returned work
    and @history() == (old @history()).followed_by(changes_in(work.0))

  (requests, is_last) = Mail.collect_work()
  for at, request in requests {
    invariant @history() == (old @history()).followed_by(changes_in(requests[..at]))

    // A save or a quit mustn't be refused for a cut that can be written by now. Changes to its size
    // share one write, since each write is of all of it.
    if @holder.is_unwritten() and request is not :record(_) | :hold_more(_) | :hold_less(_) {
      @flush()
    }

    @handle(request)
  }

  is_last
}

fn Keeper.handle(edit self, request: Request) {
  claim @history() == (old @history()).followed_by(changes_in([request]))

  // The cut. keeper_rules.stet spells out these rules, and those below.
  claim holds_as_asked(request, old @holder, @holder)
  claim waits_for_cut(request, old self, self)
  claim before Holder.release(_) { request is :release }

  // Saving.
  claim before manuscript.save(path, expected, text) {
    request is :save and is_draft_over_base(old self, path, expected, text)
  }

  claim may_expect(request, old self, @recorder.base)
  claim remembers_true_bases(old self, self)

  // Quitting, and removing the journal.
  claim before Recorder.clear(cleared, _) { request is :discard or is_safe_in_file(cleared) }
  claim before Keeper.report(reporter, report) {
    if report is :may_quit { may_let_go(old @recorder, reporter) }
  }

  match request {
    :record(change) => if @holder.is_unwritten() {
      @waiting.push(change)
    } else {
      @recorder.record(change)
    }
    :hold(passage) => {
      @stop_waiting()
      @holder.hold(passage)
      @flush()
    }
    :hold_more(passage) => @holder.hold_more(passage)
    :hold_less(size) => @holder.hold_less(size)
    :release => {
      @stop_waiting()
      @holder.release()
      @flush()
    }
    :save => {
      outcome = @save()
      @report(outcome)
    }
    :allow_replacing(version) => @allow_replacing(version)
    :take_back(number) => @take_back(number)
    :close => {
      outcome = @close()
      @report(outcome)
    }
    :keep => {
      outcome = @keep()
      @report(outcome)
    }
    :discard => @discard() catch e { log_kept_journal(e) }
  }
}

fn Keeper.flush(edit self) {
  claim @recorder.base == old @recorder.base

  var problem: Text? = none
  @write_in_order() catch e {
    problem = if e.reason is :busy { "another window has taken it" } else { "{e.reason}" }
  }

  (@progress.problem, @progress.held_words) = (problem, @holder.held_words)

  // Even after a save, a journal that's behind would offer her an older draft.
  if @recorder.is_behind { return }
  @progress.safe_count = @recorder.safe_count
  @progress.changes_since_snapshot = @recorder.changes_since_snapshot
}

// A paste or an undo is written before its cut is let go or shortened, and a cut before the change
// that made it.
fn Keeper.write_in_order(edit self) {
  claim @history() == old @history()
  claim if @holder.is_unwritten() { @recorder.history == old @recorder.history }
  claim before Holder.trim(_, trimmed) { trimmed.history == old @history() }

  @holder.check(@recorder)
  @recorder.flush()
  @holder.flush(edit @recorder)
  if not @waiting.is_empty() {
    record_waiting(edit @waiting, edit @recorder)
    @recorder.flush()
  }

  @holder.trim(edit @recorder)
}

pub fn record_waiting(edit waiting: List<Change>, edit recorder: Recorder) {
  claim waiting == [] and recorder.history == (old recorder.history).followed_by(old waiting)
  claim recorder.base == old recorder.base and recorder.safe_count == old recorder.safe_count

  for at, change in waiting {
    invariant recorder.history == (old recorder.history).followed_by(waiting[..at])

    recorder.record(change)
  }

  waiting.clear()
}

// For a cut that's no longer to be held, though it was never written. Its changes go into a new
// snapshot, since a crash could part the cut's record from its paste's.
fn Keeper.stop_waiting(edit self) {
  if @waiting.is_empty() { return }
  @recorder.restart(@recorder.base)
  record_waiting(edit @waiting, edit @recorder)
}

fn Keeper.fold_if_due(edit self) {
  if @recorder.is_behind { return }
  @recorder.fold_if_due()
  @progress.changes_since_snapshot = @recorder.changes_since_snapshot
  @report(:progress(@progress))
}

// What a save or a quit needs of the journal. Writing the journal also looks at the cut.
type JournalNeed =
  // If there is one, it has to have every change.
  | up_to_date
  // There has to be one as well, even if nothing has changed.
  | present
  // It's about to be removed, so it's only written if the cut has to be. Otherwise a paste or an
  // undo in a draft that she discards would take the passage off the disk.
  | left_alone

// Returns false if there's a cut that the disk doesn't hold. One that has gone is written again.
fn Keeper.confirm_cut(edit self, journal: JournalNeed) -> Bool {
  claim @recorder.base == old @recorder.base

  // `handle_mail` has only just tried to write it.
  if @holder.is_unwritten() { return false }

  match journal {
    :up_to_date => @flush()
    :present => {
      @recorder.need_journal()
      @flush()
    }
    :left_alone => {
      @holder.check(@recorder)
      if @holder.is_unwritten() { @flush() }
    }
  }

  not @holder.is_unwritten()
}

fn Keeper.save(edit self) -> Report {
  claim before Recorder.clear(_, _) { manuscript.save returned :saved(_) }

  // If a crash comes between the save and the journal's removal, the two then hold the same text.
  if not @confirm_cut(:up_to_date) {
    return :save_failed("your cut can't be written, so paste it first")
  }

  outcome = manuscript.save(@recorder.file, @recorder.base, @recorder.text) catch e {
    return :save_failed("{e.reason}")
  }

  match outcome {
    :changed_elsewhere(file) => :changed_elsewhere(file)
    :saved(file) => {
      // A journal that can't be removed may be out of date, so it's written again instead.
      @recorder.clear(file.fingerprint()) catch _ { @recorder.restart(file.fingerprint()) }
      @answers = Answers.after_save(@recorder.change_count)
      :saved(@recorder.text)
    }
  }
}

// Her answer mustn't reach the journal before her choices do. Without it, she's asked again.
fn Keeper.allow_replacing(edit self, version: Fingerprint) {
  if not @waiting.is_empty() { return }
  @answers.add(Answer { change_count: @recorder.change_count, earlier_base: @recorder.base })
  @recorder.restart(version)
}

// The undo that follows goes into a new journal, so no crash leaves it with her answer.
fn Keeper.take_back(edit self, number: Size) {
  if @answers.take_back(number) is some(version) { @recorder.restart(version) }
}

// The editor only knows what the file held at the start or at the last good save. Since then, a
// save may have failed after its rename, or something else may have changed it.
fn Keeper.close(edit self) -> Report {
  if not @confirm_cut(:left_alone) { return :journal_lacks_draft }
  if not manuscript.holds(@recorder.file, @recorder.text) {
    @recorder.need_journal()
    return :file_lacks_draft
  }

  {
    manuscript.sync(@recorder.file)
    @recorder.clear(@recorder.base)
  } catch e {
    log_kept_journal(e)
  }

  :may_quit
}

// The journal may have gone since its last write. One that can't be written may still be there.
fn Keeper.keep(edit self) -> Report {
  if not @confirm_cut(:present) { return :journal_lacks_draft }
  is_kept = not @recorder.is_behind or recorder.holds(@recorder.file, @recorder.text)
  if is_kept { :may_quit } else { :journal_lacks_draft }
}

// She has given up the draft even if the file can't be read, and so can't be synced.
fn Keeper.discard(edit self) {
  if not @confirm_cut(:left_alone) {
    Log.line("drafts: the journal was kept, because your cut couldn't be written")
    return
  }

  @holder.cancel_release()
  manuscript.sync(@recorder.file) catch _ {}
  @recorder.clear(@recorder.base)
}

fn log_kept_journal(cause: io.Error) {
  Log.line("drafts: the journal was kept, because of {cause}")
}
