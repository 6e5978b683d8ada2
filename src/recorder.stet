// Keeps the journal on disk, in a folder beside the writer's file.
part recorder_proofs

import file_changes
import file_details
import io
import ./change { Change, History, after_all, spliced }
import ./journal { Recovered, Writer, journal_of, text_in }
import ./manuscript { Fingerprint }

// The journal is folded once its changes take this much room, which is about 1,100 keys, or at the
// first change after its snapshot has reached this age.
const fold_size = 32 << 10
const fold_age = 5m

fn folder_for(file: Path) -> Path { "{file}.recovery" }
pub fn journal_for(file: Path) -> Path { "{folder_for(file)}/journal" }
pub fn cut_for(file: Path) -> Path { "{folder_for(file)}/cut" }

// Returns the file that a link leads to, so that all of a file's names have one journal. A journal
// that's already beside the link comes first, or it would never be found. So does a cut that was
// left with it, unless the file has a journal of its own.
pub fn file_named(path: Path) -> Path {
  if io.exists(journal_for(path)) { return path }
  file = file_details.resolve_link(path)
  if io.exists(cut_for(path)) and not io.exists(journal_for(file)) { path } else { file }
}

// Keeps other editors away from this file's journal. Fails with :busy if one has it.
pub fn lock(file: Path) -> io.Lock {
  // This fails if a folder above was mistyped, which `lock_folder` would create.
  file_details.make_folder(folder_for(file), 0o700) catch io.Error { reason: :exists, .. } {}
  lock_folder(file)
}

fn lock_folder(file: Path) -> io.Lock {
  io.make_private_folders(folder_for(file))
  io.lock("{folder_for(file)}/", wait: 0s)
}

// Removes the folder, unless it holds a journal or a cut, or another editor has it. One that can't
// be removed does no harm.
pub fn tidy(file: Path) {
  claim never uses files except [io.lock, file_changes.remove_temps, io.remove_folder_if_empty]

  {
    _lock = io.lock("{folder_for(file)}/", wait: 0s)
    _ = file_changes.remove_temps(folder_for(file))
    _ = io.remove_folder_if_empty(folder_for(file))
  } catch _ {}
}

// A journal that can be recovered comes with its bytes.
pub type Leftover = nothing | damaged | recovered(Recovered, List<u8>)

// Returns what an earlier run has left for this file.
pub fn read(file: Path) -> Leftover {
  claim never uses files except [files.read]
  claim if succeeds and result is :recovered(found, bytes) {
    text_in(bytes) == found.text.bytes
      and any io.read(path, _) returned on_disk { path == journal_for(file) and on_disk == bytes }
  }

  manuscript.check_ordinary(journal_for(file))
  bytes = io.read(journal_for(file)) catch io.Error { reason: :missing, .. } { return :nothing }

  // `append` creates an empty journal if somebody has deleted the real one.
  if bytes.is_empty() { return :nothing }
  if journal.recover(bytes) is some(found) { :recovered(found, bytes) } else { :damaged }
}

// Returns whether the journal gives `text` now. One that can't be read doesn't.
pub fn holds(file: Path, text: Str) -> Bool {
  claim if result {
    any io.read(path, _) returned bytes {
      path == journal_for(file) and text_in(bytes) == text.bytes
    }
  }

  (read(file) is :recovered(found, _) and found.text == text) catch _ { false }
}

// A journal that can be appended to. `unwritten` is the end of what `writer` has produced, which
// isn't on disk yet. `fold_at_size` and `fold_at_time` say when the next fold is due.
type OpenJournal {
  writer: Writer,
  unwritten: List<u8> = [],
  fold_at_size: Int,
  fold_at_time: MonotonicTime,
}

fn OpenJournal.schedule_fold(edit self) {
  @fold_at_size = @writer.size + fold_size
  @fold_at_time = Clock.monotonic() + fold_age
}

// `text` is the draft as of the last change that was recorded, and `base` is the version of the
// file that it began from. `safe_count` is how many of the changes would survive a power cut.
// `durable` is the whole journal as of the last write that succeeded, or none if there has been
// none since the start or a `clear`. While `open` is none, the next write starts a new journal.
// `inherited` is an earlier run's journal, with any damage, until the draft or its base changes.
pub type Recorder {
  pub readonly file: Path,
  pub readonly text: Text,
  pub readonly base: Fingerprint,
  pub readonly is_behind: Bool = false,
  pub readonly change_count: Size = 0,
  pub readonly safe_count: Size = 0,
  pub readonly changes_since_snapshot: Size = 0,
  pub readonly history: ProofOnly<History>,
  pub readonly durable: ProofOnly<List<u8>?> = proof_only(none),
  pub readonly inherited: List<u8>? = none,
  open: OpenJournal? = none,
  lock: io.Lock,
}
  claim @change_count == @history.changes.size and @history.draft_at(@change_count) == @text.bytes
  claim @safe_count <= @change_count and (@is_behind or @safe_count == @change_count)

  // What's on disk gives the draft with exactly the changes that are called safe.
  claim if @durable is some(bytes) { text_in(bytes) == @history.draft_at(@safe_count) }
  claim if @inherited is some(bytes) {
    text_in(bytes) == @text.bytes
      and @change_count == 0
      and @open is none
      and (@is_behind or @durable is not none)
  }

  // The journal's records always lead to the draft.
  claim if @open is some(open) {
    after_all([], open.writer.history) == @text.bytes and open.writer.base == @base
  }

  claim if @open is some(open) {
    open.writer.history.size >= 1
      and @durable is some(bytes)
      and bytes + open.unwritten == journal_of(@base, open.writer.history)
  }

  // Wherever a crash cuts the next write, she gets a draft that she had, with every safe change.
  claim if @open is some(open) and @durable is some(bytes) {
    survives_any_cut(@history, @safe_count, bytes, open.unwritten)
  }

  // Nothing more is called safe until the disk has taken it.
  claim every method except [clear] {
    if @safe_count != old @safe_count or @durable != old @durable {
      @durable is some(bytes) and was_written(@file, old @durable, bytes)
    }
  }

  claim every method except [record] { @history == old @history }
  claim every method except [restart, clear] { @base == old @base }

// Nothing is written until there's a change.
pub fn Recorder.new(file: Path, take lock: io.Lock, base: Fingerprint, text: Str) -> Recorder {
  claim result.history == History { start: text.bytes, changes: [] }

  Recorder {
    file,
    lock,
    text,
    base,
    history: proof_only(History { start: text.bytes, changes: [] }),
  }
}

// For a draft that was recovered from `bytes`. The first flush writes those again, since the run
// that crashed may not have synced the last records, and a power cut could still take them.
pub fn Recorder.resume(file: Path, take lock: io.Lock, found: Recovered, bytes: [u8]) -> Recorder {
  proved require text_in(bytes) == found.text.bytes
  claim result.history == History { start: found.text.bytes, changes: [] }
  claim result.base == found.base and result.inherited == bytes

  Recorder {
    ..Recorder.new(file, lock, found.base, found.text),
    is_behind: true,
    inherited: copy bytes,
  }
}

pub fn Recorder.record(edit self, change: Change) {
  claim spliced((old @text).bytes, change.at, change.removed, change.inserted.bytes) == @text.bytes
  claim @history == (old @history).followed_by([change])
  claim @is_behind

  _ = change.apply_to(edit @text)
  if edit @open is some(open) {
    spec records = open.writer.history
    added = open.writer.add(change)
    proof one_more_record(
      @history,
      @safe_count,
      @durable else [],
      open.unwritten,
      @base,
      records,
      change,
      added,
    )
    open.unwritten.append(added)
  }

  @history = proof_only(@history.followed_by([change]))
  @change_count += 1
  @changes_since_snapshot += 1
  (@inherited, @is_behind) = (none, true)
}

// Has the next flush start a new journal, for this version of the file.
pub fn Recorder.restart(edit self, base: Fingerprint) {
  (@open, @inherited, @base, @is_behind) = (none, none, base, true)
}

// Has the next flush write a journal if there's none, though the draft hasn't changed.
pub fn Recorder.need_journal(edit self) {
  claim @is_behind or @durable is not none

  if @open is none and @inherited is none { @is_behind = true }
}

// Makes everything that has been recorded durable, and writes the journal again if it has gone.
pub fn Recorder.flush(edit self) {
  claim @text == old @text and @safe_count >= old @safe_count
  claim if old @is_behind and not @is_behind { io.Appender.sync returned _ or io.save returned _ }
  claim if succeeds { not @is_behind }
  claim if not @is_behind and (old @is_behind or old @durable is not none) { @durable is not none }

  if not @is_behind and @is_in_place() { return }

  @is_behind = true
  if @inherited is not none {
    @put_back()
  } else if not (@append() catch _ { false }) {
    // After a failed write or sync, the journal's end can't be trusted, so it's never added to.
    @open = none
    @fold()
  }

  @is_behind = false
}

// Whether the journal is still as long as it was written, if there should be one.
fn Recorder.is_in_place(self) -> Bool {
  size = @inherited?.size else @open?.writer.size else return true
  (@has_lock() and io.stat(journal_for(@file))?.size == size) catch _ { false }
}

// The lock is on the folder, so it's lost if that's deleted, and another editor can then start.
pub fn Recorder.has_lock(self) -> Bool {
  folder = file_details.metadata(folder_for(@file), follow: true) else return false
  locked = file_details.metadata_of(@lock.file)
  (folder.device, folder.inode) == (locked.device, locked.inode)
}

// Takes the lock again if it was lost. Fails with :busy if another editor has it, or has left a
// journal or a cut there meanwhile.
pub fn Recorder.keep_lock(edit self) {
  if @has_lock() { return }
  new_lock = lock_folder(@file)
  if io.exists(journal_for(@file)) or io.exists(cut_for(@file)) {
    fail io.error(journal_for(@file), :busy)
  }

  @lock = new_lock
}

// Writes the inherited journal as it was found. A snapshot would drop whatever follows damage.
fn Recorder.put_back(edit self) {
  claim before io.save(path, bytes, _) {
    path == journal_for(old @file) and old @inherited == bytes
  }

  bytes = @inherited else panic("there's a journal to put back")
  @keep_lock()
  io.save(journal_for(@file), bytes)
  @durable = proof_only(bytes)
}

// Returns false if there's no journal to append to, or it isn't the one that this wrote.
fn Recorder.append(edit self) -> Bool {
  claim before io.open_appender(path, _, _, _) { path == journal_for(old @file) }

  if not @has_lock() { return false }
  edit open = @open else return false
  var appender = io.open_appender(journal_for(@file), wait: 0s)
  if appender.size != open.writer.size - open.unwritten.size { return false }
  appender.add(open.unwritten)
  appender.sync()
  proof a_whole_journal_is_replayed(@base, open.writer.history)
  proof nothing_to_cut(@history, journal_of(@base, open.writer.history))
  @durable = proof_only(journal_of(@base, open.writer.history))
  open.unwritten.clear()
  @safe_count = @change_count
  true
}

// Replaces the journal with a snapshot. A crash leaves the old journal or the new one.
fn Recorder.fold(edit self) {
  proved require @inherited is none
  claim before io.save(path, bytes, _) {
    path == journal_for(old @file) and text_in(bytes) == (old @text).bytes
  }

  (bytes, writer) = journal.start(@base, @text)
  proof a_whole_journal_is_replayed(@base, writer.history)
  @keep_lock()
  io.save(journal_for(@file), bytes)
  var open = OpenJournal { writer, fold_at_size: 0, fold_at_time: Clock.monotonic() }
  open.schedule_fold()
  @open = open
  @durable = proof_only(bytes)
  (@safe_count, @changes_since_snapshot) = (@change_count, 0)
}

pub fn Recorder.fold_if_due(edit self) {
  edit open = @open else return
  is_due = open.writer.size >= open.fold_at_size or Clock.monotonic() >= open.fold_at_time
  if not is_due or @changes_since_snapshot == 0 { return }

  // A disk with no room for a snapshot may still have room for changes, so the old journal goes on.
  // If it was replaced after all, `append` notices, since a snapshot is smaller than what it folds.
  open.schedule_fold()
  @fold() catch _ {}
}

// Removes the journal, when the draft has been saved as `base` or is no longer wanted.
pub fn Recorder.clear(edit self, base: Fingerprint) {
  claim before io.remove(path, _) { path == journal_for(old @file) }

  (@open, @base, @is_behind, @changes_since_snapshot) = (none, base, false, 0)
  (@inherited, @durable, @safe_count) = (none, proof_only(none), @change_count)
  if @has_lock() { io.remove(journal_for(@file)) }
}
