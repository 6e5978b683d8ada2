import system { FakeDisk }
import tasks

with Fs, Disk, FileInfo, FileControl = FakeDisk.new()

const novel: Path = "novel.txt"
const journal_name = "novel.txt.recovery/journal"
const base: Fingerprint = [7; 32]

fn Recorder.write(edit self, inserted: Str) {
  @record(Change { at: @text.size, removed: 0, inserted })
  @flush()
  @fold_if_due()
}

// Returns the text that would be recovered, and how many changes follow the snapshot.
fn on_disk() -> (Text, Size)? {
  :recovered(found, _) = read(novel) else return none
  (found.text, found.change_count)
}

// Returns a recorder whose journal is a snapshot of "ab" and a change that makes it "abc".
fn started() -> Recorder {
  var recorder = Recorder.new(novel, lock(novel), base, "a")
  recorder.write("b")
  recorder.write("c")
  recorder
}

test "the first change starts a journal, and later ones are appended" {
  expect on_disk() is none
  _ = started()
  expect on_disk() == ("abc", 1)
}

test "the journal is folded when it has grown" {
  var recorder = started()
  recorder.write("d".repeat(fold_size))
  expect on_disk() == (recorder.text, 0)
}

test "the journal is folded when its snapshot is old" {
  var recorder = started()
  _ = tasks.sleep(fold_age)
  recorder.write("d")
  recorder.write("e")
  expect on_disk() == ("abcde", 1)
}

test "with no room for a snapshot, changes are still appended" {
  var recorder = Recorder.new(novel, lock(novel), base, "a".repeat(50_000))
  recorder.write("b")
  Fs.free_bytes = 10_000
  _ = tasks.sleep(fold_age)
  recorder.write("c")
  recorder.write("d")
  expect on_disk() == (recorder.text, 2)
}

test "a full disk is reported, and the journal catches up once there's room" {
  var recorder = started()
  Fs.free_bytes = 0
  expect recorder.write("d") fails io.Error { reason: :full, .. }
  expect recorder.is_behind and on_disk() == ("abc", 1)
  Fs.free_bytes = 10_000
  recorder.flush()
  expect on_disk() == ("abcd", 0)
}

test "a journal that somebody deletes is written again" {
  var recorder = started()
  io.remove(journal_for(novel))
  recorder.write("d")
  expect on_disk() == ("abcd", 0)
}

test "a failed sync doesn't spoil the changes after it" {
  var recorder = started()
  Disk.failing_syncs = 1
  recorder.write("d")
  recorder.write("e")
  Disk.restart(each(0..10))
  expect on_disk()?.0 == "abcde"
}

test "a power cut at any moment keeps each change that was flushed" {
  var recorder = started(), flushed = copy recorder.text
  Disk.garbles_torn_writes = true
  Disk.shows_freed_blocks = true
  Disk.power_loss_after = each(0..16)
  for piece in ["d", "e".repeat(fold_size), "f", "g"] {
    recorder.write(piece) catch _ { break }
    flushed = recorder.text
  }

  Disk.restart(each(0..10))
  expect on_disk() is some((text, _)) and (text == flushed or text == recorder.text)
}

test "a journal without a whole snapshot counts as damaged" {
  _ = started()
  Fs.files[journal_name].truncate(60)
  expect read(novel) is :damaged
}
