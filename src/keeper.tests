import io
import system { FakeDisk }
import extra/tui
import ./app { App }

with Fs, Disk, FileInfo, FileControl = FakeDisk.new()

const novel: Path = "novel.txt"

// Runs `scene` beside a keeper for a file that holds "a".
fn with_keeper(scene: fn()) {
  io.save(novel, "a")
  base = manuscript.read(novel).fingerprint()
  _ = tasks.all(
    () => {
      scene()
      Mail.stop()
    },
    () => {
      var keeper =
        Keeper.start(Recorder.new(novel, recorder.lock(novel), base, "a"), Holder.new(""))
      keeper.run()
    },
  )
}

fn insert(text: Str) -> Request { :record(Change { at: 0, removed: 0, inserted: text }) }

// Sends the requests, and returns the last progress and the other reports of the next two seconds.
fn ask(batch: [Request]) -> (Progress, List<Report>) {
  Mail.send(copy batch)
  _ = tasks.sleep(2s)
  var progress = Progress {}, others = List<Report>()
  for news in Mail.collect_reports() {
    if news is :progress(latest) { progress = latest } else { others.push(news) }
  }

  (progress, others)
}

fn journaled() -> Text? {
  :recovered(found, _) = recorder.read(novel) else return none
  found.text
}

test "changes go to the journal, and not to the file" {
  with_keeper(() => {
    expect ask([insert("b"), insert("c")]).0.safe_count == 2
    expect journaled() == "cba" and io.read_text(novel) == "a"
  })
}

test "a save removes the journal, and the next change starts another" {
  with_keeper(() => {
    expect ask([insert("b"), :save]).1 == [:saved("ba")]
    expect journaled() is none and io.read_text(novel) == "ba"
    _ = ask([insert("c")])
    expect journaled() == "cba" and ask([:save]).1 == [:saved("cba")]
  })
}

test "a file that was changed elsewhere is replaced only in the version that was allowed" {
  with_keeper(() => {
    io.save(novel, "first")
    first = manuscript.read(novel)
    expect ask([insert("b"), :save]).1 == [:changed_elsewhere(first)]

    io.save(novel, "second")
    second = manuscript.read(novel)
    expect ask([:allow_replacing(first.fingerprint()), :save]).1 == [:changed_elsewhere(second)]
    expect journaled() == "ba"
    expect ask([:allow_replacing(second.fingerprint()), :save]).1 == [:saved("ba")]
  })
}

test "a save that fails keeps the journal" {
  with_keeper(() => {
    Fs.denied = ["novel.txt"]
    expect ask([insert("b"), :save]).1 is [:save_failed(_)]
    expect journaled() == "ba"
  })
}

test "changes that can't be written aren't called safe, and are tried again" {
  with_keeper(() => {
    Fs.free_bytes = 0
    expect ask([insert("b")]).0 is Progress { safe_count: 0, problem: some(_), .. }
    Fs.free_bytes = 10_000
    expect ask([]).0 == Progress { safe_count: 1 } and journaled() == "ba"
  })
}

test "a discarded draft leaves no journal" {
  with_keeper(() => {
    _ = ask([insert("b")])
    _ = ask([insert("c"), :discard])
    expect journaled() is none and io.read_text(novel) == "a"
  })
}

test "closing removes the journal only if the file has the draft" {
  in_file = each<Str?>(some("ba"), some("a"), some("other"), none)
  with_keeper(() => {
    _ = ask([insert("b")])
    if in_file is some(text) { io.save(novel, text) } else { io.remove(novel) }
    expect ask([:close]).1 == [if in_file == "ba" { Report.may_quit } else { :file_lacks_draft }]
    expect journaled() == if in_file == "ba" { none } else { some("ba") }
  })
}

test "changes that were sent just before the end are written" {
  with_keeper(() => Mail.send([insert("b")]))
  expect journaled() == "ba"
}

test "the journal isn't removed until the file that has its text is durable" {
  with_keeper(() => {
    _ = ask([insert("b")])
    io.save(novel, "ba", durable: false)
    _ = ask([:close])
    expect journaled() is none
  })

  Disk.restart(each(0..10))
  expect io.read_text(novel) == "ba"
}

// Cuts the passage that the draft starts with.
fn cut(passage: Str) -> List<Request> {
  [:hold(passage), :record(Change { at: 0, removed: passage.size, inserted: "" })]
}

fn paste(passage: Str) -> List<Request> { [insert(passage), :release] }

test "a cut is held through a save or any way of quitting, until it's pasted" {
  with_keeper(() => {
    expect ask(cut("a") + [each<Request>(:save, :close, :keep, :discard)]).0.held_words == 1
    expect holder.read(novel) == "a"
    expect ask(paste("a")).0.held_words is none and holder.read(novel) == "" and journaled() == "a"
  })
}

test "while a cut can't be written, both the file and the journal keep the passage" {
  with_keeper(() => {
    Fs.denied = ["novel.txt.recovery/cut"]
    (progress, answers) =
      ask([insert("b")] + cut("ba") + [insert("c"), :save, :close, :keep, :discard])
    expect progress is Progress { safe_count: 1, problem: some(_), held_words: none, .. }
    expect answers is [:save_failed(_), :journal_lacks_draft, :journal_lacks_draft]
    expect journaled() == "ba" and io.read_text(novel) == "a"

    if each(true, false) {
      Fs.denied = []
      expect ask([]).0.safe_count == 3 and journaled() == "c" and holder.read(novel) == "ba"
    } else {
      expect ask(paste("ba") + [:save]).1 == [:saved("bac")]
    }
  })
}

test "a cut stays on disk while its paste can't be written, even if she cuts again" {
  with_keeper(() => {
    _ = ask(cut("a"))
    Fs.denied = ["novel.txt.recovery/journal"]
    expect ask(paste("a")).0.held_words == 1
    _ = ask([insert("b")] + cut("b"))
    expect holder.read(novel) == "a"
    Fs.denied = []
    expect ask([]).0.safe_count == 4 and journaled() == "a" and holder.read(novel) == "b"
  })
}

test "a cut stays on disk if she discards the draft before its paste is written" {
  with_keeper(() => {
    _ = ask(cut("a"))
    Fs.free_bytes = 0
    _ = ask(paste("a") + [:discard])
  })

  expect journaled() is none and holder.read(novel) == "a"
}

fn cut_more(passage: Str) -> List<Request> {
  [:hold_more(passage), :record(Change { at: 0, removed: passage.size, inserted: "" })]
}

test "a cut grows in order, and a save or a quit straight after that isn't refused" {
  with_keeper(() => {
    last = each<Request>(:save, :close, :keep, :discard)
    (progress, answers) =
      ask([insert("x y z ")] + cut("x ") + cut_more("y ") + cut_more("z ") + [last])
    expect answers is [] | [:saved(_) | :may_quit]
    expect progress is Progress { safe_count: 4, held_words: some(3), .. }
    expect holder.read(novel) == "x y z " and (journaled() is not none) == (last is :keep)
  })
}

test "while a growing cut can't be written, the journal keeps all that the disk doesn't hold" {
  is_first_written = each(true, false)
  with_keeper(() => {
    if not is_first_written { Fs.denied = ["novel.txt.recovery/cut"] }
    _ = ask([insert("x y z ")] + cut("x "))
    Fs.denied = ["novel.txt.recovery/cut"]
    (progress, answers) = ask(cut_more("y ") + cut_more("z ") + [:save])
    expect progress.held_words is none and answers is [:save_failed(_)]
    expect journaled() == if is_first_written { "y z a" } else { "x y z a" }

    Fs.denied = []
    expect holder.read(novel) == if is_first_written { "x " } else { "" }
    expect ask([]).0.safe_count == 4 and journaled() == "a" and holder.read(novel) == "x y z "
  })
}

fn undo_cut_more(passage: Str) -> List<Request> { [insert(passage), :hold_less(passage.size)] }

test "a cut is only shortened once the journal has what comes off it" {
  with_keeper(() => {
    _ = ask([insert("x y z ")] + cut("x ") + cut_more("y ") + cut_more("z "))
    Fs.denied = ["novel.txt.recovery/journal"]
    expect ask(undo_cut_more("z ") + undo_cut_more("y ")).0.held_words == 3
    (more, held, draft) = each<(Str, Str, Str)>(("", "x ", "y z a"), ("y ", "x y ", "z a"))
    if more != "" { _ = ask(cut_more(more)) }
    expect holder.read(novel) == "x y z "

    Fs.denied = []
    expect ask([]).0.held_words == held.words().count()
    expect holder.read(novel) == held and journaled() == draft
  })
}

test "a cut stays whole if she discards the draft before the undo of a press is written" {
  with_keeper(() => {
    _ = ask([insert("x y ")] + cut("x ") + cut_more("y ") + [:save])
    _ = ask(undo_cut_more("y ") + [:discard])
    expect journaled() is none and holder.read(novel) == "x y "
  })
}

test "a cut that somebody deletes is written again" {
  with_keeper(() => {
    _ = ask(cut("a") + [:save])
    if each(true, false) {
      io.remove(recorder.cut_for(novel))
    } else {
      io.remove_tree("novel.txt.recovery")
    }

    _ = ask([each<Request>(insert("b"), :save, :close, :keep, :discard)])
    expect holder.read(novel) == "a"
  })
}

test "her answer about another version of the file doesn't overtake changes that wait" {
  with_keeper(() => {
    io.save(novel, "theirs")
    theirs = manuscript.read(novel)
    Fs.denied = ["novel.txt.recovery/cut"]
    _ = ask(cut("a") + [insert("chosen"), :allow_replacing(theirs.fingerprint())])
    expect journaled() is none
    Fs.denied = []
    expect ask([:save]).1 == [:changed_elsewhere(theirs)]
  })
}

test "a saved change isn't called safe while an older journal can't be removed or replaced" {
  with_keeper(() => {
    _ = ask([insert("b")])
    Fs.denied = ["novel.txt.recovery/journal"]
    (progress, answers) = ask([insert("c"), :save])
    expect answers == [:saved("cba")] and progress.safe_count == 1
  })
}

// The first five are her keys. The keeper gets all of those since its last `turn` at once.
type Step = cut | paste | undo | redo | save | turn | deny_cut | deny_journal | allow_all
type Steps = List<Step> where it.size <= 16

const scenes = "one\ntwo\nthree\nfour\n"

fn has_every_scene(text: [u8]) -> Bool { scenes.words().all(scene => text.contains(scene)) }

// Whether each scene is in the draft that a restart would give, or in the cut.
fn has_lost_nothing() -> Bool {
  draft = if Fs.files.get("novel.txt.recovery/journal") is some(bytes) {
    (journal.recover(bytes) else return false).text.into_bytes()
  } else {
    copy Fs.files["novel.txt"]
  }

  has_every_scene(concat([draft, Fs.files.get("novel.txt.recovery/cut") else []]))
}

fn App.press(edit self, letter: Char) {
  event: tui.Event = :key(:char(letter), :ctrl)
  @end_run_unless_ctrl_k(event)
  _ = @edit_draft(event)
}

fn Keeper.follow(edit self, edit app: App, step: Step) {
  match step {
    // She never begins a cut in the place of one that's a scene's only copy.
    :cut => if app.clipboard.is_growing() or has_every_scene(app.draft.text.bytes) {
      app.press('k')
    }
    :paste => app.press('v')
    :undo => app.press('z')
    :redo => app.press('y')
    :save => app.save()
    :turn => {
      Mail.send(app.collect_requests())
      _ = @handle_mail()
      @flush()
    }
    :deny_cut => Fs.denied.push("novel.txt.recovery/cut")
    :deny_journal => Fs.denied.push("novel.txt.recovery/journal")
    :allow_all => Fs.denied = []
  }
}

// A kill may come at any moment, and the power is cut after `disk_changes`.
fn check_steps(steps: [Step], disk_changes: Int, seed: Int) {
  io.save(novel, scenes)
  base = manuscript.read(novel).fingerprint()
  var app = App.new("novel.txt", scenes)
  var keeper = Keeper.start(Recorder.new(novel, recorder.lock(novel), base, scenes), Holder.new(""))
  Disk.power_loss_after = disk_changes
  always(has_lost_nothing, () => {
    for step in steps + [Step.allow_all, :turn] { keeper.follow(edit app, step) }
  })

  Disk.restart(seed)
  expect has_lost_nothing()
}

test "however her keys, the keeper's turns and its troubles fall, no crash loses a scene" (
  steps: Steps,
  disk_changes: u8,
  seed: u8,
) {
  start = each<List<Step>>([], [:cut, :cut, :turn], [:cut, :turn, :deny_cut, :cut, :cut])
  check_steps(start + steps, disk_changes, seed)
}

test "no power cut loses a scene as she undoes presses of Ctrl-K that couldn't be written" {
  steps = each<List<Step>>(
    [:deny_cut, :cut, :cut, :undo, :turn],
    [:cut, :turn, :deny_cut, :cut, :cut, :undo, :undo, :redo, :turn],
    [:cut, :cut, :cut, :turn, :deny_cut, :cut, :undo, :undo, :undo, :redo, :turn],
    [:cut, :cut, :turn, :deny_journal, :undo, :turn, :redo, :paste, :undo, :undo, :turn],
  )
  check_steps(steps, each(0..60), each(0..4))
}
