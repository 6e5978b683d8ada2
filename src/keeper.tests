import io
import system { FakeDisk }

with Fs, Disk, FileInfo, FileControl = FakeDisk.new()

const novel: Path = "novel.txt"

// Runs `scene` beside a keeper for a file that holds "a".
fn with_keeper(scene: fn()) {
  io.save(novel, "a")
  base = manuscript.read(novel).fingerprint()
  _ = tasks.all(
    () => {
      scene()
      Mail.stop()
    },
    () => {
      var keeper = Keeper.new(Recorder.new(novel, recorder.lock(novel), base, "a"))
      keeper.run()
    },
  )
}

fn insert(text: Str) -> Request { :record(Change { at: 0, removed: 0, inserted: text }) }

// Sends the requests, and returns the last progress and the other reports of the next two seconds.
fn ask(batch: [Request]) -> (Progress, List<Report>) {
  Mail.send(copy batch)
  _ = tasks.sleep(2s)
  var progress = Progress {}, others = List<Report>()
  for news in Mail.collect_reports() {
    if news is :progress(latest) { progress = latest } else { others.push(news) }
  }

  (progress, others)
}

fn journaled() -> Text? {
  :recovered(found, _) = recorder.read(novel) else return none
  found.text
}

test "changes go to the journal, and not to the file" {
  with_keeper(() => {
    expect ask([insert("b"), insert("c")]).0.safe_count == 2
    expect journaled() == "cba" and io.read_text(novel) == "a"
  })
}

test "a save removes the journal, and the next change starts another" {
  with_keeper(() => {
    expect ask([insert("b"), :save]).1 == [:saved("ba")]
    expect journaled() is none and io.read_text(novel) == "ba"
    _ = ask([insert("c")])
    expect journaled() == "cba" and ask([:save]).1 == [:saved("cba")]
  })
}

test "a file that was changed elsewhere is replaced only in the version that was allowed" {
  with_keeper(() => {
    io.save(novel, "first")
    first = manuscript.read(novel)
    expect ask([insert("b"), :save]).1 == [:changed_elsewhere(first)]

    io.save(novel, "second")
    second = manuscript.read(novel)
    expect ask([:allow_replacing(first.fingerprint()), :save]).1 == [:changed_elsewhere(second)]
    expect journaled() == "ba"
    expect ask([:allow_replacing(second.fingerprint()), :save]).1 == [:saved("ba")]
  })
}

test "a save that fails keeps the journal" {
  with_keeper(() => {
    Fs.denied = ["novel.txt"]
    expect ask([insert("b"), :save]).1 is [:save_failed(_)]
    expect journaled() == "ba"
  })
}

test "changes that can't be written aren't called safe, and are tried again" {
  with_keeper(() => {
    Fs.free_bytes = 0
    expect ask([insert("b")]).0 is Progress { safe_count: 0, problem: some(_), .. }
    Fs.free_bytes = 10_000
    expect ask([]).0 == Progress { safe_count: 1 } and journaled() == "ba"
  })
}

test "a discarded draft leaves no journal" {
  with_keeper(() => {
    _ = ask([insert("b")])
    _ = ask([insert("c"), :discard])
    expect journaled() is none and io.read_text(novel) == "a"
  })
}

test "closing removes the journal only if the file has the draft" {
  in_file = each<Str?>(some("ba"), some("a"), some("other"), none)
  with_keeper(() => {
    _ = ask([insert("b")])
    if in_file is some(text) { io.save(novel, text) } else { io.remove(novel) }
    expect ask([:close]).1 == [if in_file == "ba" { Report.may_quit } else { :file_lacks_draft }]
    expect journaled() == if in_file == "ba" { none } else { some("ba") }
  })
}

test "changes that were sent just before the end are written" {
  with_keeper(() => Mail.send([insert("b")]))
  expect journaled() == "ba"
}

test "the journal isn't removed until the file that has its text is durable" {
  with_keeper(() => {
    _ = ask([insert("b")])
    io.save(novel, "ba", durable: false)
    _ = ask([:close])
    expect journaled() is none
  })

  Disk.restart(each(0..10))
  expect io.read_text(novel) == "ba"
}
