// What it means for changes to be safe, and the proof that recording one more keeps them so.
part of recorder

// Whether the journal was made to hold `bytes`, by an atomic save or by a synced addition to what
// it held before.
spec fn was_written(file: Path, before: [u8]?, bytes: [u8]) -> Bool {
  (any io.save(path, saved, durable) returned _ {
    path == journal_for(file) and saved == bytes and durable
  })
    or (any io.Appender.sync(appender) returned _ {
      appender.file.name == journal_for(file).display()
        and appender.size == bytes.size
        and before is some(earlier)
        and earlier + appender.added == bytes
    })
}

// Whether `durable`, with any start of `unwritten` after it, gives a draft with every safe change.
spec fn survives_any_cut(
  history: History,
  safe_count: Int,
  durable: [u8],
  unwritten: [u8],
) -> Bool {
  opaque

  every cut in 0..=unwritten.size {
    history.had_since(safe_count, text_in(durable + unwritten[..cut]))
  }
}

proof fn a_whole_journal_is_replayed(base: Fingerprint, records: [Change]) {
  require records.size >= 1, after_all([], records) is not none

  claim text_in(journal_of(base, records)) == after_all([], records)

  journal.whole_records_are_kept(base, records, [])
}

proof fn nothing_to_cut(history: History, durable: [u8]) {
  require text_in(durable) is not none, text_in(durable) == history.draft_at(history.changes.size)

  claim survives_any_cut(history, history.changes.size, durable, [])
}

// A cut comes before the new record, inside it or at its end.
proof fn one_more_record(
  history: History,
  safe_count: Int,
  durable: [u8],
  unwritten: [u8],
  base: Fingerprint,
  records: [Change],
  change: Change,
  added: [u8],
) {
  require 0 <= safe_count <= history.changes.size,
    survives_any_cut(history, safe_count, durable, unwritten)
  require records.size >= 1, after_all([], records) == history.draft_at(history.changes.size)
  require after_all([], records + [change]) is not none
  require durable + unwritten == journal_of(base, records)
  require journal_of(base, records) + added == journal_of(base, records + [change])

  claim survives_any_cut(history.followed_by([change]), safe_count, durable, unwritten + added)

  (later, count) = (history.followed_by([change]), history.changes.size)
  prove every n in 0..=count { later.draft_at(n) == history.draft_at(n) }
  prove later.draft_at(count + 1) == after_all([], records + [change])
  prove every cut in 0..=unwritten.size + added.size {
    later.had_since(safe_count, text_in(durable + (unwritten + added)[..cut]))
  } by {
    on_disk = durable + (unwritten + added)[..cut]
    if cut <= unwritten.size {
      prove history.had_since(safe_count, text_in(on_disk))
    } else if cut < unwritten.size + added.size {
      journal.half_a_record_is_ignored(base, records, change, durable.size + cut)
    } else {
      a_whole_journal_is_replayed(base, records + [change])
    }
  }
}
