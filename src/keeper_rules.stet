// The rules that `Keeper.handle` is proved to keep, whichever request it's given. `was` is from
// before the request, and `now` is from after it.
part of keeper

// The cut.

// The holder has the cut that she asked for. One that's shortened stays whole on disk for now.
spec fn holds_as_asked(request: Request, was: Holder, now: Holder) -> Bool {
  match request {
    :hold(passage) => now.stored == :unwritten(passage) or now.stored == :written(passage)
    :hold_more(more) =>
      now.is_unwritten() and was.cut() is some(held) and now.cut() == held + more.bytes
    :hold_less(_) => now.stored == was.stored
    else => true
  }
}

// While a cut isn't on disk, the journal and the file keep the passage.
spec fn waits_for_cut(request: Request, was: Keeper, now: Keeper) -> Bool {
  if was.holder.is_unwritten() and request is not :hold(_) | :release {
    now.recorder.history == was.recorder.history
      and manuscript.save never called
      and Recorder.clear never called
  } else {
    true
  }
}

// Saving.

// A save writes the whole draft to her file, in the place of the version that's expected.
spec fn is_draft_over_base(was: Keeper, path: Path, expected: Fingerprint, text: Str) -> Bool {
  path == was.recorder.file
    and expected == was.recorder.base
    and text == was.recorder.text
    and was.waiting.is_empty()
}

// The version that a save may replace is one that she has allowed, or that a save has written, or
// the one from before an answer that she takes back.
spec fn may_expect(request: Request, was: Keeper, base: Fingerprint) -> Bool {
  base == was.recorder.base
    or (request is :allow_replacing(allowed) and base == allowed)
    or (last manuscript.save returned :saved(file) and base == file.fingerprint())
    or (request is :take_back(_)
      and was.answers.since_save.any(answer => answer.earlier_base == base))
}

// An answer can only lead back to the version that was expected when she gave it.
spec fn remembers_true_bases(was: Keeper, now: Keeper) -> Bool {
  every answer in now.answers.since_save {
    was.answers.since_save.has(answer) or answer.earlier_base == was.recorder.base
  }
}

// Quitting, and removing the journal.

// The file has just been given this draft, or was found to have it and then made durable.
spec fn is_safe_in_file(cleared: Recorder) -> Bool {
  last manuscript.save(path: cleared.file, text: cleared.text) returned :saved(_)
    or (last manuscript.holds(cleared.file, cleared.text) returned true
      and manuscript.sync(cleared.file) returned _)
}

// She's only let go once any cut is on disk, and the draft has been found in the file or is in the
// journal.
spec fn may_let_go(was: Recorder, now: Keeper) -> Bool {
  not now.holder.is_unwritten()
    and (last manuscript.holds(was.file, was.text) returned true
      or last recorder.holds(was.file, was.text) returned true
      or (now.recorder.durable is some(bytes) and text_in(bytes) == was.text.bytes))
}
