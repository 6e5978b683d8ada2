// Holds the writer's last cut on disk until it's pasted. It's a plain text file beside the journal,
// and not a part of it, since it has to outlast a save, a review and a discarded draft.
import io
import ./manuscript
import ./recorder { Recorder, cut_for }

// Returns the cut that an earlier run has left for this file, which is empty if there's none.
pub fn read(file: Path) -> Text {
  claim never uses files except [files.read]

  manuscript.check_ordinary(cut_for(file))
  bytes = io.read(cut_for(file)) catch io.Error { reason: :missing, .. } { return "" }
  bytes.into_text() else fail io.error(cut_for(file), :not_utf8)
}

// The text that the cut's file has, or is to be given. While that's `unwritten` or `released`, the
// disk may still have it or an earlier one.
pub type Stored = nothing | unwritten(Text) | written(Text) | released

// `stored` is the cut followed by `surplus` more bytes, which an undo has put back in the draft.
// They stay on disk until the journal has them. `held_words` is the size of the stored text, from
// when it's written until it's removed.
pub type Holder {
  pub readonly stored: Stored = :nothing,
  pub readonly held_words: Size? = none,
  pub readonly surplus: Size = 0,
}

// The cut itself, which is what the disk is to hold once all is written.
pub spec fn Holder.cut(self) -> [u8]? {
  :unwritten(held) | :written(held) = @stored else return none
  if @surplus <= held.size { held.bytes[..held.size - @surplus] } else { none }
}

// For what `read` has returned.
pub fn Holder.new(found: Str) -> Holder {
  if found.is_empty() { Holder {} } else { holding(found) }
}

fn holding(passage: Str) -> Holder {
  Holder { stored: :written(passage), held_words: passage.words().count() }
}

pub fn Holder.is_unwritten(self) -> Bool { @stored is :unwritten(_) }
pub fn Holder.is_behind(self) -> Bool { @stored is :unwritten(_) | :released or @surplus > 0 }

pub fn Holder.hold(edit self, passage: Str) { self = Holder { stored: :unwritten(passage) } }
pub fn Holder.release(edit self) { (@stored, @surplus) = (:released, 0) }

// The disk keeps the shorter cut until the longer one is written.
pub fn Holder.hold_more(edit self, more: Str) {
  :unwritten(held) | :written(held) = replace(edit @stored, :nothing) else panic("a cut is held")
  kept = held.size - @surplus

  // A redo cuts what's still there, and the journal may yet lack the rest of the surplus.
  if held[kept..].starts_with(more) {
    self = Holder { stored: :unwritten(held), surplus: @surplus - more.size }
  } else {
    var longer = held
    longer.truncate(kept)
    self = Holder { stored: :unwritten(longer + more) }
  }
}

pub fn Holder.hold_less(edit self, size: Size) { @surplus += size }

// Leaves all of a cut on disk after all, for when its way back is never going to be written.
pub fn Holder.cancel_release(edit self) {
  if @stored is :released { @stored = :nothing }
  @surplus = 0
}

// Has the next flush write the cut again if it has gone.
pub fn Holder.check(edit self, recorder: Recorder) {
  if @stored is :written(passage) and not is_in_place(passage, recorder) {
    (@stored, @held_words) = (:unwritten(passage), none)
  }
}

// Writes the cut or removes it, if either is due.
pub fn Holder.flush(edit self, edit recorder: Recorder) {
  // What this replaces or removes may have been pasted, so that has to be safe first.
  proved require recorder.safe_count == recorder.change_count

  // A cut only counts as written once all of it is durable, and is only removed once it's released.
  claim if (old @stored) is :unwritten(passage) {
    if succeeds {
      @stored == :written(passage) and any io.save(path, bytes, durable) returned _ {
        path == cut_for(old recorder.file) and bytes == passage.bytes and durable
      }
    } else {
      @stored == old @stored
    }
  }

  claim before io.save(path, _, _) { path == cut_for(old recorder.file) and old @is_unwritten() }
  claim before io.remove(path, _) {
    path == cut_for(old recorder.file) and (old @stored) is :released
  }

  claim never uses files except [files.read, Recorder.keep_lock, io.save, io.remove]

  match @stored {
    :nothing | :written(_) => {}
    :unwritten(passage) => {
      recorder.keep_lock()
      io.save(cut_for(recorder.file), passage)
      self = Holder { ..holding(passage), surplus: @surplus }
    }
    :released => {
      if recorder.has_lock() { io.remove(cut_for(recorder.file)) }
      self = Holder {}
    }
  }
}

// Takes the surplus off a cut that's on disk.
pub fn Holder.trim(edit self, edit recorder: Recorder) {
  // What comes off has been put back in the draft, so that has to be safe first.
  proved require recorder.safe_count == recorder.change_count

  claim @cut() == old @cut()
  claim before io.save(path, bytes, durable) {
    path == cut_for(old recorder.file) and old @cut() == bytes and durable
  }

  claim never uses files except [files.read, Recorder.keep_lock, io.save]

  :written(held) = @stored else return
  if @surplus == 0 { return }
  shorter = held[..held.size - @surplus]
  recorder.keep_lock()
  io.save(cut_for(recorder.file), shorter)
  self = holding(shorter)
}

fn is_in_place(passage: Str, recorder: Recorder) -> Bool {
  (recorder.has_lock() and io.stat(cut_for(recorder.file))?.size == passage.size) catch _ { false }
}
