// Saving and quitting, and her answers to the questions about them.
part of app

pub fn App.is_saved(self) -> Bool {
  @draft.text == @saves.file_text and not @saves.file_lacks_draft
}

pub fn App.save(edit self) {
  @request(:save)
  @saves.begin()
  @mode = :writing
}

// Her answer to `:asking_to_replace`.
pub fn App.replace_file(edit self) {
  claim before App.allow_replacing(_, allowed) {
    (old @mode) is :asking_to_replace(asked) and allowed == asked
  }

  :asking_to_replace(file) = @mode else return
  @allow_replacing(file)
  @save()
}

fn App.allow_replacing(edit self, file: Manuscript) {
  claim @requests.last() == :allow_replacing(file.fingerprint())

  @request(:allow_replacing(file.fingerprint()))
  @saves.settle_on(file.text())
}

// Whether an earlier journal is as it was found. What was ignored in it may be work that the file
// lacks.
fn App.has_untouched_damage(self) -> Bool { @ignored_size > 0 and @draft.change_count == 0 }

// Quits if that loses nothing, and otherwise asks.
pub fn App.quit(edit self) {
  // It waits for the keeper's word, except over a damaged journal that she hasn't touched.
  claim if @mode is :finished { (old @mode) is :finished or @has_untouched_damage() }

  if @saves.are_pending() {
    @saves.quit_after_next()
  } else if @has_untouched_damage() {
    @mode = :finished
  } else if @draft.text == @saves.file_text {
    @request(:close)
    @is_leaving = true
  } else {
    @mode = :asking_to_quit
  }
}

pub fn App.save_and_quit(edit self) {
  @save()
  @quit()
}

// The next start offers to recover the draft.
pub fn App.keep_and_quit(edit self) {
  claim @mode == old @mode

  @request(:keep)
  @is_leaving = true
}

pub fn App.discard_and_quit(edit self) {
  @request(:discard)
  @mode = :finished
}
