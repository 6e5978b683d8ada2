// How a review begins, and what becomes of her choices.
part of app

// Why a review began. `ignored_size` is how many bytes at the end of the journal weren't a whole
// record.
pub type Occasion = recovery(ignored_size: Size) | refused_save

// A review of the draft against one version of the file.
pub data Comparing {
  review: Review,
  file: Manuscript,
  is_changed_elsewhere: Bool,
  occasion: Occasion,
}

// Whether this has `file` on the left and `draft` on the right, with all of the draft kept. Neither
// has the CRs of its line breaks.
spec fn Comparing.compares(self, file: Manuscript, draft: Str) -> Bool {
  sections = @review.comparison.sections
  @file == file
    and sections.flat_map(section => section.in_file).join("\n")
      == manuscript.decoded(file.contents()).utf8_lossy()
    and sections.flat_map(section => section.in_draft).join("\n")
      == manuscript.without_crs(draft.bytes).utf8_lossy()
    and sections.all(section => section.choice is :draft)
}

// Starts with a review of what was recovered. Returns none if the file already has all of that.
pub fn App.recovering(name: Str, file: Manuscript, found: Recovered) -> App? {
  claim if result is some(app) {
    app.draft.text == found.text
      and app.mode is :comparing(comparing)
      and comparing.compares(file, found.text)
      and comparing.is_changed_elsewhere == (file.fingerprint() != found.base)
  } else {
    manuscript.spells(file.contents(), found.text.bytes)
  }

  if file.has_text(found.text) { return none }
  file_text = file.text()
  comparing = Comparing {
    review: try Review.of(file_text, manuscript.with_plain_breaks(found.text)),
    file,
    is_changed_elsewhere: file.fingerprint() != found.base,
    occasion: :recovery(found.ignored_size),
  }

  App {
    name,
    draft: Draft.new(found.text),
    saves: Saves.new(file_text),
    mode: :comparing(comparing),
  }
}

// The file can differ from the draft and still have its text, as when it's missing and that's
// empty.
pub fn App.can_compare(self) -> Bool {
  @mode is :asking_to_replace(file) and file.text() != manuscript.with_plain_breaks(@draft.text)
}

// Her other answer to `:asking_to_replace`.
pub fn App.compare_with_file(edit self) {
  claim if (old @mode) is :asking_to_replace(asked) and @mode is :comparing(comparing) {
    comparing.compares(asked, @draft.text) and comparing.is_changed_elsewhere
  }

  :asking_to_replace(file) = copy @mode else return
  review = Review.of(file.text(), manuscript.with_plain_breaks(@draft.text)) else return
  @mode =
    :comparing(Comparing { review, file, is_changed_elsewhere: true, occasion: :refused_save })
}

pub fn App.finish_review(edit self) {
  claim if (old @mode) is :comparing(was) {
    if was.is_changed_elsewhere {
      @mode == :asking_to_accept(was) and @draft.text == old @draft.text
    } else {
      @draft.text == was.review.comparison.merged()
    }
  }

  :comparing(comparing) = @mode else return
  if comparing.is_changed_elsewhere {
    @mode = :asking_to_accept(comparing)
  } else {
    @carry_on(comparing.review)
  }
}

// Her answer to `:asking_to_accept`.
pub fn App.accept_review(edit self) {
  claim if (old @mode) is :asking_to_accept(was) { @draft.text == was.review.comparison.merged() }
  claim before App.allow_replacing(_, allowed) {
    (old @mode) is :asking_to_accept(asked) and allowed == asked.file
  }

  :asking_to_accept(comparing) = copy @mode else return
  count = @draft.change_count
  @carry_on(comparing.review)
  if @draft.change_count > count { @accepted_reviews.add(@draft.change_count) }
  @allow_replacing(comparing.file)
}

// All of her choices are one change, so a crash leaves all or none of them, and one undo takes them
// back.
fn App.carry_on(edit self, review: Review) {
  claim @draft.text == review.comparison.merged()

  merged = review.comparison.merged()
  if merged != @draft.text { @draft.replace_range(0, @draft.text.size, merged) }
  @draft.move_to(review.selected_end())
  @mode = :writing
}
