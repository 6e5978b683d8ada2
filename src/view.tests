// These tests drive the view with no terminal, and play the keeper themselves.
import ./journal
import ./mailbox { Progress, Report, Request }
import ./keyboard {
  backspace, compare, ctrl_c, ctrl_l, cut, cut_paragraph, discard, down, enter, escape, f5, find,
  keep, left, page_down, page_up, paste, paste_end, paste_start, quit, redo, replace_all,
  replace_it, replace_with, save, select_down, select_left, select_word, tab, undo, up,
}
import ./manuscript { Manuscript }

type Editor { app: App, session: ui.Session = ui.Session.new((80, 24)) }

fn Editor.frame_after(edit self, keys: Str) -> tui.Frame {
  @session.send_keys(keys)
  @session.render((edit provider) => with ui.View = edit provider { show(edit @app) })
}

fn Editor.press(edit self, keys: Str) -> Text { @frame_after(keys).text() }

fn holding(text: Str) -> Manuscript { Manuscript.new(copy text.bytes) }

test "the draft can only be kept in the journal once it's all there" {
  var editor = Editor { app: App.new("novel.txt", "") }
  expect not editor.press("a{quit}{keep}").contains("Keep it") and not editor.session.has_quit()
  editor.app.receive(:progress(Progress { safe_count: 1 }))
  expect editor.press("").contains("Keep it")
}

test "a small screen still shows the text and how much is safe" {
  var editor = Editor { app: App.new("novel.txt", ""), session: ui.Session.new((34, 4)) }
  screen = editor.press("Hello")
  expect screen.contains("Hello") and screen.contains("0 of 5 changes safely written")
}

test "a stray CR is shown, and doesn't move the text" {
  var editor = Editor { app: App.new("novel.txt", "one\r\ntwo\n") }
  expect editor.press("").contains("    one?\n    two\n")
}

test "quitting waits for a save, and is called off if that fails" {
  var editor = Editor { app: App.new("novel.txt", "") }
  _ = editor.press("a{save}{quit}")
  editor.app.receive(:save_failed("no room"))
  expect editor.press(save).contains("The file wasn't saved: no room.")
  editor.app.receive(:saved("a"))
  expect editor.press("").contains("no unsaved changes") and not editor.session.has_quit()
}

test "what's typed during a save isn't taken for saved" {
  var editor = Editor { app: App.new("novel.txt", "") }
  _ = editor.press("a{save}{quit}b")
  editor.app.receive(:saved("a"))
  expect editor.press("").contains("Your draft isn't saved")
}

test "a refused save offers no comparison if the texts are the same" {
  var editor = Editor { app: App.new("novel.txt", "") }
  _ = editor.press(save)
  editor.app.receive(:changed_elsewhere(Manuscript.new(none)))
  screen = editor.press(compare)
  expect screen.contains("Replace the file") and not screen.contains("Compare")
}

// It goes by the style, since the file's own text may have the same words.
fn count_warnings(frame: tui.Frame) -> Size {
  frame.runs().flat_map(row => row).count(run => {
    run.style == alarm_style and run.text.contains("isn't UTF-8")
  })
}

test "a review and its question warn just when the file's bytes can't all be kept" (
  bytes: List<u8>,
) {
  file = Manuscript.new(concat(["Theirs", bytes]))
  var editor = Editor { app: App.new("novel.txt", "Mine") }
  if each(true, false) {
    found = journal.Recovered { base: [0; 32], text: "Mine", change_count: 0, ignored_size: 0 }
    editor.app = App.recovering("novel.txt", file, found) else panic("they differ")
  } else {
    _ = editor.press(save)
    editor.app.receive(:changed_elsewhere(file))
    _ = editor.press(compare)
  }

  is_lossy = bytes.utf8() is none
  expect count_warnings(editor.frame_after("<")) == if is_lossy { 1 } else { 0 }

  // The review is dimmed behind the question, so this one is the question's own.
  expect count_warnings(editor.frame_after(enter)) == if is_lossy { 1 } else { 0 }
}

type Columns = Int where 40 <= it <= 90
type Rows = Int where 8 <= it <= 26
type Place = Int where 0 <= it <= 80
type Places = List<Place> where 1 <= it.size <= 3
type Edit = replaced | added | removed

// All that a review can have to warn of.
data Trouble { is_changed: Bool, is_garbled: Bool, ignored_size: u16, has_no_journal: Bool }

// Opens the review of a recovery. A garbled file has its bad byte in a first line that both have.
fn reviewing(in_file: Str, draft: Str, trouble: Trouble, size: (Int, Int)) -> Editor {
  first: List<u8> = if trouble.is_garbled { [0xff] } else { ['.'] }
  file = Manuscript.new(concat([first, "\n", in_file]))
  found = journal.Recovered {
    base: if trouble.is_changed { [0; 32] } else { file.fingerprint() },
    text: "{first.utf8_lossy()}\n{draft}",
    change_count: 0,
    ignored_size: trouble.ignored_size,
  }

  var app = App.recovering("novel.txt", file, found) else panic("they differ")
  if trouble.has_no_journal { app.receive(:progress(Progress { problem: "no room" })) }
  Editor { app, session: ui.Session.new(size) }
}

fn check_warnings(screen: Str, trouble: Trouble) {
  expect screen.contains("elsewhere") == trouble.is_changed
  expect screen.contains("UTF-8") == trouble.is_garbled
  expect screen.contains("ignored") == (trouble.ignored_size > 0)
  expect screen.contains("Can't") == trouble.has_no_journal
}

// Returns both versions of a paragraph of 81 words, and the words that only one has, in order.
fn long_versions(places: [Place], change: Edit) -> (Text, Text, List<Text>) {
  var in_file = List<Text>(), in_draft = List<Text>(), changed = List<Text>()
  for n in 0..=80 {
    word = "w{n.zero_pad(2)}{"x".repeat(n % 7)}"
    in_file.push(word)
    in_draft.push(word)
    if not places.has(n) { continue }
    (was, now) = ("old{n.zero_pad(2)}", "new{n.zero_pad(2)}")
    if change is not :added {
      in_file.push(was)
      changed.push(was)
    }

    if change is not :removed {
      in_draft.push(now)
      changed.push(now)
    }
  }

  (in_file.join(" "), in_draft.join(" "), changed)
}

test "at any size, a review shows the first change, the kept side, its warnings and what's hidden" (
  places: Places,
  change: Edit,
  trouble: Trouble,
  columns: Columns,
  rows: Rows,
  is_selected_later: Bool,
) {
  (in_file, in_draft, changed) = long_versions(places, change)
  (was, now) = if is_selected_later { ("One.\n", "One!\n") } else { ("", "") }
  size = each<(Int, Int)>((40, 8), (columns, rows))
  var editor = reviewing("{was}{in_file}\nEnd.", "{now}{in_draft}\nEnd.", trouble, size)
  opening = editor.press(if is_selected_later { "{page_down}{down}{left}" } else { left })
  expect changed.first_items(if change is :replaced { 2 } else { 1 })
    .all(word => opening.contains(word))

  // She pages up to the start, and then down to the end.
  var unseen = Set.of("{in_file} {in_draft}".words().map(word => "{word}"))
  for key in [page_up, page_down] {
    var previous: Text = "", screen = editor.press("")
    while screen != previous {
      check_warnings(screen, trouble)
      expect screen.lines().any(row => row.starts_with("▌ [x] keep") and row.ends_with("│ [ ]"))
      expect screen.contains("On disk") and screen.contains("Recovered")
      if not changed.all(word => screen.contains(word)) { expect screen.contains("out of view") }
      unseen.retain(word => not screen.contains(word))
      previous = screen
      screen = editor.press(key)
    }
  }

  expect unseen.size == 0
}

test "the first difference is in view even inside one long word, or where it can't be seen" (
  length: Place,
  columns: Columns,
  trouble: Trouble,
) {
  start = each("é", "日", "ab-", "a \u{200b}", "a\t").repeat(length * 5)
  (was, now, shown) =
    each<(Str, Str, Str)>(("Q", "Z", "Z"), ("", " Z", "Z"), (" ", " \u{feff}", "?"))
  end = "b".repeat(200)
  screen = reviewing("{start}{was}{end}", "{start}{now}{end}", trouble, (columns, 8)).press("")
  expect screen.contains(shown)
}

table Break | text: Str {
  lf        | "\n"
  cr_lf     | "\r\n"
  cr_cr_lf  | "\r\r\n"
}

// A draft has CRs of its own if she has joined one to a break, or its journal is an older editor's.
test "a review lists the same differences, whatever line breaks either version has" (
  breaks: List<(Break, Break)>,
  is_edited: Bool,
) {
  file = holding(breaks.map(pair => "Same.{pair.0.text}").join("") + "End.")
  ending = if is_edited { "End!" } else { "End." }
  draft = breaks.map(pair => "Same.{pair.1.text}").join("") + ending

  var editor = Editor { app: App.new("novel.txt", draft) }
  if each(true, false) {
    found = journal.Recovered { base: [0; 32], text: draft, change_count: 0, ignored_size: 0 }
    if App.recovering("novel.txt", file, found) is some(app) { editor.app = app }
  } else {
    _ = editor.press(save)
    editor.app.receive(:changed_elsewhere(file))
    expect editor.press("").contains("Compare") == is_edited
    _ = editor.press(compare)
  }

  screen = editor.press("")
  expect screen.contains("difference") == is_edited
  if is_edited {
    expect screen.contains("difference 1 of 1\n") and not screen.contains("?")
  }
}

// `answer_save` isn't a key, but the keeper's refusal of the oldest save.
table Step    | keys: Str {
  letter      | "y"
  enter       | enter
  backspace   | backspace
  left        | left
  down        | down
  keep_both   | "="
  escape      | escape
  undo        | undo
  save        | save
  compare     | compare
  replace     | replace_it
  answer_save | ""
}

test "whatever she presses, the keeper is sent her draft, and only Ctrl-R lets it replace the file" (
  steps: List<Step>,
) {
  file = holding("one\n\ntwo")
  found = journal.Recovered { base: [0; 32], text: "One\n\nTwo", change_count: 0, ignored_size: 0 }
  var editor = Editor { app: App.recovering("novel.txt", file, found) else panic("they differ") }
  var recorded = copy found.text, saves = 0
  for step in steps {
    if step is :answer_save and saves > 0 {
      saves -= 1
      editor.app.receive(:changed_elsewhere(file))
    }

    was_asked = editor.press("").contains("Changed elsewhere")
    _ = editor.press(step.keys)
    for request in editor.app.collect_requests() {
      match request {
        :record(change) => _ = change.apply_to(edit recorded)
        :save => saves += 1
        :allow_replacing(_) => expect was_asked and step is :replace
        :take_back(_) => expect step is :undo
        :hold(_) | :hold_more(_) | :hold_less(_) | :release => panic("she didn't cut")
        :close | :keep | :discard => panic("she didn't quit")
      }
    }

    expect recorded == editor.app.draft.text
  }
}

// The last six aren't keys, but the keeper's reports, which can come at any time.
table QuitStep    | keys: Str {
  letter          | "y"
  backspace       | backspace
  save            | save
  quit            | quit
  ctrl_c          | ctrl_c
  keep            | keep
  discard         | discard
  replace         | replace_it
  catch_up        | ""
  save_succeeds   | ""
  save_fails      | ""
  save_is_refused | ""
  draft_is_found  | ""
  draft_is_gone   | ""
}

// A keeper with no disk. `saves` has the text of each save that it hasn't answered yet, and
// `leaving` is her request to quit, until that's answered.
type PlainKeeper {
  draft: Text = "",
  change_count: Size = 0,
  safe_count: Size = 0,
  file: Text = "",
  saves: List<Text> = [],
  leaving: Request? = none,
}

fn PlainKeeper.report(edit self, step: QuitStep) -> Report? {
  if step is :catch_up {
    @safe_count = @change_count
    return :progress(Progress { safe_count: @safe_count })
  }

  if step is :draft_is_found | :draft_is_gone {
    request = try @leaving.take()
    if step is :draft_is_found { return :may_quit }
    return if request is :close { :file_lacks_draft } else { :journal_lacks_draft }
  }

  if not step.keys.is_empty() or @saves.is_empty() { return none }
  text = @saves.remove(0)
  if step is :save_fails { return :save_failed("no room") }
  if step is :save_is_refused { return :changed_elsewhere(holding("theirs")) }
  @file = text
  :saved(text)
}

test "however keys and reports overlap, it only quits with the draft saved, safe or discarded" (
  steps: List<QuitStep>,
) {
  var editor = Editor { app: App.new("novel.txt", "") }, plain = PlainKeeper {}
  for step in [QuitStep.letter]
      + steps
      + [:quit, each(QuitStep.keep, :discard, :save), :save_succeeds, :draft_is_found] {
    answer = plain.report(step)
    if answer is some(report) { editor.app.receive(report) }
    was_asked = editor.press("").contains("Your draft isn't saved")
    if not editor.session.has_quit() { _ = editor.press(step.keys) }

    requests = editor.app.collect_requests()
    for request in requests {
      // Nothing changes while the keeper looks.
      expect plain.leaving is none
      if request is :close | :keep { plain.leaving = request }
      match request {
        :record(change) => {
          _ = change.apply_to(edit plain.draft)
          plain.change_count += 1
        }
        :save => {
          expect step is :save | :replace
          plain.saves.push(plain.draft)
        }
        :allow_replacing(_) => plain.file = "theirs"
        :hold(_) => expect step is :keep and not was_asked
        :hold_more(_) | :hold_less(_) => panic("there's only one paragraph")
        :take_back(_) => panic("she didn't undo")
        :release => panic("she didn't paste")
        :close => expect plain.file == plain.draft and plain.saves.is_empty()
        :keep => expect was_asked and step is :keep and plain.safe_count == plain.change_count
        :discard => expect was_asked and step is :discard
      }
    }

    expect plain.draft == editor.app.draft.text
    expect editor.session.has_quit() == (answer is some(:may_quit) or requests.has(:discard))
    if editor.session.has_quit() { return }
  }
}

test "all of a match that wraps is brought into view, from above or below" {
  filler = "\n".repeat(20)
  text = "red hat{filler}{"x".repeat(33)} red hat{filler}red hat"
  var editor = Editor { app: App.new("novel.txt", text), session: ui.Session.new((40, 8)) }
  _ = editor.press("{find}red hat")
  for key in each<List<Text>>([down], [up, up]) { _ = editor.press(key) }
  expect editor.press("").contains("x red\n hat\n")
}

test "a long phrase shows its end, with the cursor after it" {
  var editor = Editor { app: App.new("novel.txt", ""), session: ui.Session.new((40, 8)) }
  frame = editor.frame_after("{find}{"long ".repeat(20)}tail")
  expect frame.text().contains("long tail\n") and frame.cursor is some((39, _))
}

test "the new text is typed below the phrase" {
  var editor = Editor { app: App.new("novel.txt", "cat") }
  frame = editor.frame_after("{find}cat{replace_with}dog")
  expect frame.text().contains(" Find: cat\n Replace with: dog\n match 1 of 1\n")
  expect frame.cursor is some((18, y)) and frame.text().lines()[y].ends_with("dog")
}

test "the help names the keys, down to 40 by 8" (columns: Columns, rows: Rows) {
  size = each<(Int, Int)>((40, 8), (80, 24), (columns, rows))
  var editor = Editor { app: App.new("novel.txt", "cat"), session: ui.Session.new(size) }
  screen = editor.press("")
  for name in ["S save", "Q quit", "Shift", "X cut", "C copy", "V paste", "F find"] {
    expect screen.contains(name)
  }

  expect screen.contains(if size.0 >= 79 { "Ctrl-K cut paragraph" } else { "^K/X cut" })
  expect editor.press("{find}c").contains("T replace") and editor.press("").contains("Tab whole")
  expect editor.press(replace_with).contains(" all ") and not editor.press("").contains("…")
}

test "at any size, the match, the line, the count and every notice are in view" (
  columns: Columns,
  rows: Rows,
  ignored_size: u16,
  is_held: Bool,
  has_no_journal: Bool,
  has_failed_save: Bool,
) {
  size = each<(Int, Int)>((40, 8), (columns, rows))
  app = App.new("novel.txt", "{"Ann\n".repeat(30)}Last Ann", ignored_size)
  var editor = Editor { app, session: ui.Session.new(size) }, progress = Progress {}
  if is_held { progress.held_words = 800_000 }
  if has_no_journal { progress.problem = "no room" }
  editor.app.receive(:progress(progress))
  if has_failed_save {
    _ = editor.press(save)
    editor.app.receive(:save_failed("no room"))
  }

  steps: List<(Text, List<Text>)> = [
    (
      "{find}Ann{tab}{up}",
      ["Last Ann", "Find: Ann", "match 31 of 31, whole words", "0 of 0 changes"],
    ),
    (
      "{replace_with}Beth",
      ["Last Ann", "Find: Ann", "with: Beth", "match 31 of 31", "0 of 0 changes"],
    ),
    (replace_all, ["Last Beth", "31 matches replaced", "0 of 1 change safely written"]),
  ]
  for (keys, expected) in steps {
    screen = editor.press(keys)
    for text in expected { expect screen.contains(text) }
    expect (screen.contains("800,000 words") and screen.contains("held.")) == is_held
    expect screen.contains("ignored") == (ignored_size > 0)

    // The long form wraps.
    is_warned = screen.words().list().join(" ").contains("Can't write the journal")
    expect (is_warned or screen.contains("Can't journal")) == has_no_journal
    expect (screen.contains("wasn't saved") or screen.contains("Can't save")) == has_failed_save
  }
}

// The rows of the question that's open, without its border or what's behind it.
fn question_in(frame: tui.Frame) -> Text {
  rows = frame.runs().map(row => row.filter(run => not run.style.dim).map(run => run.text).join(""))
  rows.flat_map(row => row.replace("│", " ").words().map(word => "{word}")).join(" ")
}

type Question = quit | quit_lost_file | replace | accept
type NameSize = Int where 1 <= it <= 1000

test "at any size and with any name, a question shows all of its answers and warnings" (
  columns: Columns,
  rows: Rows,
  letters: Text,
  name_size: NameSize,
  is_garbled: Bool,
) {
  size = each<(Int, Int)>((40, 8), (columns, 8), (40, rows), (columns, rows))
  name = each<Text>("n.txt", "{letters}n".repeat(name_size).first_chars(name_size))
  var editor = Editor { app: App.new(name, ""), session: ui.Session.new(size) }
  _ = editor.press("x")
  editor.app.receive(:progress(Progress { safe_count: 1 }))

  var expected: List<Text> = ["Esc Go back"]
  question = each(Question.all)
  if question is :quit | :quit_lost_file {
    _ = editor.press(quit)
    expected += [
      "isn't saved",
      "Ctrl-S Save it",
      "Ctrl-K Keep it in the journal",
      "Ctrl-D Discard it",
    ]
  } else {
    _ = editor.press(save)
    last: List<u8> = if is_garbled { [0xff] } else { ['.'] }
    editor.app.receive(:changed_elsewhere(Manuscript.new(concat(["Theirs.\n".repeat(999), last]))))
    expected.push("was changed")
  }

  match question {
    :quit => {}
    :quit_lost_file => {
      editor.app.receive(:file_lacks_draft)
      expected.push("The file no longer has the draft.")
    }
    :replace => expected += ["Ctrl-P Compare them", "Ctrl-R Replace the file"]
    :accept => {
      _ = editor.press("{compare}{enter}")
      expected += ["leave out 1,000 paragraphs", "Ctrl-R Carry on", "replace"]
      if is_garbled { expected.push("UTF-8") }
    }
  }

  shown = question_in(editor.frame_after(""))
  for text in expected { expect shown.contains(text) }
  expect question_in(editor.frame_after(page_down)) == shown  // There's nothing to scroll.
}

test "a review says that a cut is held, unless its warnings need the room" (trouble: Trouble) {
  rows = each(8, 9, 24)
  var editor = reviewing("One.", "One!", trouble, (40, rows))
  editor.app.receive(:progress(Progress { ..editor.app.progress, held_words: 2 }))
  screen = editor.press("")
  check_warnings(screen, trouble)
  expect screen.contains("One!")
  is_crowded = rows == 8
    and (trouble.is_changed or trouble.is_garbled)
    and (trouble.ignored_size > 0 or trouble.has_no_journal)
  expect screen.contains("of 2 words") == not is_crowded
}

test "Ctrl-K cuts nothing in the line, a question or a review, or while a quit waits" {
  var editor = Editor { app: App.new("novel.txt", "a\nb\n") }
  match each(0..3) {
    0 => _ = editor.press(each("{find}a", "{find}a{replace_with}", "x{quit}", quit))
    1 => {
      _ = editor.press(save)
      editor.app.receive(:changed_elsewhere(holding("theirs")))
      _ = editor.press(each("", compare, "{compare}{enter}"))
    }
    else => {
      trouble = Trouble {
        is_changed: false,
        is_garbled: false,
        ignored_size: 0,
        has_no_journal: false,
      }

      editor = reviewing("One.", "One!", trouble, (80, 24))
    }
  }

  before = editor.press("")
  _ = editor.app.collect_requests()
  expect editor.press(cut_paragraph) == before and editor.app.collect_requests().is_empty()
}

test "any other key or paste ends a run of Ctrl-K, whatever handles it" {
  var editor = Editor { app: App.new("novel.txt", "a\nb\nc\n") }
  _ = editor.press(cut_paragraph)
  _ = editor.press(
    each(
      save,
      cut,
      redo,
      ctrl_l,
      escape,
      f5,
      "{find}{enter}",
      "{quit}{ctrl_c}",
      "{paste_start}{paste_end}",
    )
  )
  _ = editor.press("{cut_paragraph}{paste}")
  expect editor.app.draft.text == "b\nc\n"
}

test "the key that ends a run of Ctrl-K still does its own job, once" {
  var editor = Editor { app: App.new("novel.txt", "a\nb\nc\nd\n") }
  _ = editor.press("{cut_paragraph}{save}{cut_paragraph}x{enter}{cut_paragraph}{quit}")
  editor.app.receive(:saved("b\nc\nd\n"))
  expect editor.press("").contains("Discard it")
  expect editor.app.draft.text == "x\nd\n"
  expect editor.app.collect_requests().count(request => request is :save) == 1
}

test "a run of Ctrl-K outlasts a report, a resize and a long wait" {
  var editor = Editor { app: App.new("novel.txt", "a\nb\nc\n") }
  _ = editor.press("{save}{cut_paragraph}")
  editor.app.receive(:saved("a\nb\nc\n"))
  editor.session.resize((40, 8))
  editor.session.advance(1h)
  editor.session.send_event(:focus_lost)
  _ = editor.press("{cut_paragraph}{paste}")
  expect editor.app.draft.text == "a\nb\nc\n"
}

test "undo or redo ends the selection, even with nothing to do" {
  var editor = Editor { app: App.new("novel.txt", "red hat") }
  _ = editor.press("{select_word}{each(undo, redo)}")
  expect not editor.app.draft.has_selection() and editor.app.draft.cursor == 4
}

table CutStep   | keys: Str {
  letter        | "é"
  enter         | enter
  left          | left
  down          | down
  select_left   | select_left
  select_down   | select_down
  cut           | cut
  cut_paragraph | cut_paragraph
  paste         | paste
  undo          | undo
}

type Presses = Int where 1 <= it <= 6

test "whatever came before, Ctrl-V after a run of Ctrl-K gives the draft back in one change" (
  steps: List<CutStep>,
  presses: Presses,
) {
  var editor = Editor { app: App.new("novel.txt", "\nOne.\n\n\nTwo\r\n \nThree.\nFour") }
  _ = editor.press(steps.map(step => step.keys).join("") + save)
  before = copy editor.app.draft.text
  _ = editor.press(cut_paragraph.repeat(presses))
  if editor.app.draft.text == before {
    expect editor.app.draft.cursor == before.size and "\n{before}".ends_with("\n")
    return
  }

  count = editor.app.draft.change_count
  _ = editor.press(paste)
  expect editor.app.draft.text == before and editor.app.draft.change_count == count + 1
}
