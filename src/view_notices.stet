// What the editor and the review say about the file, the journal and the cut.
part of view

// The notices about one subject. Their brief forms share a row of 40.
type Subject = List<Wording>

fn show_notices(subjects: [Subject], length: Length) {
  for notices in subjects {
    match length {
      :full => for notice in notices { show_line(notice.full, notice.style) }
      :brief => if not notices.is_empty() {
        ui.row(gap: 1, padding: (1, 0), () => {
          for notice in notices { ui.label(notice.brief, notice.style) }
        })
      }
    }
  }
}

fn rows_in_full(subjects: [Subject], columns: Size) -> Int {
  subjects.sum(notices => notices.sum(notice => rows_for(notice.full, line_width(columns))))
}

fn save_notices(problem: Text?) -> Subject {
  cause = problem else return []
  [Wording { full: "The file wasn't saved: {cause}.", brief: "Can't save.", style: alarm_style }]
}

fn cut_notices(progress: Progress) -> Subject {
  count = progress.held_words else return []
  words = count.with_noun("word")
  [Wording { full: "A cut of {words} is held.", brief: "Cut of {words} held." }]
}

fn journal_notices(ignored_size: Size, problem: Text?, before_alarm: Str = "") -> Subject {
  var notices = List<Wording>()
  if ignored_size > 0 {
    bytes = ignored_size.with_noun("byte", "bytes")
    notices.push(Wording {
      full: "An incomplete end of the journal was ignored ({bytes}).",
      brief: "{bytes} ignored.",
      style: waiting_style,
    })
  }

  if problem is some(cause) {
    notices.push(Wording {
      full: "{before_alarm}Can't write the journal: {cause}. Still trying.",
      brief: "Can't journal.",
      style: alarm_style,
    })
  }

  notices
}

const not_utf8_notice = Wording {
  full: "The file isn't UTF-8. What shows as \u{fffd} is lost on saving.",
  brief: "Not UTF-8: \u{fffd} lost.",
  style: alarm_style,
}

fn file_notices(comparing: Comparing) -> Subject {
  var notices = List<Wording>()
  if comparing.is_changed_elsewhere {
    notices.push(Wording {
      full: "The file was changed elsewhere since the journal began.",
      brief: "Changed elsewhere.",
      style: alarm_style,
    })
  }

  if not comparing.file.is_utf8() { notices.push(not_utf8_notice) }
  notices
}
