// The saved sessions, and the attempts of the one that's opened, with today's marks.
import zone { Zone }
import extra/term_ui as ui
import extra/tui { Run }
import ../app { App, History }
import ../deck { Deck }
import ../feedback
import ../gradebook { Graded, GradedSession }
import ../marking
import ../words
import ./parts { bold, field, muted }

const columns = [
  ui.TableColumn { title: "Started", width: :fit },
  ui.TableColumn { title: "Learner" },
  ui.TableColumn { title: "Right", width: :fixed(5), align: :right },
  ui.TableColumn { title: "Accents", width: :fixed(7), align: :right },
  ui.TableColumn { title: "Wrong", width: :fixed(5), align: :right },
  ui.TableColumn { title: "Re-marked", width: :fixed(9), align: :right },
]

pub fn show(edit app: App) {
  :history(history) = edit app.screen else panic("the history isn't open")
  if edit history.opened is some(selected) {
    show_session(app.deck, history.sessions[history.selected], edit selected)
    if ui.is_pressed(:escape, help: "back") { history.opened = none }
  } else {
    show_sessions(edit history, app.time_zone)
    if ui.is_pressed(:escape, help: "menu") { app.screen = :home }
  }
}

fn show_sessions(edit history: History, time_zone: Zone) {
  ui.panel("Sessions", height: :fill, padding: (1, 0), () => {
    if history.sessions.is_empty() {
      return ui.text("No session has been saved yet.", style: muted)
    }

    history.selected = ui.table_list(
      "sessions",
      columns,
      history.sessions.size,
      history.selected,
      (row, column) => {
        ui.label(cell_text(history.sessions[row], column, time_zone), align: columns[column].align)
      },
    )

    if ui.is_pressed(:enter, help: "open") { history.opened = 0 }
  })
}

fn cell_text(session: GradedSession, column: Size, time_zone: Zone) -> Text {
  tally = marking.tally(session.attempts.map(graded => graded.mark))
  match column {
    0 => time_zone.format("%Y-%m-%d %H:%M %Z", session.started)
    1 => session.learner
    2 => "{tally.right}"
    3 => "{tally.accents_only}"
    4 => "{tally.wrong}"
    else => "{session.attempts.count(graded => graded.has_new_verdict())}"
  }
}

fn show_session(deck: Deck, session: GradedSession, edit selected: Size) {
  title = if session.learner.is_empty() { "Answers" } else { "Answers from {session.learner}" }
  ui.panel(title, height: parts.list_height, padding: (1, 0), () => {
    selected = ui.list("attempts", session.attempts.size, selected, at => {
      graded = session.attempts[at]
      answer = if graded.attempt.answer.is_empty() { "(no answer)" } else { graded.attempt.answer }
      note = if graded.has_new_verdict() { "  re-marked" } else { "" }
      ui.styled_text(
        [parts.verdict_icon(graded.mark), Run { text: answer }, Run { text: note, style: muted }],
        wraps: false,
      )
    })
  })

  // A file that was edited by hand may have no attempts.
  if session.attempts.get(selected) is some(graded) {
    parts.details("{selected}", () => show_attempt(deck, graded))
  }
}

fn show_attempt(deck: Deck, graded: Graded) {
  attempt = graded.attempt
  field("Translate", () => ui.text(attempt.prompt, style: bold))
  parts.keys_field(attempt.keys_to_show())
  if graded.card is some(card) {
    if graded.is_right_by_keys {
      field("Answer", () => ui.text(attempt.answer))
      parts.mark_field(graded.mark)
    } else {
      parts.correction_fields(deck.cards[card].rubric.correct(words.split(attempt.answer)))
    }
  } else {
    field("Answer", () => ui.text(attempt.answer))
    field("", () => ui.text("This sentence has left the course, so its mark stands.", style: muted))
  }

  if graded.card is none or graded.mark != attempt.mark {
    field("At first", () => ui.text(feedback.summary(attempt.mark)))
  }
}
