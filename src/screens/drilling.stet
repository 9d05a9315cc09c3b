// The learner's screen: a sentence, then its correction, and a summary after each round.
import extra/term_ui as ui
import extra/tui { Run, Style }
import ../app { App }
import ../deck { Card }
import ../drill { Drill }
import ../marking
import ./parts { bold, field, muted }

pub fn show(edit app: App) {
  :drill(drill) = edit app.screen else panic("there's no drill")
  attempts_before = drill.session.attempts.size
  if drill.stage is :round_over {
    show_round(edit drill)
  } else {
    show_card(edit drill, app.deck.cards[drill.card()])
  }

  if drill.session.attempts.size > attempts_before { app.save_drill() }
  if ui.is_pressed(:escape, help: "menu") { app.screen = :home }
}

fn show_card(edit drill: Drill, card: Card) {
  title = "Sentence {drill.done + 1} of {drill.round.size}"
  ui.panel(title, height: :fill, gap: 1, padding: (2, 1), () => {
    ui.progress_bar(drill.done, drill.round.size, style: Style { color: :cyan })
    if drill.stage is :showing(correction) {
      ui.scroll("correction", () => {
        field("Translate", () => ui.text(card.prompt, style: bold))
        ui.label("")
        parts.correction_fields(correction)
      })

      if ui.is_pressed(:enter, help: "next") { drill.go_on() }
    } else {
      parts.form("question", () => ask(edit drill, card))
    }
  })
}

fn ask(edit drill: Drill, card: Card) {
  var is_submitted = false
  field("Translate", () => ui.text(card.prompt, style: bold))
  field("Answer", () => {
    is_submitted = ui.text_input(
      "answer",
      edit drill.draft,
      placeholder: "Type it, and press Enter",
      max_rows: 8,
    )
  })

  field("Signs", () => ui.text(`e' → é   e\ → è   e^ → ê   u" → ü   n~ → ñ`, style: muted))
  if is_submitted {
    drill.submit(card)
  } else if ui.is_pressed(:tab, help: "show me") {
    drill.give_up(card)
  }
}

fn show_round(edit drill: Drill) {
  ui.panel("Round over", height: :fill, gap: 1, padding: (2, 1), () => {
    attempts = drill.round_attempts()
    ui.styled_text(parts.tally_runs(marking.tally(attempts.map(attempt => attempt.mark))))
    if drill.more_due > 0 {
      ui.text("{drill.more_due.with_noun("more is", "more are")} due.")
    }

    ui.scroll_list("attempts", attempts.size, at => {
      ui.styled_text(
        [parts.verdict_icon(attempts[at].mark), Run { text: attempts[at].prompt }],
        wraps: false,
      )
    })
  })

  if not drill.missed().is_empty() and ui.is_pressed(:char('a'), help: "again, the ones I missed") {
    drill.repeat_missed()
  }
}
