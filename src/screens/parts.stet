// What several screens show.
import extra/term_ui as ui
import extra/tui { Run, Style }
import ../feedback
import ../marking { Correction, Mark, Tally }

pub const muted = Style { dim: true }
pub const bold = Style { bold: true }

// One line of a form: a caption, and whatever `content` draws beside it.
pub fn field(caption: Str, content: fn()) {
  ui.row(() => {
    ui.label(caption, style: muted, width: :fixed(11))
    ui.column(width: :fill, content)
  })
}

// Fields with a line between them. If they don't fit, Page Up and Page Down scroll them.
pub fn form(name: Str, fields: fn()) {
  ui.scroll(name, takes_focus: false, () => ui.column(gap: 1, fields))
}

// A list and the details of its selected row share the screen.
pub const list_height = ui.Length.weighted(2)
const details_height = ui.Length.weighted(3)

// Each `name` has its own place in the scroll, so another row's details start at their top.
pub fn details(name: Str, content: fn()) {
  ui.panel("Tab here to scroll", height: details_height, padding: (1, 0), () => {
    ui.scroll("details of {name}", content)
  })
}

pub fn warning(text: Str) { ui.text(text, style: Style { color: :red, bold: true }) }

pub fn verdict_icon(mark: Mark) -> Run {
  verdict = mark.verdict()
  Run { text: "{feedback.icon_for(verdict)} ", style: feedback.verdict_style(verdict) }
}

pub fn tally_runs(tally: Tally) -> List<Run> {
  [
    Run { text: "{tally.right} right", style: feedback.verdict_style(:right) },
    Run { text: "  " },
    Run { text: "{tally.accents_only} accents only", style: feedback.verdict_style(:accents_only) },
    Run { text: "  " },
    Run { text: "{tally.wrong} wrong", style: feedback.verdict_style(:wrong) },
  ]
}

pub fn keys_field(keys: Text?) {
  if keys is some(typed) { field("Typed", () => ui.text(typed)) }
}

pub fn correction_fields(correction: Correction) {
  Correction { steps, mark } = correction
  answer = feedback.answer_runs(steps)
  if answer.is_empty() {
    return field("One way", () => ui.styled_text(feedback.sentence_runs(steps)))
  }

  field("Answer", () => ui.styled_text(answer))
  if mark.verdict() is not :right {
    field("Nearest", () => ui.styled_text(feedback.sentence_runs(steps)))
  }

  mark_field(mark)
  if mark.word_changes > 0 {
    field("Words", () => ui.text(feedback.word_repairs(steps).join(", ")))
  }

  if mark.accent_mistakes > 0 {
    field("Accents", () => ui.text(feedback.accent_repairs(steps).join(", ")))
  }
}

pub fn mark_field(mark: Mark) {
  ui.label("")
  summary = Run { text: feedback.summary(mark), style: feedback.verdict_style(mark.verdict()) }
  field("", () => ui.styled_text([verdict_icon(mark), summary]))
}
