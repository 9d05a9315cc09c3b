// The teacher's screen: the unrecognized answers, and what can be done with each.
import extra/term_ui as ui
import extra/tui { Style }
import ../app { App, Review }
import ../deck { Card }
import ../review { Unrecognized }
import ../syntax
import ../words
import ./parts { bold, field, muted }

const columns = [
  ui.TableColumn { title: "Times", width: :fixed(5), align: :right },
  ui.TableColumn { title: "Answer", width: :weighted(3) },
  ui.TableColumn { title: "For", width: :weighted(2) },
  ui.TableColumn { title: "", width: :fixed(8) },
]

pub fn show(edit app: App) {
  :review(state) = edit app.screen else panic("the review isn't open")
  if state.draft is not none { return show_draft(edit app) }

  show_list(edit state)
  if copy state.items.get(state.selected) is some(item) {
    show_item(app.deck.cards[item.card], item)
    if ui.is_pressed(:char('a'), help: "add") { state.draft = syntax.escape(item.answer) }
    if ui.is_pressed(:char('x'), help: if item.is_declined { "take back" } else { "decline" }) {
      app.perform(current => current.set_declined(item.id, not item.is_declined))
    }
  }

  if ui.is_pressed(:escape, help: "menu") { app.screen = :home }
}

// The teacher can tidy the answer, or make a pattern of it, before it's added.
fn show_draft(edit app: App) {
  :review(state) = edit app.screen else panic("the review isn't open")
  edit draft = state.draft else panic("there's no draft")
  item = state.items[state.selected]
  card = app.deck.cards[item.card]
  var is_confirmed = false
  ui.panel("Add a right answer", height: :fill, padding: (2, 1), () => {
    parts.form("draft", () => {
      field("Translate", () => ui.text(card.prompt, style: bold))
      parts.keys_field(item.keys_to_show)
      field("Add", () => is_confirmed = ui.text_input("pattern", edit draft, max_rows: 5))
      field("", () => {
        ui.text("Press Enter to add it, or first widen it with", style: muted)
        ui.text(`(coche|carro)   [yo]   {g: el|la} {g: gato|gata}`, style: muted)
      })

      field("So far", () => ui.text(card.lines.map(line => line.text).join("\n")))
    })
  })

  if is_confirmed {
    (prompt, pattern) = (copy card.prompt, copy draft)
    app.perform(current => current.add_pattern(prompt, pattern))
  } else if ui.is_pressed(:escape, help: "cancel") {
    (state.draft, app.warning) = (none, none)
  }
}

fn show_list(edit state: Review) {
  waiting = state.items.count(item => not item.is_declined)
  title = "Unrecognized answers: {waiting} waiting"
  ui.panel(title, height: parts.list_height, padding: (1, 0), () => {
    if state.items.is_empty() { return ui.text("There's nothing to review.", style: muted) }
    state.selected = ui.table_list(
      "answers",
      columns,
      state.items.size,
      state.selected,
      (row, column) => {
        item = state.items[row]
        ui.label(
          cell_text(item, column),
          style: Style { dim: item.is_declined },
          align: columns[column].align,
        )
      },
    )
  })

  if state.news is some(news) { ui.label(news, style: Style { color: :green, bold: true }) }
}

fn cell_text(item: Unrecognized, column: Size) -> Text {
  match column {
    0 => "{item.times_given}"
    1 => item.answer
    2 => item.id.prompt
    else => if item.is_declined { "declined" } else { "" }
  }
}

fn show_item(card: Card, item: Unrecognized) {
  parts.details("{item.id}", () => {
    field("Translate", () => ui.text(card.prompt, style: bold))
    parts.keys_field(item.keys_to_show)
    parts.correction_fields(card.rubric.correct(words.split(item.answer)))
    if not item.learners.is_empty() { field("From", () => ui.label(item.learners.join(", "))) }
  })
}
