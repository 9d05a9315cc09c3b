// The teacher's screen: the unrecognized answers, and what can be done with each.
import extra/term_ui as ui
import extra/tui { Style }
import ../app { App, Review }
import ../deck { Card }
import ../review { Unrecognized }
import ../words
import ./parts { bold, field, muted }

const columns = [
  ui.TableColumn { title: "Times", width: :fixed(5), align: :right },
  ui.TableColumn { title: "Answer", width: :weighted(3) },
  ui.TableColumn { title: "For", width: :weighted(2) },
  ui.TableColumn { title: "", width: :fixed(8) },
]

pub fn show(edit app: App) {
  :review(state) = edit app.screen else panic("the review isn't open")
  show_list(edit state)
  if copy state.items.get(state.selected) is some(item) {
    show_item(app.deck.cards[item.card], item)
    if ui.is_pressed(:char('x'), help: if item.is_declined { "take back" } else { "decline" }) {
      app.perform(current => current.set_declined(item.id, not item.is_declined))
    }
  }

  if ui.is_pressed(:escape, help: "menu") { app.screen = :home }
}

fn show_list(edit state: Review) {
  waiting = state.items.count(item => not item.is_declined)
  ui.panel("Unrecognized answers: {waiting} waiting", height: :fill, padding: (1, 0), () => {
    if state.items.is_empty() { return ui.text("There's nothing to review.", style: muted) }
    state.selected = ui.table_list(
      "answers",
      columns,
      state.items.size,
      state.selected,
      (row, column) => {
        item = state.items[row]
        ui.label(
          cell_text(item, column),
          style: Style { dim: item.is_declined },
          align: columns[column].align,
        )
      },
    )
  })
}

fn cell_text(item: Unrecognized, column: Size) -> Text {
  match column {
    0 => "{item.times_given}"
    1 => item.answer
    2 => item.id.prompt
    else => if item.is_declined { "declined" } else { "" }
  }
}

fn show_item(card: Card, item: Unrecognized) {
  ui.panel("", height: :fill, padding: (1, 0), () => {
    field("Translate", () => ui.text(card.prompt, style: bold))
    parts.correction_fields(card.key.correct(words.split(item.answer)))
    if not item.learners.is_empty() { field("From", () => ui.label(item.learners.join(", "))) }
  })
}
