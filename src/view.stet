// The menu, and what's around every screen.
import extra/term_ui as ui
import extra/tui { Style }
import ./app { App }
import ./screens/choosing
import ./screens/drilling
import ./screens/history
import ./screens/parts { muted }
import ./screens/reviewing

pub fn show(edit app: App) {
  match app.screen {
    :home => show_menu(edit app)
    :lessons(_) => choosing.show(edit app)
    :drill(_) => drilling.show(edit app)
    :history(_) => history.show(edit app)
    :review(_) => reviewing.show(edit app)
  }

  if app.warning is some(warning) { parts.warning(warning) }
  if app.save_problem is some(problem) { parts.warning("Not saved yet: {problem}") }
  ui.key_help()
}

fn show_menu(edit app: App) {
  ui.panel("Many Right Translations", height: :fill, padding: (2, 1), () => {
    ui.label("{app.deck.cards.size.with_noun("sentence", "sentences")} to translate")
    ui.label("")
    if menu_item('p', "Practice", "what's due today, and then what's new") {
      app.perform(state => state.start_practice())
    }

    if menu_item('d', "Drill", "in the teacher's order") {
      app.perform(state => state.choose_lesson(:as_written))
    }

    if menu_item('m', "Mixed drill", "in a new order each time") {
      app.perform(state => state.choose_lesson(:shuffled))
    }

    if menu_item('s', "Sessions", "earlier answers, with today's marks") {
      app.perform(state => state.open_history())
    }

    if menu_item('r', "Review", "unrecognized answers, for the teacher") {
      app.perform(state => state.open_review())
    }
  })

  if app.news is some(news) { ui.text(news, style: Style { color: :green, bold: true }) }
  if ui.is_pressed(:char('q'), help: "quit") { ui.quit() }
}

// Returns true when its key is pressed.
fn menu_item(key: Char, title: Str, detail: Str) -> Bool {
  ui.row(() => {
    ui.label("{key}", style: Style { color: :cyan, bold: true }, width: :fixed(3))
    ui.label(title, width: :fixed(14))
    ui.label(detail, style: muted)
  })

  ui.is_pressed(:char(key))
}
