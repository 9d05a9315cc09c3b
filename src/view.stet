// What the screen shows, and what each key does.
import extra/term_ui as ui
import ./deck { Deck }

pub fn show(deck: Deck) {
  ui.panel("Many Right Translations", height: :fill, padding: (2, 1), () => {
    ui.label("{deck.cards.size.with_noun("sentence", "sentences")} to translate")
  })

  if ui.is_pressed(:char('q'), help: "quit") { ui.quit() }
  ui.key_help()
}
