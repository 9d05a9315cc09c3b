// Picks the cards for a round of daily practice.
import ./deck { Deck }
import ./schedule { Schedule }

const max_cards = 20

// `cards` are positions in the deck, and `more_due` counts the due ones that didn't fit.
pub data Round { cards: List<Size>, more_due: Size }

pub fn pick(deck: Deck, schedule: Schedule) -> Round {
  require schedule.cards.size == deck.cards.size

  begun = begun_lessons(deck, schedule)
  all: List<Size> = List.filled_by(deck.cards.size, card => card)
  var cards = all.filter(card => {
    schedule.is_due(card) or (schedule.is_new(card) and begun.has(deck.cards[card].lesson))
  })

  cards.sort_by(card => rank(schedule, card))
  cards.truncate(max_cards)
  more_due = all.count(card => schedule.is_due(card) and not cards.has(card))
  Round { cards, more_due }
}

fn begun_lessons(deck: Deck, schedule: Schedule) -> Set<Size> {
  var begun = Set<Size>()
  begun.add(0)
  for at, card in deck.cards {
    if not schedule.is_new(at) { begun.add(card.lesson) }
  }

  begun
}

// Missed cards come first and new ones last. Then it goes by due date, and the teacher's order.
fn rank(schedule: Schedule, card: Size) -> (Int, Int, Size) {
  due = schedule.cards[card] else return (3, 0, card)
  (if due.was_right { 2 } else { 1 }, due.day, card)
}
