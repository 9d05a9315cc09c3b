// The lessons that a learner can choose from, and how they stand in each.
import ./deck { Deck }
import ./schedule { Schedule }

// `cards` are positions in the deck.
pub data Row { title: Text, cards: List<Size> = [], new: Size = 0, due: Size = 0 }

pub fn rows(deck: Deck, schedule: Schedule) -> List<Row> {
  var listed = deck.lesson_titles.map(title => Row { title }), whole = Row { title: "All lessons" }
  for at, card in deck.cards {
    listed[card.lesson].add(at, schedule)
    whole.add(at, schedule)
  }

  listed + [whole]
}

fn Row.add(edit self, card: Size, schedule: Schedule) {
  @cards.push(card)
  if schedule.is_new(card) { @new += 1 }
  if schedule.is_due(card) { @due += 1 }
}
