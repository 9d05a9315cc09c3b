// Picks the cards for a round of daily practice.
import ./deck { Deck }
import ./schedule { Schedule }

const max_cards = 20

// `cards` are positions in the deck, and `more_due` counts the due ones that didn't fit.
pub data Round { cards: List<Size>, more_due: Size }

pub fn pick(deck: Deck, schedule: Schedule) -> Round {
  require schedule.cards.size == deck.cards.size

  // There are at most 20 different cards, and each is due, or is new in a lesson that's begun.
  claim result.cards.size <= 20 and result.cards.all_distinct(card => card)
  claim every card in result.cards { card < deck.cards.size and may_ask(deck, schedule, card) }

  // A due card is left out only for 20 other due ones, and those that are left out are counted.
  claim every card in 0..deck.cards.size {
    if has_come_due(schedule, card) and not result.cards.has(card) {
      result.cards.size == 20 and every picked in result.cards { has_come_due(schedule, picked) }
    }
  }

  claim result.more_due == range_list(0, deck.cards.size)
    .count(card => { has_come_due(schedule, card) and not result.cards.has(card) })

  // They're in order, and any other that may be asked would come after a full round of them.
  claim every at, card in result.cards {
    every earlier in 0..at { comes_before(schedule, result.cards[earlier], card) }
  }

  claim every card in 0..deck.cards.size {
    if may_ask(deck, schedule, card) and not result.cards.has(card) {
      result.cards.size == 20
        and every picked in result.cards { comes_before(schedule, picked, card) }
    }
  }

  begun = begun_lessons(deck, schedule)
  all: List<Size> = List.filled_by(deck.cards.size, card => card)
  var cards = all.filter(card => {
    schedule.is_due(card) or (schedule.is_new(card) and begun.has(deck.cards[card].lesson))
  })

  cards.sort_by(card => rank(schedule, card))
  cards.truncate(max_cards)
  more_due = all.count(card => schedule.is_due(card) and not cards.has(card))
  Round { cards, more_due }
}

pub spec fn has_come_due(schedule: Schedule, card: Int) -> Bool {
  schedule.cards.get(card) is some(some(due)) and due.day <= schedule.today
}

pub spec fn may_ask(deck: Deck, schedule: Schedule, card: Int) -> Bool {
  has_come_due(schedule, card)
    or (schedule.cards[card] is none and is_begun(deck, schedule, deck.cards[card].lesson))
}

pub spec fn is_begun(deck: Deck, schedule: Schedule, lesson: Int) -> Bool {
  lesson == 0
    or any at, card in deck.cards { card.lesson == lesson and schedule.cards[at] is not none }
}

pub spec fn comes_before(schedule: Schedule, card: Int, other: Int) -> Bool {
  match (schedule.cards[card], schedule.cards[other]) {
    (some(a), some(b)) if a.was_right != b.was_right => b.was_right
    (some(a), some(b)) if a.day != b.day => a.day < b.day
    (some(_), none) => true
    (none, some(_)) => false
    else => card < other
  }
}

fn begun_lessons(deck: Deck, schedule: Schedule) -> Set<Size> {
  require schedule.cards.size == deck.cards.size
  claim every lesson: Size { result.has(lesson) == is_begun(deck, schedule, lesson) }

  var begun = Set<Size>()
  begun.add(0)
  for at, card in deck.cards {
    if not schedule.is_new(at) { begun.add(card.lesson) }
  }

  begun
}

// Missed cards come first and new ones last. Then it goes by due date, and the teacher's order.
fn rank(schedule: Schedule, card: Size) -> (Int, Int, Size) {
  due = schedule.cards[card] else return (3, 0, card)
  (if due.was_right { 2 } else { 1 }, due.day, card)
}
