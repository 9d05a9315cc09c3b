import ./deck
import ./gradebook
import ./helpers { session_of }

const sentences = "? Why\n= por qué\n? Because\n= pues"

fn gathered(attempts: [(Str, Str)], declined: Declined = Declined {}) -> List<Unrecognized> {
  session = session_of("Ana", "2027-03-01 09:00", attempts)
  gather(gradebook.grade(deck.parse(sentences), [session]), declined)
}

fn rows(items: [Unrecognized]) -> List<Text> {
  items.map(item => "{item.times_given} {item.id.prompt}: {item.answer}")
}

test "answers are one only if they're the same words for the same card" {
  attempts = [
    ("Why", "por que"),
    ("Why", "¿Por que?"),
    ("Why", "porque"),
    ("Why", "porqué"),
    ("Because", "porque"),
    ("Because", "Porque."),
    ("Because", "por qué"),
    ("Why", "por qué"),
    ("Why", ""),
    ("Gone", "porque"),
  ]

  expect rows(gathered(attempts)) == [
    "2 Because: porque", "1 Why: porque", "1 Why: porqué", "1 Because: por qué", "2 Why: por que",
  ]
}

test "declining an answer for one card leaves it waiting for another" {
  var declined = Declined {}
  declined.set(AnswerId { prompt: "Why", spelling: "porque" }, true)
  items = gathered([("Why", "Porque"), ("Because", "porque")], declined)
  expect items.map(item => (item.card, item.is_declined)) == [(1, false), (0, true)]
}
