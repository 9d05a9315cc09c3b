import ./deck
import ./helpers { session_of }

const first_mark = Mark { word_changes: 7, accent_mistakes: 7 }

fn counts(session: GradedSession) -> List<(Int, Int)> {
  session.attempts.map(graded => (Int(graded.mark.word_changes), Int(graded.mark.accent_mistakes)))
}

test "the same answer is marked by each card that it was given to" {
  course = deck.parse("? Yes\n= sí\n? If\n= si\n? No\n= no")
  saved = [
    session_of(
      "Ana",
      "2027-03-01 09:00",
      [("Yes", "si"), ("If", "si"), ("No", "si"), ("Gone", "si"), ("Yes", "sí")],
      first_mark,
    ),
    session_of("Ana", "2027-03-03 09:00", [("No", "si"), ("If", "si"), ("If", "")], first_mark),
    session_of("Ana", "2027-03-02 09:00", []),
  ]

  expect grade(course, saved).map(session => counts(session))
    == [[(1, 0), (0, 0), (1, 0)], [], [(0, 1), (0, 0), (1, 0), (7, 7), (0, 0)]]
}

test "only a card's own attempts count as now right, and not those that were already" {
  sentences = "? Why\n= por qué\n? Because\n= pues"
  saved = session_of("Ana", "2027-03-01 09:00", [
    ("Why", "porque"),
    ("Why", "por qué"),
    ("Because", "porque"),
    ("Because", "¡Porque!"),
    ("Because", "así"),
    ("Because", "pues"),
  ])

  graded = grade(deck.parse("{sentences}\n= porque"), [saved])
  expect attempts_now_right(graded, deck.parse(sentences).cards[1]) == 2
}
