import ./deck

const first_mark = Mark { word_changes: 7, accent_mistakes: 7 }

fn session_at(seconds: Int, attempts: [(Str, Str)]) -> Session {
  Session {
    learner: "Ana",
    started: Moment.from_seconds(seconds),
    attempts: attempts.map(((prompt, answer)) => Attempt { prompt, answer, mark: first_mark }),
  }
}

fn counts(session: GradedSession) -> List<(Int, Int)> {
  session.attempts.map(graded => (Int(graded.mark.word_changes), Int(graded.mark.accent_mistakes)))
}

test "the same answer is marked by each card that it was given to" {
  course = deck.parse("? Yes\n= sí\n? If\n= si\n? No\n= no")
  saved = [
    session_at(1, [("Yes", "si"), ("If", "si"), ("No", "si"), ("Gone", "si"), ("Yes", "sí")]),
    session_at(3, [("No", "si"), ("If", "si"), ("If", "")]),
    session_at(2, []),
  ]

  expect grade(course, saved).map(session => counts(session))
    == [[(1, 0), (0, 0), (1, 0)], [], [(0, 1), (0, 0), (1, 0), (7, 7), (0, 0)]]
}

test "only a card's own attempts count as now right, and not those that were already" {
  sentences = "? Why\n= por qué\n? Because\n= pues"
  saved = session_at(1, [
    ("Why", "porque"),
    ("Why", "por qué"),
    ("Because", "porque"),
    ("Because", "¡Porque!"),
    ("Because", "así"),
    ("Because", "pues"),
  ])

  graded = grade(deck.parse("{sentences}\n= porque"), [saved])
  expect attempts_now_right(graded, deck.parse(sentences).cards[1]) == 2
}
