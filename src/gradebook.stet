// Marks saved attempts by the deck as it is now. These marks are never saved, so none can go stale.
import ./deck { Deck }
import ./marking { Mark }
import ./sessions { Attempt, Session }
import ./words

pub data Graded {
  attempt: Attempt,

  // The card's position in the deck. If it's gone, `mark` is the one that was given at the time.
  card: Size?,
  mark: Mark,
}

pub data GradedSession { learner: Text, started: Moment, attempts: List<Graded> }

pub fn Graded.has_new_verdict(self) -> Bool { @mark.verdict() != @attempt.mark.verdict() }

// Returns the newest session first.
pub fn grade(deck: Deck, saved: [Session]) -> List<GradedSession> {
  var cards = Map<Text, Size>()
  for at, card in deck.cards { cards[card.prompt] = at }

  // A class gives the same few answers over and over.
  var known = Map<(Size, Text), Mark>()
  graded = saved.map(session => GradedSession {
    learner: session.learner,
    started: session.started,
    attempts: session.attempts.map(attempt => {
      card = cards.get(attempt.prompt)
        else return Graded { attempt, card: none, mark: attempt.mark }
      key = deck.cards[card].key
      mark = known.get_or_insert_by(
        (card, attempt.answer),
        () => key.correct(words.split(attempt.answer)).mark,
      )
      Graded { attempt, card, mark }
    }),
  })

  graded.sorted_by(session => -session.started.micros())
}
