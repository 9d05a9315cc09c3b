// Marks saved attempts by the deck as it is now. These marks are never saved, so none can go stale.
import ./deck { Card, Deck }
import ./marking { Mark }
import ./remarking { Marker, Outcome, mark_again }
import ./sessions { Attempt, Session }

pub data Graded {
  attempt: Attempt,

  // The card's position in the deck. If it's gone, `mark` is the one that was given at the time.
  card: Size?,
  mark: Mark,
  is_right_by_keys: Bool = false,
}

pub data GradedSession { learner: Text, started: Moment, attempts: List<Graded> }

pub fn Graded.has_new_verdict(self) -> Bool { @mark.verdict() != @attempt.mark.verdict() }

// Returns the newest session first.
pub fn grade(deck: Deck, saved: [Session]) -> List<GradedSession> {
  // Each session comes back once, with all of its attempts.
  claim result.size == saved.size
  claim every session in saved {
    result.count(graded => is_grading_of(graded, session)) == saved.count_of(session)
  }

  claim every session in result {
    every graded in session.attempts { is_current(deck, graded) }
  }

  var cards = Map<Text, Size>()
  for at, card in deck.cards {
    invariant every prompt, found in cards { found < at and deck.cards[found].prompt == prompt }
    invariant every earlier in 0..at { cards.has(deck.cards[earlier].prompt) }

    cards[card.prompt] = at
  }

  var markers = deck.cards.map(card => Marker(card)), graded = List<GradedSession>()
  for done, session in saved {
    invariant every other in saved {
      graded.count(one => is_grading_of(one, other)) == saved[..done].count_of(other)
    }

    var attempts = List<Graded>()
    for count, attempt in session.attempts {
      invariant attempts.map(one => one.attempt) == session.attempts[..count]
      invariant every one in attempts { is_current(deck, one) }

      card = cards.get(attempt.prompt) else {
        attempts.push(Graded { attempt, card: none, mark: attempt.mark })
        continue
      }

      Outcome { mark, is_right_by_keys } = markers[card].mark_again(attempt.response())
      attempts.push(Graded { attempt, card, mark, is_right_by_keys })
    }

    graded.push(GradedSession { learner: session.learner, started: session.started, attempts })
  }

  graded.sorted_by(session => -session.started.micros())
}

// Counts the attempts at this card that are right now, and weren't as it was before. Attempts with
// the same answer may have other keys, so the review's rows can't be counted in their place.
pub fn attempts_now_right(sessions: [GradedSession], before: Card) -> Int {
  claim result == times_made_right(sessions, before)

  var marker = Marker(before), count = 0
  for done, session in sessions {
    invariant count == times_made_right(sessions[..done], before)

    for at, graded in session.attempts {
      invariant count
        == times_made_right(sessions[..done], before)
          + session.attempts[..at].count(one => is_made_right(one, before))

      attempt = graded.attempt
      if attempt.prompt != before.prompt or graded.mark.verdict() is not :right { continue }
      if marker.mark_again(attempt.response()).mark.verdict() is not :right { count += 1 }
    }
  }

  count
}

pub spec fn times_made_right(sessions: [GradedSession], before: Card) -> Int {
  sessions.sum(session => session.attempts.count(graded => is_made_right(graded, before)))
}

pub spec fn is_made_right(graded: Graded, before: Card) -> Bool {
  graded.attempt.prompt == before.prompt
    and graded.mark.verdict() is :right
    and mark_again(before, graded.attempt.response()) returns _
    and mark_again(before, graded.attempt.response()).mark.verdict() is not :right
}

pub spec fn is_grading_of(graded: GradedSession, session: Session) -> Bool {
  graded.learner == session.learner
    and graded.started == session.started
    and graded.attempts.map(one => one.attempt) == session.attempts
}

// The mark is the one that the attempt's own card gives it today. Only if no card has its
// prompt is it the first mark.
pub spec fn is_current(deck: Deck, graded: Graded) -> Bool {
  attempt = graded.attempt
  if graded.card is some(at) {
    at < deck.cards.size
      and deck.cards[at].prompt == attempt.prompt
      and mark_again(deck.cards[at], attempt.response())
        == Outcome { mark: graded.mark, is_right_by_keys: graded.is_right_by_keys }
  } else {
    graded.mark == attempt.mark and every card in deck.cards { card.prompt != attempt.prompt }
  }
}
