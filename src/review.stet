// Gathers the answers that no pattern permits, for the teacher to look at.
import json { Json }
import ./deck { Card }
import ./gradebook { GradedSession }
import ./marking { Mark }
import ./words

// Answers that differ only in capitals or punctuation have the same `spelling`, and are one answer.
pub data AnswerId { prompt: Text, spelling: Text }

// The answers that the teacher has seen, and doesn't want.
pub data Declined { answers: List<AnswerId> = [] }
pub Declined is Json { is_saved = true }

pub data Unrecognized {
  id: AnswerId,
  card: Size,
  answer: Text,
  mark: Mark,
  times_given: Size = 0,
  learners: List<Text> = [],
  is_declined: Bool,
}

pub fn gather(sessions: [GradedSession], declined: Declined) -> List<Unrecognized> {
  declined_ids = Set.of(declined.answers)
  var found = Map<AnswerId, Unrecognized>()
  for session in sessions {
    for graded in session.attempts {
      card = graded.card else continue
      if graded.mark.verdict() is :right { continue }
      (answer, mark) = (graded.attempt.answer, graded.mark)
      id = AnswerId { prompt: graded.attempt.prompt, spelling: words.spelling(answer) }
      if id.spelling.is_empty() { continue }

      edit item = found.get_or_insert_by(id, () => Unrecognized {
        id,
        card,
        answer,
        mark,
        is_declined: declined_ids.has(id),
      })

      item.times_given += 1
      if not session.learner.is_empty() { _ = item.learners.push_unique(session.learner) }
    }
  }

  // The likeliest to be good come first: other words than the teacher's, which many have given.
  found.values().sorted_by(
    item => (item.is_declined, item.mark.word_changes == 0, -item.times_given, item.card)
  )
}

// Counts the attempts behind these answers that the card now accepts.
pub fn attempts_now_right(items: [Unrecognized], card: Card) -> Int {
  items.sum(item => {
    is_right = item.id.prompt == card.prompt and card.mark(item.answer).verdict() is :right
    if is_right { item.times_given } else { 0 }
  })
}

pub fn Declined.set(edit self, id: AnswerId, is_declined: Bool) {
  @answers.retain(other => other != id)
  if is_declined { @answers.push(id) }
}
