// Gathers the answers that no pattern permits, for the teacher to look at.
part proofs/review

import json { Json }
import ./gradebook { Graded, GradedSession }
import ./marking { Mark }
import ./words

// Answers that differ only in capitals, punctuation or look-alikes have the same `spelling`, and
// are one answer.
pub data AnswerId { prompt: Text, spelling: Text }

// The answers that the teacher has seen, and doesn't want.
pub data Declined { answers: List<AnswerId> = [] }
pub Declined is Json { is_saved = true }

pub data Unrecognized {
  id: AnswerId,
  card: Size,
  answer: Text,
  mark: Mark,
  times_given: Size = 0,
  learners: List<Text> = [],
  is_declined: Bool,

  // Those of one of its attempts, if any has keys that differ from its answer.
  keys_to_show: Text? = none,
}

pub fn gather(sessions: [GradedSession], declined: Declined) -> List<Unrecognized> {
  // Each unrecognized answer is listed, once, with the number of times that it was given.
  claim every session in sessions {
    every graded in session.attempts {
      if is_unrecognized(graded) {
        any item in result { is_answer(item.id, graded) }
      }
    }
  }

  claim every at, item in result {
    every earlier in 0..at { result[earlier].id != item.id }
  }

  claim every item in result { item.times_given == times_in(sessions, item.id) }

  // Nothing else is listed, and only what the teacher declined is set aside.
  claim every item in result {
    any session in sessions {
      any graded in session.attempts { is_example(item, graded) }
    }
  }

  claim every item in result { item.is_declined == declined.answers.has(item.id) }

  declined_ids = Set.of(declined.answers)
  var found = Map<AnswerId, Unrecognized>()
  for done, session in sessions {
    invariant are_sound(found, sessions, declined)
    invariant every id: AnswerId { times_listed(found, id) == times_in(sessions[..done], id) }
    invariant every earlier in sessions[..done] { are_listed(found, earlier.attempts) }

    for count, graded in session.attempts {
      invariant every earlier in sessions[..done] { are_listed(found, earlier.attempts) }
      invariant are_listed(found, session.attempts[..count])
      invariant are_sound(found, sessions, declined)
      invariant every id: AnswerId {
        times_listed(found, id)
          == times_in(sessions[..done], id)
            + session.attempts[..count].count(one => is_answer(id, one))
      }

      card = graded.card else continue
      if graded.mark.verdict() is :right { continue }
      (answer, mark) = (graded.attempt.answer, graded.mark)
      id = AnswerId { prompt: graded.attempt.prompt, spelling: words.spelling(answer) }
      if id.spelling.is_empty() { continue }

      edit item = found.get_or_insert_by(id, () => Unrecognized {
        id,
        card,
        answer,
        mark,
        is_declined: declined_ids.has(id),
      })

      item.times_given += 1
      if item.keys_to_show is none { item.keys_to_show = graded.attempt.keys_to_show() }
      if not session.learner.is_empty() { _ = item.learners.push_unique(session.learner) }
    }
  }

  // The likeliest to be good come first: other words than the teacher's, which many have given.
  found.values().sorted_by(
    item => (item.is_declined, item.mark.word_changes == 0, -item.times_given, item.card)
  )
}

// An attempt that has no words is from a learner who gave up.
pub spec fn is_unrecognized(graded: Graded) -> Bool {
  graded.card is not none
    and (graded.mark.word_changes > 0 or graded.mark.accent_mistakes > 0)
    and words.spelling(graded.attempt.answer).size > 0
}

pub spec fn is_answer(id: AnswerId, graded: Graded) -> Bool {
  is_unrecognized(graded)
    and id.prompt == graded.attempt.prompt
    and id.spelling == words.spelling(graded.attempt.answer)
}

pub spec fn is_example(item: Unrecognized, graded: Graded) -> Bool {
  is_answer(item.id, graded)
    and graded.card == item.card
    and graded.attempt.answer == item.answer
    and graded.mark == item.mark
}

pub spec fn times_in(sessions: [GradedSession], id: AnswerId) -> Int {
  sessions.sum(session => session.attempts.count(graded => is_answer(id, graded)))
}

pub fn Declined.set(edit self, id: AnswerId, is_declined: Bool) {
  claim every other: AnswerId {
    @answers.has(other) == if other == id { is_declined } else { (old @answers).has(other) }
  }

  @answers.retain(other => other != id)
  if is_declined { @answers.push(id) }
}
