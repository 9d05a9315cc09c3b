// What is true of the answers that have been gathered so far.
part of review

spec fn times_listed(found: Map<AnswerId, Unrecognized>, id: AnswerId) -> Int {
  if found.get(id) is some(item) { item.times_given } else { 0 }
}

spec fn are_sound(
  found: Map<AnswerId, Unrecognized>,
  sessions: [GradedSession],
  declined: Declined,
) -> Bool {
  every id, item in found {
    item.id == id and item.is_declined == declined.answers.has(id) and any session in sessions {
      any graded in session.attempts { is_example(item, graded) }
    }
  }
}

spec fn are_listed(found: Map<AnswerId, Unrecognized>, attempts: [Graded]) -> Bool {
  every graded in attempts {
    if is_unrecognized(graded) {
      any id, _ in found { is_answer(id, graded) }
    }
  }
}
