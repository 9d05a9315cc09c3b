// Why a repair that costs nothing is the same thing as a permitted answer.
part of marking

// Pairs the reading's words with the answer's, in order.
spec fn word_for_word(tokens: [Token], answer: [Word]) -> [Step] {
  claim result.size == tokens.size

  if tokens.size == 0 { return [] }
  (earlier, last) = (tokens[..tokens.size - 1], tokens[tokens.size - 1])
  if last is :word(model) and answer.size > 0 {
    word_for_word(earlier, answer[..answer.size - 1]) + [Step.pair(answer[answer.size - 1], model)]
  } else {
    word_for_word(earlier, answer) + [Step.add(last)]
  }
}

proof fn word_for_word_is_free(tokens: [Token], answer: [Word]) {
  require sentence(tokens).size == answer.size

  spec steps = word_for_word(tokens, answer)
  claim source(steps) == answer and target(steps) == tokens
  claim if differs_only_in_accents(sentence(tokens), answer) { total(steps).changes == 0 }
  claim if is_spelled_as(sentence(tokens), answer) {
    total(steps).changes == 0 and total(steps).accents == 0
  }

  decreases tokens.size

  if tokens.size > 0 {
    (earlier, last) = (tokens[..tokens.size - 1], tokens[tokens.size - 1])
    repair.step_last(steps)
    rest = if last is :word(_) { answer[..answer.size - 1] } else { answer }
    word_for_word_is_free(earlier, rest)
  }
}

proof fn what_the_counts_mean(steps: [Step]) {
  claim total(steps).changes >= 0 and total(steps).accents >= 0
  claim if total(steps).changes == 0 and total(steps).accents == 0 {
    is_spelled_as(sentence(target(steps)), source(steps))
  }

  decreases steps.size

  if steps.size > 0 {
    (earlier, last) = (steps[..steps.size - 1], steps[steps.size - 1])
    what_the_counts_mean(earlier)
  }
}

// Spelling only decides between repairs that change a word.
proof fn only_changes_cost_letters(steps: [Step]) {
  claim total(steps).changes >= 0 and total(steps).letters >= 0
  claim if total(steps).changes == 0 { total(steps).letters == 0 }
  decreases steps.size

  if steps.size > 0 { only_changes_cost_letters(steps[..steps.size - 1]) }
}

// The same repair, made to another answer that has as many words.
spec fn retyped(steps: [Step], answer: [Word]) -> [Step] {
  claim result.size == steps.size

  if steps.size == 0 { return [] }
  (earlier, last) = (steps[..steps.size - 1], steps[steps.size - 1])
  if last is :add(_) or answer.size == 0 { return retyped(earlier, answer) + [last] }
  typed = answer[answer.size - 1]
  step = if last is :pair(_, model) { Step.pair(typed, model) } else { Step.remove(typed) }
  retyped(earlier, answer[..answer.size - 1]) + [step]
}

proof fn retyping_costs_the_same(steps: [Step], answer: [Word]) {
  require is_spelled_as(source(steps), answer), differs_only_in_accents(source(steps), answer)

  spec other = retyped(steps, answer)
  claim source(other) == answer and target(other) == target(steps)
  claim total(other) == total(steps)

  decreases steps.size

  if steps.size > 0 {
    (earlier, last) = (steps[..steps.size - 1], steps[steps.size - 1])
    repair.step_last(steps)
    repair.step_last(other)
    rest = if last is :add(_) { answer } else { answer[..answer.size - 1] }
    retyping_costs_the_same(earlier, rest)
    prove other[..other.size - 1] == retyped(earlier, rest)
    prove repair.step_total(other[other.size - 1]) == repair.step_total(last) by { cases last }
  }
}

// The key's claim is about lists that fit in a machine, and a reading is no longer than its steps.
proof fn target_fits(steps: [Step]) {
  claim target(steps).size <= steps.size
  decreases steps.size

  if steps.size > 0 { target_fits(steps[..steps.size - 1]) }
}
