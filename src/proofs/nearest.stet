// Why the search's repair is the cheapest. The rows are defined again here in exact numbers. The
// code is proved to compute them, and to find steps that cost what the last row says. The lemmas
// below show that no steps cost less than that.
part of nearest

spec fn exact(cost: Cost) -> Total {
  Total { changes: cost.changes, accents: cost.accents, letters: cost.letters }
}

spec fn totals(row: [Cost]) -> [Total] { row.map(cost => exact(cost)) }

spec fn plus(a: Total, b: Total) -> Total {
  Total {
    changes: a.changes + b.changes,
    accents: a.accents + b.accents,
    letters: a.letters + b.letters,
  }
}

spec fn lesser(a: Total, b: Total) -> Total {
  if costs_no_more(a, b) { a } else { b }
}

spec fn all_removed(typed: [Word]) -> [Step] { typed.map(word => Step.remove(word)) }

spec fn first_totals(answer: [Word]) -> [Total] {
  range_list(0, answer.size + 1).map(end => total(all_removed(answer[..end])))
}

spec fn totals_after(tree: Pattern, answer: [Word], row: [Total]) -> [Total] {
  claim result.size == answer.size + 1

  match tree {
    :token(token) => token_totals(token, answer, row)
    :then(a, b) => totals_after(b, answer, totals_after(a, answer, row))
    :either(a, b) => {
      (left, right) = (totals_after(a, answer, row), totals_after(b, answer, row))
      range_list(0, answer.size + 1).map(end => lesser(left[end], right[end]))
    }
  }
}

spec fn token_totals(token: Token, answer: [Word], row: [Total]) -> [Total] {
  range_list(0, answer.size + 1).map(end => cell(token, answer, row, end))
}

spec fn cell(token: Token, answer: [Word], row: [Total], end: Int) -> Total {
  if not (0 <= end <= answer.size < row.size) {
    return Total { changes: 0, accents: 0, letters: 0 }
  }

  added = plus(row[end], step_total(:add(token)))
  if end == 0 { return added }

  typed = answer[end - 1]
  best = lesser(added, plus(cell(token, answer, row, end - 1), step_total(:remove(typed))))
  :word(model) = token else return best
  lesser(best, plus(row[end - 1], step_total(:pair(typed, model))))
}

// The last row of the table for just one reading.
spec fn distances(answer: [Word], tokens: [Token]) -> [Total] {
  claim result.size == answer.size + 1

  if tokens.size == 0 { return first_totals(answer) }
  token_totals(tokens[tokens.size - 1], answer, distances(answer, tokens[..tokens.size - 1]))
}

spec fn is_floor(row: [Total], other: [Total]) -> Bool {
  row.size == other.size and every end in 0..row.size { costs_no_more(row[end], other[end]) }
}

proof fn nothing_is_cheaper(tree: Pattern, answer: [Word], steps: [Step]) {
  claim if source(steps) == answer and is_reading(tree, target(steps)) {
    costs_no_more(totals_after(tree, answer, first_totals(answer))[answer.size], total(steps))
  }

  if source(steps) == answer and is_reading(tree, target(steps)) {
    floor_is_kept(tree, answer, first_totals(answer), [], target(steps))
    distance_is_least(answer, steps)
  }
}

// A pattern's row is nowhere above that of any one of its readings.
proof fn floor_is_kept(
  tree: Pattern,
  answer: [Word],
  row: [Total],
  before: [Token],
  tokens: [Token],
) {
  require is_floor(row, distances(answer, before)), is_reading(tree, tokens)
  claim is_floor(totals_after(tree, answer, row), distances(answer, before + tokens))

  match tree {
    :token(token) => {
      other = distances(answer, before)
      prove every end in 0..=answer.size {
        costs_no_more(cell(token, answer, row, end), cell(token, answer, other, end))
      }
    }
    :either(a, b) => if is_reading(a, tokens) {
      floor_is_kept(a, answer, row, before, tokens)
    } else {
      floor_is_kept(b, answer, row, before, tokens)
    }
    :then(a, b) => {
      cut = pattern.cut_between(a, b, tokens)
      floor_is_kept(a, answer, row, before, tokens[..cut])
      floor_is_kept(b, answer, totals_after(a, answer, row), before + tokens[..cut], tokens[cut..])
    }
  }
}

// No steps that lead to a reading cost less than its row says.
proof fn distance_is_least(answer: [Word], steps: [Step]) {
  require source(steps).size <= answer.size, source(steps) == answer[..source(steps).size]
  claim costs_no_more(distances(answer, target(steps))[source(steps).size], total(steps))
  decreases steps.size

  if steps.size > 0 {
    (earlier, last) = (steps[..steps.size - 1], steps[steps.size - 1])
    repair.step_last(steps)
    prove source(earlier) == answer[..source(earlier).size]
    distance_is_least(answer, earlier)
    if last is :remove(_) {
      one_more_removed(answer, source(earlier).size)
    } else {
      prove target(steps)[..target(steps).size - 1] == target(earlier)
    }

    // The table tries this step too. Without this, the proof takes a long search.
    (from, to) = (source(earlier).size, source(steps).size)
    prove costs_no_more(
      distances(answer, target(steps))[to],
      plus(distances(answer, target(earlier))[from], step_total(last)),
    ) by {
      cases last
    }
  }
}

proof fn one_more_removed(answer: [Word], at: Int) {
  require 0 <= at < answer.size
  claim total(all_removed(answer[..at + 1]))
    == plus(total(all_removed(answer[..at])), step_total(:remove(answer[at])))
}

proof fn one_earlier_removed(answer: [Word], at: Int, end: Int) {
  require 0 < at <= end <= answer.size
  claim total(all_removed(answer[at - 1..end]))
    == plus(step_total(:remove(answer[at - 1])), total(all_removed(answer[at..end])))
}

proof fn step_first(step: Step, rest: [Step]) {
  claim source([step] + rest) == repair.step_source(step) + source(rest)
  claim target([step] + rest) == repair.step_target(step) + target(rest)
  claim total([step] + rest) == plus(step_total(step), total(rest))
}
