// Finds the cheapest repair of an answer, without listing the pattern's sentences.
//
// This is the usual table for an edit distance, run over a tree. A *row* has a cost for each start
// of the answer, from none of its words to all of them. That's the least that it costs to turn
// those words into some reading of the pattern so far.
part proofs/nearest

import ./pattern { Pattern, Token, is_reading }
import ./repair {
  Cost, Step, Total, add_cost, costs_no_more, pair_cost, remove_cost, source, step_total, target,
  total,
}
import ./words { Word }

// Of two repairs that cost the same, this prefers the option that the teacher wrote first.
pub fn cheapest_repair(tree: Pattern, answer: [Word]) -> List<Step> {
  claim source(result) == answer and is_reading(tree, target(result))
  claim every other: [Step] {
    if source(other) == answer and is_reading(tree, target(other)) {
      costs_no_more(total(result), total(other))
    }
  } by {
    nothing_is_cheaper(tree, answer, other)
  }

  (start, steps) = trace_back(tree, answer, first_row(answer), answer.size)
  removals(answer[..start]) + steps
}

fn first_row(answer: [Word]) -> List<Cost> {
  claim totals(result) == first_totals(answer)

  var row: List<Cost> = [Cost { changes: 0, letters: 0 }]
  for at, word in answer {
    invariant row.size == at + 1
    invariant every end in 0..=at { exact(row[end]) == total(all_removed(answer[..end])) }

    row.push(row[at].plus(remove_cost(word)))
  }

  row
}

// Returns the row that comes after `tree`, given the one before it.
fn advance(tree: Pattern, answer: [Word], row: [Cost]) -> List<Cost> {
  require row.size == answer.size + 1
  claim totals(result) == totals_after(tree, answer, totals(row))

  match tree {
    :token(token) => advance_token(token, answer, row)
    :then(a, b) => advance(b, answer, advance(a, answer, row))
    :either(a, b) => {
      (left, right) = (advance(a, answer, row), advance(b, answer, row))
      List.filled_by(answer.size + 1, at => cheaper(left[at], right[at]))
    }
  }
}

fn advance_token(token: Token, answer: [Word], row: [Cost]) -> List<Cost> {
  require row.size == answer.size + 1
  claim result.size == row.size
  claim every end in 0..=answer.size { exact(result[end]) == cell(token, answer, totals(row), end) }

  var next = List<Cost>()
  next.reserve(row.size)
  next.push(row[0].plus(add_cost(token)))
  for at, typed in answer {
    invariant next.size == at + 1
    invariant every end in 0..=at { exact(next[end]) == cell(token, answer, totals(row), end) }

    var best = cheaper(row[at + 1].plus(add_cost(token)), next[at].plus(remove_cost(typed)))
    if token is :word(model) { best = cheaper(best, row[at].plus(pair_cost(typed, model))) }
    next.push(best)
  }

  next
}

fn cheaper(a: Cost, b: Cost) -> Cost {
  if a.is_at_most(b) { a } else { b }
}

// Finds how the cost of `answer[..end]` came about in the row after `tree`. Returns where in the
// answer `tree` begins, and the steps from there. Rows are worked out again and not stored, which
// keeps the memory small.
fn trace_back(tree: Pattern, answer: [Word], row: [Cost], end: Size) -> (Size, List<Step>) {
  require row.size == answer.size + 1, end <= answer.size
  claim result.0 <= end and source(result.1) == answer[result.0..end]
  claim is_reading(tree, target(result.1))
  claim plus(exact(row[result.0]), total(result.1)) == totals_after(tree, answer, totals(row))[end]

  match tree {
    :token(token) => trace_token(token, answer, row, end)
    :then(a, b) => {
      (middle, last_steps) = trace_back(b, answer, advance(a, answer, row), end)
      (start, first_steps) = trace_back(a, answer, row, middle)
      proof pattern.readings_join(a, b, target(first_steps), target(last_steps))
      (start, first_steps + last_steps)
    }
    :either(a, b) => {
      (left, right) = (advance(a, answer, row), advance(b, answer, row))
      if left[end].is_at_most(right[end]) { return trace_back(a, answer, row, end) }
      trace_back(b, answer, row, end)
    }
  }
}

fn trace_token(token: Token, answer: [Word], row: [Cost], end: Size) -> (Size, List<Step>) {
  require row.size == answer.size + 1, end <= answer.size
  claim result.0 <= end and source(result.1) == answer[result.0..end]
  claim target(result.1) == [token]
  claim plus(exact(row[result.0]), total(result.1)) == cell(token, answer, totals(row), end)

  next = advance_token(token, answer, row)
  var at: Size = end
  while at > 0 and next[at] == next[at - 1].plus(remove_cost(answer[at - 1])) {
    invariant at <= end
    invariant plus(exact(next[at]), total(all_removed(answer[at..end]))) == exact(next[end])

    proof one_earlier_removed(answer, at, end)
    at -= 1
  }

  rest = removals(answer[at..end])
  if next[at] == row[at].plus(add_cost(token)) {
    proof step_first(:add(token), rest)
    return (at, [:add(token)] + rest)
  }

  :word(model) = token else panic("only a word can be paired")
  proof step_first(:pair(answer[at - 1], model), rest)
  (at - 1, [:pair(answer[at - 1], model)] + rest)
}

fn removals(typed: [Word]) -> List<Step> {
  claim result == all_removed(typed)
  claim source(result) == typed and target(result).is_empty()

  typed.map(word => Step.remove(word))
}
