// Finds the cheapest repair of an answer, without listing the pattern's sentences.
//
// This is the usual table for an edit distance, run over a tree. A *row* has a cost for each start
// of the answer, from none of its words to all of them. That's the least that it costs to turn
// those words into some reading of the pattern so far.
import ./pattern { Pattern, Token }
import ./repair { Cost, Step, add_cost, pair_cost, remove_cost }
import ./words { Word }

// Of two repairs that cost the same, this prefers the option that the teacher wrote first.
pub fn cheapest_repair(tree: Pattern, answer: [Word]) -> List<Step> {
  (start, steps) = trace_back(tree, answer, first_row(answer))
  removals(answer[..start]) + steps
}

fn first_row(answer: [Word]) -> List<Cost> {
  var row: List<Cost> = [Cost { changes: 0, letters: 0 }]
  for at, word in answer { row.push(row[at].plus(remove_cost(word))) }
  row
}

// Returns the row that comes after `tree`, given the one before it.
fn advance(tree: Pattern, answer: [Word], row: [Cost]) -> List<Cost> {
  match tree {
    :token(token) => advance_token(token, answer, row)
    :then(a, b) => advance(b, answer, advance(a, answer, row))
    :either(a, b) => {
      (left, right) = (advance(a, answer, row), advance(b, answer, row))
      List.filled_by(answer.size + 1, at => cheaper(left[at], right[at]))
    }
  }
}

fn advance_token(token: Token, answer: [Word], row: [Cost]) -> List<Cost> {
  var next: List<Cost> = [row[0].plus(add_cost(token))]
  for at, typed in answer {
    var best = cheaper(row[at + 1].plus(add_cost(token)), next[at].plus(remove_cost(typed)))
    if token is :word(model) { best = cheaper(best, row[at].plus(pair_cost(typed, model))) }
    next.push(best)
  }

  next
}

fn cheaper(a: Cost, b: Cost) -> Cost {
  if a.is_at_most(b) { a } else { b }
}

// Finds how the cost of the whole answer came about in the row after `tree`. Returns where in the
// answer `tree` begins, and the steps from there. Rows are worked out again and not stored, which
// keeps the memory small.
fn trace_back(tree: Pattern, answer: [Word], row: [Cost]) -> (Size, List<Step>) {
  match tree {
    :token(token) => trace_token(token, answer, row)
    :then(a, b) => {
      (middle, last_steps) = trace_back(b, answer, advance(a, answer, row))
      (start, first_steps) = trace_back(a, answer[..middle], row)
      (start, first_steps + last_steps)
    }
    :either(a, b) => {
      (left, right) = (advance(a, answer, row), advance(b, answer, row))
      if left[answer.size].is_at_most(right[answer.size]) { return trace_back(a, answer, row) }
      trace_back(b, answer, row)
    }
  }
}

fn trace_token(token: Token, answer: [Word], row: [Cost]) -> (Size, List<Step>) {
  next = advance_token(token, answer, row)
  var at = answer.size
  while at > 0 and next[at] == next[at - 1].plus(remove_cost(answer[at - 1])) { at -= 1 }

  if next[at] == row[at].plus(add_cost(token)) {
    return (at, [:add(token)] + removals(answer[at..]))
  }

  :word(model) = token else panic("only a word can be paired")
  (at - 1, [:pair(answer[at - 1], model)] + removals(answer[at..]))
}

fn removals(typed: [Word]) -> List<Step> { typed.map(word => Step.remove(word)) }
