// Marks an answer against a teacher's pattern. The claims here are the program's main promises.
part proofs/marking

import ./links
import ./nearest
import ./pattern { Pattern, Token, is_reading, permits }
import ./repair { Step, source, target, total }
import ./words { Word }

// What an answer is marked by. `written` is the teacher's pattern, and `resolved` is the one that's
// searched.
pub type Rubric { pub readonly written: Pattern, resolved: Pattern }
  claim every tokens: [Token] { is_reading(@resolved, tokens) == permits(@written, tokens) }

pub data Mark { word_changes: Size, accent_mistakes: Size }
pub data Correction { steps: List<Step>, mark: Mark }
pub type Verdict = right | accents_only | wrong

// Returns none if the pattern permits nothing.
pub fn Rubric.new(written: Pattern) -> Rubric? {
  claim if succeeds and result is some(rubric) { rubric.written == written }
  claim if succeeds and result is none {
    every tokens: [Token] { not permits(written, tokens) }
  }

  Rubric { written, resolved: try links.resolve(written) }
}

// Returns a rubric that permits what any one of these does.
pub fn any_of(take rubrics: List<Rubric>) -> Rubric {
  require not rubrics.is_empty()
  claim every tokens: [Token] {
    permits(result.written, tokens) == any rubric in old rubrics { permits(rubric.written, tokens) }
  }

  if rubrics.size == 1 { return rubrics.remove(0) }
  rest = rubrics.split_off(rubrics.size / 2)
  (first, last) = (any_of(rubrics), any_of(rest))
  Rubric {
    written: :either(Frozen.of(first.written), Frozen.of(last.written)),
    resolved: :either(Frozen.of(first.resolved), Frozen.of(last.resolved)),
  }
}

pub fn Mark.verdict(self) -> Verdict {
  if @word_changes > 0 { return :wrong }
  if @accent_mistakes > 0 { :accents_only } else { :right }
}

pub fn Rubric.mark(self, answer: Str) -> Mark { @correct(words.split(answer)).mark }

pub fn Rubric.correct(self, answer: [Word]) -> Correction {
  // The steps turn this answer into a sentence that the pattern permits, whose links agree.
  claim source(result.steps) == answer and permits(@written, target(result.steps))

  // The mark counts their word changes, and no permitted sentence can be reached with fewer.
  claim result.mark.word_changes == total(result.steps).changes
  claim every other: [Step] {
    if source(other) == answer and permits(@written, target(other)) {
      result.mark.word_changes <= total(other).changes
    }
  }

  // Of the repairs that have that few, none is nearer in spelling, accents aside.
  claim every other: [Step] {
    if source(other) == answer
        and permits(@written, target(other))
        and total(other).changes == result.mark.word_changes {
      total(result.steps).letters <= total(other).letters
    }
  }

  // Of those that are as near, none has fewer accent mistakes. All that change no word are as near.
  claim result.mark.accent_mistakes == total(result.steps).accents
  claim every other: [Step] {
    if source(other) == answer
        and permits(@written, target(other))
        and total(other).changes == result.mark.word_changes
        and (total(other).changes == 0 or total(other).letters == total(result.steps).letters) {
      result.mark.accent_mistakes <= total(other).accents
    }
  } by {
    only_changes_cost_letters(other)
  }

  // Every permitted sentence is right, and nothing else is.
  claim every tokens: [Token] {
    if permits(@written, tokens) and is_spelled_as(sentence(tokens), answer) {
      result.mark.verdict() is :right
    }
  }

  claim if result.mark.verdict() is :right { is_spelled_as(sentence(target(result.steps)), answer) }

  // Accent mistakes have a count of their own, and alone they never make an answer wrong.
  claim result.mark.accent_mistakes == result.steps.count(step => repair.mends_accents(step))
  claim every tokens: [Token] {
    if permits(@written, tokens) and differs_only_in_accents(sentence(tokens), answer) {
      result.mark.word_changes == 0
    }
  }

  steps = nearest.cheapest_repair(@resolved, answer)
  mark = Mark {
    word_changes: repair.word_changes(steps),
    accent_mistakes: repair.accent_mistakes(steps),
  }

  proof target_fits(steps)

  proof what_the_counts_mean(steps)
  proof only_changes_cost_letters(steps)

  // A permitted answer can be paired with its sentence word for word, at no cost.
  prove every tokens: [Token] {
    if permits(@written, tokens) and is_spelled_as(sentence(tokens), answer) {
      total(steps).changes == 0 and total(steps).accents == 0
    }
  } by {
    word_for_word_is_free(tokens, answer)
    only_changes_cost_letters(word_for_word(tokens, answer))
  }

  prove every tokens: [Token] {
    if permits(@written, tokens) and differs_only_in_accents(sentence(tokens), answer) {
      total(steps).changes == 0
    }
  } by {
    word_for_word_is_free(tokens, answer)
  }

  Correction { steps, mark }
}

// An answer that needs a word change may gain an accent mistake, from a sentence that's nearer.
pub spec fn is_no_worse(now: Mark, was: Mark) -> Bool {
  now.word_changes <= was.word_changes
    and (was.word_changes > 0 or now.accent_mistakes <= was.accent_mistakes)
}

// Permitting more sentences never makes an answer's mark worse.
pub proof fn more_sentences_never_hurt(before: Rubric, after: Rubric, answer: [Word]) {
  require every tokens: [Token] {
    if permits(before.written, tokens) { permits(after.written, tokens) }
  }

  claim if before.correct(answer) returns was and after.correct(answer) returns now {
    is_no_worse(now.mark, was.mark)
  }

  if before.correct(answer) returns was { target_fits(was.steps) }
}

// A mark goes by the letters that an answer is read as, and not by how they were written.
pub proof fn same_letters_same_mark(rubric: Rubric, a: [Word], b: [Word]) {
  require is_spelled_as(a, b), differs_only_in_accents(a, b)
  claim if rubric.correct(a) returns one and rubric.correct(b) returns other {
    one.mark == other.mark
  }

  if rubric.correct(a) returns one and rubric.correct(b) returns other {
    retyping_costs_the_same(one.steps, b)
    retyping_costs_the_same(other.steps, a)
  }
}

pub spec fn sentence(tokens: [Token]) -> [Word] {
  tokens.flat_map(token => if token is :word(word) { [word] } else { [] })
}

pub spec fn is_spelled_as(a: [Word], b: [Word]) -> Bool {
  a.size == b.size and every at in 0..a.size { a[at].letters == b[at].letters }
}

pub spec fn differs_only_in_accents(a: [Word], b: [Word]) -> Bool {
  a.size == b.size and every at in 0..a.size { a[at].unaccented == b[at].unaccented }
}

pub data Tally { right: Size, accents_only: Size, wrong: Size }

pub fn tally(marks: [Mark]) -> Tally {
  Tally {
    right: marks.count(mark => mark.verdict() is :right),
    accents_only: marks.count(mark => mark.verdict() is :accents_only),
    wrong: marks.count(mark => mark.verdict() is :wrong),
  }
}
