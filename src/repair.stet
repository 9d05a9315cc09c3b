// A repair is a list of steps that turns an answer into a reading of a pattern.
import ./pattern { Token }
import ./words { Word }

pub type Step =
  | pair(typed: Word, model: Word)  // The word is kept, has its accents mended or is replaced.
  | add(Token)
  | remove(Word)

// Costs are compared by their word changes first. The letters that differ only break a tie, so that
// "cocje" is corrected to "coche" and not to "carro".
pub data Cost { changes: Size, letters: Size }

pub fn Cost.plus(self, other: Cost) -> Cost {
  Cost { changes: @changes + other.changes, letters: @letters + other.letters }
}

pub fn Cost.is_at_most(self, other: Cost) -> Bool {
  @changes < other.changes or (@changes == other.changes and @letters <= other.letters)
}

pub fn pair_cost(typed: Word, model: Word) -> Cost {
  Cost {
    changes: if words.likeness(typed, model) is :different { 1 } else { 0 },
    letters: words.letters_apart(typed, model),
  }
}

pub fn add_cost(token: Token) -> Cost {
  if token is :word(word) { remove_cost(word) } else { Cost { changes: 0, letters: 0 } }
}

pub fn remove_cost(word: Word) -> Cost { Cost { changes: 1, letters: word.letters.size } }

// The reading that the steps lead to.
pub fn reading(steps: [Step]) -> List<Token> {
  steps.filter_map(step => match step {
    :pair(_, model) => some(Token.word(model))
    :add(token) => some(token)
    :remove(_) => none
  })
}

pub fn word_changes(steps: [Step]) -> Size {
  steps.count(step => match step {
    :pair(typed, model) => words.likeness(typed, model) is :different
    :add(token) => token is :word(_)
    :remove(_) => true
  })
}

pub fn accent_mistakes(steps: [Step]) -> Size {
  steps.count(
    step => step is :pair(typed, model) and words.likeness(typed, model) is :accents_differ
  )
}
