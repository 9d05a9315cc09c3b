// A repair is a list of steps that turns an answer into a reading of a pattern.
import ./edit_distance
import ./pattern { Token }
import ./words { Word }

pub type Step =
  | pair(typed: Word, model: Word)  // The word is kept, has its accents mended or is replaced.
  | add(Token)
  | remove(Word)

// The answer that the steps start from.
pub spec fn source(steps: [Step]) -> [Word] { steps.flat_map(step => step_source(step)) }

// The reading that they lead to.
pub spec fn target(steps: [Step]) -> [Token] { steps.flat_map(step => step_target(step)) }

pub spec fn step_source(step: Step) -> [Word] {
  match step {
    :pair(typed, _) | :remove(typed) => [typed]
    :add(_) => []
  }
}

pub spec fn step_target(step: Step) -> [Token] {
  match step {
    :pair(_, model) => [Token.word(model)]
    :add(token) => [token]
    :remove(_) => []
  }
}

// A Cost whose numbers have no limit, for claims.
pub spec data Total { changes: Int, accents: Int, letters: Int }

pub spec fn total(steps: [Step]) -> Total {
  Total {
    changes: steps.sum(step => step_total(step).changes),
    accents: steps.sum(step => step_total(step).accents),
    letters: steps.sum(step => step_total(step).letters),
  }
}

pub spec fn step_total(step: Step) -> Total {
  match step {
    :pair(typed, model) if typed.letters == model.letters => Total {
      changes: 0,
      accents: 0,
      letters: 0,
    }
    :pair(typed, model) => Total {
      changes: if typed.unaccented == model.unaccented { 0 } else { 1 },
      accents: if mends_accents(step) { 1 } else { 0 },
      letters: edit_distance.letters_apart(typed.unaccented, model.unaccented),
    }
    :add(:word(word)) | :remove(word) => Total {
      changes: 1,
      accents: 0,
      letters: word.unaccented.size,
    }
    :add(_) => Total { changes: 0, accents: 0, letters: 0 }
  }
}

pub spec fn costs_no_more(a: Total, b: Total) -> Bool {
  if a.changes != b.changes { return a.changes < b.changes }
  if a.letters != b.letters { a.letters < b.letters } else { a.accents <= b.accents }
}

pub proof fn step_last(steps: [Step]) {
  require steps.size > 0

  spec earlier = steps[..steps.size - 1]
  spec last = steps[steps.size - 1]
  claim source(steps) == source(earlier) + step_source(last)
  claim target(steps) == target(earlier) + step_target(last)
  claim total(steps).changes == total(earlier).changes + step_total(last).changes
  claim total(steps).accents == total(earlier).accents + step_total(last).accents
  claim total(steps).letters == total(earlier).letters + step_total(last).letters
}

pub spec fn mends_accents(step: Step) -> Bool {
  step is :pair(typed, model)
    and typed.letters != model.letters
    and typed.unaccented == model.unaccented
}

// Costs are compared by word changes, and then by the letters that differ, accents aside, so that
// "cocje" is corrected to "coche" and not to "carro". Accent mistakes come last, since replacing a
// word would otherwise be a way to be rid of one.
pub data Cost { changes: Size, accents: Size = 0, letters: Size }

pub fn Cost.plus(self, other: Cost) -> Cost {
  Cost {
    changes: @changes + other.changes,
    accents: @accents + other.accents,
    letters: @letters + other.letters,
  }
}

pub fn Cost.is_at_most(self, other: Cost) -> Bool {
  if @changes != other.changes { return @changes < other.changes }
  if @letters != other.letters { @letters < other.letters } else { @accents <= other.accents }
}

pub fn pair_cost(typed: Word, model: Word) -> Cost {
  match words.likeness(typed, model) {
    :same => Cost { changes: 0, letters: 0 }
    :accents_differ => Cost { changes: 0, accents: 1, letters: 0 }
    :different => Cost {
      changes: 1,
      letters: edit_distance.letters_apart(typed.unaccented, model.unaccented),
    }
  }
}

pub fn add_cost(token: Token) -> Cost {
  if token is :word(word) { remove_cost(word) } else { Cost { changes: 0, letters: 0 } }
}

pub fn remove_cost(word: Word) -> Cost { Cost { changes: 1, letters: word.unaccented.size } }

pub fn reading(steps: [Step]) -> List<Token> {
  claim result == target(steps)

  steps.filter_map(step => match step {
    :pair(_, model) => some(Token.word(model))
    :add(token) => some(token)
    :remove(_) => none
  })
}

pub fn word_changes(steps: [Step]) -> Size {
  claim result == total(steps).changes

  steps.count(step => match step {
    :pair(typed, model) => words.likeness(typed, model) is :different
    :add(token) => token is :word(_)
    :remove(_) => true
  })
}

pub fn accent_mistakes(steps: [Step]) -> Size {
  claim result == steps.count(step => mends_accents(step)) and result == total(steps).accents

  steps.count(
    step => step is :pair(typed, model) and words.likeness(typed, model) is :accents_differ
  )
}
