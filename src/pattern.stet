// A pattern stands for a set of sentences. Each way through it is a *reading*, which is a list of
// tokens.
import ./words { Word }

// Only words are marked. A blank is an option that has nothing in it.
pub type Token = word(Word) | punctuation(Text) | blank

pub type Pattern = token(Token) | then(Pattern, Pattern) | either(Pattern, Pattern)

pub spec fn is_reading(tree: Pattern, tokens: [Token]) -> Bool {
  match tree {
    :token(token) => tokens == [token]
    :either(a, b) => is_reading(a, tokens) or is_reading(b, tokens)
    :then(a, b) => any cut in 0..=tokens.size {
      is_reading(a, tokens[..cut]) and is_reading(b, tokens[cut..])
    }
  }
}

// Where a reading of `a` and then `b` passes from the one to the other.
pub spec fn cut_between(a: Pattern, b: Pattern, tokens: [Token]) -> Int {
  claim 0 <= result <= tokens.size
  claim if is_reading(:then(a, b), tokens) {
    is_reading(a, tokens[..result]) and is_reading(b, tokens[result..])
  }

  for cut in 0..tokens.size + 1 {
    invariant every earlier in 0..cut {
      not (is_reading(a, tokens[..earlier]) and is_reading(b, tokens[earlier..]))
    }

    if is_reading(a, tokens[..cut]) and is_reading(b, tokens[cut..]) { return cut }
  }

  0
}

pub proof fn readings_join(a: Pattern, b: Pattern, first: [Token], last: [Token]) {
  require is_reading(a, first), is_reading(b, last)
  claim is_reading(:then(a, b), first + last)

  prove (first + last)[..first.size] == first and (first + last)[first.size..] == last
}

// Both of these build balanced trees, since the search's time grows with a pattern's depth.
pub fn sequence(take parts: List<Pattern>) -> Pattern {
  if parts.size <= 1 { return parts.pop() else :token(:blank) }
  rest = parts.split_off(parts.size / 2)
  :then(sequence(parts), sequence(rest))
}

pub fn any_of(take options: List<Pattern>) -> Pattern {
  require not options.is_empty()

  if options.size == 1 { return options.remove(0) }
  rest = options.split_off(options.size / 2)
  :either(any_of(options), any_of(rest))
}
