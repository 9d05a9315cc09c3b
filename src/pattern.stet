// A pattern stands for a set of sentences. Each way through it is a *reading*, which is a list of
// tokens.
import ./words { Word }

// Only words are marked. A blank is an option that has nothing in it.
pub type Token = word(Word) | punctuation(Text) | blank

pub type Pattern = token(Token) | then(Pattern, Pattern) | either(Pattern, Pattern)

// Both of these build balanced trees, since the search's time grows with a pattern's depth.
pub fn sequence(take parts: List<Pattern>) -> Pattern {
  if parts.size <= 1 { return parts.pop() else :token(:blank) }
  rest = parts.split_off(parts.size / 2)
  :then(sequence(parts), sequence(rest))
}

pub fn any_of(take options: List<Pattern>) -> Pattern {
  require not options.is_empty()

  if options.size == 1 { return options.remove(0) }
  rest = options.split_off(options.size / 2)
  :either(any_of(options), any_of(rest))
}
