// A pattern stands for a set of sentences. Each way through it is a *reading*, which is a list of
// tokens.
import ./words { Word }

// Only words are marked. A blank is an option that has nothing in it.
pub type Token = word(Word) | punctuation(Text) | blank | pick(Pick)

// Each option of a linked choice begins with a pick, which says that the reading took that option.
pub data Pick { link: Text, option: Size }

// The parts are shared, so that a card can keep each of its lines as well as the whole.
pub type Pattern =
  | token(Token)
  | then(Frozen<Pattern>, Frozen<Pattern>)
  | either(Frozen<Pattern>, Frozen<Pattern>)

pub spec fn is_reading(tree: Pattern, tokens: [Token]) -> Bool {
  match tree {
    :token(token) => tokens == [token]
    :either(a, b) => is_reading(a, tokens) or is_reading(b, tokens)
    :then(a, b) => any cut in 0..=tokens.size {
      is_reading(a, tokens[..cut]) and is_reading(b, tokens[cut..])
    }
  }
}

// No two choices with the same link took different options.
pub spec fn links_agree(tokens: [Token]) -> Bool {
  every a in tokens {
    every b in tokens {
      if a is :pick(one) and b is :pick(other) and one.link == other.link {
        one.option == other.option
      }
    }
  }
}

pub spec fn permits(tree: Pattern, tokens: [Token]) -> Bool {
  is_reading(tree, tokens) and links_agree(tokens)
}

// Where a reading of `a` and then `b` passes from the one to the other.
pub spec fn cut_between(a: Pattern, b: Pattern, tokens: [Token]) -> Int {
  claim 0 <= result <= tokens.size
  claim if is_reading(:then(a, b), tokens) {
    is_reading(a, tokens[..result]) and is_reading(b, tokens[result..])
  }

  for cut in 0..tokens.size + 1 {
    invariant every earlier in 0..cut {
      not (is_reading(a, tokens[..earlier]) and is_reading(b, tokens[earlier..]))
    }

    if is_reading(a, tokens[..cut]) and is_reading(b, tokens[cut..]) { return cut }
  }

  0
}

pub proof fn readings_join(a: Pattern, b: Pattern, first: [Token], last: [Token]) {
  require is_reading(a, first), is_reading(b, last)
  claim is_reading(:then(a, b), first + last)

  prove (first + last)[..first.size] == first and (first + last)[first.size..] == last
}

pub spec fn all_picks(tree: Pattern) -> [Pick] {
  match tree {
    :token(:pick(pick)) => [pick]
    :token(_) => []
    :then(a, b) | :either(a, b) => all_picks(a) + all_picks(b)
  }
}

pub fn picks(tree: Pattern) -> List<Pick> {
  claim result == all_picks(tree)

  match tree {
    :token(:pick(pick)) => [pick]
    :token(_) => []
    :then(a, b) | :either(a, b) => picks(a) + picks(b)
  }
}

pub fn token_count(tree: Pattern) -> Int {
  match tree {
    :token(_) => 1
    :then(a, b) | :either(a, b) => token_count(a) + token_count(b)
  }
}

// This and `any_of` build balanced trees, since the search's time grows with a pattern's depth.
pub fn sequence(take parts: List<Pattern>) -> Pattern {
  if parts.size <= 1 { return parts.pop() else :token(:blank) }
  rest = parts.split_off(best_cut(parts))
  :then(Frozen.of(sequence(parts)), Frozen.of(sequence(rest)))
}

// Any cut gives the same readings. But a link that crosses it makes `links.resolve` repeat all of
// the parts, so this takes the most central of the cuts that the fewest links cross.
fn best_cut(parts: [Pattern]) -> Size {
  var spans = Map<Text, (Size, Size)>()
  for at, each_part in parts {
    for pick in picks(each_part) { spans.get_or_insert(pick.link, (at, at)).1 = at }
  }

  var crossings = List.filled(parts.size, 0)
  for _, (first, last) in spans {
    for cut in first + 1..=last { crossings[cut] += 1 }
  }

  cuts = List.filled_by(parts.size - 1, at => at + 1)
  cuts.min_by(cut => (crossings[cut], (2 * cut - parts.size).abs()))
    else panic("there's only one part")
}

pub fn any_of(take options: List<Pattern>) -> Pattern {
  require not options.is_empty()
  claim every tokens: [Token] {
    is_reading(result, tokens) == any option in old options { is_reading(option, tokens) }
  }

  if options.size == 1 { return options.remove(0) }
  rest = options.split_off(options.size / 2)
  :either(Frozen.of(any_of(options)), Frozen.of(any_of(rest)))
}
