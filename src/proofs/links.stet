// Why resolving the links keeps exactly the readings that agree.
part of links

spec fn avoids(tokens: [Token], banned: [Pick]) -> Bool {
  every token in tokens {
    if token is :pick(pick) { not banned.has(pick) }
  }
}

spec fn are_independent(a: Pattern, b: Pattern) -> Bool {
  every one in all_picks(a) {
    every other in all_picks(b) {
      if one.link == other.link { one.option == other.option }
    }
  }
}

spec fn follow_on(a: Pattern?, b: Pattern?, tokens: [Token]) -> Bool {
  a is some(first) and b is some(second) and is_reading(:then(first, second), tokens)
}

proof fn picks_come_from_tree(tree: Pattern, tokens: [Token]) {
  require is_reading(tree, tokens)
  claim every token in tokens {
    if token is :pick(pick) { all_picks(tree).has(pick) }
  }

  match tree {
    :token(_) => {}
    :either(a, b) => if is_reading(a, tokens) {
      picks_come_from_tree(a, tokens)
    } else {
      picks_come_from_tree(b, tokens)
    }
    :then(a, b) => {
      cut = pattern.cut_between(a, b, tokens)
      picks_come_from_tree(a, tokens[..cut])
      picks_come_from_tree(b, tokens[cut..])
    }
  }
}

proof fn agreement_splits(a: Pattern, b: Pattern, tokens: [Token], cut: Int) {
  require are_independent(a, b), 0 <= cut <= tokens.size
  require is_reading(a, tokens[..cut]), is_reading(b, tokens[cut..])
  claim links_agree(tokens) == (links_agree(tokens[..cut]) and links_agree(tokens[cut..]))

  picks_come_from_tree(a, tokens[..cut])
  picks_come_from_tree(b, tokens[cut..])
}

proof fn independent_parts_agree(
  a: Pattern,
  b: Pattern,
  first: Pattern?,
  second: Pattern?,
  tokens: [Token],
) {
  require are_independent(a, b)
  require every cut in 0..=tokens.size {
    has_reading(first, tokens[..cut]) == permits(a, tokens[..cut])
      and has_reading(second, tokens[cut..]) == permits(b, tokens[cut..])
  }

  claim follow_on(first, second, tokens) == permits(:then(a, b), tokens)

  if is_reading(:then(a, b), tokens) {
    agreement_splits(a, b, tokens, pattern.cut_between(a, b, tokens))
  }
}
