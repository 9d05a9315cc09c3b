// Rewrites a pattern so that its linked choices can't disagree, and the search needn't know of
// them.
//
// `{g: el|la} {g: gato|gata}` becomes `(el gato|la gata)`. Only the stretch between a link's uses
// is repeated, so links that overlap multiply the pattern's size, and links that don't only add to
// it.
part proofs/links

import ./pattern { Pattern, Pick, Token, all_picks, is_reading, links_agree, permits }

pub data TooManyLinks {}

// Copying this many tokens takes a few seconds, and is enough for 16 links of two options that all
// overlap.
const max_copies = 10_000_000

// Returns a pattern whose readings are those of `tree` in which every link agrees, or none if it
// has no such reading. It fails if that pattern would be too large to build.
pub fn resolve(tree: Pattern) -> Pattern? {
  claim every tokens: [Token] {
    if succeeds { has_reading(result, tokens) == permits(tree, tokens) }
  }

  var copies_left = max_copies
  resolve_within(tree, edit copies_left)
}

pub fn resolve_within(tree: Pattern, edit copies_left: Int) -> Pattern? {
  claim every tokens: [Token] {
    if succeeds { has_reading(result, tokens) == permits(tree, tokens) }
  }

  match tree {
    :token(_) => some(tree)
    :either(a, b) =>
      one_of(resolve_within(a, edit copies_left), resolve_within(b, edit copies_left))
    :then(a, b) => {
      contested = contested_pick(a, b) else return resolve_apart(a, b, edit copies_left)

      // A reading that agrees does without this pick's rivals, or else without the pick.
      rivals = Set.of(pattern.picks(tree)).keys().filter(other => are_rivals(contested, other))
      one_of(
        resolve_without(tree, rivals, edit copies_left),
        resolve_without(tree, [contested], edit copies_left),
      )
    }
  }
}

pub spec fn has_reading(tree: Pattern?, tokens: [Token]) -> Bool {
  tree is some(found) and is_reading(found, tokens)
}

fn are_rivals(a: Pick, b: Pick) -> Bool { a.link == b.link and a.option != b.option }

// Returns the first pick in `a` that has a rival in `b`.
fn contested_pick(a: Pattern, b: Pattern) -> Pick? {
  claim if result is none { are_independent(a, b) }

  later = Set.of(pattern.picks(b))
  pattern.picks(a).first_where(pick => later.any(other => are_rivals(pick, other)))
}

fn resolve_apart(a: Pattern, b: Pattern, edit copies_left: Int) -> Pattern? {
  proved require are_independent(a, b)
  claim every tokens: [Token] {
    if succeeds { has_reading(result, tokens) == permits(:then(a, b), tokens) }
  }

  (first, second) = (resolve_within(a, edit copies_left), resolve_within(b, edit copies_left))
  prove every tokens: [Token] {
    follow_on(first, second, tokens) == permits(:then(a, b), tokens)
  } by {
    independent_parts_agree(a, b, first, second, tokens)
  }

  both(first, second)
}

fn resolve_without(tree: Pattern, banned: [Pick], edit copies_left: Int) -> Pattern? {
  claim every tokens: [Token] {
    if succeeds {
      has_reading(result, tokens) == (permits(tree, tokens) and avoids(tokens, banned))
    }
  }

  copies_left -= pattern.token_count(tree)
  if copies_left < 0 { fail TooManyLinks {} }
  resolve_within(try without(tree, banned), edit copies_left)
}

// Leaves out the readings that have any of these picks.
fn without(tree: Pattern, banned: [Pick]) -> Pattern? {
  claim every tokens: [Token] {
    has_reading(result, tokens) == (is_reading(tree, tokens) and avoids(tokens, banned))
  }

  match tree {
    :token(:pick(pick)) if banned.has(pick) => none
    :token(_) => some(tree)
    :either(a, b) => one_of(without(a, banned), without(b, banned))
    :then(a, b) => both(without(a, banned), without(b, banned))
  }
}

fn one_of(take a: Pattern?, take b: Pattern?) -> Pattern? {
  claim every tokens: [Token] {
    has_reading(result, tokens) == (has_reading(old a, tokens) or has_reading(old b, tokens))
  }

  first = a else return b
  second = b else return first
  Pattern.either(Frozen.of(first), Frozen.of(second))
}

fn both(take a: Pattern?, take b: Pattern?) -> Pattern? {
  claim every tokens: [Token] {
    has_reading(result, tokens) == follow_on(old a, old b, tokens)
  }

  Pattern.then(Frozen.of(try a), Frozen.of(try b))
}
