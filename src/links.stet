// Rewrites a pattern so that its linked choices can't disagree, and the search needn't know of
// them.
//
// `{g: el|la} {g: gato|gata}` becomes `(el gato|la gata)`. Only the stretch between a link's uses
// is repeated, so links that overlap multiply the pattern's size, and links that don't only add to
// it.
import ./pattern { Pattern, Pick, Token }

// Returns a pattern whose readings are those of `tree` in which every link agrees, or none if it
// has no such reading.
pub fn resolve(tree: Pattern) -> Pattern? {
  match tree {
    :token(_) => some(tree)
    :either(a, b) => one_of(resolve(a), resolve(b))
    :then(a, b) => {
      (earlier, later) = (pattern.picks(a), pattern.picks(b))
      contested = earlier.first_where(pick => later.any(other => are_rivals(pick, other)))
        else return both(resolve(a), resolve(b))

      // A reading that agrees does without this pick's rivals, or else without the pick.
      rivals = (earlier + later).filter(other => are_rivals(contested, other))
      one_of(resolve_without(tree, rivals), resolve_without(tree, [contested]))
    }
  }
}

fn are_rivals(a: Pick, b: Pick) -> Bool { a.link == b.link and a.option != b.option }

fn resolve_without(tree: Pattern, banned: [Pick]) -> Pattern? { resolve(try without(tree, banned)) }

// Leaves out the readings that have any of these picks.
fn without(tree: Pattern, banned: [Pick]) -> Pattern? {
  match tree {
    :token(:pick(pick)) if banned.has(pick) => none
    :token(_) => some(tree)
    :either(a, b) => one_of(without(a, banned), without(b, banned))
    :then(a, b) => both(without(a, banned), without(b, banned))
  }
}

fn one_of(take a: Pattern?, take b: Pattern?) -> Pattern? {
  first = a else return b
  second = b else return first
  Pattern.either(first, second)
}

fn both(take a: Pattern?, take b: Pattern?) -> Pattern? { Pattern.then(try a, try b) }
