// Says how near two words are in spelling.

// The fewest slips that turn one word into the other. A slip adds, drops or replaces a letter, or
// swaps two neighbors.
pub fn letters_apart(a: [Char], b: [Char]) -> Size {
  claim never panics
  claim (result == 0) == (a == b)

  if a == b { return 0 }
  max(1, slips(a, b))
}

// The usual table for an edit distance: `row[j]` is the slips from `a[..i + 1]` to `b[..j + 1]`.
// Its first column isn't stored, since a proof can't assume that a list longer than `b` fits.
fn slips(a: [Char], b: [Char]) -> Size {
  claim never panics

  var row: List<Size> = List.filled_by(b.size, j => j + 1)
  var above = copy row, two_above = copy row
  for i, letter in a {
    invariant every j in 0..b.size { row[j] <= max(i, j + 1) }

    swap(edit two_above, edit above)
    swap(edit above, edit row)
    for j, other in b {
      (diagonal, left) = if j == 0 { (i, i + 1) } else { (above[j - 1], row[j - 1]) }
      var fewest = if letter == other { diagonal } else { min(diagonal, min(above[j], left)) + 1 }
      if i > 0 and j > 0 and letter == b[j - 1] and other == a[i - 1] {
        before_swap = if j == 1 { i - 1 } else { two_above[j - 2] }
        fewest = min(fewest, before_swap + 1)
      }

      row[j] = fewest
    }
  }

  row.last() else a.size
}
