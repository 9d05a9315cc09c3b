// A shortcut for marking again. Keys can't be right for a line that lacks their letters, accents
// aside, and that's much quicker to find than a mark.
import unicode
import ./pattern { Pattern }
import ./words

// These are the same however the signs are read.
pub fn of(typed: Str) -> List<Char> {
  words.split(typed).flat_map(word => word.unaccented.filter(unicode.is_letter))
}

// Whether some way through the pattern has just these letters.
pub fn fit(tree: Pattern, letters: [Char]) -> Bool { ends_in(tree, letters, [0]).has(letters.size) }

// Where in `letters` the pattern can end, if it begins at one of `starts`.
fn ends_in(tree: Pattern, letters: [Char], starts: [Size]) -> List<Size> {
  if starts.is_empty() { return [] }
  match tree {
    :token(:word(word)) => starts.filter_map(start => {
      var at = start
      for char in word.unaccented {
        if not unicode.is_letter(char) { continue }
        if letters.get(at) != char { return none }
        at += 1
      }

      some(at)
    })
    :token(_) => copy starts
    :then(a, b) => ends_in(b, letters, ends_in(a, letters, starts))
    :either(a, b) => {
      var ends = ends_in(a, letters, starts)
      for end in ends_in(b, letters, starts) { _ = ends.push_unique(end) }
      ends
    }
  }
}
