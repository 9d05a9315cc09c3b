import ./pattern { Pattern, Token }

// Lists every way through a pattern.
pub fn readings(tree: Pattern) -> List<List<Token>> {
  match tree {
    :token(token) => [[token]]
    :either(a, b) => readings(a) + readings(b)
    :then(a, b) => {
      ends = readings(b)
      readings(a).flat_map(start => ends.map(end => start + end))
    }
  }
}

// Returns a reading's words, without their punctuation.
pub fn bare_text(reading: [Token]) -> Text {
  reading.filter_map(token => if token is :word(word) { some(word.text) } else { none }).join(" ")
}
