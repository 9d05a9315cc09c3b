// An opening quotation mark between a word's apostrophe and a letter is an *inner* one. It doesn't
// part the word, and nor do the spaces after a «. So l'« eau is the word l'eau.
//
// Text, keys and patterns each need that rule in another form, so change these together.
import unicode
import ./look_alikes { plain_form }
import ./words

fn is_opening(char: Char) -> Bool { plain_form(char) is '"' | '“' | '„' | '«' }

pub fn is_quotation_mark(char: Char) -> Bool { is_opening(char) or char is '”' | '»' }

fn takes_spaces(quote: Char) -> Bool { quote == '«' }

fn is_apostrophe(char: Char) -> Bool { plain_form(char) == '\'' }

// In text, for `words.split`. If an inner quotation mark is at this position in a word, returns
// that of the letter after it, and otherwise `at`.
pub fn past_inner(chars: [Char], at: Size) -> Size {
  quote = chars.get(at) else return at
  if not is_opening(quote) or not is_apostrophe(chars[at - 1]) { return at }
  if not words.can_join(chars.get(at - 2) else ' ') { return at }

  var next = at + 1
  while takes_spaces(quote) and chars.get(next) is some(char) and char.is_space() { next += 1 }
  if unicode.is_letter(plain_form(chars.get(next) else ' ')) { next } else { at }
}

// Whether a character of a word is one that `past_inner` passed over. Those aren't compared.
pub fn is_passed_over(char: Char) -> Bool { char.is_space() or is_opening(char) }

// In keys, for `OwnSigns`. There a ' may yet be an accent, as in e'«, so any opening quotation mark
// may or may not be an inner one. If one is at this position, returns where the word would go on.
pub fn past_opening(keys: [Char], at: Size) -> Size? {
  if not is_opening(try keys.get(at)) { return none }
  var next = at + 1
  while keys.get(next) is some(key) and (key.is_space() or unicode.is_default_ignorable(key)) {
    next += 1
  }

  next
}

// In a pattern, for `syntax`, which mustn't cut it at a space that may be inside a word. This says
// whether what's been read may end in an apostrophe, and whether in '« and any spaces.
pub data Ending { has_apostrophe: Bool = false, has_open_quote: Bool = false }

pub fn Ending.after(self, char: Char) -> Ending {
  if unicode.is_default_ignorable(char) { return self }
  if char.is_space() { return Ending { has_open_quote: @has_open_quote } }
  Ending {
    has_apostrophe: is_apostrophe(char),
    has_open_quote: @has_apostrophe and takes_spaces(char),
  }
}

pub fn Ending.either(self, other: Ending) -> Ending {
  Ending {
    has_apostrophe: @has_apostrophe or other.has_apostrophe,
    has_open_quote: @has_open_quote or other.has_open_quote,
  }
}
