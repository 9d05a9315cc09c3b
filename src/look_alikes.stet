// Word processors, phones and keyboards have other forms of the plain characters.
import unicode

// Returns the text with each look-alike replaced by what it's read as. It's composed again, since a
// plain letter may join the accent after it.
pub fn plain_text(text: Str) -> Text {
  var plain = ""
  for char in text.chars {
    if char is 'ﬀ'..='ﬄ' {
      plain.add(unicode.nfkc("{char}"))
    } else {
      plain.push_char(plain_form(char))
    }
  }

  unicode.nfc(plain)
}

// The full-width characters are in the same order as ASCII's.
pub fn plain_form(char: Char) -> Char {
  match char {
    '’' | '‘' | 'ʼ' | '´' | '`' | '\u{ff40}' => '\''
    '\u{2010}' | '\u{2011}' | '−' | '–' => '-'
    '！'..='～' => Char(u8(Int(char) - Int('！') + Int('!')))
    else => char
  }
}
