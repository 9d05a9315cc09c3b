// On a plain keyboard, an accent is written as a sign straight after its letter. A look-alike works
// as its plain form does, or writing one would change a mark.
import ./look_alikes

pub table Sign | key: Char | letters: Str | accent: Char {
  acute        | '\''      | "aeiou"      | '\u{301}'
  grave        | '\\'      | "aeiou"      | '\u{300}'
  circumflex   | '^'       | "aeiou"      | '\u{302}'
  diaeresis    | '"'       | "aeiou"      | '\u{308}'
  tilde        | '~'       | "nao"        | '\u{303}'
}

pub fn Sign.of(char: Char) -> Sign? {
  key = look_alikes.plain_form(char)
  Sign.all.first_where(sign => sign.key == key)
}

// Returns the sign at this position, if it's one that the letter before it takes.
pub fn accent_at(keys: [Char], at: Size) -> Sign? {
  sign = try Sign.of(keys[at])
  letter = try look_alikes.plain_text("{try keys.get(at - 1)}").bytes.last()
  if sign.letters.bytes.has(letter.lower_ascii()) { sign } else { none }
}

// Joins each sign to its letter, apart from those whose positions are in `kept`.
pub fn to_accents(keys: [Char], kept: Set<Size> = Set()) -> Text {
  var written = ""
  for at, key in keys {
    if accent_at(keys, at) is some(sign) and not kept.has(at) {
      letter = written.pop() else panic("an accent follows its letter")
      written.add(look_alikes.plain_text("{letter}{sign.accent}"))
    } else {
      written.push_char(key)
    }
  }

  written
}
