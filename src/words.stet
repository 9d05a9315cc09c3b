// Splits text into words, and says whether two are the same. `is_in_word` has the rules for what
// belongs to a word, apart from the one for l'« eau, which is in quotes.stet.
import unicode
import ./accents
import ./look_alikes { plain_form, plain_text }
import ./quotes

pub type Word {
  // The word as it was written, and the punctuation on each side of it.
  pub readonly text: Text,
  pub readonly opening: Text,
  pub readonly closing: Text,

  // No space parts it from the word before, as with the o of y/o.
  pub readonly is_attached: Bool,

  // What's compared. The letters are plain and in lower case, and each accent follows its letter.
  pub readonly letters: List<Char>,
  pub readonly unaccented: List<Char>,
}

pub type Likeness = same | accents_differ | different

pub fn likeness(a: Word, b: Word) -> Likeness {
  if a.letters == b.letters { return :same }
  if a.unaccented == b.unaccented { :accents_differ } else { :different }
}

pub fn split(text: Str) -> List<Word> {
  composed = unicode.nfc(text)
  (chars, offsets) = visible_chars(composed)
  var words = List<Word>(), between = "", at = 0
  while at < chars.size {
    if not is_in_word(chars, at) {
      between.push_char(if chars[at].is_space() { ' ' } else { chars[at] })
      at += 1
      continue
    }

    start = offsets[at]
    at += 1
    loop {
      next = quotes.past_inner(chars, at)
      if not continues_word(chars, next) { break }
      at = next + 1
    }

    written = composed[start..offsets[at]]

    // Punctuation after the last space opens this word, and the rest closes the one before.
    (closing, opening) = between.cut_last(' ')
    if words.is_empty() {
      words.push(new_word(between.trim_start(), written, is_attached: false))
    } else {
      words[words.size - 1].closing = closing.trim_end()
      words.push(new_word(opening else "", written, is_attached: opening is none))
    }

    between.clear()
  }

  if not words.is_empty() { words[words.size - 1].closing = between.trim_end() }
  words
}

// What can't be seen, such as a soft hyphen or a joiner, has no say in where a word ends. Returns
// the other characters, and the offset of each, followed by the text's size.
fn visible_chars(text: Str) -> (List<Char>, List<Size>) {
  var chars = List<Char>(), offsets = List<Size>()
  for (offset, char) in unicode.char_indices(text) {
    if unicode.is_default_ignorable(char) { continue }
    chars.push(char)
    offsets.push(offset)
  }

  offsets.push(text.size)
  (chars, offsets)
}

// Two texts have the same spelling if they're the same words in the same order.
pub fn spelling(text: Str) -> Text {
  var spelled = ""
  for word in split(text) {
    if not spelled.is_empty() { spelled.push(' ') }
    for letter in word.letters { spelled.push_char(letter) }
  }

  spelled
}

fn new_word(opening: Str, text: Str, is_attached: Bool) -> Word {
  // Turkish İ is the capital of i, so its dot isn't an accent.
  decomposed = unicode.nfd(plain_text(text).replace("İ", "i")).char_list()
  compared =
    decomposed.filter(c => not (unicode.is_default_ignorable(c) or quotes.is_passed_over(c)))

  // Folding would turn the mark under Greek ᾳ into the letter ι.
  letters = compared.map(c => if accents.is_mark(c) { c } else { unicode.fold_char(c) })
  Word { text, opening, closing: "", is_attached, letters, unaccented: accents.remove(letters) }
}

// Chinese and Japanese are written without spaces, so each of their characters counts as a word.
pub fn stands_alone(char: Char) -> Bool {
  char >= '\u{3000}' and (char == 'ー' or unicode.script(char) is :han | :hiragana | :katakana)
}

fn continues_word(chars: [Char], at: Size) -> Bool {
  char = chars.get(at) else return false
  is_in_word(chars, at) and not stands_alone(char) and not stands_alone(chars[at - 1])
}

fn is_in_word(chars: [Char], at: Size) -> Bool {
  char = chars[at]
  if is_letter_or_symbol(char) { return true }

  (before, after) = (chars.get(at - 1) else ' ', chars.get(at + 1) else ' ')
  is_inside = can_join(before) and can_join(after)
  is_in_number = unicode.is_digit(before) and unicode.is_digit(after)
  match plain_form(char) {
    '\'' => can_join(before) or can_join(after)       // l'eau, po' and 's
    '-' => is_inside or begins_amount(chars, at + 1)  // vas-tu, -5 and -$5
    '.' => is_decimal_point(chars, at)                // 3.5 and .5
    ',' | ':' | '/' => is_in_number                   // 3,5 and 10:30
    '·' => is_inside                                  // col·legi
    else => false
  }
}

// A number begins here, or a currency symbol and then a number.
fn begins_amount(chars: [Char], at: Size) -> Bool {
  char = chars.get(at) else return false
  start = if unicode.category(char) is :currency_symbol { at + 1 } else { at }
  first = chars.get(start) else return false
  unicode.is_digit(first) or (plain_form(first) == '.' and is_decimal_point(chars, start))
}

// A point after a letter ends a sentence, and one after another point ends an ellipsis.
fn is_decimal_point(chars: [Char], at: Size) -> Bool {
  if not unicode.is_digit(chars.get(at + 1) else ' ') { return false }

  // A mark is part of the letter that it's on.
  before = chars[..at].last_where(char => not unicode.category(char).label.starts_with("M"))
  plain = plain_form(before else ' ')
  not unicode.is_letter(plain) and plain != '.'
}

pub fn can_join(char: Char) -> Bool { is_letter_or_symbol(char) and not stands_alone(char) }

fn is_letter_or_symbol(written: Char) -> Bool {
  // Some languages have this apostrophe as a letter.
  if written == 'ʼ' { return true }
  char = plain_form(written)

  // Unicode calls these punctuation, but each stands for a word.
  if char is '%' | '&' | '#' | '@' { return true }
  if char.is_space() { return false }
  category = unicode.category(char)
  category is not :control and not category.label.starts_with("P")
}
