// Works out which answer a learner's keys stand for. A sign after its letter is an accent, but the
// teacher's own words may have one too, as "I'm" and "qu'il" do, and those have to be accepted.
import unicode
import ./accents
import ./deck { Card }
import ./marking { Key, Mark }
import ./pattern { Pattern }
import ./signs { Sign }
import ./words { Word }

// The keys are read for the whole card, and for each of its lines alone, so that one line's signs
// can't spoil an answer to another. The answer is the one of those with the best mark.
pub fn answer_for(card: Card, typed: Str) -> Text {
  // The answer is what was typed, with none, some or all of its signs as accents.
  claim result == typed or any kept: Set<Size> {
    signs.to_accents(typed.char_list(), kept) returns _
      and signs.to_accents(typed.char_list(), kept) == result
  }

  // No sign is left as it was typed if the mark is worse for it.
  claim if signs.to_accents(typed.char_list()) returns accented
      and result != accented
      and card.mark(accented) returns was
      and card.mark(result) returns now {
    now.word_changes < was.word_changes
      or (now.word_changes == was.word_changes and now.accent_mistakes <= was.accent_mistakes)
  }

  // Reading ', ^ and ~ as accents never costs a word change, or spoils a right answer.
  claim if typed.char_list().all(key => key is not '\\' | '"' | '\u{ff3c}' | '\u{ff02}')
      and card.mark(typed) returns was
      and card.mark(result) returns now {
    marking.is_no_worse(now, was)
  }

  // Keys that are right for one line alone are right for its card.
  claim every line in card.line_keys {
    if is_right_for(line, typed) and card.mark(result) returns mark { mark.verdict() is :right }
  }

  var answer = answer_by(card.key, typed)
  for at, line in card.line_keys {
    invariant every earlier in card.line_keys[..at] {
      if is_right_for(earlier, typed) and card.mark(answer) returns mark {
        mark.verdict() is :right
      }
    }

    other = answer_by(line, typed)
    proof deck.right_for_a_line(card, line, other)
    if other == answer { continue }

    // The longer has more of its signs left.
    (mark, other_mark) = (card.mark(answer), card.mark(other))
    if is_better(other_mark, mark)
        or (other_mark == mark and other.char_count() > answer.char_count()) {
      answer = other
    }
  }

  answer
}

// Even keys that are the same as their answer are worth saving if they have such a sign, since a
// later line may take it for an accent.
pub fn keys_to_save(typed: Str) -> Text? {
  if signs.to_accents(typed.char_list()) == typed { none } else { typed }
}

// A saved attempt is right if its keys are right for one line alone. Otherwise its answer is
// marked.
pub fn mark_again(card: Card, answer: Str, keys: Text?) -> Mark {
  claim card.mark(answer) returns _
    and result
      == if has_right_keys(card, keys) {
        Mark { word_changes: 0, accent_mistakes: 0 }
      } else {
        card.mark(answer)
      }

  mark = card.mark(answer)
  if mark.verdict() is :right { return mark }
  typed = keys else return mark
  letters = bare_letters(typed)
  for line in card.line_keys {
    if not has_letters(line.written, letters) { continue }
    line_mark = line.mark(answer_by(line, typed))
    if line_mark.verdict() is :right { return line_mark }
  }

  mark
}

// A card with just this line would mark the keys right.
pub spec fn is_right_for(line: Key, typed: Str) -> Bool {
  answer_by(line, typed) returns _
    and line.mark(answer_by(line, typed)) returns _
    and line.mark(answer_by(line, typed)).verdict() is :right
}

pub spec fn has_right_keys(card: Card, keys: Text?) -> Bool {
  keys is some(typed) and bare_letters(typed) returns _ and any line in card.line_keys {
    has_letters(line.written, bare_letters(typed)) returns _
      and has_letters(line.written, bare_letters(typed))
      and is_right_for(line, typed)
  }
}

// An attempt that's marked again by the same card gets the mark that it got in the drill.
pub proof fn same_card_same_mark(card: Card, typed: Str) {
  claim if answer_for(card, typed) returns answer
      and keys_to_save(typed) returns keys
      and mark_again(card, answer, keys) returns mark {
    mark == card.mark(answer)
  }
}

// While a card keeps its lines, no others that are added to it can make an attempt's mark worse.
pub proof fn more_lines_never_hurt(before: Card, after: Card, answer: Str, keys: Text?) {
  require every line in before.patterns { after.patterns.has(line) }
  claim if mark_again(before, answer, keys) returns was
      and mark_again(after, answer, keys) returns now {
    marking.is_no_worse(now, was)
  }

  deck.more_lines_never_hurt(before, after, answer)
}

// These are the same however the signs are read.
fn bare_letters(typed: Str) -> List<Char> {
  words.split(typed).flat_map(word => word.unaccented.filter(unicode.is_letter))
}

// Whether some way through the pattern has just these letters. Keys can't be right for a line that
// hasn't, and this is much quicker to find than a mark.
fn has_letters(tree: Pattern, letters: [Char]) -> Bool {
  letters_ends(tree, letters, [0]).has(letters.size)
}

// Where in `letters` the pattern can end, if it begins at one of `starts`.
fn letters_ends(tree: Pattern, letters: [Char], starts: [Size]) -> List<Size> {
  if starts.is_empty() { return [] }
  match tree {
    :token(:word(word)) => starts.filter_map(start => {
      var at = start
      for char in word.unaccented {
        if not unicode.is_letter(char) { continue }
        if letters.get(at) != char { return none }
        at += 1
      }

      some(at)
    })
    :token(_) => copy starts
    :then(a, b) => letters_ends(b, letters, letters_ends(a, letters, starts))
    :either(a, b) => {
      var ends = letters_ends(a, letters, starts)
      for end in letters_ends(b, letters, starts) { _ = ends.push_unique(end) }
      ends
    }
  }
}

// The key's own signs stay as they were typed, unless the mark is worse for it. Every other sign
// that can be an accent is one, unless the mark is better with all of them left.
fn answer_by(key: Key, typed: Str) -> Text {
  keys = typed.char_list()
  var answer = signs.to_accents(keys)
  if answer == typed { return answer }

  var mark = key.mark(answer)
  own = OwnSigns(key.written, is_quoted: has_quotation_mark(keys))
  mixed = signs.to_accents(keys, kept: own.positions_in(keys))
  if mixed != answer {
    mixed_mark = key.mark(mixed)
    if not is_better(mark, mixed_mark) { (answer, mark) = (mixed, mixed_mark) }
  }

  if answer == typed or own.would_lose_accent(keys) { return answer }

  // With as many word changes, it could only have fewer accent mistakes by spoiling a word.
  typed_mark = key.mark(typed)
  if 0 < typed_mark.word_changes == mark.word_changes { return answer }
  if is_better(typed_mark, mark) { typed } else { answer }
}

fn is_better(a: Mark, b: Mark) -> Bool {
  (a.word_changes, a.accent_mistakes) < (b.word_changes, b.accent_mistakes)
}

// The signs in a card's own words. A word is found by its bare letters, so that it's the same word
// however its accents are written. `longest` is the most letters that any of those has.
type OwnSigns {
  places: Map<List<Char>, List<Place>> = Map(),
  kinds: Set<Sign> = Set(),
  longest: Size = 0,
}

// The sign that follows some of a word's letters, and how many times it's written there. The ' of
// Jose''s is written more often than that of José's, so the first is an accent.
data Place { sign: Sign, letters_before: Size, times: Size }

// If the learner has used quotation marks, one may close after any word.
fn OwnSigns.new(tree: Pattern, is_quoted: Bool) -> OwnSigns {
  var own = OwnSigns {}, before = List<Char>()
  own.add(tree, is_quoted, edit before)
  own
}

// Keys have no break between words that only signs part, as in a"b. So those are added as one word
// too, and `before` holds the ones that the next word would join.
fn OwnSigns.add(edit self, tree: Pattern, is_quoted: Bool, edit before: List<Char>) {
  match tree {
    :token(:word(word)) => {
      if word.is_attached and not before.is_empty() {
        @add_word([], word, is_quoted)
      } else {
        before.clear()
      }

      @add_word(before, word, is_quoted)
      closing = word.closing.char_list()
      if closing.any(is_sign) { before += word.unaccented + closing } else { before.clear() }
    }
    :token(_) => {}
    :then(a, b) | :either(a, b) => {
      @add(a, is_quoted, edit before)
      @add(b, is_quoted, edit before)
    }
  }
}

fn OwnSigns.add_word(edit self, before: [Char], word: Word, is_quoted: Bool) {
  chars = before + word.unaccented

  // For hyvä, the " of hyva" is the accent, even where a quotation ends.
  last_letter = word.letters.find_last_where(char => not accents.is_mark(char)) else 0
  if word.letters[last_letter..].has(Sign.diaeresis.accent) { return @add_signs(chars) }
  @add_signs(chars + word.closing.char_list())
  if is_quoted and unicode.is_letter(word.letters[last_letter]) {
    @add_signs(chars + [Sign.diaeresis.key])
  }
}

fn OwnSigns.add_signs(edit self, chars: [Char]) {
  if not chars.any(is_sign) { return }
  @kinds.extend(chars.filter_map(Sign.of))
  for run in runs(chars) {
    (letters, places) = take_apart(run)
    @longest = max(@longest, letters.size)
    for (_, place) in places { _ = @places.get_or_insert(letters, []).push_unique(place) }
  }
}

fn OwnSigns.positions_in(self, keys: [Char]) -> Set<Size> {
  var positions = Set<Size>(), start = 0
  for run in runs(keys) {
    // The keys don't say whether a word ends at a quotation mark, as é« does, or goes on, as qu'«
    // does. So it's looked up both ways.
    var end = start + run.size
    for _ in 0..@longest {
      (letters, places) = take_apart(keys[start..end])
      for (at, place) in places {
        if @has(letters, place) { positions.add(start + at) }
      }

      if end == keys.size or not words.is_opening_quote(keys[end]) { break }
      end += 1
      while end < keys.size and words.is_gap(keys[end]) { end += 1 }
      while end < keys.size and is_in_run(keys[end]) { end += 1 }
    }

    start += run.size
  }

  positions
}

fn OwnSigns.has(self, letters: [Char], typed: Place) -> Bool {
  places = @places.get(letters) else return false
  places.any(own => {
    own.sign == typed.sign
      and own.letters_before == typed.letters_before
      and own.times >= typed.times
  })
}

// Left as they were typed, \ and " are punctuation, so `il a\ faim` would pass for "il a faim".
fn OwnSigns.would_lose_accent(self, keys: [Char]) -> Bool {
  claim if result { keys.any(key => key is '\\' | '"' | '\u{ff3c}' | '\u{ff02}') }

  for at in 0..keys.size {
    sign = signs.accent_at(keys, at) else continue
    if sign is :grave | :diaeresis and not @kinds.has(sign) { return true }
  }

  false
}

fn has_quotation_mark(keys: [Char]) -> Bool {
  for at, key in keys {
    is_quote = words.plain_form(key) is '"' | '“' | '”' | '„' | '«' | '»'
    if is_quote and signs.accent_at(keys, at) is none { return true }
  }

  false
}

// Cuts text into runs of letters and signs, and what's between them. `words.split` won't do, since
// it ends a word at \ and ".
fn runs(chars: [Char]) -> List<[Char]> { chars.chunks_by(is_in_run) }

fn is_in_run(char: Char) -> Bool {
  (unicode.is_letter(char) and not words.stands_alone(char))
    or is_sign(char)
    or accents.is_mark(char)
    or unicode.is_default_ignorable(char)
}

fn is_sign(char: Char) -> Bool { Sign.of(char) is not none }

// Returns a run's bare letters, and the position and the place of the first sign after each. No
// later one can be an accent.
fn take_apart(run: [Char]) -> (List<Char>, List<(Size, Place)>) {
  var letters = List<Char>(), places = List<(Size, Place)>()
  for at, char in run {
    if char is 'a'..='z' {
      letters.push(char)
    } else if Sign.of(char) is some(sign) {
      if places.last() is some((_, place)) and place.letters_before == letters.size { continue }
      places.push(
        (at, Place { sign, letters_before: letters.size, times: repeats(run[at..], sign) })
      )
    } else if not accents.is_mark(char) {
      for word in words.split("{char}") { letters.extend(word.unaccented) }
    }
  }

  (letters, places)
}

// How many times this sign comes before any letter or other sign.
fn repeats(chars: [Char], sign: Sign) -> Size {
  end = chars.find_where(char => {
    if Sign.of(char) is some(other) { other != sign } else { unicode.is_letter(char) }
  })

  chars[..end else chars.size].count(is_sign)
}
