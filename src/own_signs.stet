// Finds the signs in a learner's keys that the teacher's own words have too, as "qu'il" has its '.
// The pattern may be a whole card's, or that of one line.
import unicode
import ./accents
import ./pattern { Pattern }
import ./quotes
import ./signs { Sign }
import ./words { Word }

// The signs in a pattern's words. A word is found by its bare letters, so that it's the same word
// however its accents are written. `longest` is the most letters that any of those has.
pub type OwnSigns {
  places: Map<List<Char>, List<Place>> = Map(),
  kinds: Set<Sign> = Set(),
  longest: Size = 0,
}

// The sign that follows some of a word's letters, and how many times it's written there. The ' of
// Jose''s is written more often than that of José's, so the first is an accent.
data Place { sign: Sign, letters_before: Size, times: Size }

// If the learner's keys have a quotation mark, one may close after any word.
pub fn OwnSigns.new(tree: Pattern, keys: [Char]) -> OwnSigns {
  var own = OwnSigns {}, before = List<Char>()
  own.add(tree, has_quotation_mark(keys), edit before)
  own
}

// Keys have no break between words that only signs part, as in a"b. So those are added as one word
// too, and `before` holds the ones that the next word would join.
fn OwnSigns.add(edit self, tree: Pattern, is_quoted: Bool, edit before: List<Char>) {
  match tree {
    :token(:word(word)) => {
      if word.is_attached and not before.is_empty() {
        @add_word([], word, is_quoted)
      } else {
        before.clear()
      }

      @add_word(before, word, is_quoted)
      closing = word.closing.char_list()
      if closing.any(is_sign) { before += word.unaccented + closing } else { before.clear() }
    }
    :token(_) => {}
    :then(a, b) | :either(a, b) => {
      @add(a, is_quoted, edit before)
      @add(b, is_quoted, edit before)
    }
  }
}

fn OwnSigns.add_word(edit self, before: [Char], word: Word, is_quoted: Bool) {
  chars = before + word.unaccented

  // For hyvä, the " of hyva" is the accent, even where a quotation ends.
  last_letter = word.letters.find_last_where(char => not accents.is_mark(char)) else 0
  if word.letters[last_letter..].has(Sign.diaeresis.accent) { return @add_signs(chars) }
  @add_signs(chars + word.closing.char_list())
  if is_quoted and unicode.is_letter(word.letters[last_letter]) {
    @add_signs(chars + [Sign.diaeresis.key])
  }
}

fn OwnSigns.add_signs(edit self, chars: [Char]) {
  if not chars.any(is_sign) { return }
  @kinds.extend(chars.filter_map(Sign.of))
  for run in runs(chars) {
    (letters, places) = take_apart(run)
    @longest = max(@longest, letters.size)
    for (_, place) in places { _ = @places.get_or_insert(letters, []).push_unique(place) }
  }
}

pub fn OwnSigns.positions_in(self, keys: [Char]) -> Set<Size> {
  var positions = Set<Size>(), start = 0
  for run in runs(keys) {
    // The keys don't say whether a word ends at a quotation mark, as é« does, or goes on, as qu'«
    // does. So it's looked up again with each further run. Each run of a word has a letter, so no
    // word of the pattern has more than `longest` runs. Without that limit, a pasted chain of
    // quotations would take time in the cube of its length.
    var end = start + run.size
    for _ in 0..@longest {
      (letters, places) = take_apart(keys[start..end])
      for (at, place) in places {
        if @has(letters, place) { positions.add(start + at) }
      }

      end = quotes.past_opening(keys, end) else break
      while end < keys.size and is_in_run(keys[end]) { end += 1 }
    }

    start += run.size
  }

  positions
}

fn OwnSigns.has(self, letters: [Char], typed: Place) -> Bool {
  places = @places.get(letters) else return false
  places.any(own => {
    own.sign == typed.sign
      and own.letters_before == typed.letters_before
      and own.times >= typed.times
  })
}

// Left as they were typed, \ and " are punctuation, so `il a\ faim` would pass for "il a faim".
pub fn OwnSigns.would_lose_accent(self, keys: [Char]) -> Bool {
  claim if result { keys.any(key => key is '\\' | '"' | '\u{ff3c}' | '\u{ff02}') }

  for at in 0..keys.size {
    sign = signs.accent_at(keys, at) else continue
    if sign is :grave | :diaeresis and not @kinds.has(sign) { return true }
  }

  false
}

fn has_quotation_mark(keys: [Char]) -> Bool {
  for at, key in keys {
    if quotes.is_quotation_mark(key) and signs.accent_at(keys, at) is none { return true }
  }

  false
}

// Cuts text into runs of letters and signs, and what's between them. `words.split` won't do, since
// it ends a word at \ and ".
fn runs(chars: [Char]) -> List<[Char]> { chars.chunks_by(is_in_run) }

fn is_in_run(char: Char) -> Bool {
  (unicode.is_letter(char) and not words.stands_alone(char))
    or is_sign(char)
    or accents.is_mark(char)
    or unicode.is_default_ignorable(char)
}

fn is_sign(char: Char) -> Bool { Sign.of(char) is not none }

// Returns a run's bare letters, and the position and the place of the first sign after each. No
// later one can be an accent.
fn take_apart(run: [Char]) -> (List<Char>, List<(Size, Place)>) {
  var letters = List<Char>(), places = List<(Size, Place)>()
  for at, char in run {
    if char is 'a'..='z' {
      letters.push(char)
    } else if Sign.of(char) is some(sign) {
      if places.last() is some((_, place)) and place.letters_before == letters.size { continue }
      places.push(
        (at, Place { sign, letters_before: letters.size, times: repeats(run[at..], sign) })
      )
    } else if not accents.is_mark(char) {
      for word in words.split("{char}") { letters.extend(word.unaccented) }
    }
  }

  (letters, places)
}

// How many times this sign comes before any letter or other sign.
fn repeats(chars: [Char], sign: Sign) -> Size {
  end = chars.find_where(char => {
    if Sign.of(char) is some(other) { other != sign } else { unicode.is_letter(char) }
  })

  chars[..end else chars.size].count(is_sign)
}
