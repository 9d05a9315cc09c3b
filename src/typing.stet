// Works out which answer a learner's keys stand for. A sign after its letter is an accent, but the
// teacher's own words may have one too, as "I'm" and "qu'il" do, and those have to be accepted.
import unicode
import ./accents
import ./deck { Card }
import ./marking { Mark }
import ./pattern { Pattern }
import ./signs { Sign }
import ./words

// Every sign that can be an accent is one, unless the mark is better with the card's own signs left
// as they were typed, or with all of them.
pub fn answer_for(card: Card, typed: Str) -> Text {
  // The answer is what was typed, with none, some or all of its signs as accents.
  claim result == typed or any kept: Set<Size> {
    signs.to_accents(typed.char_list(), kept) returns _
      and signs.to_accents(typed.char_list(), kept) == result
  }

  // A sign is only left as it was typed for the sake of a better mark.
  claim if signs.to_accents(typed.char_list()) returns accented
      and result != accented
      and card.mark(accented) returns was
      and card.mark(result) returns now {
    now.word_changes < was.word_changes
      or (now.word_changes == was.word_changes and now.accent_mistakes < was.accent_mistakes)
  }

  // Reading ', ^ and ~ as accents never costs a word change, or spoils a right answer.
  claim if typed.char_list().all(key => key is not '\\' | '"' | '\u{ff3c}' | '\u{ff02}')
      and card.mark(typed) returns was
      and card.mark(result) returns now {
    marking.is_no_worse(now, was)
  }

  keys = typed.char_list()
  var answer = signs.to_accents(keys)
  if answer == typed { return answer }

  var own = OwnSigns {}, mark = card.mark(answer)
  if mark.verdict() is :right { return answer }

  own.add(card.key.written, is_quoted: has_quotation_mark(keys))
  mixed = signs.to_accents(keys, kept: own.positions_in(keys))
  if mixed != answer {
    mixed_mark = card.mark(mixed)
    if is_better(mixed_mark, mark) { (answer, mark) = (mixed, mixed_mark) }
  }

  if answer == typed or own.would_lose_accent(keys) { return answer }

  // With as many word changes, it could only have fewer accent mistakes by spoiling a word.
  typed_mark = card.mark(typed)
  if 0 < typed_mark.word_changes == mark.word_changes { return answer }
  if is_better(typed_mark, mark) { typed } else { answer }
}

fn is_better(a: Mark, b: Mark) -> Bool {
  (a.word_changes, a.accent_mistakes) < (b.word_changes, b.accent_mistakes)
}

// The signs in a card's own words. A word is found by its bare letters, so that it's the same word
// however its accents are written.
type OwnSigns { places: Map<List<Char>, List<Place>> = Map(), kinds: Set<Sign> = Set() }

// Where a sign is in its word. The first ' of Jose''s is doubled, so it isn't that of José's.
data Place { sign: Sign, letters_before: Size, is_doubled: Bool }

// If the learner has used quotation marks, one may close after any word.
fn OwnSigns.add(edit self, tree: Pattern, is_quoted: Bool) {
  match tree {
    :token(:word(word)) => {
      // For hyvä, the " of hyva" is the accent, even where a quotation ends.
      if word.letters.last() == Sign.diaeresis.accent { return @add_word(word.unaccented) }
      @add_word(word.unaccented + word.closing.char_list())
      if is_quoted { @add_word(word.unaccented + [Sign.diaeresis.key]) }
    }
    :token(_) => {}
    :then(a, b) | :either(a, b) => {
      @add(a, is_quoted)
      @add(b, is_quoted)
    }
  }
}

fn OwnSigns.add_word(edit self, chars: [Char]) {
  if chars.all(char => Sign.of(char) is none) { return }
  for run in runs(chars) {
    (letters, places) = take_apart(run)
    for (_, place) in places {
      _ = @places.get_or_insert(letters, []).push_unique(place)
      @kinds.add(place.sign)
    }
  }
}

fn OwnSigns.positions_in(self, keys: [Char]) -> Set<Size> {
  var positions = Set<Size>(), start = 0
  for run in runs(keys) {
    (letters, places) = take_apart(run)
    if @places.get(letters) is some(own) {
      for (at, place) in places {
        if own.has(place) { positions.add(start + at) }
      }
    }

    start += run.size
  }

  positions
}

// Left as they were typed, \ and " are punctuation, so `il a\ faim` would pass for "il a faim".
fn OwnSigns.would_lose_accent(self, keys: [Char]) -> Bool {
  claim if result { keys.any(key => key is '\\' | '"' | '\u{ff3c}' | '\u{ff02}') }

  for at in 0..keys.size {
    sign = signs.accent_at(keys, at) else continue
    if sign is :grave | :diaeresis and not @kinds.has(sign) { return true }
  }

  false
}

fn has_quotation_mark(keys: [Char]) -> Bool {
  for at, key in keys {
    is_quote = words.plain_form(key) is '"' | '“' | '”' | '„' | '«' | '»'
    if is_quote and signs.accent_at(keys, at) is none { return true }
  }

  false
}

// Cuts text into runs of letters and signs, and what's between them. `words.split` won't do, since
// it ends a word at \ and ".
fn runs(chars: [Char]) -> List<[Char]> {
  chars.chunks_by(char => {
    (unicode.is_letter(char) and not words.stands_alone(char))
      or Sign.of(char) is not none
      or accents.is_mark(char)
      or unicode.is_default_ignorable(char)
  })
}

// Returns a run's bare letters, and the position and the place of each of its signs.
fn take_apart(run: [Char]) -> (List<Char>, List<(Size, Place)>) {
  var letters = List<Char>(), places = List<(Size, Place)>()
  for at, char in run {
    if char is 'a'..='z' {
      letters.push(char)
    } else if Sign.of(char) is some(sign) {
      is_doubled = run.get(at + 1) is some(next) and Sign.of(next) == sign
      places.push((at, Place { sign, letters_before: letters.size, is_doubled }))
    } else if not accents.is_mark(char) {
      for word in words.split("{char}") { letters.extend(word.unaccented) }
    }
  }

  (letters, places)
}
