// Works out which answer a learner's keys stand for. A sign after its letter is an accent, but the
// teacher's own words may have one too, as "I'm" and "qu'il" do, and those have to be accepted.
import ./deck { Card, Line }
import ./marking { Mark, Rubric }
import ./own_signs { OwnSigns }
import ./sessions { Response }
import ./signs

pub fn response_for(card: Card, typed: Str) -> Response {
  Response { answer: answer_for(card, typed), keys: keys_to_save(typed) }
}

// The keys are read for the whole card, and for each of its lines alone, so that one line's signs
// can't spoil an answer to another. The answer is the one of those with the best mark.
pub fn answer_for(card: Card, typed: Str) -> Text {
  // The answer is what was typed, with none, some or all of its signs as accents.
  claim result == typed or any kept: Set<Size> {
    signs.to_accents(typed.char_list(), kept) returns _
      and signs.to_accents(typed.char_list(), kept) == result
  }

  // No sign is left as it was typed if the mark is worse for it.
  claim if signs.to_accents(typed.char_list()) returns accented
      and result != accented
      and card.mark(accented) returns was
      and card.mark(result) returns now {
    now.word_changes < was.word_changes
      or (now.word_changes == was.word_changes and now.accent_mistakes <= was.accent_mistakes)
  }

  // Reading ', ^ and ~ as accents never costs a word change, or spoils a right answer.
  claim if typed.char_list().all(key => key is not '\\' | '"' | '\u{ff3c}' | '\u{ff02}')
      and card.mark(typed) returns was
      and card.mark(result) returns now {
    marking.is_no_worse(now, was)
  }

  // Keys that are right for one line alone are right for its card.
  claim every line in card.lines {
    if is_right_for(line, typed) and card.mark(result) returns mark { mark.verdict() is :right }
  }

  var answer = answer_by(card.rubric, typed)
  for at, line in card.lines {
    invariant every earlier in card.lines[..at] {
      if is_right_for(earlier, typed) and card.mark(answer) returns mark {
        mark.verdict() is :right
      }
    }

    other = answer_by(line.rubric, typed)
    proof deck.right_for_a_line(card, line, other)
    if other == answer { continue }

    // The longer has more of its signs left.
    (mark, other_mark) = (card.mark(answer), card.mark(other))
    if is_better(other_mark, mark)
        or (other_mark == mark and other.char_count() > answer.char_count()) {
      answer = other
    }
  }

  answer
}

// Even keys that are the same as their answer are worth saving if they have such a sign, since a
// later line may take it for an accent.
pub fn keys_to_save(typed: Str) -> Text? {
  if signs.to_accents(typed.char_list()) == typed { none } else { typed }
}

// The mark that a card with just this line would give the keys.
pub fn mark_by_line(line: Line, typed: Str) -> Mark {
  line.rubric.mark(answer_by(line.rubric, typed))
}

// A card with just this line would mark the keys right.
pub spec fn is_right_for(line: Line, typed: Str) -> Bool {
  answer_by(line.rubric, typed) returns _
    and line.rubric.mark(answer_by(line.rubric, typed)) returns _
    and line.rubric.mark(answer_by(line.rubric, typed)).verdict() is :right
}

data Candidate { answer: Text, mark: Mark }

fn Candidate.new(rubric: Rubric, take answer: Text) -> Candidate {
  Candidate { mark: rubric.mark(answer), answer }
}

// The signs are read, unless the mark is clearly better with all of them left as they were typed.
fn answer_by(rubric: Rubric, typed: Str) -> Text {
  keys = typed.char_list()
  accented = signs.to_accents(keys)
  if accented == typed { return accented }

  own = OwnSigns(rubric.written, keys)
  usual = prefer_own_signs(rubric, accented, signs.to_accents(keys, kept: own.positions_in(keys)))
  may_leave_all = usual.answer != typed and not own.would_lose_accent(keys)
  if may_leave_all and is_clearly_better(rubric.mark(typed), usual.mark) { return typed }
  usual.answer
}

// Each sign that can be an accent is one in `accented`. In `mixed`, the pattern's own signs stay as
// they were typed, and that's chosen unless the mark is worse for it.
fn prefer_own_signs(rubric: Rubric, take accented: Text, take mixed: Text) -> Candidate {
  preferred = Candidate(rubric, mixed)
  if accented == preferred.answer { return preferred }
  other = Candidate(rubric, accented)
  if is_better(other.mark, preferred.mark) { other } else { preferred }
}

fn is_better(a: Mark, b: Mark) -> Bool {
  (a.word_changes, a.accent_mistakes) < (b.word_changes, b.accent_mistakes)
}

// Between answers that need word changes, accent mistakes don't decide, since a word that's spoiled
// has none.
fn is_clearly_better(a: Mark, b: Mark) -> Bool {
  if a.word_changes == 0 { is_better(a, b) } else { a.word_changes < b.word_changes }
}
