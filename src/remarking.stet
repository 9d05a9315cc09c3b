// Marks a saved attempt again, by its card as it is now.
import ./bare_letters
import ./deck { Card }
import ./marking { Mark }
import ./typing

// A saved attempt is right if its keys are right for one line alone. Otherwise its answer is
// marked.
pub fn mark_again(card: Card, answer: Str, keys: Text?) -> Mark {
  claim card.mark(answer) returns _
    and result
      == if has_right_keys(card, keys) {
        Mark { word_changes: 0, accent_mistakes: 0 }
      } else {
        card.mark(answer)
      }

  mark = card.mark(answer)
  if mark.verdict() is :right { return mark }
  typed = keys else return mark
  letters = bare_letters.of(typed)
  for line in card.line_keys {
    if not bare_letters.fit(line.written, letters) { continue }
    line_mark = typing.mark_by_line(line, typed)
    if line_mark.verdict() is :right { return line_mark }
  }

  mark
}

pub spec fn has_right_keys(card: Card, keys: Text?) -> Bool {
  keys is some(typed) and bare_letters.of(typed) returns _ and any line in card.line_keys {
    bare_letters.fit(line.written, bare_letters.of(typed)) returns _
      and bare_letters.fit(line.written, bare_letters.of(typed))
      and typing.is_right_for(line, typed)
  }
}

// An attempt that's marked again by the same card gets the mark that it got in the drill.
pub proof fn same_card_same_mark(card: Card, typed: Str) {
  claim if typing.answer_for(card, typed) returns answer
      and typing.keys_to_save(typed) returns keys
      and mark_again(card, answer, keys) returns mark {
    mark == card.mark(answer)
  }
}

// While a card keeps its lines, no others that are added to it can make an attempt's mark worse.
pub proof fn more_lines_never_hurt(before: Card, after: Card, answer: Str, keys: Text?) {
  require every line in before.patterns { after.patterns.has(line) }
  claim if mark_again(before, answer, keys) returns was
      and mark_again(after, answer, keys) returns now {
    marking.is_no_worse(now, was)
  }

  deck.more_lines_never_hurt(before, after, answer)
}
