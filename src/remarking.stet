// Marks a saved attempt again, by its card as it is now.
import ./bare_letters
import ./deck { Card }
import ./marking { Mark }
import ./sessions { Response }
import ./typing

// If an attempt is right by its keys, its answer alone wouldn't be.
pub data Outcome { mark: Mark, is_right_by_keys: Bool }

// A saved attempt is right if its keys are right for one line alone. Otherwise its answer is
// marked.
pub fn mark_again(card: Card, response: Response) -> Outcome {
  claim card.mark(response.answer) returns _
    and result.mark
      == if has_right_keys(card, response) {
        Mark { word_changes: 0, accent_mistakes: 0 }
      } else {
        card.mark(response.answer)
      }

  claim result.is_right_by_keys == (result.mark != card.mark(response.answer))

  by_answer = Outcome { mark: card.mark(response.answer), is_right_by_keys: false }
  if by_answer.mark.verdict() is :right { return by_answer }
  typed = response.keys else return by_answer
  letters = bare_letters.of(typed)
  for line in card.lines {
    if not bare_letters.fit(line.rubric.written, letters) { continue }
    mark = typing.mark_by_line(line, typed)
    if mark.verdict() is :right { return Outcome { mark, is_right_by_keys: true } }
  }

  by_answer
}

// Marks responses to one card again, and remembers them, since learners give the same few over and
// over.
pub type Marker { pub readonly card: read Card, known: Map<Response, Outcome> = Map() }
  claim every response, outcome in @known {
    mark_again(@card, response) returns _ and mark_again(@card, response) == outcome
  }

pub fn Marker.new(card: Card) -> Marker { Marker { card } }

pub fn Marker.mark_again(edit self, response: Response) -> Outcome {
  claim @card == old @card
  claim mark_again(@card, response) returns _ and result == mark_again(@card, response)

  @known.get_or_insert_by(response, () => mark_again(@card, response))
}

pub spec fn has_right_keys(card: Card, response: Response) -> Bool {
  response.keys is some(typed) and bare_letters.of(typed) returns _ and any line in card.lines {
    bare_letters.fit(line.rubric.written, bare_letters.of(typed)) returns _
      and bare_letters.fit(line.rubric.written, bare_letters.of(typed))
      and typing.is_right_for(line, typed)
  }
}

// An attempt that's marked again by the same card gets the mark that it got in the drill.
pub proof fn same_card_same_mark(card: Card, typed: Str) {
  claim if typing.response_for(card, typed) returns response
      and mark_again(card, response) returns outcome {
    outcome.mark == card.mark(response.answer)
  }
}

// While a card keeps its lines, no others that are added to it can make an attempt's mark worse.
pub proof fn more_lines_never_hurt(before: Card, after: Card, response: Response) {
  require deck.keeps_lines(before, after)
  claim if mark_again(before, response) returns was and mark_again(after, response) returns now {
    marking.is_no_worse(now.mark, was.mark)
  }

  deck.answer_alone_gets_no_worse(before, after, response.answer)
}
