// One learner's way through the cards. It goes in rounds: first those that were chosen, and then,
// as often as they like, those that they missed.
import unicode
import ./deck { Card }
import ./marking { Correction }
import ./repair
import ./sessions { Attempt, Response, Session }
import ./typing
import ./words

pub type Stage = asking | showing(Correction) | round_over

pub type Drill {
  pub readonly file_name: Text,
  pub readonly session: Session,
  pub readonly stage: Stage = :asking,
  pub draft: Text = "",

  // This round's cards, as positions in the deck, and how many of them are behind the learner.
  pub readonly round: List<Size>,
  pub readonly done: Size = 0,

  // In a practice, the number of due cards that didn't fit.
  pub readonly more_due: Size,
}
  // Each save replaces the session's file, so a drill may only ever add to its session.
  claim every method {
    @file_name == old @file_name and (old @session.attempts).is_prefix_of(@session.attempts)
  }

pub fn Drill.new(
  file_name: Str,
  take session: Session,
  take round: List<Size>,
  more_due: Size,
) -> Drill {
  require not round.is_empty()

  Drill { file_name, session, round, more_due }
}

// The position in the deck of the card that's being asked or shown.
pub fn Drill.card(self) -> Size { @round[@done] }

// Marks the draft, unless it has no words, so that a stray Enter doesn't cost a card.
pub fn Drill.submit(edit self, card: Card) {
  claim if not words.split(unicode.trim(old @draft)).is_empty() {
    has_recorded(old @session, @session, card, typing.answer_for(card, unicode.trim(old @draft)))
  }

  claim if not words.split(unicode.trim(old @draft)).is_empty() {
    @session.attempts.last() is some(last)
      and last.keys == typing.keys_to_save(unicode.trim(old @draft))
  }

  // The correction on the screen is that of the answer as it's recorded.
  claim if not words.split(unicode.trim(old @draft)).is_empty() {
    @stage is :showing(shown)
      and @session.attempts.last() is some(last)
      and shown.mark == last.mark
      and repair.source(shown.steps) == words.split(last.answer)
  }

  typed = unicode.trim(@draft)
  if not words.split(typed).is_empty() { @record(card, typing.response_for(card, typed)) }
}

pub fn Drill.give_up(edit self, card: Card) {
  claim has_recorded(old @session, @session, card, "")

  @record(card, Response { answer: "" })
}

pub spec fn has_recorded(before: Session, after: Session, card: Card, answer: Str) -> Bool {
  after.attempts.size == before.attempts.size + 1
    and after.attempts.last() is some(last)
    and last.prompt == card.prompt
    and last.answer == answer
    and last.mark == card.mark(answer)
}

fn Drill.record(edit self, card: Card, take response: Response) {
  require @stage is :asking

  correction = card.rubric.correct(words.split(response.answer))
  @session.attempts.push(Attempt(card.prompt, response, correction.mark))
  @stage = :showing(correction)
  @draft.clear()
}

pub fn Drill.go_on(edit self) {
  require @stage is :showing(_)

  @done += 1
  @stage = if @done < @round.size { :asking } else { :round_over }
}

// The attempts of the round that has just ended.
pub fn Drill.round_attempts(self) -> [Attempt] {
  require @stage is :round_over

  @session.attempts.last_items(@round.size)
}

pub fn Drill.missed(self) -> List<Size> {
  var missed = List<Size>()
  for at, attempt in @round_attempts() {
    if attempt.mark.verdict() is not :right { missed.push(@round[at]) }
  }

  missed
}

pub fn Drill.repeat_missed(edit self) {
  self = Drill.new(@file_name, @session, @missed(), @more_due)
}
