// Works out when each card is due for one learner. Like the marks that it goes by, this is never
// saved, so it can't go stale.
import time { Date, DayNumber }
import unicode
import zone { Zone }
import ./deck { Card, Deck }
import ./marking { Verdict }
import ./sessions { Session, SessionFile }

// Who is asking, and where and when.
pub data Learner { name: Text, time_zone: Zone, now: Moment }

// `day` is that of the answer's session.
pub data Answer { prompt: Text, day: DayNumber, text: Text }

// The day on which a card comes due, and whether its last counted answer was right.
pub data Due { day: Int, was_right: Bool }

// `cards` is in the deck's order, and has none for a new card.
pub data Schedule { today: DayNumber, cards: List<Due?> }

pub fn Schedule.new(deck: Deck, files: [SessionFile], learner: Learner) -> Schedule {
  Schedule { today: learner.day_of(learner.now), cards: due_dates(deck, learner.answers(files)) }
}

pub fn Schedule.is_new(self, card: Size) -> Bool { @cards[card] is none }

pub fn Schedule.is_due(self, card: Size) -> Bool { @cards[card] is some(due) and due.day <= @today }

// Returns none if every card is new.
pub fn Schedule.first_due_date(self) -> Date? {
  days = @cards.filter_map(due => due?.day)
  Date.from_day_number(try days.min())
}

pub fn Learner.day_of(self, moment: Moment) -> DayNumber {
  @time_zone.to_local(moment).date.day_number()
}

// Returns this learner's answers up to today, with the earliest first.
pub fn Learner.answers(self, files: [SessionFile]) -> List<Answer> {
  var own = files.filter(file => {
    is_same_name(file.session.learner, @name) and @day_of(file.session.started) <= @day_of(@now)
  })

  own.sort_by(file => (file.session.started, file.name[..]))
  own.flat_map(file => answers_in(file.session, @day_of(file.session.started)))
}

fn answers_in(session: Session, day: DayNumber) -> List<Answer> {
  session.attempts.map(attempt => Answer { prompt: attempt.prompt, day, text: attempt.answer })
}

pub fn is_same_name(a: Str, b: Str) -> Bool { name_key(a) == name_key(b) }

// Capitals go as they do in marking. `unicode.name_key` would take Weiß for Weiss, but not İpek for
// ipek.
fn name_key(name: Str) -> Text {
  unicode.fold_simple(unicode.nfd(unicode.trim(name)).replace("I\u{307}", "i"))
}

pub fn due_dates(deck: Deck, answers: [Answer]) -> List<Due?> {
  by_prompt = counted(answers).group_by(answer => answer.prompt)
  deck.cards.map(card => some(due_date(card, try by_prompt.get(card.prompt))))
}

// Keeps the first answer to each card on each day.
pub fn counted(answers: [Answer]) -> List<Answer> {
  var firsts = List<Answer>(), seen = Set<(Text, DayNumber)>()
  for answer in answers {
    if seen.add((answer.prompt, answer.day)) { firsts.push(answer) }
  }

  firsts
}

// `answers` are this card's counted ones.
fn due_date(card: Card, answers: [Answer]) -> Due {
  require not answers.is_empty()

  // A learner gives the same few answers over and over.
  var known = Map<Text, Verdict>(), run = 0, was_right = false
  for answer in answers {
    verdict = known.get_or_insert_by(answer.text, () => card.mark(answer.text).verdict())
    was_right = verdict is :right
    match verdict {
      :right => run += 1
      :accents_only => {}
      :wrong => run = 0
    }
  }

  wait = if was_right { days_to_wait(run) } else { 1 }
  Due { day: answers[answers.size - 1].day + wait, was_right }
}

// After a right answer, which is itself part of the run.
table days_to_wait(run: Int) -> Int {
  1    => 3
  2    => 7
  3    => 14
  4    => 30
  else => 60
}
