// Works out when each card is due for one learner. Like the marks that it goes by, this is never
// saved, so it can't go stale.
part proofs/schedule

import time { Date, DayNumber }
import unicode
import zone { Zone }
import ./deck { Card, Deck, keeps_lines }
import ./marking { Verdict }
import ./remarking { Marker, mark_again }
import ./sessions { Response, Session, SessionFile }

// Who is asking, and where and when.
pub data Learner { name: Text, time_zone: Zone, now: Moment }

// `day` is that of the answer's session.
pub data Answer { prompt: Text, day: DayNumber, response: Response }

// The day on which a card comes due, and whether its last counted answer was right.
pub data Due { day: Int, was_right: Bool }

// `cards` is in the deck's order, and has none for a new card.
pub data Schedule { today: DayNumber, cards: List<Due?> }

pub fn Schedule.new(deck: Deck, files: [SessionFile], learner: Learner) -> Schedule {
  Schedule { today: learner.day_of(learner.now), cards: due_dates(deck, learner.answers(files)) }
}

pub fn Schedule.is_new(self, card: Size) -> Bool { @cards[card] is none }

pub fn Schedule.is_due(self, card: Size) -> Bool { @cards[card] is some(due) and due.day <= @today }

// Returns none if every card is new.
pub fn Schedule.first_due_date(self) -> Date? {
  days = @cards.filter_map(due => due?.day)
  Date.from_day_number(try days.min())
}

pub fn Learner.day_of(self, moment: Moment) -> DayNumber {
  @time_zone.to_local(moment).date.day_number()
}

// Returns this learner's answers up to today, with the earliest first.
pub fn Learner.answers(self, files: [SessionFile]) -> List<Answer> {
  var own = @own_files(files)
  own.sort_by(file => (file.session.started, file.name[..]))
  own.flat_map(file => answers_in(file.session, @day_of(file.session.started)))
}

fn Learner.own_files(self, files: [SessionFile]) -> List<SessionFile> {
  files.filter(file => {
    is_same_name(file.session.learner, @name) and @day_of(file.session.started) <= @day_of(@now)
  })
}

fn answers_in(session: Session, day: DayNumber) -> List<Answer> {
  session.attempts.map(attempt => Answer {
    prompt: attempt.prompt,
    day,
    response: attempt.response(),
  })
}

pub fn is_same_name(a: Str, b: Str) -> Bool { folded_name(a) == folded_name(b) }

// Capitals go as they do in marking. `unicode.name_key` would take Weiß for Weiss, but not İpek for
// ipek.
fn folded_name(name: Str) -> Text {
  unicode.fold_simple(unicode.nfd(unicode.trim(name)).replace("I\u{307}", "i"))
}

pub fn due_dates(deck: Deck, answers: [Answer]) -> List<Due?> {
  claim result.size == deck.cards.size
  claim every at, card in deck.cards { follows_from(result[at], card, counted_for(card, answers)) }

  by_prompt = counted(answers).group_by(answer => answer.prompt)
  deck.cards.map(card => some(due_date(card, try by_prompt.get(card.prompt))))
}

// Keeps the first answer to each card on each day.
fn counted(answers: [Answer]) -> List<Answer> {
  claim result == without_repeats(answers)

  var firsts = List<Answer>(), seen = Set<(Text, DayNumber)>()
  for at, answer in answers {
    invariant every other: Answer {
      seen.has((other.prompt, other.day)) == any first in answers[..at] { is_repeat(other, first) }
    }

    if seen.add((answer.prompt, answer.day)) { firsts.push(answer) }
  }

  firsts
}

// `answers` are this card's counted ones.
fn due_date(card: Card, answers: [Answer]) -> Due {
  require not answers.is_empty()
  claim follows_from(result, card, answers)

  var marker = Marker(card), run = 0, was_right = false
  for at, answer in answers {
    invariant run == run_of(card, answers[..at])
    invariant if at > 0 { was_right == has_verdict(card, answers[at - 1], :right) }

    verdict = marker.mark_again(answer.response).mark.verdict()
    was_right = verdict is :right
    match verdict {
      :right => run += 1
      :accents_only => {}
      :wrong => run = 0
    }
  }

  wait = if was_right { days_to_wait(run) } else { 1 }
  Due { day: answers[answers.size - 1].day + wait, was_right }
}

// After a right answer, which is itself part of the run.
table days_to_wait(run: Int) -> Int {
  1    => 3
  2    => 7
  3    => 14
  4    => 30
  else => 60
}

// A card with no counted answer is new. Otherwise its wait begins with the last one.
pub spec fn follows_from(found: Due?, card: Card, answers: [Answer]) -> Bool {
  last = answers.last() else return found is none
  run = run_of(card, answers)
  found is some(due)
    and are_marked(card, answers)
    and due.was_right == has_verdict(card, last, :right)
    and due.day - last.day == if due.was_right { wait_after(run) } else { 1 }
}

pub spec fn wait_after(run: Int) -> Int {
  if run > 4 { 60 } else if run > 3 { 30 } else if run > 2 { 14 } else if run > 1 { 7 } else { 3 }
}

// The number of right answers since the last wrong one.
pub spec fn run_of(card: Card, answers: [Answer]) -> Int {
  claim result >= 0

  last = answers.last() else return 0
  if has_verdict(card, last, :wrong) { return 0 }
  run_of(card, answers[..answers.size - 1]) + if has_verdict(card, last, :right) { 1 } else { 0 }
}

pub spec fn has_verdict(card: Card, answer: Answer, verdict: Verdict) -> Bool {
  mark_again(card, answer.response) returns _
    and mark_again(card, answer.response).mark.verdict() == verdict
}

pub spec fn are_marked(card: Card, answers: [Answer]) -> Bool {
  every answer in answers { mark_again(card, answer.response) returns _ }
}

pub spec fn counted_for(card: Card, answers: [Answer]) -> [Answer] {
  without_repeats(answers).filter(answer => answer.prompt == card.prompt)
}

pub spec fn without_repeats(answers: [Answer]) -> [Answer] {
  last = answers.last() else return []
  earlier = answers[..answers.size - 1]
  without_repeats(earlier)
    + if any first in earlier { is_repeat(last, first) } { [] } else { [last] }
}

pub spec fn is_repeat(answer: Answer, first: Answer) -> Bool {
  answer.prompt == first.prompt and answer.day == first.day
}

// While each card keeps its lines, no others that the teacher adds can bring its due date forward.
pub proof fn more_lines_never_hasten(
  before: Deck,
  after: Deck,
  files: [SessionFile],
  learner: Learner,
) {
  require before.cards.size == after.cards.size
  require every at, card in before.cards {
    after.cards[at].prompt == card.prompt and keeps_lines(card, after.cards[at])
  }

  claim if Schedule.new(before, files, learner) returns was
      and Schedule.new(after, files, learner) returns now {
    every at in 0..before.cards.size { is_no_sooner(now.cards[at], was.cards[at]) }
  }

  if learner.answers(files) returns answers
      and due_dates(before, answers) returns was
      and due_dates(after, answers) returns now {
    prove every at in 0..before.cards.size { is_no_sooner(now[at], was[at]) } by {
      own = counted_for(before.cards[at], answers)
      prove own == counted_for(after.cards[at], answers)
      more_lines_never_shorten_a_run(before.cards[at], after.cards[at], own)
    }
  }
}

pub spec fn is_no_sooner(now: Due?, was: Due?) -> Bool {
  if was is some(earlier) { now is some(later) and earlier.day <= later.day } else { now is none }
}

// A session that's another learner's, or is dated after today, makes no difference.
pub proof fn other_sessions_change_nothing(
  deck: Deck,
  files: [SessionFile],
  at: Size,
  others: [SessionFile],
  learner: Learner,
) {
  require at < files.size, others == files.without(at)
  require not is_same_name(files[at].session.learner, learner.name)
    or learner.day_of(files[at].session.started) > learner.day_of(learner.now)
  claim if Schedule.new(deck, files, learner) returns with_it
      and Schedule.new(deck, others, learner) returns without_it {
    with_it == without_it
  }

  prove files == files[..at] + [files[at]] + files[at + 1..]
}

// Nor does an answer to a card that was answered earlier on the same day.
pub proof fn repeats_change_nothing(deck: Deck, answers: [Answer], first: Size, repeat: Size) {
  require first < repeat < answers.size, is_repeat(answers[repeat], answers[first])
  claim if due_dates(deck, answers) returns with_it
      and due_dates(deck, answers.without(repeat)) returns without_it {
    with_it == without_it
  }

  a_repeat_is_not_counted(answers, first, repeat)
}
