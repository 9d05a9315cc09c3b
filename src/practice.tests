// Compares the due dates, the list and the practice with a plain model of their rules, for a class
// whose sessions are generated.
import zone
import ./helpers { moment }
import ./lessons
import ./marking { Mark, Verdict }
import ./schedule { Learner }
import ./sessions { Attempt, Session, SessionFile }

table Name | text: Str | is_mine: Bool {
  ana      | "Ana"     | true
  loud_ana | " ANA "   | true
  ben      | "Ben"     | false
}

// The verdicts are those before and after the teacher adds "claro".
table Reply  | text: Str | before: Verdict | after: Verdict {
  right      | "sí"      | :right          | :right
  also_right | "¡Sí!"    | :right          | :right
  unaccented | "si"      | :accents_only   | :accents_only
  added      | "claro"   | :wrong          | :right
  accented   | "cláro"   | :wrong          | :accents_only
  gave_up    | ""        | :wrong          | :wrong
}

// There are three lessons of nine cards. Time goes in half days from midnight on 1 March in New
// York, and it's now the morning of 10 March.
const card_count = 27
const today = 9

type Position = Int where 0 <= it < card_count
type HalfDay = Int where 0 <= it < 24

// The same reply to each card from one position to the other.
data Stretch { one_end: Position, other_end: Position, reply: Reply }
type Stretches = List<Stretch> where it.size <= 3
data Sitting { name: Name, half_day: HalfDay, stretches: Stretches }

// They're in the order of their files' names.
type Sittings = List<Sitting> where it.size <= 24

fn Stretch.has(self, card: Int) -> Bool {
  min(@one_end, @other_end) <= card <= max(@one_end, @other_end)
}

fn every_card() -> List<Size> { List.filled_by(card_count, card => card) }

// Returns the due day and whether the last counted answer was right, or none for a new card.
fn model_due(sittings: [Sitting], card: Size, is_added: Bool) -> (Int, Bool)? {
  var verdicts = List<Verdict>(), last_day = 0
  for day in 0..=today {
    stretches = [2 * day, 2 * day + 1]
      .flat_map(half => sittings.filter(one => one.name.is_mine and one.half_day == half))
      .flat_map(one => one.stretches)
    first = stretches.first_where(stretch => stretch.has(card)) else continue
    verdicts.push(if is_added { first.reply.after } else { first.reply.before })
    last_day = day
  }

  if (try verdicts.last()) != :right { return (last_day + 1, false) }
  since = verdicts.find_last(:wrong) else 0
  run = verdicts[since..].count(verdict => verdict is :right)
  (last_day + [3, 7, 14, 30, 60][min(run, 5) - 1], true)
}

// Returns all that practice would ask if it had no limit, and how many of those are due.
fn model_queue(dues: [(Int, Bool)?]) -> (List<Size>, Size) {
  var queue = List<Size>()
  for was_right in [false, true] {
    for day in 0..=today {
      queue += every_card().filter(card => dues[card] == (day, was_right))
    }
  }

  due_count = queue.size
  for card in every_card() {
    is_begun =
      card < 9 or every_card().any(other => other / 9 == card / 9 and dues[other] is not none)
    if dues[card] is none and is_begun { queue.push(card) }
  }

  (queue, due_count)
}

fn course(is_added: Bool) -> Deck {
  var text = ""
  for card in every_card() {
    if card % 9 == 0 { text.add("* From {card}\n") }
    text.add("? {card}\n= sí\n")
    if is_added { text.add("= claro\n") }
  }

  deck.parse(text)
}

fn start_of(half_day: HalfDay) -> Moment { moment("2027-03-01 05:00") + 12h * half_day }

fn file_of(sitting: Sitting, number: Size) -> SessionFile {
  // Those in the second half of a day start at 22:00, when it's the next day in UTC.
  var session = Session { learner: sitting.name.text, started: start_of(sitting.half_day) + 10h }
  mark = Mark { word_changes: 0, accent_mistakes: 0 }
  for stretch in sitting.stretches {
    for card in every_card().filter(one => stretch.has(one)) {
      session.attempts.push(Attempt { prompt: "{card}", answer: stretch.reply.text, mark })
    }
  }

  SessionFile { name: number.zero_pad(2), session }
}

fn schedule_for(sittings: [Sitting], cards: Deck) -> Schedule {
  time_zone = zone.parse_posix("EST5EDT,M3.2.0,M11.1.0") else panic("that isn't a zone")
  files = List.filled_by(sittings.size, at => file_of(sittings[at], at)).reversed()
  Schedule.new(cards, files, Learner { name: "ana", time_zone, now: start_of(2 * today) })
}

test "due dates, the list and practice agree with a plain model" (
  sittings: Sittings,
  is_added: Bool,
) {
  cards = course(is_added)
  found = schedule_for(sittings, cards)
  dues = every_card().map(card => model_due(sittings, card, is_added))
  expect found.cards.map(card => card.map(due => (due.day - found.today + today, due.was_right)))
    == dues

  (queue, due_count) = model_queue(dues)
  round = pick(cards, found)
  expect round.cards == queue.first_items(20)
  if due_count > 20 { expect round.more_due == due_count - 20 } else { expect round.more_due == 0 }

  rows = lessons.rows(cards, found)
  expect rows.size == 4
  for at, row in rows {
    expect row.cards == every_card().filter(card => at == 3 or card / 9 == at)
    expect row.new == row.cards.count(card => dues[card] is none)
    expect row.due == row.cards.count(card => queue[..due_count].has(card))
  }
}

test "no card comes due sooner for an added answer" (sittings: Sittings) {
  (before, after) = (schedule_for(sittings, course(false)), schedule_for(sittings, course(true)))
  for card in every_card() {
    expect before.is_new(card) == after.is_new(card)
    if before.cards[card] is some(was) and after.cards[card] is some(now) {
      expect was.day <= now.day
    }
  }
}

test "no due date changes for another's answers, or for my repeats" (
  sittings: Sittings,
  reply: Reply,
) {
  var busier = List<Sitting>()
  for sitting in sittings {
    repeats = sitting.stretches.map(stretch => Stretch { ..stretch, reply })
    busier.push(Sitting { ..sitting, name: :ben, stretches: repeats })
    busier += [sitting, Sitting { ..sitting, stretches: repeats }]
  }

  cards = course(false)
  expect schedule_for(busier, cards)
    == schedule_for(sittings.filter(one => one.name.is_mine), cards)
}
