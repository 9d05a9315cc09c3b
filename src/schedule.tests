import time { Date }
import ./helpers { food_and_travel, moment, session_of }

fn ana(now: Str = "2027-03-10 17:00") -> Learner {
  Learner { name: "Ana", time_zone: Zone.new_utc(), now: moment(now) }
}

// A session with these answers to card A.
fn file(started: Str, answers: [Str], name: Str = "a.json", learner: Str = "Ana") -> SessionFile {
  SessionFile { name, session: session_of(learner, started, answers.map(answer => ("A", answer))) }
}

fn due_date_of_a(files: [SessionFile], learner: Learner) -> Text {
  due = Schedule.new(deck.parse(food_and_travel), files, learner).cards[0] else return "new"
  "{Date.from_day_number(due.day)}"
}

test "the wait grows with the run, which an accent mistake keeps and Tab ends" {
  var files = List<SessionFile>()
  for (date, answer, due) in [
    ("01-01", "sí", "01-04"),
    ("01-03", "sí", "01-10"),
    ("01-11", "si", "01-12"),
    ("01-12", "sí", "01-26"),
    ("01-26", "sí", "02-25"),
    ("02-25", "sí", "04-26"),
    ("04-26", "sí", "06-25"),
    ("06-25", "", "06-26"),
    ("06-26", "sí", "06-29"),
  ] {
    now = "2027-{date} 09:00"
    files.push(file(now, [answer]))
    expect due_date_of_a(files, ana(now)) == "2027-{due}"
  }
}

test "a card is due from its day until it's answered, and a new one isn't due" {
  (now, is_due) =
    each(("2027-03-03 23:59", false), ("2027-03-04 00:00", true), ("2037-01-01 00:00", true))
  schedule = Schedule.new(deck.parse(food_and_travel), [file("2027-03-01 09:00", ["sí"])], ana(now))
  expect schedule.is_due(0) == is_due and not schedule.is_new(0)
  expect schedule.is_new(1) and not schedule.is_due(1)
}

test "a day's first attempt counts, by starting time and then by file name" {
  first = file("2027-03-09 09:00", ["no", "sí"], name: "b.json")
  later = each(
    file("2027-03-09 09:01", ["sí"], name: "a.json"),
    file("2027-03-09 09:00", ["sí"], name: "c.json"),
  )

  expect due_date_of_a([first, later], ana()) == "2027-03-10"
  expect due_date_of_a([later, first], ana()) == "2027-03-10"
}

test "a session is mine if it has my name, apart from capitals and outer spaces" {
  (name, learner, is_mine) = each(
    (" ana ", "Ana", true),
    ("Ana", "ANA\u{a0}", true),
    ("José", "JOSE\u{301}", true),
    ("ipek", "İpek", true),
    ("Νίκος", "ΝΊΚΟΣ", true),
    ("", " ", true),
    ("", "Ana", false),
    ("Ana", "", false),
    ("Ana", "An a", false),
    ("José", "Jose", false),
    ("Weiß", "Weiss", false),
  )

  expect due_date_of_a([file("2027-03-09 09:00", ["sí"], learner: learner)], Learner {
    ..ana(),
    name,
  }) == if is_mine { "2027-03-12" } else { "new" }
}

test "a session's day is its local date, and one after today is left out" {
  new_york = zone.parse_posix("EST5EDT,M3.2.0,M11.1.0") else panic("that isn't a zone")
  (started, in_utc, in_new_york) = each(
    ("0000-01-01 00:00", "0000-01-02", "0000-01-02"),
    ("2027-03-10 03:00", "2027-03-11", "2027-03-10"),
    ("2027-03-10 23:59", "2027-03-11", "2027-03-11"),
    ("2027-03-11 00:00", "new", "2027-03-11"),
    ("9999-12-31 23:59", "new", "new"),
  )

  files = [file(started, ["no"])]
  expect due_date_of_a(files, ana()) == in_utc
  expect due_date_of_a(files, Learner { ..ana(), time_zone: new_york }) == in_new_york
}
