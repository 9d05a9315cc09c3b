// Follows keys with signs from a drill to Sessions and the due dates, as a card gains lines.
import json
import zone { Zone }
import ./deck { Deck }
import ./gradebook
import ./helpers { moment }
import ./marking { Mark }
import ./schedule { Learner, Schedule }
import ./sessions { SessionFile }
import ./syntax

// Words that have the same keys, or nearly. The teacher writes `one` or `other`.
table Spelling | keys: Str | one: Str | other: Str {
  final        | "po'"     | "po'"    | "pó"
  inner        | "qu'e'"   | "qu'é"   | "qúe'"
  grave        | `a\`      | "à"      | "a"
  quoted       | `"tu"`    | "«tu»"   | "tü"
  tilde        | "n~u"     | "ñu"     | "nu"
  plain        | "si"      | "si"     | "sí"
}

type Spellings = List<Spelling> where 1 <= it.size <= 3
type Lines = List<[Bool; 3]> where 1 <= it.size <= 4

fn deck_of(lines: [Text]) -> Deck {
  deck.parse("? A\n{lines.map(line => "= {syntax.escape(line)}\n").join("")}")
}

const started = "2027-03-10 09:00"

// Returns the session as it's read back from its file.
fn drilled(lines: [Text], keys: Str) -> Session {
  var drill = Drill.new("a.json", Session { learner: "Ana", started: moment(started) }, [0], 0)
  drill.draft = keys
  drill.submit(deck_of(lines).cards[0])
  json.decode_saved<Session>(json.encode(drill.session))
}

fn days_to_wait(course: Deck, session: Session) -> Int {
  learner = Learner { name: "Ana", time_zone: Zone.new_utc(), now: moment(started) }
  found = Schedule.new(course, [SessionFile { name: "a.json", session }], learner)
  (found.cards[0]?.day else panic("the card is new")) - found.today
}

test "keys that were saved as their own answer are right for a line that has the accent" {
  session = drilled(["perche' no"], "perche' si")
  expect session.attempts[0].answer == "perche' si"
  graded = gradebook.grade(deck_of(["perche' no", "perché si"]), [session])[0].attempts[0]
  expect graded.mark.verdict() == :right
}

test "an answer with no sign is saved as it was before there were keys" {
  expect not json.encode(drilled(["sí"], "l'eau sí")).contains("keys")
}

test "keys that are right for a line alone are right, whenever it was written" (
  spellings: Spellings,
  choices: Lines,
) {
  keys = spellings.map(spelling => spelling.keys).join(" ")
  lines = choices.map(is_one => {
    List
      .filled_by(spellings.size, at => {
        Text(if is_one[at] { spellings[at].one } else { spellings[at].other })
      })
      .join(" ")
  })

  right = Mark { word_changes: 0, accent_mistakes: 0 }
  are_right = lines.map(line => drilled([line], keys).attempts[0].mark == right)
  for written in 1..=lines.size {
    session = drilled(lines[..written], keys)
    attempt = session.attempts[0]
    if are_right[..written].has(true) { expect attempt.mark == right }

    for now in written..=lines.size {
      course = deck_of(lines[..now])
      mark = gradebook.grade(course, [session])[0].attempts[0].mark
      expect mark
        == if are_right[..now].has(true) { right } else { course.cards[0].mark(attempt.answer) }
      if now == written { expect mark == attempt.mark }
      expect days_to_wait(course, session) == if mark == right { 3 } else { 1 }
    }
  }
}
