import ./helpers { bare_text, readings }
import ./words

test "cards are read in order, around comments and blank lines" {
  cards =
    parse("\u{feff}# Greetings\r\n? Hello \r\n= Hola\r\n\r\n  =Buenas\r\n?Bye\r\n= Adiós").cards
  expect cards.map(card => card.prompt) == ["Hello", "Bye"]
  expect cards.map(card => readings(card.rubric.written).map(reading => bare_text(reading)))
    == [["Hola", "Buenas"], ["Adiós"]]
}

// Returns the line and the message of the text's first mistake.
fn mistake_in(text: Str) -> Text {
  _ = parse(text) catch mistake { return "{mistake.line}: {mistake.message}" }
  "none"
}

expect mistake_in("# Empty\n") == "1: there's no sentence to translate"
expect mistake_in("= Hola") == "1: a ? line has to come first"
expect mistake_in("? Hello\nHola") == "2: a line has to begin with *, ?, = or #"
expect mistake_in("?\n= Hola") == "1: there's nothing after the ?"
expect mistake_in("? Hello\n? Bye\n= Adiós") == "1: this sentence has no = line"
expect mistake_in("? Hi\n= Hola\n? Hi\n= Buenas") == "3: this sentence is already on line 1"
expect mistake_in("? Hi\n= Hola\n= (Buenas") == "3: a ( has no )"
expect mistake_in("? Hi\n= [Hola] [amigo]!") == "2: this allows an answer with no words"

const two_lessons = "* Food\n? A\n= a\n? B\n= b\n* Travel\n? C\n= c\n"

fn title_of_each_card(text: Str) -> List<Text> {
  course = parse(text)
  course.cards.map(card => course.lesson_titles[card.lesson])
}

test "a lesson runs to the next title, and the cards above the first have none" {
  expect parse(two_lessons).lesson_titles == ["Food", "Travel"]
  expect title_of_each_card(two_lessons) == ["Food", "Food", "Travel"]
  expect title_of_each_card(two_lessons.replace("* Food\n", ""))
    == ["(untitled)", "(untitled)", "Travel"]
  expect parse("? A\n= a").lesson_titles == ["(untitled)"]
  expect parse("# A note\n\n\t*Food * drink\u{a0}\r\n? A\n= a").lesson_titles == ["Food * drink"]
}

test "a mistake in a lesson is reported with its line" {
  (lines, mistake) = each(
    ("*", "6: there's nothing after the *"),
    ("*  Food ", "6: this lesson is already on line 1"),
    ("* Drinks\n* Travel", "6: this lesson has no ? line"),
    ("* Travel\n= be", "7: a ? line has to come first"),
    ("* Travel\n? A\n= a", "7: this sentence is already on line 2"),
    ("? Unfinished\n* Travel", "6: this sentence has no = line"),
  )

  expect mistake_in(two_lessons.replace("* Travel", lines)) == mistake
}

expect mistake_in("* Food") == "1: this lesson has no ? line"
expect mistake_in("{two_lessons}* Drinks\n# To come") == "9: this lesson has no ? line"

expect with_pattern(two_lessons, "B", "be") == two_lessons.replace("* Travel", "= be\n* Travel")

test "a pattern goes below its card's last one, and the rest of the file stays as it was" {
  end = each("\n", "\r\n")
  text = "\u{feff}? Hi{end}# A note{end}  = Hola {end}{end}? Bye{end}=Adiós"
  expect with_pattern(text, "Hi", "Buenas") == text.replace("Hola {end}", "Hola {end}= Buenas{end}")
  expect with_pattern(text, "Bye", "Chao") == "{text}{end}= Chao"
  expect with_pattern(text + end, "Bye", "Chao") == "{text}{end}= Chao{end}"
  expect with_pattern(text, "Hi", "Hola") == text
}

// The lines that a generated file is made of. `%` stands for a number that no other line has.
table Kind      | text: Str {
  title         | "* Lesson %"
  prompt        | "? Card %"
  tight_prompt  | "\t?Card %\u{a0}"
  pattern       | `= {g: el|la} {g: gato|gata} %`
  loose_pattern | "  =(sí|no)  % \t"
  comment       | "# ? Card 0"
  old_pattern   | " #= Hola\r= amigo\u{2028}? Card 0"
  empty         | ""
  spaces        | " \u{3000} "
}

data FileLine { kind: Kind, is_crlf: Bool }
data WrittenLine { text: Text, ending: Text }

// Returns the lines, with a ? or = added wherever one is missing, and each card's prompt with the
// position of its last pattern.
fn write_out(drawn: [FileLine]) -> (List<WrittenLine>, Map<Text, Size>) {
  var lines = List<WrittenLine>(), last_patterns = Map<Text, Size>(), prompt = ""
  for line in drawn {
    is_prompt = line.kind is :prompt | :tight_prompt
    is_pattern = line.kind is :pattern | :loose_pattern
    is_title = line.kind is :title
    var kinds: List<Kind> = if is_pattern and prompt.is_empty() {
      [:prompt, line.kind]
    } else if (is_prompt or is_title) and not prompt.is_empty() and not last_patterns.has(prompt) {
      [:pattern, line.kind]
    } else {
      [line.kind]
    }

    if is_title { kinds.push(:prompt) }
    for kind in kinds {
      if kind is :prompt | :tight_prompt { prompt = "Card {lines.size}" }
      if kind is :pattern | :loose_pattern { last_patterns[prompt] = lines.size }
      ending = if line.is_crlf { "\r\n" } else { "\n" }
      lines.push(WrittenLine { text: kind.text.replace("%", "{lines.size}"), ending })
    }
  }

  (lines, last_patterns)
}

fn joined(lines: [WrittenLine]) -> Text { lines.map(line => line.text + line.ending).join("") }

fn line_texts(card: Card) -> List<Text> { card.lines.map(line => line.text) }

test "in any file, the line goes below its card's last pattern, and no other card changes" (
  start: List<FileLine>,
  is_last_crlf: Bool,
  tail: List<Bool>,
  has_order_mark: Bool,
  has_last_ending: Bool,
) {
  drawn = start.first_items(12)
    + [FileLine { kind: :pattern, is_crlf: is_last_crlf }]
    + tail.first_items(2).map(is_crlf => FileLine { kind: :comment, is_crlf })
  var (lines, last_patterns) = write_out(drawn)
  if has_order_mark { lines[0].text.insert(0, "\u{feff}") }
  if not has_last_ending { lines[lines.size - 1].ending.clear() }

  text = joined(lines)
  for prompt, at in last_patterns {
    var expected = copy lines
    expected.insert(at + 1, WrittenLine { text: "= un minino", ending: lines[at].ending })
    if lines[at].ending.is_empty() {
      expected[at].ending = if lines.any(line => line.ending == "\r\n") { "\r\n" } else { "\n" }
    }

    after = with_pattern(text, prompt, " un\r\n minino ")
    expect after == joined(expected)
    expect with_pattern(after, prompt, "un minino") == after
    expect title_of_each_card(after) == title_of_each_card(text)
    expect parse(after).cards.map(card => (card.prompt, line_texts(card))) == parse(text).cards.map(
      card => (
        card.prompt,
        if card.prompt == prompt { line_texts(card) + ["un minino"] } else { line_texts(card) },
      )
    )
  }
}

const two_cards = "? Hi\n= (Hola|Buenas) [amigo]\n? Bye\n= Adiós\n"

expect with_pattern(two_cards, "Yes", "Sí") fails Refusal { .. }
expect with_pattern(two_cards, "Hi", "(Hola") fails Refusal { message: "a ( has no )" }
expect with_pattern(two_cards, "Hi", " ") fails Refusal { .. }

fn check_adding(answer: Str, other_answer: Str) {
  if words.split(answer).is_empty() { return }
  before = parse(two_cards)
  after = parse(with_pattern(two_cards, "Hi", syntax.escape(answer)))
  expect after.cards.map(card => card.prompt) == ["Hi", "Bye"]
  expect line_texts(after.cards[1]) == ["Adiós"]
  expect after.cards[0].rubric.correct(words.split(answer)).mark.verdict() == :right

  other = words.split(other_answer)
  (was, now) =
    (before.cards[0].rubric.correct(other).mark, after.cards[0].rubric.correct(other).mark)
  expect now.word_changes <= was.word_changes
  expect was.word_changes > 0 or now.accent_mistakes <= was.accent_mistakes
  expect was.verdict() != :right or now.verdict() == :right
}

test "any answer can be added, and is then right, and no other gets worse" (
  answer: Text,
  other: Text,
) {
  check_adding(answer, other)
}

test "an answer can't write lines of its own into the file" {
  check_adding(each("Hola\n? Evil\n= x", "a\r\n# b", `(a|b) {c} [d] \`, "a\\\n"), "buenas amigo")
}

test "an added sentence that's nearer in spelling doesn't bring more accent mistakes" {
  before = "? This\n= ésta ésta casá"
  text = each(Text(before), with_pattern(before, "This", "está está casa"))
  expect parse(text).cards[0].rubric.correct(words.split("ésta ésta casa")).mark
    == marking.Mark { word_changes: 0, accent_mistakes: 1 }
}

const example: [u8] = embed "../examples/spanish/sentences.txt"

expect parse(example.utf8_lossy()).lesson_titles == ["At home", "Going out", "At the café"]

test "the example course accepts what it should, and not what it shouldn't" {
  course = parse(example.utf8_lossy())
  (prompt, answer, word_changes) = each(
    ("I'm hungry.", "estoy hambrienta", 0),
    ("The cat is black.", "el gato es negra", 1),
    ("I bought a new computer.", "me compré una nueva computadora", 0),
    ("I bought a new computer.", "compré una ordenador nuevo", 1),
    ("Where do you live?", "dónde vivís vos", 0),
    ("Where do you live?", "dónde vives usted", 1),
    ("We're going to the cinema tomorrow.", "vamos a ir al cine mañana", 0),
    ("We're going to the cinema tomorrow.", "mañana vamos al cine mañana", 1),
  )

  card = course.cards[course.find(prompt) else panic("there's no such card")]
  expect card.rubric.correct(words.split(answer)).mark
    == marking.Mark { word_changes, accent_mistakes: 0 }
}
