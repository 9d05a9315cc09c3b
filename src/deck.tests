import ./helpers { bare_text, readings }
import ./words

test "cards are read in order, around comments and blank lines" {
  cards =
    parse("\u{feff}# Greetings\r\n? Hello \r\n= Hola\r\n\r\n  =Buenas\r\n?Bye\r\n= Adiós").cards
  expect cards.map(card => card.prompt) == ["Hello", "Bye"]
  expect cards.map(card => readings(card.key.written).map(reading => bare_text(reading)))
    == [["Hola", "Buenas"], ["Adiós"]]
}

// Returns the line and the message of the text's first mistake.
fn mistake_in(text: Str) -> Text {
  _ = parse(text) catch mistake { return "{mistake.line}: {mistake.message}" }
  "none"
}

expect mistake_in("# Empty\n") == "1: there's no sentence to translate"
expect mistake_in("= Hola") == "1: a ? line has to come first"
expect mistake_in("? Hello\nHola") == "2: a line has to begin with ?, = or #"
expect mistake_in("?\n= Hola") == "1: there's nothing after the ?"
expect mistake_in("? Hello\n? Bye\n= Adiós") == "1: this sentence has no = line"
expect mistake_in("? Hi\n= Hola\n? Hi\n= Buenas") == "3: this sentence is already on line 1"
expect mistake_in("? Hi\n= Hola\n= (Buenas") == "3: a ( has no )"
expect mistake_in("? Hi\n= [Hola] [amigo]!") == "2: this allows an answer with no words"

test "a pattern goes below its card's last one, and the rest of the file stays as it was" {
  end = each("\n", "\r\n")
  text = "\u{feff}? Hi{end}# A note{end}  = Hola {end}{end}? Bye{end}=Adiós"
  expect with_pattern(text, "Hi", "Buenas") == text.replace("Hola {end}", "Hola {end}= Buenas{end}")
  expect with_pattern(text, "Bye", "Chao") == "{text}{end}= Chao"
  expect with_pattern(text + end, "Bye", "Chao") == "{text}{end}= Chao{end}"
  expect with_pattern(text, "Hi", "Hola") == text
}

const two_cards = "? Hi\n= (Hola|Buenas) [amigo]\n? Bye\n= Adiós\n"

expect with_pattern(two_cards, "Yes", "Sí") fails Refusal { .. }
expect with_pattern(two_cards, "Hi", "(Hola") fails Refusal { message: "a ( has no )" }
expect with_pattern(two_cards, "Hi", " ") fails Refusal { .. }

fn check_adding(answer: Str, other_answer: Str) {
  if words.split(answer).is_empty() { return }
  before = parse(two_cards)
  after = parse(with_pattern(two_cards, "Hi", syntax.escape(answer)))
  expect after.cards.map(card => card.prompt) == ["Hi", "Bye"]
  expect after.cards[1].patterns == ["Adiós"]
  expect after.cards[0].key.correct(words.split(answer)).mark.verdict() == :right

  other = words.split(other_answer)
  (was, now) = (before.cards[0].key.correct(other).mark, after.cards[0].key.correct(other).mark)
  expect (now.word_changes, now.accent_mistakes) <= (was.word_changes, was.accent_mistakes)
  expect was.verdict() != :right or now.verdict() == :right
}

test "any answer can be added, and is then right, and no other gets worse" (
  answer: Text,
  other: Text,
) {
  check_adding(answer, other)
}

test "an answer can't write lines of its own into the file" {
  check_adding(each("Hola\n? Evil\n= x", "a\r\n# b", `(a|b) {c} [d] \`, "a\\\n"), "buenas amigo")
}

test "an added sentence that's nearer in spelling doesn't bring more accent mistakes" {
  before = "? This\n= ésta ésta casá"
  text = each(Text(before), with_pattern(before, "This", "está está casa"))
  expect parse(text).cards[0].key.correct(words.split("ésta ésta casa")).mark
    == marking.Mark { word_changes: 0, accent_mistakes: 1 }
}

const example: [u8] = embed "../examples/spanish/sentences.txt"

test "the example course accepts what it should, and not what it shouldn't" {
  course = parse(example.utf8_lossy())
  (prompt, answer, word_changes) = each(
    ("I'm hungry.", "estoy hambrienta", 0),
    ("The cat is black.", "el gato es negra", 1),
    ("I bought a new computer.", "me compré una nueva computadora", 0),
    ("I bought a new computer.", "compré una ordenador nuevo", 1),
    ("Where do you live?", "dónde vivís vos", 0),
    ("Where do you live?", "dónde vives usted", 1),
    ("We're going to the cinema tomorrow.", "vamos a ir al cine mañana", 0),
    ("We're going to the cinema tomorrow.", "mañana vamos al cine mañana", 1),
  )

  card = course.cards[course.find(prompt) else panic("there's no such card")]
  expect card.key.correct(words.split(answer)).mark
    == marking.Mark { word_changes, accent_mistakes: 0 }
}
