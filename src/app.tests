// Follows a learner through the list of lessons, the daily practice and the signs for accents, on
// the screens.
import json
import system { FakeDisk }
import tasks
import ./helpers { food_and_travel, moment, session_of }
import ./screens/driver {
  User, deck_text, down, escape, example, open, save, save_old, set_up, spanish, write_file,
}

with Fs, Disk, FileInfo, FileControl = FakeDisk.new()

// Returns the prompts of the round that these keys start, and leaves it unanswered.
fn User.round(edit self, keys: Str) -> Text {
  shown = @press(keys)
  :drill(started) = @app.screen else panic("no drill began")
  prompts = started.round.map(card => copy @app.deck.cards[card].prompt)
  expect shown.contains("Sentence 1 of {prompts.size} ")
    and shown.contains("Translate {prompts[0]} ")
  expect @press(escape).contains("Mixed drill")
  prompts.join(" ")
}

// Returns the screen with the list of lessons, and goes back.
fn User.list(edit self) -> Text {
  shown = @press("d")
  expect @press(escape).contains("Mixed drill")
  shown
}

test "the lessons are listed, and Enter drills a row" {
  set_up()
  var ana = open()
  expect ana.list().contains("Lesson Sentences New Due Food 2 2 0 Travel 3 3 0 All lessons 5 5 0")
  expect ana.round("d\r") == "A B"
  expect ana.round("d{down}\r") == "C D E"
  expect ana.round("d{down}{down}\r") == "A B C D E"
  expect Fs.files.keys() == ["spanish/sentences.txt"]

  write_file("sentences.txt", food_and_travel.replace("* Food", ""))
  expect ana.list().contains("Due (untitled) 2 2 0 Travel 3 3 0")
}

test "with one lesson, a drill starts at once" {
  set_up(food_and_travel.replace("* Travel", "").replace("* Food", each("", "* Food")))
  var ana = open()
  expect ana.round("d") == "A B C D E"
  expect ana.press("m").contains("Sentence 1 of 5")
}

test "a mixed drill asks the row's cards in any order" {
  set_up()
  var ana = open(), orders = Set<Text>()
  for _ in 0..100 { orders.add(ana.round("m{down}\r")) }
  expect orders.keys().sorted() == ["C D E", "C E D", "D C E", "D E C", "E C D", "E D C"]
}

test "a drill's session starts at Enter, even if the list was opened the day before" {
  set_up()
  var ana = open()
  _ = ana.press("d")
  _ = tasks.sleep(24h)
  _ = ana.press("\r\t{escape}")
  expect ana.list().contains("Food 2 1 0")
  _ = tasks.sleep(24h)
  expect ana.list().contains("Food 2 1 1")
}

fn save_early_march() {
  save("2027-03-01 09:00", [("A", "sí")])
  save("2027-03-08 09:00", [("B", "tengo hambre")])
  save("2027-03-09 09:00", [("C", "no"), ("C", "sí")])
  save("2027-03-09 10:00", [("C", "sí")])
}

test "each row counts my new and due cards, from the files as they are now" {
  set_up()
  var ana = open(each("Ana", " ana "))
  save_early_march()
  expect ana.list().contains("Food 2 0 1 Travel 3 2 1 All lessons 5 2 2")
  expect ana.round("d\r") == "A B"
  expect open(each("Ben", "")).list().contains("All lessons 5 5 0")

  write_file("sentences.txt", food_and_travel.replace("? A", "? Yes"))
  expect ana.list().contains("Food 2 1 0")
}

test "the list and practice report a damaged session, and go on with the others" {
  set_up()
  save_early_march()
  write_file("sessions/torn.json", `{"learner":`)
  shown = open().list()
  expect shown.contains("All lessons 5 2 2") and shown.contains("can't be read. sessions/torn.json")
  expect open().press("p").contains("can't be read. sessions/torn.json")
  expect open().round("p") == "C A D E"
}

test "answers that aren't saved yet count, though their session has a file" {
  set_up()
  var ana = open()
  _ = ana.press("d\rsí\r\r")
  Fs.free_bytes = 0
  expect ana.press("\t{escape}").contains("Not saved yet")
  expect ana.list().contains("Food 2 0 0")
  expect ana.press("p").contains("Nothing is due until 2027-03-11.")
}

test "if the folder of sessions can't be read, both say so, and count the unsaved ones" {
  set_up()
  write_file("sessions", "This file has taken the folder's place.")
  var ana = open()
  _ = ana.press("d\rsí\r{escape}")
  shown = ana.list()
  expect shown.contains("Food 2 1 0") and shown.contains("The saved sessions can't be read.")
  expect ana.round("p") == "B"
  expect ana.press("p\t{escape}p").contains("until 2027-03-11. The saved sessions can't be read.")
}

test "with no sessions, practice asks the first lesson" {
  set_up()
  var ana = open()
  expect ana.round("p") == "A B"
  write_file("sentences.txt", food_and_travel.replace("* Food", "").replace("* Travel", ""))
  expect ana.round("p") == "A B C D E"
}

test "practice asks what I missed, what else is due, and what's new in the lessons I've begun" {
  set_up()
  var ana = open(each("Ana", " ana "))
  save_early_march()
  expect ana.round("p") == "C A D E"
  expect open(each("Ben", "")).round("p") == "A B"

  write_file("sentences.txt", food_and_travel.replace("* Travel\n? C\n= sí", "? C\n= sí\n* Travel"))
  expect ana.round("p") == "C A"
}

test "an answer that the teacher adds puts off its card, and one that's declined doesn't" {
  set_up()
  save("2027-03-01 09:00", [("B", "tengo hambre")])
  save("2027-03-04 09:00", [("B", "tengo mucha hambre")])
  var ana = open(), teacher = open("")
  expect ana.round("p") == "B A"
  expect teacher.press("rx").contains("declined")
  expect ana.round("p") == "B A"

  expect teacher.press("a\r").contains("Added.")
  expect ana.round("p") == "A"
  expect deck_text().contains("hambre.\n= tengo mucha hambre\n\n* Travel")
  _ = tasks.sleep(7h)
  expect ana.round("p") == "B A"
}

test "a session's day goes by my zone, and one from the future begins no lesson" {
  set_up()
  save("2027-03-10 03:00", [("A", "no")])
  if each(false, true) { save("2028-03-01 09:00", [("A", "sí"), ("C", "sí")]) }
  var ana = open()
  expect ana.round("p") == "B"
  ana.app.time_zone = zone.parse_posix("EST5EDT,M3.2.0,M11.1.0") else panic("that isn't a zone")
  expect ana.round("p") == "A B"
}

fn numbers(first: Size, last: Size) -> List<Text> {
  List.filled_by(last - first + 1, at => "{first + at}")
}

fn set_up_cards(count: Size) {
  set_up(numbers(1, count).map(card => "? {card}\n= sí\n").join(""))
}

// Expects practice to ask just these, has them all right, and returns the screen after the round.
fn User.practice(edit self, prompts: [Text]) -> Text {
  var shown = @press("p")
  for prompt in prompts {
    expect shown.contains("Translate {prompt} ")
    shown = @press("sí\r\r")
  }

  expect shown.contains("Round over")
  _ = @press(escape)
  shown
}

test "practice asks 20 at a time, until nothing is due" {
  set_up_cards(30)
  for (day, first, last, answer) in [(1, 11, 22, "sí"), (3, 1, 10, "sí"), (9, 23, 25, "no")] {
    prompts = numbers(first, last)
    save("2027-03-0{day} 09:00", prompts.map(prompt => (prompt[..], answer)))
  }

  var ana = open()
  expect ana.practice(numbers(23, 25) + numbers(11, 22) + numbers(1, 5)).contains("5 more are due.")
  expect not ana.practice(numbers(6, 10) + numbers(26, 30)).contains("due")

  before = copy Fs.files
  menu = ana.press("p")
  expect menu.contains("Mixed drill") and menu.contains("Nothing is due until 2027-03-13.")
  expect Fs.files == before and ana.app.unsaved.is_empty()
  expect not ana.press("d{escape}").contains("Nothing is due")
}

test "new cards that don't fit aren't said to be due" {
  set_up_cards(21)
  expect not open().practice(numbers(1, 20)).contains("due")
}

test "a practice is saved, repeated and reviewed like any drill" {
  set_up_cards(21)
  prompts = numbers(1, 21)
  save("2027-03-09 09:00", prompts.map(prompt => (prompt[..], "")))
  var ana = open()
  expect ana.press("pclaro\r\r{"sí\r\r".repeat(19)}").contains("1 wrong 1 more is due.")
  expect ana.press("a").contains("Sentence 1 of 1")
  expect ana.press("sí\r\r").contains("0 wrong 1 more is due.")
  expect ana.press("{escape}s").contains("2027-03-10 17:00 UTC Ana 20 0 1")
  expect ana.press("{escape}r").contains("1 claro 1")
  expect ana.round("{escape}p") == "21"
}

fn saved_answers() -> List<Text> {
  spanish.read_sessions().sessions().flat_map(saved => saved.attempts.map(one => one.answer))
}

test "the box shows my keys, and Enter marks, shows and saves their accents" {
  set_up(example)
  var ana = open()
  expect ana.answer("I bought a new computer.", "compre' un ordenador nuevo")
    .contains(`Answer compre' un ordenador nuevo Signs e' → é e\ → è e^ → ê u" → ü n~ → ñ`)

  shown = ana.press("\r")
  expect shown.contains("Answer compré un ordenador nuevo ✓ Right") and not shown.contains("Signs")
  expect saved_answers() == ["compré un ordenador nuevo"]

  _ = ana.press(escape)
  _ = tasks.sleep(48h)
  expect ana.list().contains("At home 4 3 0")
  _ = tasks.sleep(24h)
  expect ana.list().contains("At home 4 3 1")
  expect ana.press("pcompre' un ordenador nuevo\r").contains("compré un ordenador nuevo ✓ Right")
}

const house = "The house is small."
const coffee = "Could I have a coffee, please?"
const hungry = "I'm hungry."

test "Sessions gives an answer with signs the text and the mark that I was shown" {
  (prompt, keys, saved, verdict) = each(
    (house, "LA CASA ES PEQUEN~A", "LA CASA ES PEQUEÑA", "✓ Right"),
    (house, "la casa es pequena", "la casa es pequena", "Right words, 1 accent mistake"),
    (coffee, "Podri'a tomar un café, por favor", "Podría tomar un café, por favor", "✓ Right"),
    (
      coffee,
      `Podri\a tomar un cafe, por favor`,
      "Podrìa tomar un cafe, por favor",
      "Right words, 2 accent mistakes Accents Podrìa → Podría, cafe → café",
    ),
    (hungry, "tengo ha'mbre", "tengo hámbre", "Right words, 1 accent mistake"),
    (hungry, "tengo ' hambre", "tengo ' hambre", "✓ Right"),

    // A ~ that stands alone is a word.
    (hungry, "tengo ~ hambre", "tengo ~ hambre", "✗ 1 word change Words remove “~”"),
  )

  set_up(example)
  var ana = open()
  for shown in [ana.answer(prompt, "{keys}\r"), ana.press("{escape}s\r")] {
    expect shown.contains("Answer {saved} ") and shown.contains(verdict)
    expect not shown.contains("At first")
  }

  expect saved_answers() == [saved]
}

test "a drill accepts the teacher's own apostrophes" {
  set_up("? A\n= Je sais qu'il a été là.")
  keys = each("je sais qu'il a été là", `je sais qu'il a e'te' la\`)
  expect open().press("d{keys}\r").contains("Answer je sais qu'il a été là ✓ Right")
  expect saved_answers() == ["je sais qu'il a été là"]
}

test "signs in a session that's already saved stay as they are" {
  set_up(example)
  write_file(
    "sessions/old.json",
    `{"learner":"Ana","started":"2027-03-09T09:00:00Z","attempts":[{"prompt":"The house is small.",`
      + `"answer":"la casa es pequen~a","mark":{"word_changes":1,"accent_mistakes":0}}]}`,
  )

  before = copy Fs.files
  expect open().press("s").contains("Ana 0 0 1 0")
  expect open()
    .press(each("s\r", "r"))
    .contains("Answer la casa es pequen~a Nearest La casa es pequeña. ✗ 1 word change Words")

  expect open().list().contains("At home 4 3 1")
  expect Fs.files == before
}

test "an answer that passed without its minus is re-marked, and its file stays as it was" {
  set_up("? A\n= Es sind –5 Grad.")
  save_old("Es sind 5 Grad", word_changes: 0)
  before = copy Fs.files
  expect open().press("s").contains("Ben 0 0 1 1")
  expect open().press("s\r").contains("✗ 1 word change Words change “5” to “–5” At first Right")
  expect Fs.files == before
}

test "a wrong accent doesn't pass for punctuation when my keys are marked again" {
  set_up("? A\n= Il a faim.")
  expect open().press("dil a\\ faim\r").contains("Right words, 1 accent mistake")
  expect open().press("s\r").contains("Right words, 1 accent mistake")
}

test "a sign that the card has stays, though my mark is no better for it" {
  set_up("? A\n= If you come, I'll go.")
  var ana = open()
  for keys in ["dI'll go if you come\r", "{escape}s\r", "{escape}{escape}r"] {
    shown = ana.press(keys)
    expect shown.contains("Answer I'll go if you come") and shown.contains("✗ 4 word changes")
    expect not shown.contains("Typed")
  }

  expect not ana.press("a").contains("Typed")
}

test "keys that are right for one line are right for its card" {
  set_up("? A\n= Un po' di pane, perché no?\n= Perche' no? Un po' di pane.")
  expect open().press("dun po' di pane perche' no\r").contains("✓ Right")
  expect saved_answers() == ["un po' di pane perché no"]
}

test "Sessions shows my keys when their card has left the course" {
  set_up("? A\n= sí")
  _ = open().press("dsi'\r")
  write_file("sentences.txt", "? B\n= no")
  expect open().press("s\r").contains("Typed si' Answer sí This sentence has left")
}

test "each .json file that's directly in sessions/ counts, even a copy, and no other does" {
  set_up("? A\n= sí")
  saved = json.encode(session_of("Ana", "2027-03-10 09:00", [("A", "claro")]))
  for name in ["x.json", "x (1).json", "y.JSON", "z.json.txt", "ana/x.json"] {
    write_file("sessions/{name}", saved)
  }

  listed = open().press("s")
  expect listed.count("UTC Ana") == 2 and not listed.contains("can't be read")
  var teacher = open("")
  shown = teacher.press("r")
  expect shown.contains(": 1 waiting") and shown.contains(" 2 claro A")
  expect teacher.press("a\r").contains("Added. 2 earlier attempts are now right.")

  // The copy is a repeat on the same day, so the run is 1.
  expect open().press("p").contains("Nothing is due until 2027-03-13.")
}

test "Tab discards what I've typed, and counts as wrong" {
  set_up("? A\n= sí")
  expect open().press("dsi'\t").contains("One way sí")
  [attempt] = spanish.read_sessions().sessions()[0].attempts else panic("there's one attempt")
  expect attempt.answer == "" and attempt.keys is none

  shown = open().press("s\r")
  expect shown.contains("✗ (no answer)") and not shown.contains("Typed")
  expect open().press("r").contains(": 0 waiting")
  expect open().press("p").contains("Nothing is due until 2027-03-11.")
}

test "a lesson may be called (untitled) or All lessons" {
  set_up("? A\n= sí\n* (untitled)\n? B\n= sí\n* All lessons\n? C\n= sí")
  var ana = open()
  expect ana.list()
    .contains("(untitled) 1 1 0 (untitled) 1 1 0 All lessons 1 1 0 All lessons 3 3 0")
  expect ana.round("d{down}{down}\r") == "C"
}

test "a line's own signs stay or go together, and a word that it lacks follows the table" {
  albanian = `Më tha: "eja me ne".`
  (line, keys, answer, verdict) = each(
    (
      albanian,
      `Me" tha: "eja me ne"`,
      `Me" tha: "eja me ne"`,
      "words, 1 accent mistake Accents Me → Më",
    ),
    (albanian, `Më tha: "eja me ne"`, `Më tha: "eja me ne"`, "✓ Right"),
    ("We were late.", "We we're late", "We wére late", "Right words, 1 accent mistake"),
  )

  set_up("? A\n= {line}")
  shown = open().press("d{keys}\r")
  expect shown.contains("Answer {answer} ") and shown.contains(verdict)
}

test "a # after a pattern doesn't begin a comment" {
  set_up("? A\n= Tengo hambre. # informal")
  expect open().press("dtengo hambre\r").contains("✗ 2 word changes Words add “#”, add “informal”")
}
