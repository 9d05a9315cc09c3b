// Types into the built program, PROGRAM, on a terminal of its own, and checks what it draws. It
// goes once through a lesson, and then through the largest inputs that a school might have.
import exec
import io
import json { Json }
import settings
import tasks
import time
import extra/tui

// `screen` is a terminal emulator, which the program's output is played on.
type User { child: exec.Child, screen: tui.Pane }

fn start(name: Str, sentences: Str) -> User {
  program = settings.program("PROGRAM") else panic("PROGRAM isn't set")
  options = exec.Start {
    input: :terminal,
    output: :terminal,
    rows: 24,
    columns: 80,
    input_permit: exec.any_input(),
  }

  folder: Path = "./{name}"
  io.make_folders(folder)
  io.save("{folder}/sentences.txt", sentences)
  :started(child) =
    exec.start("{program} {exec.any_argument(name)}", options) else panic("it didn't start")
  var user = User { child, screen: tui.Pane.new(80, 24, 0) }
  user.press("", "to translate")
  user
}

// Types the keys, waits until the screen shows the text, and prints how long that took.
fn User.press(edit self, keys: Str, text: Str) {
  began = Clock.monotonic()
  terminal = Exec.stream(@child, :input) else panic("it has no terminal")
  terminal.add(keys.bytes)
  while not @screen.frame(0).text().contains(text) {
    output = tasks.limit_waits(60s, () => terminal.next()) catch _ { none }
    _ = @screen.push(output else panic("it didn't show {text}, but {@screen.frame(0).text()}"))
  }

  Console.print("{(Clock.monotonic() - began).ms()} ms: {text}")
}

fn User.quit(edit self) {
  @press("\x1b", "to translate")
  terminal = Exec.stream(@child, :input) else panic("it has no terminal")
  terminal.add("q".bytes)

  // Read to the end, since it can't end while the terminal's buffer is full.
  while tasks.limit_waits(10s, () => terminal.next()) is not none {}
  if not exec.wait_for_end(@child) is :exited(0) { panic("it didn't end cleanly") }
}

const car = `[Yo] tengo {g: un|una} {g: (coche|carro)|moto} [muy] rápid{g: o|a} [en casa].`

fn lesson() {
  var user = start("lesson", "? I have a fast car.\n= {car}\n")
  user.press("dtengo un auto rápido\r", "change “auto” to “carro”")
  user.press("\x1b", "to translate")
  user.press("ra\r", "1 earlier attempt is now right")
  user.quit()
  if not io.read_text("lesson/sentences.txt").ends_with("\n= tengo un auto rápido\n") {
    panic("the answer wasn't added")
  }
}

fn pasted(text: Str) -> Text { "\x1b[200~{text}\x1b[201~\r" }

// A paragraph with 100 links, a sentence with 12 that all overlap, and a pasted essay.
fn long_sentences() {
  paragraph = List.filled_by(100, at => car.replace("g:", "g{at}:")).join(" ")
  crossed = overlapping_links(12)
  var user = start("long", "? A\n= {paragraph}\n? B\n= {crossed}\n? C\n= {car}\n")
  user.press("d{pasted("tengo un moto rápida. ".repeat(100))}", "Answer     tengo un moto")
  user.press("\r", "Sentence 2")
  user.press("{"el ".repeat(12)}{"la ".repeat(12)}\r", "12 word changes")
  user.press("\r", "Sentence 3")
  user.press("{pasted("tengo un coche. ".repeat(3000))}\r", "Round over")
  user.quit()
}

// Signs for accents beside the teacher's apostrophes: in a sentence, an essay, one huge word and
// a chain of quotations.
fn many_signs() {
  cards = List.filled_by(4, at => "? {at}\n= Jusqu'à l'été.\n")
  keys = `jusqu'a\ l'e'te' `
  var user = start("signs", cards.join(""))
  user.press("d{keys}\r", "✓ Right")
  user.press("\r", "Sentence 2")
  user.press(pasted(keys.repeat(3000)), "Answer     jusqu'à l'été")
  user.press("\r", "Sentence 3")
  user.press(pasted("e'".repeat(25_000)), "Answer     ééé")
  user.press("\r", "Sentence 4")
  user.press("{pasted("qu'« ".repeat(10_000))}\r", "Round over")
  user.press("\x1b", "to translate")

  // Left as it was typed, the chain is one word, which needs the fewest changes.
  user.press("r", "1 qu'« qu'« qu'«")
  user.quit()
}

// Too many groups for one word, and then as many as it may have.
fn long_word() {
  var user = start("word", "? A\n= a\n")
  io.save("word/sentences.txt", "? A\n= {"(a|b)".repeat(40)}\n")
  user.press("d", "too many groups")
  io.save("word/sentences.txt", "? A\n= {"(a|b)".repeat(20)}\n")
  user.press("d{"ab".repeat(10)}\r", "✓ Right")
  user.quit()
}

fn overlapping_links(count: Size) -> Text {
  List.filled_by(count, at => "\{g{at}: el|la} ").join("").repeat(2)
}

// Too many links that all overlap, and then as many as a pattern may have.
fn many_links() {
  var user = start("links", "? A\n= a\n")
  io.save("links/sentences.txt", "? A\n= {overlapping_links(17)}\n")
  user.press("d", "line 2: too many links")
  io.save("links/sentences.txt", "? A\n= {overlapping_links(16)}\n")
  user.press("d{"el la ".repeat(16)}\r", "✓ Right")
  user.quit()
}

// A session's file. These aren't the program's own types, so a change to those would be noticed.
data Session { learner: Text, started: Text, attempts: List<Attempt> }
data Attempt { prompt: Text, answer: Text, keys: Text? = none, mark: Mark }
data Mark { word_changes: Int, accent_mistakes: Int }

Session is Json

// Saves 2,000 sessions of 30 attempts, both numbered through the year. `sitting` gives a session's
// learner and its starting time.
fn save_year(name: Str, sitting: fn(Int) -> (Text, Text), attempt: fn(Int) -> Attempt) {
  io.make_folders("./{name}/sessions")
  for number in 0..2000 {
    (learner, started) = sitting(number)
    attempts = List.filled_by(30, at => attempt(number * 30 + at))
    saved = json.encode(Session { learner, started, attempts })
    io.save("./{name}/sessions/{number}.json", saved, durable: false)
  }
}

const ana_in_january: (Text, Text) = ("Ana", "2027-01-07T09:00:00Z")

// Each number gives another answer, and they go round the cards.
fn wrong_attempt(number: Int, cards: Int) -> Attempt {
  Attempt {
    prompt: "{number % cards}",
    answer: "tengo un auto{number} rápido",
    mark: Mark { word_changes: 1, accent_mistakes: 0 },
  }
}

// The same, with an apostrophe that was taken for an accent.
fn attempt_with_keys(number: Int, cards: Int) -> Attempt {
  Attempt {
    prompt: "{number % cards}",
    answer: "Ím hungry {number}",
    keys: "I'm hungry {number}",
    mark: Mark { word_changes: 2, accent_mistakes: 0 },
  }
}

// A year of a class: 1,000 sentences, and 60,000 attempts, of which 10,000 are different.
fn school_year() {
  save_year("year", _ => ana_in_january, at => wrong_attempt(at % 10_000, cards: 1000))
  var user = start("year", List.filled_by(1000, at => "? {at}\n= {car}\n").join(""))
  user.press("s", "Re-marked")
  user.press("\x1b", "to translate")
  user.press("r", "10000 waiting")
  user.press("x", "9999 waiting")
  user.press("a\r", "6 earlier attempts are now right")
  user.quit()
}

// The same year with keys in every attempt, and ten more lines on each card.
fn year_of_keys() {
  save_year("keys", _ => ana_in_january, at => attempt_with_keys(at % 10_000, cards: 1000))
  lines = List.filled_by(10, at => "= I('m| am) [very] famished {at}.\n").join("")
  var user = start("keys", List.filled_by(1000, at => "? {at}\n= {car}\n{lines}").join(""))
  user.press("s", "Re-marked")
  user.press("\x1b", "to translate")
  user.press("r", "Typed      I'm hungry")
  user.press("a\x15I'm hungry (0|1000)\r", "12 earlier attempts are now right")
  user.quit()
}

// The class takes turns, a day each.
fn class_sitting(day: Int, class_size: Size) -> (Text, Text) {
  learner = if day % class_size == 0 { "" } else { "Learner {day % class_size}" }
  (learner, time.format(Moment.from_seconds(1_577_880_000) + 24h * day))
}

// 600 sentences in 30 lessons, and 60,000 wrong attempts in 2020, no two at one card on one day.
// The learner has no name, and has their share of the sessions, which covers every card.
fn practice_year(class_size: Size) {
  name = "class-of-{class_size}"
  save_year(
    name,
    at => class_sitting(at / 20, class_size),
    at => wrong_attempt(at % 9600, cards: 600),
  )
  cards = List.filled_by(600, at => {
    title = if at % 20 == 0 { "* Week {at / 20 + 1}\n" } else { "" }
    "{title}? {at}\n= {car}\n"
  })

  var user = start(name, cards.join(""))
  user.press("s", "Re-marked")
  user.press("\x1b", "to translate")
  user.press("d", "Week 1")
  user.press("\x1b[F", "All lessons")
  user.press("\r", "Sentence 1 of 600")
  user.press("\x1b", "to translate")
  user.press("p", "Sentence 1 of 20")
  user.press("\t\r".repeat(20), "580 more are due.")
  user.quit()
}

fn main() {
  lesson()
  long_sentences()
  many_signs()
  long_word()
  many_links()
  school_year()
  year_of_keys()
  practice_year(25)
  practice_year(1)
}
