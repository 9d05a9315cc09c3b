// A Session runs the view with no terminal.
import file_details
import io
import system { FakeDisk }
import tasks
import unicode
import zone { Zone }
import ./course { Course }
import ./marking { Verdict }

const sentences = `
  ? The car is red.
  = {g: El|La} {g: (coche|carro)|máquina} es roj{g: o|a}.

  ? I'm here.
  = [Yo] estoy aquí.
  `

fn new_disk() -> FakeDisk {
  var disk = FakeDisk.new()
  disk.files["spanish/sentences.txt"] = copy sentences.bytes
  disk
}

with Fs, Disk, FileInfo, FileControl = new_disk()

type Screen { app: App, session: ui.Session }

fn open() -> Screen {
  course = Course { folder: "spanish" }
  app = App { course, learner: "Ana", time_zone: Zone.new_utc(), deck: course.read_deck() }
  Screen { app, session: ui.Session.new((80, 24)) }
}

// Returns the text on the screen after these keys, without borders and with single spaces.
fn Screen.press(edit self, keys: Str) -> Text {
  @session.send_keys(keys, uses_alt: false)
  frame = @session.render((edit provider) => with ui.View = edit provider { show(edit @app) })
  frame.text().replace("│", " ").words().list().join(" ")
}

test "an answer is marked, and corrected toward the nearest sentence" {
  var screen = open()
  expect screen.press("d").contains("Translate The car is red.")
  expect screen.press("el maquina es roja\r").contains(
    "Answer el maquina es roja Nearest La máquina es roja. ✗ 1 word change, 1 accent mistake "
      + "Words change “el” to “La” Accents maquina → máquina"
  )

  expect screen.press("\r").contains("Sentence 2 of 2")
  expect screen.press("estoy aquí\r").contains("Answer estoy aquí ✓ Right")
  expect screen.press("\r").contains("1 right 0 accents only 1 wrong ✗ The car is red. ✓ I'm here.")
}

test "an answer with no words isn't marked, and Tab shows a way" {
  var screen = open()
  expect not screen.press("d\r ?\r").contains("✗")
  expect screen.press("\t").contains("One way El coche es rojo.")
}

test "the missed sentences come again, until none is left" {
  var screen = open()
  expect screen.press("del carro es rojo\r\restoy aqui\r\r").contains("1 right 1 accents only")
  expect screen.press("a").contains("Sentence 1 of 1")
  summary = screen.press("yo estoy aquí\r\r")
  expect summary.contains("1 right 0 accents only 0 wrong ✓ I'm here.")
  expect not summary.contains("again")
  expect screen.press("\x1b").contains("2 sentences to translate")
}

test "a mixed drill asks each sentence once" {
  var screen = open()
  summary = screen.press("m\t\r\t\r")
  expect summary.count("The car is red.") == 1 and summary.count("I'm here.") == 1
}

test "a mixed drill may begin with any sentence, and asks the missed one again" {
  var screen = open(), firsts = Set<Bool>()
  for _ in 0..30 {
    is_car_first = screen.press("m").contains("The car is red.")
    firsts.add(is_car_first)
    _ = screen.press(if is_car_first { "\t\restoy aquí\r\r" } else { "estoy aquí\r\r\t\r" })
    expect screen.press("a").contains("The car is red.")
    _ = screen.press("\x1b")
  }

  expect firsts.size == 2
}

test "the answers of a later round are saved in the same session" {
  var screen = open()
  _ = screen.press("del carro es rojo\r\rsoy aquí\r\raestoy acá\r")
  saved = screen.app.course.read_sessions().sessions()
  expect saved.map(session => session.attempts.map(attempt => attempt.answer))
    == [["el carro es rojo", "soy aquí", "estoy acá"]]
}

fn session_files() -> List<Text> { Fs.files.keys().filter(name => name.contains("/sessions/")) }

test "a session that can't be saved is saved with a later answer, even in another drill" {
  var screen = open()
  room = Fs.free_bytes
  Fs.free_bytes = 0
  expect screen.press("del coche\r").contains("Not saved yet")
  expect screen.press("\x1b").contains("Not saved yet")

  Fs.free_bytes = room
  expect not screen.press("dla máquina\r").contains("Not saved yet")
  expect session_files().size == 2
}

test "a drill with no answers leaves no file" {
  var screen = open()
  _ = screen.press("d\x1b")
  expect session_files().is_empty()
}

fn write_file(name: Str, text: Str) { Fs.files["spanish/{name}"] = copy text.bytes }

test "earlier attempts are marked by the file as the teacher has edited it" {
  var screen = open()
  expect screen.press("s").contains("No session has been saved yet.")
  _ = screen.press("\x1bdel auto es rojo\r\restoy aqui\r\x1b")
  expect screen.press("s").contains("UTC Ana 0 1 1 0")

  write_file("sentences.txt", sentences.replace("coche|", "coche|auto|"))
  expect screen.press("\x1bs").contains("UTC Ana 1 1 0 1")
  opened = screen.press("\r")
  expect opened.contains("✓ el auto es rojo re-marked ~ estoy aqui")
  expect opened.contains("✓ Right At first 1 word change")
  expect screen.press("\x1b[B").contains("Accents aqui → aquí")
}

test "a drill asks the sentences as the teacher has edited them" {
  var screen = open()
  write_file("sentences.txt", "? Hello\n= Hola")
  expect screen.press("dhola\r").contains("Translate Hello Answer hola ✓ Right")
}

test "an attempt keeps its mark when its sentence leaves the course" {
  var screen = open()
  _ = screen.press("del carro es rojo\r\x1b")
  write_file("sentences.txt", "? Hello\n= Hola")
  expect screen.press("s").contains("Ana 1 0 0 0")
  expect screen.press("\r").contains("so its mark stands. At first Right")
}

test "a damaged session is named, and doesn't hide the others" {
  var screen = open()
  _ = screen.press("del carro es rojo\r\x1b")
  write_file("sessions/torn.json", `{"learner":`)
  write_file("sessions/._torn.json", "A Mac leaves this beside a file that it copies.")
  listed = screen.press("s")
  expect listed.contains("Ana 1 0 0 0")
  expect listed.contains("Left out 1 file that can't be read. sessions/torn.json")
}

test "a mistake that's made in the file meanwhile is shown on the menu" {
  var screen = open()
  write_file("sentences.txt", "? Hello\n= (Hola")
  shown = screen.press(each("p", "d", "m", "s", "r"))
  expect shown.contains("Mixed drill") and shown.contains("sentences.txt, line 2: a ( has no )")
}

// Answers both sentences in a session of its own. An empty answer gives up.
fn Screen.drill_as(edit self, learner: Str, answers: [Str; 2]) {
  @app.learner = learner
  keys = answers.map(answer => if answer.is_empty() { "\t\r" } else { "{answer}\r\r" }).join("")
  expect @press("d{keys}").contains("Round over")
  _ = @press("\x1b")
}

fn after_a_class() -> Screen {
  var screen = open()
  screen.drill_as("Ana", ["el auto es rojo", "estoy aqui"])
  screen.drill_as("Ben", ["¡El auto es ROJO!", "soy aquí"])
  screen.drill_as("Cy", ["el coche es rojo", ""])
  screen
}

test "the teacher sees each unrecognized answer once, with the commonest first" {
  expect open().press("r").contains("There's nothing to review.")
  var screen = after_a_class()
  shown = unicode.lower(screen.press("r"))
  expect shown.contains("3 waiting") and shown.contains("change “auto” to “carro”")
  expect shown.contains("the car is red. 1 soy aquí i'm here. 1 estoy aqui i'm here.")
  expect shown.contains("from ana, ben") or shown.contains("from ben, ana")
}

test "answers that differ only in look-alikes are one row, and are saved as they were written" {
  write_file("sentences.txt", "? No idea.\n= I don't know.\n? It's three.\n= 3時です。")
  var screen = open()
  screen.drill_as("Ana", ["I don´t care", "３時です"])
  screen.drill_as("Ben", ["I don't care", "3時です"])
  shown = screen.press("r")
  expect shown.contains("1 waiting") and shown.contains("2 I don")

  saved = screen.app.course.read_sessions().sessions().sorted_by(session => session.learner[..])
  expect saved.map(session => session.attempts.map(attempt => attempt.answer))
    == [["I don´t care", "３時です"], ["I don't care", "3時です"]]
}

test "each answer in the review is shown with its own card" {
  var screen = after_a_class()
  expect screen.press("r\x1b[B").contains("Translate I'm here. Answer soy aquí Nearest Estoy aquí.")
}

test "a declined answer goes to the end, stays there, and can be taken back" {
  var screen = after_a_class()
  expect screen.press("r\x1b[Bx").contains("1 estoy aqui I'm here. 1 soy aquí I'm here. declined")

  var later = open()
  later.drill_as("Di", ["", "Soy aquí."])
  expect later.press("r").contains("2 waiting")
  expect later.press("\x1b[Fx").contains("3 waiting")
}

test "a damaged list of declined answers isn't overwritten" {
  var screen = after_a_class()
  _ = screen.press("r")
  write_file("declined.json", "[")
  expect screen.press("x").contains("declined.json: ")
  expect Fs.files["spanish/declined.json"] == "[".bytes
}

fn deck_text() -> Text { Fs.files["spanish/sentences.txt"].utf8_lossy() }

test "adding an answer marks the earlier attempts again, and later ones are right" {
  var screen = after_a_class()
  expect screen.press("r\x1b[Ba").contains("Translate I'm here. Add soy aquí")
  expect screen.press("").contains("So far [Yo] estoy aquí.")
  expect screen.press("\r").contains("Added. 1 earlier attempt is now right.")
  expect deck_text() == "{sentences}\n= soy aquí"
  expect screen.press("").contains("2 waiting")
  expect screen.press("\x1bs").contains("Ben 1 0 1 1")
  expect screen.press("\x1bd\t\rSoy aquí\r").contains("✓ Right")
}

test "an attempt is corrected toward a nearer sentence that's added, and shows its first mark" {
  write_file("sentences.txt", "? The car.\n= El coche.")
  var screen = open()
  expect screen.press("del maquina\r").contains("Nearest El coche. ✗ 1 word change Words")
  _ = screen.press("\x1b")
  expect screen.press("ra\x15La máquina.\r").contains("Added. 0 earlier attempts are now right.")
  expect screen.press("\x1bs\r").contains(
    "Nearest La máquina. ✗ 1 word change, 1 accent mistake Words change “el” to “La” "
      + "Accents maquina → máquina At first 1 word change"
  )

  saved = screen.app.course.read_sessions().sessions()
  expect saved[0].attempts[0].mark == marking.Mark { word_changes: 1, accent_mistakes: 0 }
}

test "a learner's brackets aren't added as a pattern" {
  var screen = open()
  screen.drill_as("Ana", ["", "[yo] soy aquí"])
  _ = screen.press("ra\r")
  expect screen.press("\x1bd\t\rsoy aquí\r").contains("✗ 1 word change")
}

test "the teacher can widen an answer, and is told of a mistake in it" {
  var screen = after_a_class()
  expect screen.press("ra\x15El auto es (rojo|colorado\r").contains("Not added: a ( has no )")
  expect deck_text() == sentences
  expect screen.press(").\r").contains("Added. 2 earlier attempts are now right.")
  expect screen.press("\x1bdel auto es colorado\r").contains("✓ Right")
}

test "Escape adds nothing, and a full disk loses neither the file nor the draft" {
  var screen = after_a_class()
  expect not screen.press("ra\x1b").contains("Add a right answer")
  Fs.free_bytes = 0
  expect screen.press("a\r").contains("Add a right answer")
  expect deck_text() == sentences
}

test "what the teacher wrote in an editor during the review is kept" {
  var screen = after_a_class()
  _ = screen.press("r\x1b[Ba")
  write_file("sentences.txt", "? Yes\n= Sí\n{sentences}")
  _ = screen.press("\r")
  expect deck_text() == "? Yes\n= Sí\n{sentences}\n= soy aquí"
}

test "a file that's broken during the review is left as it is" {
  var screen = after_a_class()
  _ = screen.press("r\x1b[Ba")
  (broken, message) = each(
    (concat([sentences, "\n= ", [u8(0xe9)]]), "UTF-8"),
    (concat([sentences, "\nestoy acá"]), "a line has to begin with"),
    (concat(["? Yes\n= Sí"]), "no longer in the course"),
  )

  Fs.files["spanish/sentences.txt"] = broken
  expect screen.press("\r").contains(message)
  expect Fs.files["spanish/sentences.txt"] == broken
}

test "an answer that's added beside a mistake on another card is said to be added" {
  var screen = after_a_class()
  _ = screen.press("ra")
  write_file("sentences.txt", "{sentences}\n= (estoy acá")
  shown = screen.press("\r")
  expect unicode.lower(deck_text()).contains("el auto es rojo")
  expect shown.contains("Added") and shown.contains("a ( has no )")
  expect not shown.contains("cancel")
}

test "whichever file is damaged, the review says that it made a change just if it did" {
  var screen = after_a_class()
  _ = screen.press("r")
  (name, damaged) = each(
    ("sentences.txt", "{sentences}\n= (estoy acá"),
    ("sentences.txt", "{sentences}\n? Unfinished"),
    ("sentences.txt", "{sentences}\nestoy acá"),
    ("sentences.txt", "{sentences}\n{sentences}"),
    ("declined.json", Text("[")),
    ("sessions", Text("This file has taken the folder's place.")),
  )

  if name == "sessions" { io.remove_tree("spanish/sessions") }
  write_file(name, damaged)
  before = copy Fs.files
  (keys, report) = each(("a\r", "Added"), ("x", "Declined"))
  shown = screen.press(keys)
  expect shown.contains(name)
  expect shown.contains(report) == (Fs.files != before)
  expect Fs.files == before or not shown.contains("cancel")
}

// The fake disk only goes by an owner's permissions, so these are the ones that README.md gives a
// learner.
test "in a folder that's prepared for a class, a learner can save, but can't add or decline" {
  io.make_folders("spanish/sessions")
  file_details.chmod("spanish/sessions", 0o1777)
  file_details.chmod("spanish/sentences.txt", 0o444)
  file_details.chmod("spanish", 0o555)
  var screen = after_a_class()
  expect session_files().size == 3

  before = copy Fs.files
  expect screen.press(each("ra\r", "rx")).contains("denied")
  expect Fs.files == before
}

test "a file that's moved away during the review isn't made again" {
  var screen = after_a_class()
  _ = screen.press("ra")
  _ = Fs.files.swap_remove("spanish/sentences.txt")
  expect screen.press("\r").contains("no such file")
  expect not Fs.files.has("spanish/sentences.txt")
}

test "the teacher sees the whole of an answer that takes two lines, and all of its repairs" {
  write_file(
    "sentences.txt",
    "? When we arrived at the station yesterday afternoon, the train had already left without us.\n"
      + "= Cuando llegamos a la estación ayer por la tarde, el tren ya había salido sin nosotros.",
  )

  answer =
    "Cuando llegabamos a la estacion ayer en la tarde, el tren ya habia partido sin nosotros."
  var screen = open()
  _ = screen.press("d{answer}\r\x1b")
  shown = screen.press(each("r", "s\r"))
  expect shown.contains("Answer {answer} Nearest")
  expect shown.contains("change “partido” to “salido” Accents estacion → estación, habia → había")
}

// Each place that shows a card, with the keys that lead there from the menu. `shows` has the first
// letters of the words that belong there: p for the prompt, m for the model and t for what's typed.
table Place  | keys: Str | shows: Str {
  question   | "d"       | "p"
  correction | "d%\r"    | "pmt"
  session    | "s\r\t"   | "pmt"
  review     | "r\t"     | "pmt"
  draft      | "ra"      | "pm"
}

fn numbered(letter: Char, count: Size) -> List<Text> {
  List.filled_by(count, at => "{letter}{at.zero_pad(5)}")
}

test "every word can be scrolled to, however long the sentence is" {
  (place, count, size) = (each(Place.all), each(1, 15, 60), each((80, 24), (40, 14)))
  (prompt, model) = (numbered('p', count).join(" "), numbered('m', count).join(" "))
  typed = numbered('t', count).join(" ")
  write_file("sentences.txt", "? {prompt}\n= {model}")
  var screen = open()
  screen.session.resize(size)
  pasted = "\x1b[200~{typed}\x1b[201~"
  _ = screen.press("d{pasted}\r\x1b")

  var pages: List<Text> = [screen.press(place.keys.replace("%", pasted))]
  for key in ["\x1b[5~", "\x1b[6~"] {
    loop {
      page = screen.press(key)
      if page == pages.last() { break }
      pages.push(page)
    }
  }

  for letter in place.shows.chars {
    for word in numbered(letter, count) { expect pages.any(page => page.contains(word)) }
  }
}

table Move | keys: Str {
  practice | "p"
  drill    | "d"
  mixed    | "m"
  history  | "s"
  review   | "r"
  add      | "a"
  decline  | "x"
  answer   | "un auto\r"
  enter    | "\r"
  tab      | "\t"
  down     | "\x1b[B"
  escape   | "\x1b"
}

test "no keys break a screen of any size, or the course's files" (
  moves: List<Move>,
  columns: u8,
  rows: u8,
  has_lessons: Bool,
) {
  var screen = open()
  screen.drill_as("Ana", ["el auto es rojo", "estoy aqui"])
  if has_lessons {
    write_file("sentences.txt", sentences.replace("? I'm", "* Me\n? I'm"))
  }

  screen.session.resize((columns, rows / 4))
  for move in moves.first_items(30) { _ = screen.press(move.keys) }
  expect screen.app.warning is none and screen.app.unsaved.is_empty()
  expect screen.app.course.read_sessions().problems.is_empty()
  expect screen.app.course.read_deck().cards.size == 2
}

// The rest of this file follows a class through the screens, beside a plain list of what they
// typed. `words` is the answer without capitals or punctuation, and `bare` is that without accents.
table Answer     | typed: Str    | words: Str | bare: Str {
  why            | "¿Por qué?"   | "por qué"  | "por que"
  why_unaccented | "por que"     | "por que"  | "por que"
  because        | "porque"      | "porque"   | "porque"
  because_loudly | "¡PORQUE!"    | "porque"   | "porque"
  reason         | "porqué"      | "porqué"   | "porque"
  bracketed      | "(pues) [sí]" | "pues sí"  | "pues si"
  gave_up        | ""            | ""         | ""
}

table Question | prompt: Str | model: Answer {
  why          | "Why"       | :why
  because      | "Because"   | :because
}

type Action =
  | drill(Answer, Answer)
  | add(u8)
  | decline(u8)
  | drill_on_full_disk(Answer, Answer)
  | restart

data Given { question: Question, answer: Answer }
type Class { given: List<Given> = [], allowed: List<Given>, declined: Set<(Text, Text)> = Set() }

fn Given.id(self) -> (Text, Text) { (@question.prompt, @answer.words) }

fn Class.verdict(self, given: Given) -> Verdict {
  allowed = @allowed.filter(other => other.question == given.question)
  if allowed.any(other => other.answer.words == given.answer.words) { return :right }
  if allowed.any(other => other.answer.bare == given.answer.bare) { :accents_only } else { :wrong }
}

fn Class.drill(edit self, edit screen: Screen, first: Answer, second: Answer) {
  // The list of sessions is in order of time.
  _ = tasks.sleep(1s)
  screen.drill_as("Ana", [first.typed, second.typed])
  @given += [Given { question: :why, answer: first }, Given { question: :because, answer: second }]
}

// Opens the review, moves down to one of its rows, and returns that row's answer.
fn Screen.select(edit self, row: u8) -> Given? {
  _ = @press("r")
  :review(state) = copy @app.screen else panic("the review didn't open")
  if state.items.is_empty() { return none }
  at = Int(row) % state.items.size
  _ = @press("\x1b[H{"\x1b[B".repeat(at)}")
  given_as(state.items[at].id.prompt, state.items[at].answer)
}

fn given_as(prompt: Str, typed: Str) -> Given {
  Given {
    question: Question.all.first_where(question => question.prompt == prompt)
      else panic("nobody was asked that"),
    answer: Answer.all.first_where(answer => answer.typed == typed) else panic("nobody typed that"),
  }
}

// Compares the saved sessions with the class's list, and returns the marks, oldest first.
fn check_history(edit screen: Screen, class: Class) -> List<(Size, Size)> {
  _ = screen.press("s")
  :history(history) = copy screen.app.screen else panic("the history didn't open")
  _ = screen.press("\x1b")
  attempts = history.sessions.reversed().flat_map(session => session.attempts)
  expect attempts.map(graded => given_as(graded.attempt.prompt, graded.attempt.answer))
    == class.given
  expect attempts.map(graded => graded.mark.verdict())
    == class.given.map(given => class.verdict(given))
  attempts.map(graded => (graded.mark.word_changes, graded.mark.accent_mistakes))
}

fn check_review(edit screen: Screen, class: Class) {
  _ = screen.press("r")
  :review(state) = copy screen.app.screen else panic("the review didn't open")
  _ = screen.press("\x1b")
  var times = Map<(Text, Text), Int>()
  for given in class.given {
    if given.answer is not :gave_up and class.verdict(given) is not :right {
      times.increment(given.id())
    }
  }

  expect state.items.size == times.size
  for item in state.items {
    id = given_as(item.id.prompt, item.answer).id()
    expect times.swap_remove(id) == item.times_given and item.is_declined == class.declined.has(id)
  }
}

test "every answer is kept and reviewed, and no mark gets worse" (actions: List<Action>) {
  write_file("sentences.txt", "? Why\n= ¿Por qué?\n? Because\n= porque\n")
  var screen = open(), marks = List<(Size, Size)>()
  var class = Class {
    allowed: Question.all.map(question => Given { question, answer: question.model }),
  }

  class.drill(edit screen, :because, :reason)
  for action in actions.first_items(10) {
    match action {
      :drill(first, second) => class.drill(edit screen, first, second)
      :drill_on_full_disk(first, second) => {
        room = replace(edit Fs.free_bytes, 0)
        class.drill(edit screen, first, second)
        Fs.free_bytes = room
      }
      :add(row) => {
        if screen.select(row) is some(given) {
          now_right = class.given.count(other => other.id() == given.id())
          expect screen.press("a\r").contains("Added. {now_right} earlier")
          class.allowed.push(given)
        }

        _ = screen.press("\x1b")
      }
      :decline(row) => {
        if screen.select(row) is some(given) {
          _ = screen.press("x")
          if not class.declined.add(given.id()) { _ = class.declined.swap_remove(given.id()) }
        }

        _ = screen.press("\x1b")
      }
      :restart => screen = open()
    }

    earlier = replace(edit marks, check_history(edit screen, class))
    for at, mark in earlier { expect marks[at] <= mark }
    check_review(edit screen, class)
  }
}
