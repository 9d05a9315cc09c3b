// Drives the screens with no terminal, for a course on a fake disk.
import json
import system { FakeDisk }
import tasks
import zone { Zone }
import extra/term_ui as ui
import ../app { App }
import ../course { Course }
import ../helpers { food_and_travel, moment, session_of }
import ../view

with Fs, Disk, FileInfo, FileControl = FakeDisk.new()

pub const car_and_here = `
  ? The car is red.
  = {g: El|La} {g: (coche|carro)|máquina} es roj{g: o|a}.

  ? I'm here.
  = [Yo] estoy aquí.
  `

pub const spanish = Course { folder: "spanish" }
pub const down = "\x1b[B"
pub const escape = "\x1b"

pub fn write_file(name: Str, text: Str) { Fs.files["spanish/{name}"] = copy text.bytes }

// Writes the teacher's file, and waits until 17:00 UTC on 10 March 2027.
pub fn set_up(sentences: Str = food_and_travel) {
  write_file("sentences.txt", sentences)
  _ = tasks.sleep(moment("2027-03-10 17:00") - Clock.now())
}

pub fn save(started: Str, attempts: [(Str, Str)]) {
  session = session_of("Ana", started, attempts)
  spanish.save_session(course.new_session_name(session.started), session)
}

pub data User { app: App, terminal: ui.Session }

pub fn open(learner: Str = "Ana") -> User {
  app = App { course: spanish, learner, time_zone: Zone.new_utc(), deck: spanish.read_deck() }
  User { app, terminal: ui.Session.new((80, 24)) }
}

// Returns the text on the screen after these keys, without borders and with single spaces.
pub fn User.press(edit self, keys: Str) -> Text {
  @terminal.send_keys(keys, uses_alt: false)
  frame = @terminal.render((edit provider) => with ui.View = edit provider { view.show(edit @app) })
  frame.text().replace("│", " ").words().list().join(" ")
}

// The name and the contents of each.
pub fn session_files() -> List<(Text, List<u8>)> {
  Fs.files.keys().filter(name => name.contains("/sessions/")).map(name => (name, Fs.files[name]))
}

pub fn deck_text() -> Text { Fs.files["spanish/sentences.txt"].utf8_lossy() }

pub const example: Str = embed "../../examples/spanish/sentences.txt"

// Starts a drill of just this card, and returns the screen after these keys.
pub fn User.answer(edit self, prompt: Str, keys: Str) -> Text {
  @app.start_drill([@app.deck.find(prompt) else panic("there's no such card")], :as_written)
  @press(keys)
}

// Saves a session of Ben's as the program did before it kept keys, with one answer to card A.
pub fn save_old(answer: Str, word_changes: Size) {
  write_file(
    "sessions/old.json",
    `{"learner":"Ben","started":"2027-03-09T09:00:00Z","attempts":[{"prompt":"A","answer":`
      + "{json.quote(answer)},\"mark\":\{\"word_changes\":{word_changes},\"accent_mistakes\":0}}]}",
  )
}

// Answers both sentences in a session of its own. An empty answer gives up.
pub fn User.drill_as(edit self, learner: Str, answers: [Str; 2]) {
  @app.learner = learner
  keys = answers.map(answer => if answer.is_empty() { "\t\r" } else { "{answer}\r\r" }).join("")
  expect @press("d{keys}").contains("Round over")
  _ = @press(escape)
}

// Returns the screen with the list of lessons, and goes back.
pub fn User.list(edit self) -> Text {
  shown = @press("d")
  expect @press(escape).contains("Mixed drill")
  shown
}
