// What holds on every screen. Each screen's own tests are beside it, in screens/.
import system { FakeDisk }
import tasks
import ./screens/driver { car_and_here, down, escape, open, set_up, spanish, write_file }

with Fs, Disk, FileInfo, FileControl = FakeDisk.new()

test "a mistake that's made in the file meanwhile is shown on the menu" {
  set_up(car_and_here)
  var user = open()
  write_file("sentences.txt", "? Hello\n= (Hola")
  shown = user.press(each("p", "d", "m", "s", "r"))
  expect shown.contains("Mixed drill") and shown.contains("sentences.txt, line 2: a ( has no )")
}

// Each place that shows a card, with the keys that lead there from the menu. `shows` has the first
// letters of the words that belong there: p for the prompt, m for the model and t for what's typed.
table Place  | keys: Str | shows: Str {
  question   | "d"       | "p"
  correction | "d%\r"    | "pmt"
  session    | "s\r\t"   | "pmt"
  review     | "r\t"     | "pmt"
  draft      | "ra"      | "pm"
}

fn numbered(letter: Char, count: Size) -> List<Text> {
  List.filled_by(count, at => "{letter}{at.zero_pad(5)}")
}

test "every word can be scrolled to, however long the sentence is" {
  (place, count, size) = (each(Place.all), each(1, 15, 60), each((80, 24), (40, 14)))
  (prompt, model) = (numbered('p', count).join(" "), numbered('m', count).join(" "))
  typed = numbered('t', count).join(" ")
  set_up("? {prompt}\n= {model}")
  var user = open()
  user.terminal.resize(size)
  pasted = "\x1b[200~{typed}\x1b[201~"
  _ = user.press("d{pasted}\r{escape}")

  var pages: List<Text> = [user.press(place.keys.replace("%", pasted))]
  for key in ["\x1b[5~", "\x1b[6~"] {
    loop {
      page = user.press(key)
      if page == pages.last() { break }
      pages.push(page)
    }
  }

  for letter in place.shows.chars {
    for word in numbered(letter, count) { expect pages.any(page => page.contains(word)) }
  }
}

table Move | keys: Str {
  practice | "p"
  drill    | "d"
  mixed    | "m"
  history  | "s"
  review   | "r"
  add      | "a"
  decline  | "x"
  answer   | "un auto\r"
  enter    | "\r"
  tab      | "\t"
  down     | "\x1b[B"
  escape   | "\x1b"
}

test "no keys break a screen of any size, or the course's files" (
  moves: List<Move>,
  columns: u8,
  rows: u8,
  has_lessons: Bool,
) {
  set_up(car_and_here)
  var user = open()
  user.drill_as("Ana", ["el auto es rojo", "estoy aqui"])
  if has_lessons {
    write_file("sentences.txt", car_and_here.replace("? I'm", "* Me\n? I'm"))
  }

  user.terminal.resize((columns, rows / 4))
  for move in moves.first_items(30) { _ = user.press(move.keys) }
  expect user.app.warning is none and user.app.unsaved.is_empty()
  expect spanish.read_sessions().problems.is_empty()
  expect spanish.read_deck().cards.size == 2
}
