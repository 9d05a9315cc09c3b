// How a round's cards are chosen: from the list of lessons, or by the daily practice.
import system { FakeDisk }
import tasks
import zone
import ../helpers { food_and_travel }
import ./driver { User, deck_text, down, escape, open, save, set_up, write_file }

with Fs, Disk, FileInfo, FileControl = FakeDisk.new()

// Returns the prompts of the round that these keys start, and leaves it unanswered.
fn User.round(edit self, keys: Str) -> Text {
  shown = @press(keys)
  :drill(started) = @app.screen else panic("no drill began")
  prompts = started.round.map(card => copy @app.deck.cards[card].prompt)
  expect shown.contains("Sentence 1 of {prompts.size} ")
    and shown.contains("Translate {prompts[0]} ")
  expect @press(escape).contains("Mixed drill")
  prompts.join(" ")
}

test "the lessons are listed, and Enter drills a row" {
  set_up()
  var ana = open()
  expect ana.list().contains("Lesson Sentences New Due Food 2 2 0 Travel 3 3 0 All lessons 5 5 0")
  expect ana.round("d\r") == "A B"
  expect ana.round("d{down}\r") == "C D E"
  expect ana.round("d{down}{down}\r") == "A B C D E"
  expect Fs.files.keys() == ["spanish/sentences.txt"]

  write_file("sentences.txt", food_and_travel.replace("* Food", ""))
  expect ana.list().contains("Due (untitled) 2 2 0 Travel 3 3 0")
}

test "a lesson may be called (untitled) or All lessons" {
  set_up("? A\n= sí\n* (untitled)\n? B\n= sí\n* All lessons\n? C\n= sí")
  var ana = open()
  expect ana.list()
    .contains("(untitled) 1 1 0 (untitled) 1 1 0 All lessons 1 1 0 All lessons 3 3 0")
  expect ana.round("d{down}{down}\r") == "C"
}

test "with one lesson, a drill starts at once" {
  set_up(food_and_travel.replace("* Travel", "").replace("* Food", each("", "* Food")))
  var ana = open()
  expect ana.round("d") == "A B C D E"
  expect ana.press("m").contains("Sentence 1 of 5")
}

test "a mixed drill asks the row's cards in any order" {
  set_up()
  var ana = open(), orders = Set<Text>()
  for _ in 0..100 { orders.add(ana.round("m{down}\r")) }
  expect orders.keys().sorted() == ["C D E", "C E D", "D C E", "D E C", "E C D", "E D C"]
}

test "a drill's session starts at Enter, even if the list was opened the day before" {
  set_up()
  var ana = open()
  _ = ana.press("d")
  _ = tasks.sleep(24h)
  _ = ana.press("\r\t{escape}")
  expect ana.list().contains("Food 2 1 0")
  _ = tasks.sleep(24h)
  expect ana.list().contains("Food 2 1 1")
}

fn save_early_march() {
  save("2027-03-01 09:00", [("A", "sí")])
  save("2027-03-08 09:00", [("B", "tengo hambre")])
  save("2027-03-09 09:00", [("C", "no"), ("C", "sí")])
  save("2027-03-09 10:00", [("C", "sí")])
}

test "each row counts my new and due cards, from the files as they are now" {
  set_up()
  var ana = open(each("Ana", " ana "))
  save_early_march()
  expect ana.list().contains("Food 2 0 1 Travel 3 2 1 All lessons 5 2 2")
  expect ana.round("d\r") == "A B"
  expect open(each("Ben", "")).list().contains("All lessons 5 5 0")

  write_file("sentences.txt", food_and_travel.replace("? A", "? Yes"))
  expect ana.list().contains("Food 2 1 0")
}

test "the list and practice report a damaged session, and go on with the others" {
  set_up()
  save_early_march()
  write_file("sessions/torn.json", `{"learner":`)
  shown = open().list()
  expect shown.contains("All lessons 5 2 2") and shown.contains("can't be read. sessions/torn.json")
  expect open().press("p").contains("can't be read. sessions/torn.json")
  expect open().round("p") == "C A D E"
}

test "answers that aren't saved yet count, though their session has a file" {
  set_up()
  var ana = open()
  _ = ana.press("d\rsí\r\r")
  Fs.free_bytes = 0
  expect ana.press("\t{escape}").contains("Not saved yet")
  expect ana.list().contains("Food 2 0 0")
  expect ana.press("p").contains("Nothing is due until 2027-03-11.")
}

test "if the folder of sessions can't be read, both say so, and count the unsaved ones" {
  set_up()
  write_file("sessions", "This file has taken the folder's place.")
  var ana = open()
  _ = ana.press("d\rsí\r{escape}")
  shown = ana.list()
  expect shown.contains("Food 2 1 0") and shown.contains("The saved sessions can't be read.")
  expect ana.round("p") == "B"
  expect ana.press("p\t{escape}p").contains("until 2027-03-11. The saved sessions can't be read.")
}

test "with no sessions, practice asks the first lesson" {
  set_up()
  var ana = open()
  expect ana.round("p") == "A B"
  write_file("sentences.txt", food_and_travel.replace("* Food", "").replace("* Travel", ""))
  expect ana.round("p") == "A B C D E"
}

test "practice asks what I missed, what else is due, and what's new in the lessons I've begun" {
  set_up()
  var ana = open(each("Ana", " ana "))
  save_early_march()
  expect ana.round("p") == "C A D E"
  expect open(each("Ben", "")).round("p") == "A B"

  write_file("sentences.txt", food_and_travel.replace("* Travel\n? C\n= sí", "? C\n= sí\n* Travel"))
  expect ana.round("p") == "C A"
}

test "an answer that the teacher adds puts off its card, and one that's declined doesn't" {
  set_up()
  save("2027-03-01 09:00", [("B", "tengo hambre")])
  save("2027-03-04 09:00", [("B", "tengo mucha hambre")])
  var ana = open(), teacher = open("")
  expect ana.round("p") == "B A"
  expect teacher.press("rx").contains("declined")
  expect ana.round("p") == "B A"

  expect teacher.press("a\r").contains("Added.")
  expect ana.round("p") == "A"
  expect deck_text().contains("hambre.\n= tengo mucha hambre\n\n* Travel")
  _ = tasks.sleep(7h)
  expect ana.round("p") == "B A"
}

test "a session's day goes by my zone, and one from the future begins no lesson" {
  set_up()
  save("2027-03-10 03:00", [("A", "no")])
  if each(false, true) { save("2028-03-01 09:00", [("A", "sí"), ("C", "sí")]) }
  var ana = open()
  expect ana.round("p") == "B"
  ana.app.time_zone = zone.parse_posix("EST5EDT,M3.2.0,M11.1.0") else panic("that isn't a zone")
  expect ana.round("p") == "A B"
}

fn numbers(first: Size, last: Size) -> List<Text> {
  List.filled_by(last - first + 1, at => "{first + at}")
}

fn set_up_cards(count: Size) {
  set_up(numbers(1, count).map(card => "? {card}\n= sí\n").join(""))
}

// Expects practice to ask just these, has them all right, and returns the screen after the round.
fn User.practice(edit self, prompts: [Text]) -> Text {
  var shown = @press("p")
  for prompt in prompts {
    expect shown.contains("Translate {prompt} ")
    shown = @press("sí\r\r")
  }

  expect shown.contains("Round over")
  _ = @press(escape)
  shown
}

test "practice asks 20 at a time, until nothing is due" {
  set_up_cards(30)
  for (day, first, last, answer) in [(1, 11, 22, "sí"), (3, 1, 10, "sí"), (9, 23, 25, "no")] {
    prompts = numbers(first, last)
    save("2027-03-0{day} 09:00", prompts.map(prompt => (prompt[..], answer)))
  }

  var ana = open()
  expect ana.practice(numbers(23, 25) + numbers(11, 22) + numbers(1, 5)).contains("5 more are due.")
  expect not ana.practice(numbers(6, 10) + numbers(26, 30)).contains("due")

  before = copy Fs.files
  menu = ana.press("p")
  expect menu.contains("Mixed drill") and menu.contains("Nothing is due until 2027-03-13.")
  expect Fs.files == before and ana.app.unsaved.is_empty()
  expect not ana.press("d{escape}").contains("Nothing is due")
}

test "new cards that don't fit aren't said to be due" {
  set_up_cards(21)
  expect not open().practice(numbers(1, 20)).contains("due")
}

test "a practice is saved, repeated and reviewed like any drill" {
  set_up_cards(21)
  prompts = numbers(1, 21)
  save("2027-03-09 09:00", prompts.map(prompt => (prompt[..], "")))
  var ana = open()
  expect ana.press("pclaro\r\r{"sí\r\r".repeat(19)}").contains("1 wrong 1 more is due.")
  expect ana.press("a").contains("Sentence 1 of 1")
  expect ana.press("sí\r\r").contains("0 wrong 1 more is due.")
  expect ana.press("{escape}s").contains("2027-03-10 17:00 UTC Ana 20 0 1")
  expect ana.press("{escape}r").contains("1 claro 1")
  expect ana.round("{escape}p") == "21"
}
