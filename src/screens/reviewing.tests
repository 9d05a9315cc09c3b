import file_details
import io
import system { FakeDisk }
import tasks
import unicode
import ../marking
import ./driver {
  User, car_and_here, deck_text, down, escape, example, open, save, save_old, session_files, set_up,
  spanish, write_file,
}

with Fs, Disk, FileInfo, FileControl = FakeDisk.new()

fn after_a_class() -> User {
  set_up(car_and_here)
  var user = open()
  user.drill_as("Ana", ["el auto es rojo", "estoy aqui"])
  user.drill_as("Ben", ["¡El auto es ROJO!", "soy aquí"])
  user.drill_as("Cy", ["el coche es rojo", ""])
  user
}

test "the teacher sees each unrecognized answer once, with the commonest first" {
  set_up(car_and_here)
  expect open().press("r").contains("There's nothing to review.")
  var user = after_a_class()
  shown = unicode.lower(user.press("r"))
  expect shown.contains("3 waiting") and shown.contains("change “auto” to “carro”")
  expect shown.contains("the car is red. 1 soy aquí i'm here. 1 estoy aqui i'm here.")
  expect shown.contains("from ana, ben") or shown.contains("from ben, ana")
}

test "answers that differ only in look-alikes are one row, and are saved as they were written" {
  set_up("? No idea.\n= I don't know.\n? It's three.\n= 3時です。")
  var user = open()
  user.drill_as("Ana", ["I don´t care", "３時です"])
  user.drill_as("Ben", ["I don't care", "3時です"])
  shown = user.press("r")
  expect shown.contains("1 waiting") and shown.contains("2 I don")

  saved = spanish.read_sessions().sessions().sorted_by(session => session.learner[..])
  expect saved.map(session => session.attempts.map(attempt => attempt.answer))
    == [["I don´t care", "３時です"], ["I don't care", "3時です"]]
}

test "a sign and a real accent are one row in the review" {
  set_up(example)
  cinema = "We're going to the cinema tomorrow."
  _ = open("Ana").answer(cinema, "iremos al cine man~ana\r")
  _ = open("Ben").answer(cinema, "iremos al cine mañana\r")

  var teacher = open("")
  shown = teacher.press("r")
  expect shown.contains("1 waiting") and shown.contains("2 iremos al cine mañana")
  expect teacher.press("a\r").contains("Added. 2 earlier attempts are now right.")
  expect deck_text().contains("\n= iremos al cine mañana\n")
}

test "a row shows the keys of whichever attempt has them" {
  set_up("? A\n= Tengo hambre.")
  with_signs = each(0..3)
  for at in 0..3 {
    _ = open().press(if at == with_signs { "dse'\r" } else { "dsé\r" })
    _ = tasks.sleep(1s)
  }

  shown = open("").press("r")
  expect shown.contains("1 waiting") and shown.contains("Typed se' Answer sé")
}

test "each answer in the review is shown with its own card" {
  var user = after_a_class()
  expect user.press("r{down}").contains("Translate I'm here. Answer soy aquí Nearest Estoy aquí.")
}

test "the teacher sees the whole of an answer that takes two lines, and all of its repairs" {
  set_up(
    "? When we arrived at the station yesterday afternoon, the train had already left without us.\n"
      + "= Cuando llegamos a la estación ayer por la tarde, el tren ya había salido sin nosotros."
  )

  answer =
    "Cuando llegabamos a la estacion ayer en la tarde, el tren ya habia partido sin nosotros."
  var user = open()
  _ = user.press("d{answer}\r{escape}")
  shown = user.press(each("r", "s\r"))
  expect shown.contains("Answer {answer} Nearest")
  expect shown.contains("change “partido” to “salido” Accents estacion → estación, habia → había")
}

test "a declined answer goes to the end, stays there, and can be taken back" {
  set_up(car_and_here)
  var user = after_a_class()
  expect user.press("r{down}x").contains("1 estoy aqui I'm here. 1 soy aquí I'm here. declined")

  var later = open()
  later.drill_as("Di", ["", "Soy aquí."])
  expect later.press("r").contains("2 waiting")
  expect later.press("\x1b[Fx").contains("3 waiting")
}

test "a declined answer waits again if its words have changed, and can be declined anew" {
  set_up("? A\n= Seite 9")
  save("2027-03-10 09:00", [("A", "Seiten 10–12")])
  write_file("declined.json", `{"answers":[{"prompt":"A","spelling":"seiten 10 12"}]}`)
  var teacher = open("")
  expect teacher.press("r").contains(": 1 waiting")
  _ = teacher.press("x")

  shown = open("").press("r")
  expect shown.contains(": 0 waiting") and shown.contains("Seiten 10–12 A declined")
}

test "a damaged list of declined answers isn't overwritten" {
  var user = after_a_class()
  _ = user.press("r")
  write_file("declined.json", "[")
  expect user.press("x").contains("declined.json: ")
  expect Fs.files["spanish/declined.json"] == "[".bytes
}

test "adding an answer marks the earlier attempts again, and later ones are right" {
  var user = after_a_class()
  expect user.press("r{down}a").contains("Translate I'm here. Add soy aquí")
  expect user.press("").contains("So far [Yo] estoy aquí.")
  expect user.press("\r").contains("Added. 1 earlier attempt is now right.")
  expect deck_text() == "{car_and_here}\n= soy aquí"
  expect user.press("").contains("2 waiting")
  expect user.press("{escape}s").contains("Ben 1 0 1 1")
  expect user.press("{escape}d\t\rSoy aquí\r").contains("✓ Right")
}

test "an attempt is corrected toward a nearer sentence that's added, and shows its first mark" {
  set_up("? The car.\n= El coche.")
  var user = open()
  expect user.press("del maquina\r").contains("Nearest El coche. ✗ 1 word change Words")
  _ = user.press(escape)
  expect user.press("ra\x15La máquina.\r").contains("Added. 0 earlier attempts are now right.")
  expect user.press("{escape}s\r").contains(
    "Nearest La máquina. ✗ 1 word change, 1 accent mistake Words change “el” to “La” "
      + "Accents maquina → máquina At first 1 word change"
  )

  saved = spanish.read_sessions().sessions()
  expect saved[0].attempts[0].mark == marking.Mark { word_changes: 1, accent_mistakes: 0 }
}

test "a learner's brackets aren't added as a pattern" {
  set_up(car_and_here)
  var user = open()
  user.drill_as("Ana", ["", "[yo] soy aquí"])
  _ = user.press("ra\r")
  expect user.press("{escape}d\t\rsoy aquí\r").contains("✗ 1 word change")
}

test "the teacher can widen an answer, and is told of a mistake in it" {
  var user = after_a_class()
  expect user.press("ra\x15El auto es (rojo|colorado\r").contains("Not added: a ( has no )")
  expect deck_text() == car_and_here
  expect user.press(").\r").contains("Added. 2 earlier attempts are now right.")
  expect user.press("{escape}del auto es colorado\r").contains("✓ Right")
}

test "adding a line that the card has already changes nothing" {
  set_up("? A\n= sí")
  _ = open().press("dclaro\r")
  shown = open("").press("ra\x15sí\r")
  expect shown.contains("Added. 0 earlier attempts are now right.")
    and shown.contains(": 1 waiting")
  expect deck_text() == "? A\n= sí"
}

test "signs stay as they are on the Add screen, and in the teacher's file" {
  set_up("? A\n= sí")
  _ = open().press("dno\r")
  expect open("").press("ra\x15po'\r").contains("Added.")
  expect deck_text() == "? A\n= sí\n= po'"
  expect open().press("dpó\r").contains("✗ 1 word change")
}

test "my keys reach the teacher, and are right once they're added" {
  set_up("? A\n= I am hungry.")
  save_old("Ím hungry", word_changes: 2)
  expect open().press("dI'm hungry\r").contains("Answer Ím hungry Nearest I am hungry. ✗ 2 word")
  before = session_files()

  var teacher = open("")
  expect teacher.press("s\r").contains("Typed I'm hungry Answer Ím hungry")
  shown = teacher.press("{escape}{escape}r")
  expect shown.contains("1 waiting") and shown.contains("2 Ím hungry A")
  expect shown.contains("Typed I'm hungry")
  expect teacher.press("a").contains("Typed I'm hungry Add Ím hungry")

  after = teacher.press("\x15I'm hungry\r")
  expect after.contains("Added. 1 earlier attempt is now right.")
  expect after.contains("1 Ím hungry A") and after.contains("✗ 1 word change")
  expect not after.contains("Typed")

  listed = teacher.press("{escape}s")
  expect listed.contains("Ana 1 0 0 1") and listed.contains("Ben 0 0 1 0")
  expect teacher.press("\r").contains("Typed I'm hungry Answer Ím hungry ✓ Right At first 2 word")
  expect open().press("p").contains("Nothing is due until 2027-03-13.")
  expect session_files() == before
}

test "of two attempts at an added answer, only the one with its accents is right" {
  set_up("? A\n= Je pense que Marie est là.")
  _ = open("Ana").press("dje pense qu'elle est la\\\r")
  _ = open("Ben").press("dje pense qu'elle est la\r")
  expect open("").press("ra\x15Je pense qu'elle est là\r").contains("Added. 1 earlier attempt is")
  listed = open("").press("s")
  expect listed.contains("Ana 1 0 0 1") and listed.contains("Ben 0 0 1 0")
}

test "the count has attempts from while the review was open, and none that another line made right" {
  set_up("? A\n= I am hungry.")
  _ = open("Ana").press("dI'm hungry\r")
  _ = open("Ben").press("dI'm starving\r")
  var teacher = open("")
  _ = teacher.press("ra")

  _ = open("Cy").press("dI’m hungry!\r")
  expect open("").press("ra\x15I'm starving\r").contains("Added. 1 earlier attempt is")
  expect teacher.press("\x15I'm hungry\r").contains("Added. 2 earlier attempts are")
}

test "Escape adds nothing, and a full disk loses neither the file nor the draft" {
  var user = after_a_class()
  expect not user.press("ra{escape}").contains("Add a right answer")
  Fs.free_bytes = 0
  expect user.press("a\r").contains("Add a right answer")
  expect deck_text() == car_and_here
}

test "what the teacher wrote in an editor during the review is kept" {
  var user = after_a_class()
  _ = user.press("r{down}a")
  write_file("sentences.txt", "? Yes\n= Sí\n{car_and_here}")
  _ = user.press("\r")
  expect deck_text() == "? Yes\n= Sí\n{car_and_here}\n= soy aquí"
}

test "a file that's broken during the review is left as it is" {
  var user = after_a_class()
  _ = user.press("r{down}a")
  (broken, message) = each(
    (concat([car_and_here, "\n= ", [u8(0xe9)]]), "UTF-8"),
    (concat([car_and_here, "\nestoy acá"]), "a line has to begin with"),
    (concat(["? Yes\n= Sí"]), "no longer in the course"),
  )

  Fs.files["spanish/sentences.txt"] = broken
  expect user.press("\r").contains(message)
  expect Fs.files["spanish/sentences.txt"] == broken
}

test "a file that's moved away during the review isn't made again" {
  var user = after_a_class()
  _ = user.press("ra")
  _ = Fs.files.swap_remove("spanish/sentences.txt")
  expect user.press("\r").contains("no such file")
  expect not Fs.files.has("spanish/sentences.txt")
}

test "an answer that's added beside a mistake on another card is said to be added" {
  var user = after_a_class()
  _ = user.press("ra")
  write_file("sentences.txt", "{car_and_here}\n= (estoy acá")
  shown = user.press("\r")
  expect unicode.lower(deck_text()).contains("el auto es rojo")
  expect shown.contains("Added") and shown.contains("a ( has no )")
  expect not shown.contains("cancel")
}

test "whichever file is damaged, the review says that it made a change just if it did" {
  var user = after_a_class()
  _ = user.press("r")
  (name, damaged) = each(
    ("sentences.txt", "{car_and_here}\n= (estoy acá"),
    ("sentences.txt", "{car_and_here}\n? Unfinished"),
    ("sentences.txt", "{car_and_here}\nestoy acá"),
    ("sentences.txt", "{car_and_here}\n{car_and_here}"),
    ("declined.json", Text("[")),
    ("sessions", Text("This file has taken the folder's place.")),
  )

  if name == "sessions" { io.remove_tree("spanish/sessions") }
  write_file(name, damaged)
  before = copy Fs.files
  (keys, report) = each(("a\r", "Added"), ("x", "Declined"))
  shown = user.press(keys)
  expect shown.contains(name)
  expect shown.contains(report) == (Fs.files != before)
  expect Fs.files == before or not shown.contains("cancel")
}

// The fake disk only goes by an owner's permissions, so these are the ones that README.md gives a
// learner.
test "in a folder that's prepared for a class, a learner can save, but can't add or decline" {
  set_up(car_and_here)
  io.make_folders("spanish/sessions")
  file_details.chmod("spanish/sessions", 0o1777)
  file_details.chmod("spanish/sentences.txt", 0o444)
  file_details.chmod("spanish", 0o555)
  var user = after_a_class()
  expect session_files().size == 3

  before = copy Fs.files
  expect user.press(each("ra\r", "rx")).contains("denied")
  expect Fs.files == before
}
