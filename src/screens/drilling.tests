import system { FakeDisk }
import tasks
import ./driver { car_and_here, escape, example, open, session_files, set_up, spanish, write_file }

with Fs, Disk, FileInfo, FileControl = FakeDisk.new()

test "an answer is marked, and corrected toward the nearest sentence" {
  set_up(car_and_here)
  var user = open()
  expect user.press("d").contains("Translate The car is red.")
  expect user.press("el maquina es roja\r").contains(
    "Answer el maquina es roja Nearest La máquina es roja. ✗ 1 word change, 1 accent mistake "
      + "Words change “el” to “La” Accents maquina → máquina"
  )

  expect user.press("\r").contains("Sentence 2 of 2")
  expect user.press("estoy aquí\r").contains("Answer estoy aquí ✓ Right")
  expect user.press("\r").contains("1 right 0 accents only 1 wrong ✗ The car is red. ✓ I'm here.")
}

test "an answer with no words isn't marked, and Tab shows a way" {
  set_up(car_and_here)
  var user = open()
  expect not user.press("d\r ?\r").contains("✗")
  expect user.press("\t").contains("One way El coche es rojo.")
}

test "Tab discards what I've typed, and counts as wrong" {
  set_up("? A\n= sí")
  expect open().press("dsi'\t").contains("One way sí")
  [attempt] = spanish.read_sessions().sessions()[0].attempts else panic("there's one attempt")
  expect attempt.answer == "" and attempt.keys is none

  shown = open().press("s\r")
  expect shown.contains("✗ (no answer)") and not shown.contains("Typed")
  expect open().press("r").contains(": 0 waiting")
  expect open().press("p").contains("Nothing is due until 2027-03-11.")
}

test "the missed sentences come again, until none is left" {
  set_up(car_and_here)
  var user = open()
  expect user.press("del carro es rojo\r\restoy aqui\r\r").contains("1 right 1 accents only")
  expect user.press("a").contains("Sentence 1 of 1")
  summary = user.press("yo estoy aquí\r\r")
  expect summary.contains("1 right 0 accents only 0 wrong ✓ I'm here.")
  expect not summary.contains("again")
  expect user.press(escape).contains("2 sentences to translate")
}

test "a mixed drill asks each sentence once" {
  set_up(car_and_here)
  var user = open()
  summary = user.press("m\t\r\t\r")
  expect summary.count("The car is red.") == 1 and summary.count("I'm here.") == 1
}

test "a mixed drill may begin with any sentence, and asks the missed one again" {
  set_up(car_and_here)
  var user = open(), firsts = Set<Bool>()
  for _ in 0..30 {
    is_car_first = user.press("m").contains("The car is red.")
    firsts.add(is_car_first)
    _ = user.press(if is_car_first { "\t\restoy aquí\r\r" } else { "estoy aquí\r\r\t\r" })
    expect user.press("a").contains("The car is red.")
    _ = user.press(escape)
  }

  expect firsts.size == 2
}

test "a drill asks the sentences as the teacher has edited them" {
  set_up(car_and_here)
  var user = open()
  write_file("sentences.txt", "? Hello\n= Hola")
  expect user.press("dhola\r").contains("Translate Hello Answer hola ✓ Right")
}

test "a # after a pattern doesn't begin a comment" {
  set_up("? A\n= Tengo hambre. # informal")
  expect open().press("dtengo hambre\r").contains("✗ 2 word changes Words add “#”, add “informal”")
}

test "the answers of a later round are saved in the same session" {
  set_up(car_and_here)
  var user = open()
  _ = user.press("del carro es rojo\r\rsoy aquí\r\raestoy acá\r")
  saved = spanish.read_sessions().sessions()
  expect saved.map(session => session.attempts.map(attempt => attempt.answer))
    == [["el carro es rojo", "soy aquí", "estoy acá"]]
}

test "a session that can't be saved is saved with a later answer, even in another drill" {
  set_up(car_and_here)
  var user = open()
  room = Fs.free_bytes
  Fs.free_bytes = 0
  expect user.press("del coche\r").contains("Not saved yet")
  expect user.press(escape).contains("Not saved yet")

  Fs.free_bytes = room
  expect not user.press("dla máquina\r").contains("Not saved yet")
  expect session_files().size == 2
}

test "a drill with no answers leaves no file" {
  set_up(car_and_here)
  var user = open()
  _ = user.press("d{escape}")
  expect session_files().is_empty()
}

fn saved_answers() -> List<Text> {
  spanish.read_sessions().sessions().flat_map(saved => saved.attempts.map(one => one.answer))
}

test "the box shows my keys, and Enter marks, shows and saves their accents" {
  set_up(example)
  var ana = open()
  expect ana.answer("I bought a new computer.", "compre' un ordenador nuevo")
    .contains(`Answer compre' un ordenador nuevo Signs e' → é e\ → è e^ → ê u" → ü n~ → ñ`)

  shown = ana.press("\r")
  expect shown.contains("Answer compré un ordenador nuevo ✓ Right") and not shown.contains("Signs")
  expect saved_answers() == ["compré un ordenador nuevo"]

  _ = ana.press(escape)
  _ = tasks.sleep(48h)
  expect ana.list().contains("At home 4 3 0")
  _ = tasks.sleep(24h)
  expect ana.list().contains("At home 4 3 1")
  expect ana.press("pcompre' un ordenador nuevo\r").contains("compré un ordenador nuevo ✓ Right")
}

const house = "The house is small."
const coffee = "Could I have a coffee, please?"
const hungry = "I'm hungry."

test "Sessions gives an answer with signs the text and the mark that I was shown" {
  (prompt, keys, saved, verdict) = each(
    (house, "LA CASA ES PEQUEN~A", "LA CASA ES PEQUEÑA", "✓ Right"),
    (house, "la casa es pequena", "la casa es pequena", "Right words, 1 accent mistake"),
    (coffee, "Podri'a tomar un café, por favor", "Podría tomar un café, por favor", "✓ Right"),
    (
      coffee,
      `Podri\a tomar un cafe, por favor`,
      "Podrìa tomar un cafe, por favor",
      "Right words, 2 accent mistakes Accents Podrìa → Podría, cafe → café",
    ),
    (hungry, "tengo ha'mbre", "tengo hámbre", "Right words, 1 accent mistake"),
    (hungry, "tengo ' hambre", "tengo ' hambre", "✓ Right"),

    // A ~ that stands alone is a word.
    (hungry, "tengo ~ hambre", "tengo ~ hambre", "✗ 1 word change Words remove “~”"),
  )

  set_up(example)
  var ana = open()
  for shown in [ana.answer(prompt, "{keys}\r"), ana.press("{escape}s\r")] {
    expect shown.contains("Answer {saved} ") and shown.contains(verdict)
    expect not shown.contains("At first")
  }

  expect saved_answers() == [saved]
}

test "a drill accepts the teacher's own apostrophes" {
  set_up("? A\n= Je sais qu'il a été là.")
  keys = each("je sais qu'il a été là", `je sais qu'il a e'te' la\`)
  expect open().press("d{keys}\r").contains("Answer je sais qu'il a été là ✓ Right")
  expect saved_answers() == ["je sais qu'il a été là"]
}

test "a sign that the card has stays, though my mark is no better for it" {
  set_up("? A\n= If you come, I'll go.")
  var ana = open()
  for keys in ["dI'll go if you come\r", "{escape}s\r", "{escape}{escape}r"] {
    shown = ana.press(keys)
    expect shown.contains("Answer I'll go if you come") and shown.contains("✗ 4 word changes")
    expect not shown.contains("Typed")
  }

  expect not ana.press("a").contains("Typed")
}

test "keys that are right for one line are right for its card" {
  set_up("? A\n= Un po' di pane, perché no?\n= Perche' no? Un po' di pane.")
  expect open().press("dun po' di pane perche' no\r").contains("✓ Right")
  expect saved_answers() == ["un po' di pane perché no"]
}

test "a line's own signs stay or go together, and a word that it lacks follows the table" {
  albanian = `Më tha: "eja me ne".`
  (line, keys, answer, verdict) = each(
    (
      albanian,
      `Me" tha: "eja me ne"`,
      `Me" tha: "eja me ne"`,
      "words, 1 accent mistake Accents Me → Më",
    ),
    (albanian, `Më tha: "eja me ne"`, `Më tha: "eja me ne"`, "✓ Right"),
    ("We were late.", "We we're late", "We wére late", "Right words, 1 accent mistake"),
  )

  set_up("? A\n= {line}")
  shown = open().press("d{keys}\r")
  expect shown.contains("Answer {answer} ") and shown.contains(verdict)
}
