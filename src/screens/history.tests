import json
import system { FakeDisk }
import ../helpers { session_of }
import ./driver { car_and_here, down, escape, example, open, save_old, set_up, write_file }

with Fs, Disk, FileInfo, FileControl = FakeDisk.new()

test "earlier attempts are marked by the file as the teacher has edited it" {
  set_up(car_and_here)
  var user = open()
  expect user.press("s").contains("No session has been saved yet.")
  _ = user.press("{escape}del auto es rojo\r\restoy aqui\r{escape}")
  expect user.press("s").contains("UTC Ana 0 1 1 0")

  write_file("sentences.txt", car_and_here.replace("coche|", "coche|auto|"))
  expect user.press("{escape}s").contains("UTC Ana 1 1 0 1")
  opened = user.press("\r")
  expect opened.contains("✓ el auto es rojo re-marked ~ estoy aqui")
  expect opened.contains("✓ Right At first 1 word change")
  expect user.press(down).contains("Accents aqui → aquí")
}

test "an answer that passed without its minus is re-marked, and its file stays as it was" {
  set_up("? A\n= Es sind –5 Grad.")
  save_old("Es sind 5 Grad", word_changes: 0)
  before = copy Fs.files
  expect open().press("s").contains("Ben 0 0 1 1")
  expect open().press("s\r").contains("✗ 1 word change Words change “5” to “–5” At first Right")
  expect Fs.files == before
}

test "signs in a session that's already saved stay as they are" {
  set_up(example)
  write_file(
    "sessions/old.json",
    `{"learner":"Ana","started":"2027-03-09T09:00:00Z","attempts":[{"prompt":"The house is small.",`
      + `"answer":"la casa es pequen~a","mark":{"word_changes":1,"accent_mistakes":0}}]}`,
  )

  before = copy Fs.files
  expect open().press("s").contains("Ana 0 0 1 0")
  expect open()
    .press(each("s\r", "r"))
    .contains("Answer la casa es pequen~a Nearest La casa es pequeña. ✗ 1 word change Words")

  expect open().list().contains("At home 4 3 1")
  expect Fs.files == before
}

test "a wrong accent doesn't pass for punctuation when my keys are marked again" {
  set_up("? A\n= Il a faim.")
  expect open().press("dil a\\ faim\r").contains("Right words, 1 accent mistake")
  expect open().press("s\r").contains("Right words, 1 accent mistake")
}

test "an attempt keeps its mark when its sentence leaves the course" {
  set_up(car_and_here)
  var user = open()
  _ = user.press("del carro es rojo\r{escape}")
  write_file("sentences.txt", "? Hello\n= Hola")
  expect user.press("s").contains("Ana 1 0 0 0")
  expect user.press("\r").contains("so its mark stands. At first Right")
}

test "Sessions shows my keys when their card has left the course" {
  set_up("? A\n= sí")
  _ = open().press("dsi'\r")
  write_file("sentences.txt", "? B\n= no")
  expect open().press("s\r").contains("Typed si' Answer sí This sentence has left")
}

test "each .json file that's directly in sessions/ counts, even a copy, and no other does" {
  set_up("? A\n= sí")
  saved = json.encode(session_of("Ana", "2027-03-10 09:00", [("A", "claro")]))
  for name in ["x.json", "x (1).json", "y.JSON", "z.json.txt", "ana/x.json"] {
    write_file("sessions/{name}", saved)
  }

  listed = open().press("s")
  expect listed.count("UTC Ana") == 2 and not listed.contains("can't be read")
  var teacher = open("")
  shown = teacher.press("r")
  expect shown.contains(": 1 waiting") and shown.contains(" 2 claro A")
  expect teacher.press("a\r").contains("Added. 2 earlier attempts are now right.")

  // The copy is a repeat on the same day, so the run is 1.
  expect open().press("p").contains("Nothing is due until 2027-03-13.")
}

test "a damaged session is named, and doesn't hide the others" {
  set_up(car_and_here)
  var user = open()
  _ = user.press("del carro es rojo\r{escape}")
  write_file("sessions/torn.json", `{"learner":`)
  write_file("sessions/._torn.json", "A Mac leaves this beside a file that it copies.")
  listed = user.press("s")
  expect listed.contains("Ana 1 0 0 0")
  expect listed.contains("Left out 1 file that can't be read. sessions/torn.json")
}
