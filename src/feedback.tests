import ./marking { Correction, Rubric }
import ./syntax

fn corrected(text: Str, answer: Str) -> Correction {
  rubric = Rubric.new(syntax.parse(text)) else panic("it permits nothing")
  rubric.correct(words.split(answer))
}

// Puts each run that has a style in asterisks.
fn starred(runs: [Run]) -> Text {
  runs.map(run => if run.style == Style {} { run.text } else { "*{run.text}*" }).join("")
}

fn shown(text: Str, answer: Str) -> Text { starred(sentence_runs(corrected(text, answer).steps)) }

expect shown("¿[Tú] vas [hoy]?", "vas") == "¿Vas?"
expect shown("¿[Tú] vas [hoy]?", "tu voy hoy") == "¿*Tú* *vas* hoy?"
expect shown("Tu viens [demain] ?", "tu viens") == "Tu viens ?"
expect shown("Il dit « oui » – [et] rit.", "il dit oui rit") == "Il dit « oui » – rit."
expect shown("[私は]猫が好き[です]。", "犬が好き") == "*猫*が好き。"
expect shown(`a '\猫'`, "a 猫") == "a '猫'"
expect starred(answer_runs(corrected("a 猫", "a '猫'").steps)) == "a '猫'"
expect starred(answer_runs(corrected("a b c", "a,\n¿b\u{a0}c?").steps)) == "a, ¿b c?"
expect shown("[el] lunes", "Lunes") == "lunes"
expect shown("[Bu] ılık.", "ılık") == "ılık."

test "no space is put after punctuation that the teacher wrote inside a word" {
  text = each("Café y/o té.", "A las 9 a.m.", "EU:n jäsen", "Ինչպե՞ս ես", "私はTVを3回見た。")
  expect shown(text, text) == text
}

test "word changes and accent mistakes are listed apart" {
  Correction { steps, mark } = corrected("La niña no está en casa.", "El nina esta en casa, creo.")
  expect starred(answer_runs(steps)) == "*El* *nina* *esta* en casa, *creo*."
  expect starred(sentence_runs(steps)) == "*La* *niña* *no* *está* en casa."
  expect word_repairs(steps) == ["change “El” to “La”", "add “no”", "remove “creo”"]
  expect accent_repairs(steps) == ["nina → niña", "esta → está"]
  expect summary(mark) == "3 word changes, 2 accent mistakes"
}

// The correction, its mark and its repairs, as the learner reads them.
fn told(text: Str, answer: Str) -> Text {
  Correction { steps, mark } = corrected(text, answer)
  sentence = sentence_runs(steps).map(run => run.text).join("")
  ([sentence, summary(mark)] + word_repairs(steps) + accent_repairs(steps)).join(" | ")
}

test "a missing accent doesn't make the correction throw out my word" {
  film = `Vi {g: una|un} {g: película|filme}.`
  expect told(film, "vi un pelicula")
    == "Vi una película. | 1 word change, 1 accent mistake | change “un” to “una” | pelicula → película"
  expect told(film, "vi un film") == "Vi un filme. | 1 word change | change “film” to “filme”"
  expect told(`{g: Die|Der} {g: Tür|Eingang} ist offen.`, "der tur ist offen")
    == "Die Tür ist offen. | 1 word change, 1 accent mistake | change “der” to “Die” | tur → Tür"
}

test "accents decide between sentences that are equally near in spelling" {
  rain = "(Sí|Si) llueve mucho."
  expect told(rain, "si llueve mucho") == "Si llueve mucho. | Right"
  expect told(rain, "si llueve") == "Si llueve mucho. | 1 word change | add “mucho”"
}

test "a look-alike is read as its ordinary form, and shown as it was written" {
  (text, answer, repairs) = each(
    ("I don't know.", "I don´t know", "Right"),
    ("I don't know.", "I don`t know", "Right"),
    ("I don't know.", "I dont know", "1 word change | change “dont” to “don't”"),
    ("3時です。", "３時です", "Right"),
    ("3時です。", "４時です", "1 word change | change “４” to “3”"),
    ("（注）3.5です。", "注３．５です", "Right"),
    ("（注）3.5です。", "3.5です", "1 word change | add “注”"),
    ("C'est la ﬁn.", "c'est la fin", "Right"),
    ("C'est la ﬁn.", "c'est le fin", "1 word change | change “le” to “la”"),
    ("Il fait −5.", "il fait -5", "Right"),
    ("Il fait −5.", "il fait 5", "1 word change | change “5” to “−5”"),
  )

  expect told(text, answer) == "{text} | {repairs}"
}

test "a number's leading point is marked, and so is a minus before that or a currency symbol" {
  (text, answer, repairs) = each(
    ("Add .5 litres.", "Add 5 litres", "1 word change | change “5” to “.5”"),
    ("Add 5 litres.", "Add .5 litres", "1 word change | change “.5” to “5”"),
    ("Add 0.5 litres.", "Add .5 litres", "1 word change | change “.5” to “0.5”"),
    ("It is -.5 today.", "It is .5 today", "1 word change | change “.5” to “-.5”"),
    ("My balance is -$5.", "My balance is $5", "1 word change | change “$5” to “-$5”"),
    ("Wait, 5 more.", "Wait...5 more", "Right"),
    ("Wait, 5 more.", "Wait.5 more", "Right"),
    ("Wait, 5 more.", "Wait—5 more", "Right"),
  )

  expect told(text, answer) == "{text} | {repairs}"
}

test "an en dash is a minus or a hyphen wherever - would be" {
  (text, answer, repairs) = each(
    ("Es sind –5 Grad.", "Es sind -5 Grad", "Right"),
    ("Es sind –5 Grad.", "Es sind 5 Grad", "1 word change | change “5” to “–5”"),
    ("Lies die Seiten 10–12.", "lies die seiten 10-12", "Right"),
    ("Er kam – 5 Minuten zu spät.", "er kam 5 Minuten zu spät", "Right"),
    ("Er kam—5 Minuten zu spät.", "er kam 5 Minuten zu spät", "Right"),
  )

  expect told(text, answer) == "{text} | {repairs}"
}

test "a quotation mark after an apostrophe isn't marked, and is shown as it was written" {
  book = "J'ai lu l'« (Odyssée|Iliade) »."
  expect told(book, "J'ai lu l'Iliade") == "J'ai lu l'« Iliade ». | Right"
  expect told(book, "J'ai lu l'Odyssee")
    == "J'ai lu l'« Odyssée ». | Right words, 1 accent mistake | l'Odyssee → l'« Odyssée"
  expect told(`"Un po'" di pane.`, "un po' di pane") == `"Un po'" di pane. | Right`

  quoted = `J'ai lu l'"Odyssée"`
  expect starred(answer_runs(corrected("J'ai lu l'Odyssée.", quoted).steps)) == quoted
}

test "‰, § and the figure dash are punctuation" {
  (text, answer) =
    each(("Son 5‰.", "son 5"), ("Lies § 5.", "lies 5"), ("Seiten 10\u{2012}12", "seiten 10 12"))
  expect told(text, answer) == "{text} | Right"
}

test "a correction that begins with a ligature gets no capital" {
  expect told("fin de l'été.", "de l'été") == "Fin de l'été. | 1 word change | add “fin”"
  expect told("ﬁn de l'été.", "de l'été") == "ﬁn de l'été. | 1 word change | add “ﬁn”"
}

table Piece | text: Str {
  word      | "él"
  han       | "猫"
  dotless   | "ı"
  digit     | "3"
  space     | " "
  opening   | "¿"
  question  | "?"
  comma     | ","
  hyphen    | "-"
  quote     | "'"
  optional  | "[a]"
  choice    | "(b|c d)"
}

test "a learner who copies the correction is right" (pieces: List<Piece>, answer: Text) {
  text = pieces.first_items(8).map(piece => piece.text).join("")
  copied = sentence_runs(corrected(text, answer).steps).map(run => run.text).join("")
  expect corrected(text, copied).mark.verdict() == :right
}

test "what's written without a space is drawn without one" (pieces: List<Piece>) {
  text = pieces.first_items(12).map(piece => piece.text).join("")
  steps = corrected(syntax.escape(text), text).steps
  if words.split(text).is_empty() { return }
  for runs in [sentence_runs(steps), answer_runs(steps)] {
    for stretch in text.words() { expect unicode.lower(starred(runs)).contains(stretch) }
  }
}
