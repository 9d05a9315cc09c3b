import random
import unicode
import ./helpers { card_for, pieces, roll_sentence }
import ./syntax

// The answer, its word changes and its accent mistakes.
fn marked(line: Str, typed: Str) -> (Text, Int, Int) {
  card = card_for(line)
  answer = answer_for(card, typed)
  mark = card.mark(answer)
  (answer, mark.word_changes, mark.accent_mistakes)
}

expect marked("Le père a une fenêtre.", `Le pe\re a une fene^tre`)
  == ("Le père a une fenêtre", 0, 0)

expect marked("Die Tür ist schön.", `Die Tu"r ist scho"n`) == ("Die Tür ist schön", 0, 0)
expect marked("Não.", "Na~o") == ("Não", 0, 0)
expect marked("Tengo hambre.", "tengo ha'mbre") == ("tengo hámbre", 0, 1)

test "a sentence that the teacher allows is right as it's typed" {
  (line, typed) = each(
    ("I'm hungry.", "i'm hungry"),
    ("I('m| am) hungry.", "I’m hungry"),
    ("Il dit qu'il a été là.", "il dit qu'il a été là"),
    ("Un po’ di pane.", "un po' di pane"),
    ("Dijo 'hola'.", "dijo 'hola'"),
    (`Dijo "hola".`, `dijo "hola"`),
    ("Dijo «hola».", `dijo "hola"`),
    ("Er sagt „ja“.", `er sagt „ja"`),
    ("Tengo hambre.", `"Tengo hambre"`),
    (`a^2 en data\\file`, `a^2 en data\file`),
  )

  expect marked(line, typed) == (typed, 0, 0)
}

test "the teacher's signs and my accents can share an answer, or a word" {
  (line, typed) = each(
    ("qu'il a été", "qu'il a e'te'"),
    ("jusqu'à l'été", `jusqu'a\ l'e'te'`),
    ("qu'Élise", "qu'E'lise"),
    ("qu'est-ce qu'il préfère", `qu'est-ce qu'il pre'fe\re`),
    ("un po' di caffè", `un po' di caffe\`),
    ("pa' la página", "pa' la pa'gina"),
    ("she's read José's résumé", "she's read Jose''s re'sume'"),
    (`sag "ja" zur "Tür"`, `sag "ja" zur "Tu"r"`),
    ("''café''", "''cafe'''"),
    ("qu'il jâ\u{301}^", "qu'il ja^\u{301}^"),
    ("“qu'il lü\u{301}”", "“qu'il lu\"\u{301}”"),
    ("“ha\"kä\"\u{301}", "“ha\"ka\"\"\u{301}"),
    (`"hyvä poika" on "hyvä"`, `"hyva" poika" on "hyva""`),
  )

  expect marked(line, typed) == (line, 0, 0)
}

expect marked("Él dijo «hola».", `E'l dijo "hola"`) == (`Él dijo "hola"`, 0, 0)

test "so can a quotation mark that has a word straight before it and after it" {
  (line, typed, answer) = each(
    (
      `Il a répondu qu'"il viendrait".`,
      `Il a re'pondu qu'"il viendrait"`,
      `Il a répondu qu'"il viendrait"`,
    ),
    (`C'è l'"amica" di Anna.`, `C'e\ l'"amica" di Anna`, `C'è l'"amica" di Anna`),
    ("C'è l'«amica» di Anna.", `C'e\ l'"amica" di Anna`, `C'è l'"amica" di Anna`),
    ("J'ai lu l'Odyssée.", `J'ai lu l'"Odysse'e"`, `J'ai lu l'"Odyssée"`),
    (`Él"habla"`, `e'l"habla"`, `él"habla"`),
    ("é qu'« il »", "e' qu'« il »", "é qu'« il »"),
    ("répété« qu'il »", "re'pe'te'« qu'il »", "répété« qu'il »"),
    (`qu'« jä""^`, `qu'« ja"""^`, `qu'« jä""^`),
  )

  expect marked(line, typed) == (answer, 0, 0)
}

// A mistake elsewhere doesn't make one of the teacher's own signs.
expect marked("I'm hungry.", "I'm hungy") == ("I'm hungy", 1, 0)
expect marked("jusqu'à l'été", "jusqu'a l'e'te") == ("jusqu'a l'éte", 0, 2)
expect marked(`Dijo "hola".`, `dije "hola"`) == (`dije "hola"`, 1, 0)
expect marked(`Él"habla"`, `él"habla" bien`) == (`él"habla" bien`, 1, 0)

test "that goes for doubled signs too, and those between words or beside a stray accent" {
  sentence = each("''hola''", `aE\\`, `E\a`, `a"á`, "a'\u{301}a")
  expect marked(syntax.escape(sentence), "{sentence} z") == ("{sentence} z", 1, 0)
}

// Nor need the mark be better for it.
expect marked("(perche'|perché)", "perche'") == ("perche'", 0, 0)

expect marked("Si tu viens, j'ai qu'à rire.", `qu'a\ rire si tu viens`)
  == ("qu'à rire si tu viens", 5, 0)

// But it mustn't be worse.
expect marked("(po' di pane|pó)", "po'") == ("pó", 0, 0)

// Another line's signs don't have to stay with them, even in an answer that isn't right.
expect marked("Po' perché no, perché?\n= Perche' no?", "po' perche' no perche' z")
  == ("po' perché no perché z", 1, 0)

// A wrong accent at the end of a word doesn't pass for punctuation.
expect marked("Il a faim.", `il a\ faim`) == ("il à faim", 0, 1)
expect marked("Tengo hambre.", `tengo hambre"`) == ("tengo hambrë", 0, 1)
expect marked("qu'il a", `"qu'il a\"`) == (`"qu'il à"`, 0, 1)

// Where the card gives no reason to keep a sign, it's an accent.
expect marked("I am hungry.", "I'm hungry") == ("Ím hungry", 2, 0)
expect marked("(al casa|el cansar)", "el ca'sa'") == ("el cásá", 1, 1)

// Uzbek's ʻ is a letter, and not an apostrophe.
expect marked("o\u{2bb}zbek tili", "o'zbek tili") == ("ózbek tili", 1, 0)

test "any sentence is right as the teacher wrote it, and one more word is one change" (seed: u64) {
  var rng = random.new(seed)
  for _ in 0..30 {
    (sentence, _, _) = roll_sentence(edit rng)
    card = card_for(syntax.escape(sentence))
    expect card.mark(answer_for(card, sentence)).verdict() == :right
    expect card.mark(answer_for(card, "{sentence} z"))
      == Mark { word_changes: 1, accent_mistakes: 0 }
  }
}

// A line's own signs stay or go together, so here no two words have the same letters.
test "any sentence is right with signs for any of its accents" (seed: u64) {
  var rng = random.new(seed)
  for _ in 0..100 {
    // Two signs seldom meet, unless a sentence keeps to a few kinds of piece.
    kinds = List.filled_by(5, _ => rng.below(pieces.size))
    var sentence = "é ", typed = "e' "
    for consonant in "bcdghjklm".chars {
      (written, keys, _) = pieces[kinds[rng.below(kinds.size)]]
      start = if written.chars.any(unicode.is_letter) { "{consonant}" } else { "" }
      sentence.add(start + written)
      typed.add(start + if rng.below(4) == 0 { written } else { keys })
    }

    expect marked(syntax.escape(sentence), typed) == (sentence, 0, 0)
  }
}

test "look-alikes never change a mark" (seed: u64) {
  var rng = random.new(seed)
  for _ in 0..30 {
    (sentence, plain, alike) = roll_sentence(edit rng)
    for allowed in [sentence, plain, roll_sentence(edit rng).0] {
      card = card_for(syntax.escape(allowed))
      expect card.mark(answer_for(card, alike)) == card.mark(answer_for(card, plain))
    }
  }
}
