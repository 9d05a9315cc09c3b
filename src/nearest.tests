import random
import ./helpers { steps_text }
import ./syntax

fn repairs(text: Str, answer: Str) -> Text {
  steps_text(cheapest_repair(syntax.parse(text), words.split(answer)))
}

const car = "[Yo] tengo un (carro|coche|automóvil) [muy] rápido."

expect repairs(car, "tengo un coche muy rápido") == "tengo un coche muy rápido"
expect repairs(car, "yo tengo coche rápido") == "Yo tengo +un coche rápido"
expect repairs(car, "ya yo tengo un un carro rápido hoy") == "-ya Yo tengo un -un carro rápido -hoy"
expect repairs(car, "tengo un automovil rapido") == "tengo un automovil~automóvil rapido~rápido"
expect repairs(car, "") == "+tengo +un +carro +rápido"

// A tie goes to the nearest spelling, accents aside, then to the fewest accent mistakes, and then
// to the teacher's first option.
expect repairs("(tengo pan|compré paz)", "compre pan") == "compre~compré pan>paz"
expect repairs("(ceder|cédé)", "cedo") == "cedo>cédé"
expect repairs("(nada|aún) no", "no") == "+aún no"
expect repairs("(compré leches|tengo pan)", "compre pan") == "compre>tengo pan"
expect repairs(car, "tengo un cocje rápido") == "tengo un cocje>coche rápido"
expect repairs(car, "tengo un rápido") == "tengo un +carro rápido"
expect repairs("(sólo|solo) yo", "solo yo") == "solo yo"

test "a word with a letter left out is corrected to that word" {
  expect repairs("(computador|computadora)", "computdora") == "computdora>computadora"
  expect repairs("estoy (casado|cansado)", "estoy cansdo") == "estoy cansdo>cansado"
}

// The word, and what's made of it by adding, dropping or replacing a letter, or by swapping two.
fn within_a_slip(word: Str) -> List<Text> {
  var found = Set<Text>()
  for at in 0..=word.size {
    (start, rest) = (word[..at], word[at..])
    for letter in ["", "a", "b", "c"] {
      found.add("{start}{letter}{rest}")
      if rest.size > 0 { found.add("{start}{letter}{rest[1..]}") }
    }

    if rest.size > 1 { found.add("{start}{rest[1..2]}{rest[..1]}{rest[2..]}") }
  }

  found.keys()
}

test "a word that's one slip away is chosen over any that's further" (seed: u64) {
  var rng = random.new(seed)
  typed = List.filled_by(3 + rng.below(3), _ => Text(["a", "b", "c"][rng.below(3)])).join("")
  near = within_a_slip(typed)
  meant = near[rng.below(near.size)]
  for other in within_a_slip(near[rng.below(near.size)]).filter(word => not near.has(word)) {
    steps = cheapest_repair(syntax.parse("({other}|{meant})"), words.split(typed))
    expect helpers.bare_text(repair.reading(steps)) == meant
  }
}

// Any number of accents are fewer word changes than one.
expect repairs("(él sí té más|el si te no)", "el si te mas") == "el~él si~sí te~té mas~más"

test "a pattern of 3^100 sentences is searched without listing them" {
  steps = cheapest_repair(syntax.parse("(a|b|c) ".repeat(100)), words.split("c b a x ".repeat(25)))
  expect repair.word_changes(steps) == 25 and repair.accent_mistakes(steps) == 0
}
