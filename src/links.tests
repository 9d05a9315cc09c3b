import ./helpers { bare_text, readings }
import ./pattern { token_count }
import ./syntax

fn resolved(text: Str) -> Pattern { resolve(syntax.parse(text)) else panic("it has no reading") }

fn sentences(text: Str) -> List<Text> {
  readings(resolved(text)).map(reading => bare_text(reading))
}

expect sentences(`{g: el|la} {g: (coche|carro)|moto} roj{g: o|a}`)
  == ["el coche rojo", "el carro rojo", "la moto roja"]

expect sentences(`{p: yo|tú|él} [no] {p: voy|vas|va}`)
  == ["yo no voy", "yo voy", "tú no vas", "tú vas", "él no va", "él va"]

// A link can move a word, and can cross another link.
expect sentences(`{t: hoy|} voy {t: |hoy}`) == ["hoy voy", "voy hoy"]

expect sentences(`{x: a|b} {y: c|d} {x: A|B} {y: C|D}`)
  == ["a c A C", "a d A D", "b c B C", "b d B D"]

// A use that's left out binds nothing.
expect Set.of(sentences(`[{g: el|la}] {g: gato|gata}`))
  == Set.of(sentences("(el gato|la gata|gato|gata)"))

test "links that don't overlap leave the pattern at its size" {
  text = List.filled_by(101, i => "\{g{i}: el|la} \{g{i}: gato|gata}").join(" ")
  expect token_count(resolved(text)) == token_count(syntax.parse(text))
}

test "a chain of links, each of which overlaps the next, doesn't double at each" {
  middle = List.filled_by(39, i => "\{g{i + 1}: el|la} \{g{i}: gato|gata}").join(" ")
  expect token_count(resolved(`{g0: el|la} ` + middle + ` {g39: gato|gata}`)) < 20_000
}
