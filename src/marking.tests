import random
import unicode
import ./feedback
import ./helpers { bare_text, readings, steps_text }
import ./syntax

fn rubric_for(text: Str) -> Rubric {
  Rubric.new(syntax.parse(text)) else panic("it permits nothing")
}

fn marked(text: Str, answer: Str) -> (Text, Int, Int) {
  Correction { steps, mark } = rubric_for(text).correct(words.split(answer))
  (steps_text(steps), mark.word_changes, mark.accent_mistakes)
}

const car = `{g: El|La} {g: (coche|carro)|máquina} es roj{g: o|a}.`

expect marked(car, "la máquina es roja") == ("La máquina es roja", 0, 0)
expect marked(car, "la maquina es roja") == ("La maquina~máquina es roja", 0, 1)
expect marked(car, "el maquina es roja") == ("el>La maquina~máquina es roja", 1, 1)

// The noun is outvoted by the two words that agree with each other.
expect marked(car, "la coche es roja") == ("La coche>máquina es roja", 1, 0)
expect marked(car, "la coche es rojo") == ("la>El coche es rojo", 1, 0)

test "a teacher can allow both of two forms that don't match, as README.md says" {
  (both, one, other) = each(
    ("50[ ]%", "50%", "50 %"),
    ("(I|ı)lık", "Ilık", "ılık"),
    ("(Straße|Strasse)", "Straße", "Strasse"),
  )
  expect marked(one, other).1 > 0
  for answer in [one, other] {
    expect rubric_for(both).correct(words.split(answer)).mark.verdict() == :right
  }
}

// The rest of this file is a model, which lists a pattern's sentences as plain text. It shares no
// code with the program, so it also checks the parser and the drawing, which the claims leave out.
table Atom          | notation: Str | text: Str {
  a                 | "a"           | "a"
  accented          | "á"           | "á"
  b                 | "b"           | "b"
  space             | " "           | " "
  comma             | ", "          | ", "
  capital           | "A"           | "A"
  accented_capital  | "Á"           | "Á"
  digit             | "3"           | "3"
  dollar            | "$"           | "$"
  han               | "猫"          | "猫"
  apostrophe        | "'"           | "'"
  curly_apostrophe  | "’"           | "’"
  acute             | "´"           | "´"
  hyphen            | "-"           | "-"
  minus             | "−"           | "−"
  en_dash           | "–"           | "–"
  ligature          | "ﬀ"           | "ﬀ"
  wide_capital      | "Ａ"          | "Ａ"
  wide_separator    | "，"          | "，"
  wide_bracket      | "（"          | "（"
  wide_bar          | "｜"          | "｜"
  wide_backslash    | "\u{ff3c}"    | "\u{ff3c}"
  separator         | ","           | ","
  stop              | "."           | "."
  colon             | ":"           | ":"
  opening           | "¿"           | "¿"
  quote             | "\""          | "\""
  low_quote         | "„"           | "„"
  guillemet         | "«"           | "«"
  closing_guillemet | "»"           | "»"
  elision           | "a'«"         | "a'«"
  question          | "?"           | "?"
  escaped_bar       | `\|`          | "|"
  escaped_bracket   | `\(`          | "("
  escaped_brace     | `\}`          | `}`
  escaped_backslash | `\\`          | `\`
  escaped_space     | `\ `          | " "
  escaped_han       | `\猫`         | "猫"
}

type Link = g | h

type Shape =
  | atom(Atom)
  | optional(List<Shape>)
  | alternatives(List<Shape>, List<Shape>)
  | linked(Link, List<Shape>, List<Shape>, List<Shape>)

// Builds a shape from a stream of dice, so that every generated input is small and has groups in
// it.
fn roll_shapes(edit dice: List<u8>, atoms: [Atom], depth: Int, count: Int) -> List<Shape> {
  var shapes = List<Shape>()
  for _ in 0..count {
    die = Int(dice.pop() else break)
    size = die / 8 % 3
    shapes.push(match if depth == 0 { 0 } else { die % 8 } {
      0..=2 => :atom(atoms[die / 8 % atoms.size])
      3 => :optional(roll_shapes(edit dice, atoms, depth - 1, size))
      4 => :alternatives(
        roll_shapes(edit dice, atoms, depth - 1, size),
        roll_shapes(edit dice, atoms, depth - 1, 1),
      )
      else => :linked(
        Link.all[die / 32 % 2],
        roll_shapes(edit dice, atoms, depth - 1, 1),
        roll_shapes(edit dice, atoms, depth - 1, size),
        roll_shapes(edit dice, atoms, depth - 1, 1),
      )
    })

    if die >= 100 { shapes.push(:atom(:space)) }
  }

  shapes
}

fn notation(shapes: [Shape]) -> Text {
  shapes
    .map(shape => match shape {
      :atom(atom) => Text(atom.notation)
      :optional(inner) => "[{notation(inner)}]"
      :alternatives(a, b) => "({notation(a)}|{notation(b)})"

      // The empty [] keeps a space at the start of the option from being skipped with the colon's.
      :linked(link, a, b, c) => "\{{link.name}: []{notation(a)}|{notation(b)}|{notation(c)}}"
    })
    .join("")
}

// `options` says which option each link takes.
fn expansions(shapes: [Shape], options: [Int; 2]) -> List<Text> {
  var texts: List<Text> = [""]
  for shape in shapes {
    ends: List<Text> = match shape {
      :atom(atom) => [Text(atom.text)]
      :optional(inner) => expansions(inner, options) + [""]
      :alternatives(a, b) => expansions(a, options) + expansions(b, options)
      :linked(link, a, b, c) => expansions([a, b, c][options[Int(link)]], options)
    }

    texts = Set.of(texts.flat_map(start => ends.map(end => start + end))).keys()
  }

  texts
}

fn model_texts(shapes: [Shape]) -> List<Text> {
  var found = Set<Text>()
  for options in 0..9 { found.extend(expansions(shapes, [options / 3, options % 3])) }
  found.keys()
}

fn plain(text: Str) -> Text {
  apostrophes = text.replace("’", "'").replace("´", "'")
  unicode.lower(unicode.nfkc(apostrophes)).replace("−", "-").replace("–", "-")
}

// Leaves out each quotation mark that's between a word's apostrophe and a letter.
fn without_inner_quotes(text: Str) -> Text {
  var joined = text.words().list().join(" ")
  for quote in [`"`, "„", "«", "« "] {
    if not joined.contains("'{quote}") { continue }
    for before in "aábf3$|".chars {
      for after in "aábf".chars {
        inner = "{before}'{quote}{after}"
        while joined.contains(inner) { joined = joined.replace(inner, "{before}'{after}") }
      }
    }
  }

  joined
}

// Returns a reading's words as they're compared.
fn plain_words(reading: [Token]) -> Text { without_inner_quotes(plain(bare_text(reading))) }

// Returns the words with a space between each two, by the rules in README.md and NOTES.md.
fn model_words(text: Str) -> Text {
  chars = " {without_inner_quotes(plain(text))} ".char_list()
  var kept = ""
  for at in 1..chars.size - 1 {
    (before, char, after) = (chars[at - 1], chars[at], chars[at + 1])
    is_kept = match char {
      '\'' => is_model_letter(before) or is_model_letter(after)
      '-' => (is_model_letter(before) and is_model_letter(after))
        or ["3", ".3", "$3", "$.3"].any(number => chars[at + 1..].starts_with(number.char_list()))
      '.' => after == '3' and before is not 'a' | 'á' | 'b' | 'f' | '猫' | '.'
      ',' | ':' => before == '3' and after == '3'
      else => is_model_letter(char)
    }

    kept.add(if is_kept { "{char}" } else if char == '猫' { " 猫 " } else { " " })
  }

  kept.words().list().join(" ")
}

fn is_model_letter(char: Char) -> Bool { char is 'a' | 'á' | 'b' | 'f' | '3' | '$' | '|' }

// Word changes come first, then letters, and then accent mistakes, which cost 1. No text here is
// long enough for those of one kind to add up to one of the kind before.
const change_cost = 1_000_000
const letter_cost = 1000

// The fewest letters that have to be added, dropped, replaced or swapped.
fn model_letters(a: [Char], b: [Char]) -> Int {
  var fewest = List.filled_by(a.size + 1, i => List.filled_by(b.size + 1, j => i + j))
  for i in 0..a.size {
    for j in 0..b.size {
      paired = fewest[i][j] + (if a[i] == b[j] { 0 } else { 1 })
      is_swap = a.get(i - 1) == b[j] and b.get(j - 1) == a[i]
      swapped = if is_swap { fewest[i - 1][j - 1] + 1 } else { paired }
      fewest[i + 1][j + 1] = min(min(paired, swapped), min(fewest[i][j + 1], fewest[i + 1][j]) + 1)
    }
  }

  fewest[a.size][b.size]
}

// To add or remove a word, pair it with "".
fn model_pair_cost(a: Str, b: Str) -> Int {
  if a == b { return 0 }
  letters = model_letters(a.replace("á", "a").char_list(), b.replace("á", "a").char_list())
  if letters == 0 { 1 } else { change_cost + letters * letter_cost }
}

fn model_distance(answer: Str, text: Str) -> Int {
  (typed, wanted) = (answer.words().list(), text.words().list())
  adding = wanted.map(word => model_pair_cost("", word))
  var above = List.filled_by(wanted.size + 1, at => adding[..at].sum())
  for word in typed {
    removing = model_pair_cost(word, "")
    var next: List<Int> = [above[0] + removing]
    for at, other in wanted {
      paired = above[at] + model_pair_cost(word, other)
      next.push(min(paired, min(above[at + 1] + removing, next[at] + adding[at])))
    }

    above = next
  }

  above[wanted.size]
}

fn roll_pattern(edit rng: random.Rng, atoms: [Atom]) -> List<Shape> {
  var dice = List.filled_by(40, _ => u8(rng.below(256)))
  var shapes = roll_shapes(edit dice, atoms, 2, 4)

  // A link has to be used twice.
  for link in Link.all {
    while notation(shapes).count("{link.name}:") == 1 {
      shapes += [:atom(:space), :linked(link, [:atom(:a)], [:atom(:b)], [])]
    }
  }

  shapes
}

fn check_against_model(shapes: [Shape], answers: [Text]) {
  (rubric, texts) = (rubric_for(notation(shapes)), model_texts(shapes))
  permitted = Set.of(texts.map(text => model_words(text)))
  expect Set.of(readings(rubric.resolved).map(reading => plain_words(reading))) == permitted
  for text in texts.first_items(20) {
    expect rubric.correct(words.split(text)).mark.verdict() == :right
  }

  for answer in answers {
    Correction { steps, mark } = rubric.correct(words.split(answer))
    typed = model_words(answer)
    cost = permitted.map(text => model_distance(typed, text)).min() else panic("it permits nothing")
    expect mark == Mark { word_changes: cost / change_cost, accent_mistakes: cost % letter_cost }
    expect (mark.verdict() == :right) == permitted.has(typed)

    // This is the sentence as the learner sees it.
    shown = model_words(feedback.sentence_runs(steps).map(run => run.text).join(""))
    expect shown == plain_words(repair.reading(steps))
    expect permitted.has(shown) and model_distance(typed, shown) == cost
  }
}

test "marks agree with a list of every sentence" (seed: u64) {
  var rng = random.new(seed)
  shapes = roll_pattern(edit rng, [:a, :accented, :b, :space, :comma])
  answers = List.filled_by(5, _ => {
    List.filled_by(rng.below(6), _ => Text(["a", "á", "b", "ab", "bá"][rng.below(5)])).join(" ")
  })

  check_against_model(shapes, answers)
}

test "marks agree with the list when punctuation, capitals and escapes touch groups" (seed: u64) {
  var rng = random.new(seed)

  // Two kinds of atom seldom meet, unless a run keeps to a few of them.
  var atoms = List.filled_by(4, _ => Atom.all[rng.below(Atom.all.size)])
  atoms.push(if rng.below(3) == 0 { :digit } else { :a })
  shapes = roll_pattern(edit rng, atoms)
  answers = List.filled_by(5, _ => {
    List.filled_by(rng.below(8), _ => Text(atoms[rng.below(atoms.size)].text)).join("")
  })

  check_against_model(shapes, answers)
}

fn check_each_sentence(shapes: [Shape]) { check_against_model(shapes, model_texts(shapes)) }

test "any two atoms are read alike on either side of a group's edge" {
  word = Shape.atom(each(Atom.a, :digit, :han))
  for one in Atom.all {
    for other in Atom.all {
      (first, second) = (Shape.atom(one), Shape.atom(other))
      check_each_sentence([word, first, :optional([second]), word])
      check_each_sentence([:atom(:a), :optional([first]), second, word])
      check_each_sentence([
        word,
        :alternatives([:atom(:space)], [second]),
        first,
        second,
        :optional([word]),
      ])
    }
  }
}

test "a quotation after an apostrophe is read alike wherever the groups' edges are" {
  quote = Shape.atom(each(Atom.guillemet, :quote))
  space = Shape.atom(each(Atom.space, :escaped_space))
  shapes: List<Shape> = [:atom(:b), :atom(:apostrophe), quote, space, space, :atom(:a), :atom(:b)]
  for start in 0..shapes.size {
    for end in start..=shapes.size {
      (before, inner, after) = (shapes[..start], shapes[start..end], shapes[end..])
      check_each_sentence(before + [:optional(inner)] + after)
      check_each_sentence(before + [:alternatives(inner, [space, :atom(:b)])] + after)
      check_each_sentence(before + inner.map(shape => Shape.optional([shape])) + after)
    }
  }
}
