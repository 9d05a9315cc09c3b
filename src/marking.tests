import random
import ./helpers { bare_text, steps_text }
import ./syntax

fn key_for(text: Str) -> Key { Key.new(syntax.parse(text)) else panic("it permits nothing") }

fn marked(text: Str, answer: Str) -> (Text, Int, Int) {
  Correction { steps, mark } = key_for(text).correct(words.split(answer))
  (steps_text(steps), mark.word_changes, mark.accent_mistakes)
}

const car = `{g: El|La} {g: (coche|carro)|máquina} es roj{g: o|a}.`

expect marked(car, "la máquina es roja") == ("La máquina es roja", 0, 0)
expect marked(car, "la maquina es roja") == ("La maquina~máquina es roja", 0, 1)
expect marked(car, "el maquina es roja") == ("el>La maquina~máquina es roja", 1, 1)

// The noun is outvoted by the two words that agree with each other.
expect marked(car, "la coche es roja") == ("La coche>máquina es roja", 1, 0)
expect marked(car, "la coche es rojo") == ("la>El coche es rojo", 1, 0)

// The rest of this file is a model, which lists a pattern's sentences as plain text. It shares no
// code with the program, so it also checks the parser, which the claims leave out.
table Atom | text: Str {
  a        | "a"
  accented | "á"
  b        | "b"
  space    | " "
  comma    | ", "
}

type Link = g | h

type Shape =
  | atom(Atom)
  | optional(List<Shape>)
  | alternatives(List<Shape>, List<Shape>)
  | linked(Link, List<Shape>, List<Shape>, List<Shape>)

// Builds a shape from a stream of dice, so that every generated input is small and has groups in
// it.
fn roll_shapes(edit dice: List<u8>, depth: Int, count: Int) -> List<Shape> {
  var shapes = List<Shape>()
  for _ in 0..count {
    die = Int(dice.pop() else break)
    size = die / 8 % 3
    shapes.push(match if depth == 0 { 0 } else { die % 8 } {
      0..=2 => :atom(Atom.all[die / 8 % 5])
      3 => :optional(roll_shapes(edit dice, depth - 1, size))
      4 => :alternatives(
        roll_shapes(edit dice, depth - 1, size),
        roll_shapes(edit dice, depth - 1, 1),
      )
      else => :linked(
        Link.all[die / 32 % 2],
        roll_shapes(edit dice, depth - 1, 1),
        roll_shapes(edit dice, depth - 1, size),
        roll_shapes(edit dice, depth - 1, 1),
      )
    })

    if die >= 100 { shapes.push(:atom(:space)) }
  }

  shapes
}

fn notation(shapes: [Shape]) -> Text {
  shapes
    .map(shape => match shape {
      :atom(atom) => Text(atom.text)
      :optional(inner) => "[{notation(inner)}]"
      :alternatives(a, b) => "({notation(a)}|{notation(b)})"

      // The empty [] keeps a space at the start of the option from being skipped with the colon's.
      :linked(link, a, b, c) => "\{{link.name}: []{notation(a)}|{notation(b)}|{notation(c)}}"
    })
    .join("")
}

// `options` says which option each link takes.
fn expansions(shapes: [Shape], options: [Int; 2]) -> List<Text> {
  var texts: List<Text> = [""]
  for shape in shapes {
    ends: List<Text> = match shape {
      :atom(atom) => [Text(atom.text)]
      :optional(inner) => expansions(inner, options) + [""]
      :alternatives(a, b) => expansions(a, options) + expansions(b, options)
      :linked(link, a, b, c) => expansions([a, b, c][options[Int(link)]], options)
    }

    texts = Set.of(texts.flat_map(start => ends.map(end => start + end))).keys()
  }

  texts
}

fn model_sentences(shapes: [Shape]) -> Set<Text> {
  var found = Set<Text>()
  for options in 0..9 {
    for text in expansions(shapes, [options / 3, options % 3]) {
      found.add(text.replace(",", " ").words().list().join(" "))
    }
  }

  found
}

// An accent mistake costs 1, and no answer here is long enough for those to add up to a word
// change.
const change_cost = 100

fn model_pair_cost(a: Str, b: Str) -> Int {
  if a == b { return 0 }
  if a.replace("á", "a") == b.replace("á", "a") { 1 } else { change_cost }
}

fn model_distance(answer: Str, text: Str) -> Int {
  (typed, wanted) = (answer.words().list(), text.words().list())
  var above = List.filled_by(wanted.size + 1, at => at * change_cost)
  for word in typed {
    var next: List<Int> = [above[0] + change_cost]
    for at, other in wanted {
      paired = above[at] + model_pair_cost(word, other)
      next.push(min(paired, min(above[at + 1], next[at]) + change_cost))
    }

    above = next
  }

  above[wanted.size]
}

test "marks agree with a list of every sentence" (seed: u64) {
  var rng = random.new(seed), dice = List.filled_by(40, _ => u8(rng.below(256)))
  var shapes = roll_shapes(edit dice, 2, 4)

  // A link has to be used twice.
  for link in Link.all {
    while notation(shapes).count("{link.name}:") == 1 {
      shapes += [:atom(:space), :linked(link, [:atom(:a)], [:atom(:b)], [])]
    }
  }

  (key, permitted) = (key_for(notation(shapes)), model_sentences(shapes))
  for text in permitted.keys().first_items(20) {
    expect key.correct(words.split(text)).mark.verdict() == :right
  }

  for _ in 0..5 {
    answer = List.filled_by(rng.below(6), _ => Text(["a", "á", "b", "ab"][rng.below(4)])).join(" ")
    Correction { steps, mark } = key.correct(words.split(answer))
    expect permitted.has(bare_text(repair.reading(steps)))
    expect mark.word_changes * change_cost + mark.accent_mistakes
      == permitted.map(text => model_distance(answer, text)).min()
    expect (mark.verdict() == :right) == permitted.has(answer)
  }
}
