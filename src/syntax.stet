// Reads a pattern as a teacher writes it:
//
//     (coche|carro)    one of these
//     [yo]             this, or nothing
//
// Groups may nest, and may be part of a word, as in `cansad(o|a)`.
import scan
import ./pattern { Pattern }
import ./words

pub data Error { message: Text }

const special = ascii_set(`()[]|\`)

// A pattern as it's written, before its letters have been put together into words.
type Part = text(Text) | space | choice(Choice)
data Choice { options: List<List<Part>> }

pub fn parse(text: Str) -> Pattern {
  var input = scan.new(text)
  parts = read_parts(edit input)
  if input.peek() is some(extra) { fail Error { message: "this {extra} is in no group" } }
  to_pattern(parts)
}

// Reads up to the end of an option, or of the input.
fn read_parts(edit input: scan.Scanner) -> List<Part> {
  var parts = List<Part>()
  while input.peek() is some(char) and char is not '|' | ')' | ']' {
    _ = input.next()
    parts.push(match char {
      '(' => :choice(read_alternatives(edit input))
      '[' => :choice(Choice { options: read_options(edit input, "[", "]") + [[]] })
      '\\' => :text(read_escaped(edit input))

      // French leaves a space before these marks, and it belongs with them.
      _ if char.is_space() and input.peek() is some('?' | '!' | ':' | ';' | '»') => :text(" ")
      _ if char.is_space() => :space
      else => :text("{char}")
    })
  }

  parts
}

fn read_alternatives(edit input: scan.Scanner) -> Choice {
  options = read_options(edit input, "(", ")")

  // Many textbooks put optional words in parentheses, and here that would make them required.
  if options.size == 1 {
    fail Error { message: "( ) needs a |, and optional words go in [ ]" }
  }

  Choice { options }
}

fn read_options(edit input: scan.Scanner, open: Str, close: Str) -> List<List<Part>> {
  var options: List<List<Part>> = [read_parts(edit input)]
  while input.eat("|") { options.push(read_parts(edit input)) }
  if not input.eat(close) { fail Error { message: "a {open} has no {close}" } }
  options
}

fn read_escaped(edit input: scan.Scanner) -> Text {
  char = input.next() else fail Error { message: `there's nothing after the \` }
  "{char}"
}

// Returns a pattern that permits just this text.
pub fn escape(text: Str) -> Text {
  var escaped = ""
  for char in text.chars {
    if u8.of(Int(char)) is some(byte) and special.has(byte) { escaped.push('\\') }
    escaped.push_char(char)
  }

  escaped
}

fn to_pattern(parts: [Part]) -> Pattern {
  runs = parts.split_where(part => part is :space).filter(run => not run.is_empty())
  pattern.sequence(runs.map(run => run_to_pattern(run)))
}

// A run has no spaces but those inside its groups. Whatever touches a group is moved into each of
// its options, so `cansad(o|a).` becomes `(cansado.|cansada.)`.
fn run_to_pattern(run: [Part]) -> Pattern {
  var text = ""
  for at, part in run {
    match part {
      :text(piece) => text.add(piece)
      :space => panic("a run has no spaces")
      :choice(choice) => {
        options = choice.options.map(option => to_pattern(run[..at] + option + run[at + 1..]))
        return pattern.any_of(options)
      }
    }
  }

  found = words.split(text)
  if found.is_empty() { return :token(:punctuation(text)) }
  pattern.sequence(found.map(word => Pattern.token(:word(word))))
}
