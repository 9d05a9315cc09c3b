// Reads a pattern as a teacher writes it:
//
//     (coche|carro)    one of these
//     [yo]             this, or nothing
//     {g: el|la}       the option in the same position as in every other choice that's named g
//
// Groups may nest, and may be part of a word, as in `cansad(o|a)`.
import scan
import unicode
import ./pattern { Pattern, Pick }
import ./quotes { Ending }
import ./words

pub data Error { message: Text }

const special = ascii_set(`()[]{}|\`)

// A pattern as it's written, before its letters have been put together into words.
type Part = text(Text) | space | choice(Choice)
data Choice { link: Text? = none, options: List<List<Part>> }

// Each group that shares a word with another doubles the work, or worse. This many copies of a part
// take a few seconds, and are enough for a line that has 20 groups of two options in one word.
const max_copies = 90_000_000

// Making a word takes about as long as this many copies.
const copies_per_word = 32

pub fn parse(text: Str) -> Pattern { parse_within(text, max_copies) }

fn parse_within(text: Str, limit: Int) -> Pattern {
  var input = scan.new(text)
  parts = read_parts(edit input)
  if input.peek() is some(extra) { fail Error { message: "this {extra} is in no group" } }
  check_links(parts)
  var copies_left = limit
  to_pattern(parts, edit copies_left)
}

// Reads up to the end of an option, or of the input.
fn read_parts(edit input: scan.Scanner) -> List<Part> {
  var parts = List<Part>()
  while input.peek() is some(char) and char is not '|' | ')' | ']' | '}' {
    _ = input.next()

    // A word ends here anyway. Saying so keeps the groups on each side from being multiplied out.
    if words.stands_alone(char) { parts.push(:space) }
    parts.push(match char {
      '(' => :choice(read_alternatives(edit input))
      '[' => :choice(Choice { options: read_options(edit input, "[", "]") + [[]] })
      '{' => :choice(read_linked(edit input))
      '\\' => :text(read_escaped(edit input))

      // French leaves a space before these marks, and it belongs with them.
      _ if char.is_space() and input.peek() is some('?' | '!' | ':' | ';' | '»') => :text(" ")
      _ if char.is_space() => :space
      else => :text("{char}")
    })
  }

  parts
}

fn read_alternatives(edit input: scan.Scanner) -> Choice {
  options = read_options(edit input, "(", ")")

  // Many textbooks put optional words in parentheses, and here that would make them required.
  if options.size == 1 {
    fail Error { message: "( ) needs a |, and optional words go in [ ]" }
  }

  Choice { options }
}

fn read_linked(edit input: scan.Scanner) -> Choice {
  link =
    Text(input.eat_chars_while(char => unicode.is_letter(char) or char is '0'..='9' | '_' | '-'))
  if link.is_empty() or not input.eat(":") {
    fail Error { message: `a { needs a name and a colon, as in {g: el|la}` }
  }

  _ = input.eat_chars_while(char => char.is_space())
  options = read_options(edit input, `{`, `}`)
  if options.size == 1 { fail Error { message: "the link {link} needs a |" } }
  Choice { link, options }
}

fn read_options(edit input: scan.Scanner, open: Str, close: Str) -> List<List<Part>> {
  var options: List<List<Part>> = [read_parts(edit input)]
  while input.eat("|") { options.push(read_parts(edit input)) }
  if not input.eat(close) { fail Error { message: "a {open} has no {close}" } }
  options
}

fn read_escaped(edit input: scan.Scanner) -> Text {
  char = input.next() else fail Error { message: `there's nothing after the \` }
  "{char}"
}

// A link that's used once binds nothing, so it's probably misspelled, and would let in answers that
// don't agree.
fn check_links(parts: [Part]) {
  var option_counts = Map<Text, List<Size>>()
  count_options(parts, edit option_counts)
  for link, counts in option_counts {
    if counts.size == 1 { fail Error { message: "the link {link} is used only once" } }
    if counts.first_where(count => count != counts[0]) is some(other) {
      fail Error { message: "the link {link} has {counts[0]} options, and later {other}" }
    }
  }
}

fn count_options(parts: [Part], edit option_counts: Map<Text, List<Size>>) {
  for each_part in parts {
    :choice(choice) = each_part else continue
    if choice.link is some(link) {
      option_counts.get_or_insert(link, []).push(choice.options.size)
    }

    for option in choice.options { count_options(option, edit option_counts) }
  }
}

// Returns a pattern that permits just this text.
pub fn escape(text: Str) -> Text {
  var escaped = ""
  for char in text.chars {
    if u8.of(Int(char)) is some(byte) and special.has(byte) { escaped.push('\\') }
    escaped.push_char(char)
  }

  escaped
}

fn to_pattern(parts: [Part], edit copies_left: Int) -> Pattern {
  pattern.sequence(runs_in(parts).map(run => run_to_pattern(run, edit copies_left)))
}

// Cuts the parts wherever a word is sure to end: at a space, and before a group that begins with
// one whichever option is taken, as a group of Chinese words does. But a word goes on past the
// space of l'« eau.
fn runs_in(parts: [Part]) -> List<[Part]> {
  var endings: List<Ending> = [Ending {}]
  for at, part in parts { endings.push(ending_after(endings[at], part)) }

  var runs = List<[Part]>(), end = parts.size, is_apart = true
  for at, part in reverse parts {
    is_apart = begins_apart(part, is_apart)
    if (not is_apart or endings[at].has_open_quote) and at > 0 { continue }
    start = if part is :space { at + 1 } else { at }
    if start < end { runs.push(parts[start..end]) }
    end = at
  }

  runs.reverse()
  runs
}

// Whether the word before this part always ends there. An empty option leaves that to the next.
fn begins_apart(part: Part, is_next_apart: Bool) -> Bool {
  :choice(choice) = part else return part is :space
  choice.options.all(option => {
    var is_apart = is_next_apart
    for inner in reverse option { is_apart = begins_apart(inner, is_apart) }
    is_apart
  })
}

fn ending_after(before: Ending, part: Part) -> Ending {
  match part {
    :space => before.after(' ')
    :text(piece) => before.after(piece.chars.first() else panic("a piece is one character"))
    :choice(choice) => {
      var merged = Ending {}
      for option in choice.options {
        var ending = before
        for inner in option { ending = ending_after(ending, inner) }
        merged = merged.either(ending)
      }

      merged
    }
  }
}

// A run has no spaces but those inside its groups, or after '«. Whatever touches a group is moved
// into each of its options, so `cansad(o|a).` becomes `(cansado.|cansada.)`.
fn run_to_pattern(run: [Part], edit copies_left: Int) -> Pattern {
  var text = ""
  for at, part in run {
    match part {
      :text(piece) => text.add(piece)
      :space => text.push(' ')
      :choice(choice) => {
        return pattern.any_of(List.filled_by(choice.options.size, option => {
          parts = run[..at] + choice.options[option] + run[at + 1..]
          spend(edit copies_left, size_of(parts))
          body = to_pattern(parts, edit copies_left)
          link = choice.link else return body
          :then(Frozen.of(Pattern.token(:pick(Pick { link, option }))), Frozen.of(body))
        }))
      }
    }
  }

  found = words.split(text)
  spend(edit copies_left, copies_per_word * max(found.size, 1))
  if found.is_empty() { return :token(:punctuation(text)) }
  pattern.sequence(found.map(word => Pattern.token(:word(word))))
}

// Counts the parts, with the options and the parts that are inside them.
fn size_of(parts: [Part]) -> Int {
  parts.sum(part => {
    :choice(choice) = part else return 1
    1 + choice.options.sum(option => 1 + size_of(option))
  })
}

fn spend(edit copies_left: Int, copies: Int) {
  copies_left -= copies
  if copies_left < 0 {
    fail Error { message: "too many groups touch each other, so put a space between some" }
  }
}
