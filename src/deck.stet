// The teacher's file: its lessons, each sentence to translate, and the patterns that say which
// translations are right.
import unicode
import ./marking { Mark, Rubric }
import ./pattern { Token, permits }
import ./syntax
import ./words

// One of a card's = lines: its pattern as the teacher wrote it, and a rubric for that alone.
pub data Line { text: Text, rubric: Rubric }

pub type Card {
  pub readonly prompt: Text,
  pub readonly lines: List<Line>,
  pub readonly rubric: Rubric,

  // The position of its lesson in the deck.
  pub readonly lesson: Size,
}
  // The rubric permits what any one of the lines does, and nothing else.
  claim every tokens: [Token] {
    permits(@rubric.written, tokens) == any line in @lines { line_permits(line.text, tokens) }
  }

  // Each line's rubric follows from its text, and the card permits whatever that does.
  claim every line in @lines { is_rubric_of(line.rubric, line.text) }
  claim every line in @lines {
    every tokens: [Token] {
      if permits(line.rubric.written, tokens) { permits(@rubric.written, tokens) }
    }
  }

  // So a learner who gives up is never right.
  claim every tokens: [Token] {
    if permits(@rubric.written, tokens) { marking.sentence(tokens).size > 0 }
  }

pub fn Card.mark(self, answer: Str) -> Mark { @rubric.mark(answer) }

pub spec fn line_permits(line: Str, tokens: [Token]) -> Bool {
  syntax.parse(line) returns tree and permits(tree, tokens)
}

pub spec fn is_rubric_of(rubric: Rubric, line: Str) -> Bool {
  syntax.parse(line) returns tree and Rubric.new(tree) returns found and found == rubric
}

pub proof fn right_for_a_line(card: Card, line: Line, answer: Str) {
  require card.lines.has(line)
  claim if line.rubric.mark(answer) returns alone
      and card.mark(answer) returns mark
      and alone.verdict() is :right {
    mark.verdict() is :right
  }

  if words.split(answer) returns typed {
    marking.more_sentences_never_hurt(line.rubric, card.rubric, typed)
  }
}

pub spec fn keeps_lines(before: Card, after: Card) -> Bool {
  every line in before.lines {
    any kept in after.lines { kept.text == line.text }
  }
}

// A step toward `remarking.more_lines_never_hurt`, for an answer without its keys.
pub proof fn answer_alone_gets_no_worse(before: Card, after: Card, answer: Str) {
  require keeps_lines(before, after)
  claim if before.mark(answer) returns was and after.mark(answer) returns now {
    marking.is_no_worse(now, was)
  }

  if words.split(answer) returns typed {
    marking.more_sentences_never_hurt(before.rubric, after.rubric, typed)
  }
}

pub type Deck { pub readonly cards: List<Card>, pub readonly lesson_titles: List<Text> }
  // Saved attempts name their card by its prompt, so no two cards have the same one.
  claim every at, card in @cards {
    every earlier in 0..at { @cards[earlier].prompt != card.prompt }
  }

// A mistake in the file. Lines are counted from 1.
pub data Mistake { line: Int, message: Text }

// A lesson's lines, and a card's, each with its number. The cards above the first title have none.
data Lesson { title: NumberedLine?, entries: List<Entry> = [] }
data Entry { prompt: NumberedLine, lines: List<NumberedLine> }
data NumberedLine { number: Int, text: Text }

pub fn parse(text: Str) -> Deck {
  var cards = List<Card>(), first_lines = Map<Text, Int>()
  var lesson_titles = List<Text>(), title_lines = Map<Text, Int>()
  for at, lesson in lessons(text) {
    lesson_titles.push(read_title(lesson, edit title_lines))
    for entry in lesson.entries {
      line = entry.prompt.number
      if first_lines.get(entry.prompt.text) is some(first) {
        fail Mistake { line, message: "this sentence is already on line {first}" }
      }

      first_lines[entry.prompt.text] = line
      cards.push(read_card(entry, at))
    }
  }

  if cards.is_empty() {
    fail Mistake { line: 1, message: "there's no sentence to translate" }
  }

  Deck { cards, lesson_titles }
}

pub fn Deck.find(self, prompt: Str) -> Size? { @cards.find_where(card => card.prompt == prompt) }

pub fn Deck.card_for(self, prompt: Str) -> Card? { @cards[try @find(prompt)] }

// Why a pattern can't be added.
pub data Refusal { message: Text }

// Returns the file's text with one more line, below the last pattern of this card.
pub fn with_pattern(text: Str, prompt: Str, typed: Str) -> Text {
  claim if succeeds { result == text or has_one_more_line(text, result) }

  entries = lessons(text).flat_map(lesson => lesson.entries)
  entry = entries.first_where(found => found.prompt.text == prompt)
    else fail Refusal { message: "this sentence is no longer in the course" }

  // A line break would let the rest of a learner's answer pass for other lines of the file.
  added = unicode.words(typed).join(" ")
  _ = read_rubric(NumberedLine { number: 0, text: added }) catch mistake {
    fail Refusal { message: mistake.message }
  }

  if entry.lines.any(line => line.text == added) { return text }
  last = entry.lines.last() else entry.prompt
  with_line(text, line_end(text, last.number), added)
}

// `after` is every byte of `before`, with one new = line put in where one of its lines ends.
pub spec fn has_one_more_line(before: [u8], after: [u8]) -> Bool {
  any at in 0..=before.size { is_line_end(before, at) and has_line_at(before, after, at) }
}

pub spec fn is_line_end(text: [u8], at: Int) -> Bool {
  at == text.size or appears_at(text, "\n", at) or appears_at(text, "\r\n", at)
}

pub spec fn has_line_at(before: [u8], after: [u8], at: Int) -> Bool {
  end = at + after.size - before.size
  0 <= at <= end <= after.size
    and after[..at] + after[end..] == before
    and (after[at..end].starts_with("\n= ") or after[at..end].starts_with("\r\n= "))
    and after[at..end].count_of('\n') == 1
}

// The new line ends as the one above it did, or if that had no ending, as the file's others do.
fn with_line(text: Str, at: Size, added: Str) -> Text {
  require at <= text.size, not added.has('\n')
  claim has_line_at(text, result, at)

  is_crlf = if at < text.size { text[at] == '\r' } else { text.contains("\r\n") }
  "{text[..at]}{if is_crlf { "\r\n" } else { "\n" }}= {added}{text[at..]}"
}

// Returns where this line's LF or CR LF begins, or the text's size if it has none.
fn line_end(text: Str, number: Int) -> Size {
  claim result <= text.size and is_line_end(text, result)

  var line = 1
  for at, byte in text.bytes {
    if byte != '\n' { continue }
    if line == number {
      return if text.bytes.get(at - 1) == '\r' { at - 1 } else { at }
    }

    line += 1
  }

  text.size
}

fn lessons(text: Str) -> List<Lesson> {
  var found = List<Lesson>()
  for index, whole_line in text.trim_prefix("\u{feff}").lines() {
    (number, line) = (index + 1, unicode.trim(whole_line))
    if line.is_empty() or line.starts_with("#") { continue }

    if line.strip_prefix("*") is some(title) {
      found.push(Lesson { title: NumberedLine { number, text: unicode.trim(title) } })
    } else if line.strip_prefix("?") is some(prompt) {
      if found.is_empty() { found.push(Lesson { title: none }) }
      edit entries = found[found.size - 1].entries
      entries.push(Entry { prompt: NumberedLine { number, text: unicode.trim(prompt) }, lines: [] })
    } else if line.strip_prefix("=") is some(pattern) {
      if found.is_empty() or found[found.size - 1].entries.is_empty() {
        fail Mistake { line: number, message: "a ? line has to come first" }
      }

      edit entries = found[found.size - 1].entries
      entries[entries.size - 1].lines.push(NumberedLine { number, text: unicode.trim(pattern) })
    } else {
      fail Mistake { line: number, message: "a line has to begin with *, ?, = or #" }
    }
  }

  found
}

// `title_lines` has the line of each title that's been read.
fn read_title(lesson: Lesson, edit title_lines: Map<Text, Int>) -> Text {
  title = lesson.title else return "(untitled)"
  line = title.number
  if title.text.is_empty() {
    fail Mistake { line, message: "there's nothing after the *" }
  }

  if title_lines.get(title.text) is some(first) {
    fail Mistake { line, message: "this lesson is already on line {first}" }
  }

  if lesson.entries.is_empty() { fail Mistake { line, message: "this lesson has no ? line" } }
  title_lines[title.text] = line
  title.text
}

fn read_card(entry: Entry, lesson: Size) -> Card {
  claim if succeeds { result.prompt == entry.prompt.text }

  line = entry.prompt.number
  if entry.prompt.text.is_empty() {
    fail Mistake { line, message: "there's nothing after the ?" }
  }

  if entry.lines.is_empty() {
    fail Mistake { line, message: "this sentence has no = line" }
  }

  lines = entry.lines.map(written => Line { text: written.text, rubric: read_rubric(written) })
  rubric = marking.any_of(lines.map(each_line => each_line.rubric))
  Card { prompt: entry.prompt.text, lines, rubric, lesson }
}

fn read_rubric(line: NumberedLine) -> Rubric {
  claim if succeeds {
    syntax.parse(line.text) returns tree
      and tree == result.written
      and is_rubric_of(result, line.text)
  }

  claim every tokens: [Token] {
    if succeeds and permits(result.written, tokens) { marking.sentence(tokens).size > 0 }
  }

  tree = syntax.parse(line.text) catch error {
    fail Mistake { line: line.number, message: error.message }
  }

  found = Rubric.new(tree) catch _ {
    fail Mistake { line: line.number, message: "too many links overlap" }
  }

  // The first option of every choice is a sentence whose links agree.
  rubric = found else panic("a pattern permits nothing")
  if rubric.correct([]).mark.verdict() is :right {
    fail Mistake { line: line.number, message: "this allows an answer with no words" }
  }

  rubric
}
