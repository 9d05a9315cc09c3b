import random
import time
import ./deck { Card }
import ./marking { Mark }
import ./pattern { Pattern, Token }
import ./repair { Step }
import ./sessions { Attempt, Session }
import ./words

// Lists every way through a pattern.
pub fn readings(tree: Pattern) -> List<List<Token>> {
  match tree {
    :token(token) => [[token]]
    :either(a, b) => readings(a) + readings(b)
    :then(a, b) => {
      ends = readings(b)
      readings(a).flat_map(start => ends.map(end => start + end))
    }
  }
}

// Returns a reading's words, without their punctuation.
pub fn bare_text(reading: [Token]) -> Text {
  reading.filter_map(token => if token is :word(word) { some(word.text) } else { none }).join(" ")
}

// Writes steps as "kept +added -removed typed>model", and a mended accent as "typed~model".
pub fn steps_text(steps: [Step]) -> Text {
  steps
    .filter_map(step => match step {
      :pair(typed, model) => some(match words.likeness(typed, model) {
        :same => model.text
        :accents_differ => "{typed.text}~{model.text}"
        :different => "{typed.text}>{model.text}"
      })
      :add(:word(model)) => some("+{model.text}")
      :add(_) => none
      :remove(typed) => some("-{typed.text}")
    })
    .join(" ")
}

pub const food_and_travel = """
  * Food
  ? A
  = sí
  ? B
  = [Yo] tengo hambre.

  * Travel
  ? C
  = sí
  ? D
  = sí
  ? E
  = sí
  """

// Reads a time in UTC such as "2027-03-10 17:00".
pub fn moment(text: Str) -> Moment {
  time.parse("{text.replace(" ", "T")}:00Z") else panic("that isn't a time")
}

const one_change = Mark { word_changes: 1, accent_mistakes: 0 }

// Each attempt is a prompt and an answer. Whatever the answer, it was given `mark` at the time.
pub fn session_of(
  learner: Str,
  started: Str,
  attempts: [(Str, Str)],
  mark: Mark = one_change,
) -> Session {
  Session {
    learner,
    started: moment(started),
    attempts: attempts.map(((prompt, answer)) => Attempt { prompt, answer, mark }),
  }
}

pub fn card_for(line: Str) -> Card { deck.parse("? A\n= {line}").cards[0] }

// Each piece of a sentence, with its keys on a plain keyboard, and with look-alikes for those.
pub const pieces: List<(Text, Text, Text)> = [
  ("a", "a", "ａ"),
  ("E", "E", "Ｅ"),
  ("n", "n", "ｎ"),
  ("fi", "fi", "ﬁ"),
  ("fí", "fi'", "ﬁ´"),
  ("á", "a'", "a`"),
  ("È", `E\`, "E\u{ff3c}"),
  ("â", "a^", "ａ＾"),
  ("ä", `a"`, "a\u{ff02}"),
  ("ñ", "n~", "n～"),
  ("'", "'", "’"),
  (`"`, `"`, "\u{ff02}"),
  (`\`, `\`, "\u{ff3c}"),
  ("^", "^", "＾"),
  ("~", "~", "～"),
  ("«", "«", "«"),
  ("'“", "'“", "’“"),
  ("'« ", "'« ", "´«\u{a0}"),
  ("-", "-", "−"),
  ("3", "3", "３"),
  ("猫", "猫", "猫"),
  ("\u{301}", "\u{301}", "\u{301}"),
  ("\u{ad}", "\u{ad}", "\u{ad}"),
  (" ", " ", " "),
]

// Returns a sentence that has a word, in those three ways.
pub fn roll_sentence(edit rng: random.Rng) -> (Text, Text, Text) {
  var rolled = List.filled_by(rng.below(9), _ => pieces[rng.below(pieces.size)])
  rolled.insert(rng.below(rolled.size + 1), pieces[0])
  (
    rolled.map(piece => piece.0).join(""),
    rolled.map(piece => piece.1).join(""),
    rolled.map(piece => piece.2).join(""),
  )
}

// Every text of up to `size` of these parts.
pub fn small_texts(parts: [Str], size: Int) -> List<Text> {
  if size == 0 { return [""] }
  Set.of([Text("")] + small_texts(parts, size - 1).flat_map(start => parts.map(end => start + end)))
    .keys()
}
