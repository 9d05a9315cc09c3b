// Puts a correction into words and colors.
import unicode
import extra/tui { Run, Style }
import ./marking { Mark, Verdict }
import ./repair { Step }
import ./words { Word }

// Each style has more than a color, so that it still shows on a terminal that has none.
const wrong_style = Style { color: :red, strike: true }
const mended_style = Style { color: :green, bold: true, underline: true }
const accent_style = Style { color: :yellow, underline: true }

pub table verdict_style(verdict: Verdict) -> Style {
  :right        => Style { color: :green, bold: true }
  :accents_only => Style { color: :yellow, bold: true }
  :wrong        => Style { color: :red, bold: true }
}

pub table icon_for(verdict: Verdict) -> Str {
  :right        => "✓"
  :accents_only => "~"
  :wrong        => "✗"
}

pub fn summary(mark: Mark) -> Text {
  changes = mark.word_changes.with_noun("word change", "word changes")
  accents = mark.accent_mistakes.with_noun("accent mistake", "accent mistakes")
  match mark.verdict() {
    :right => "Right"
    :accents_only => "Right words, {accents}"
    :wrong => if mark.accent_mistakes == 0 { changes } else { "{changes}, {accents}" }
  }
}

// The learner's answer, with the words that have to change marked.
pub fn answer_runs(steps: [Step]) -> List<Run> {
  var runs = List<Run>()
  for step in steps {
    (word, style) = match step {
      :pair(typed, model) => (typed, pair_style(typed, model, wrong_style))
      :remove(typed) => (typed, wrong_style)
      :add(_) => continue
    }

    if not runs.is_empty() { add_space(edit runs, word) }
    runs += word_runs(word, word.text, style)
  }

  runs
}

// The permitted sentence, with the teacher's punctuation, and with the repairs marked.
pub fn sentence_runs(steps: [Step]) -> List<Run> {
  var runs = List<Run>(), needs_space = false, needs_capital = ends_as_sentence(steps)
  for step in steps {
    (word, style) = match step {
      :pair(typed, model) => (model, pair_style(typed, model, mended_style))
      :add(:word(model)) => (model, mended_style)

      // This is often left from an optional word, as in `¿[Tú] vas [hoy]?`.
      :add(:punctuation(text)) => {
        if needs_space and not is_closing(text) { runs.push(Run { text: " " }) }
        runs.push(Run { text })
        needs_space = not is_opening(text)
        continue
      }
      :add(:blank | :pick(_)) | :remove(_) => continue
    }

    if needs_space { add_space(edit runs, word) }
    runs += word_runs(word, if needs_capital { capitalized(word.text) } else { word.text }, style)
    (needs_space, needs_capital) = (true, false)
  }

  runs
}

fn add_space(edit runs: List<Run>, next: Word) {
  if next.is_attached { return }

  // Chinese and Japanese need no space, but an opening quote would join the word before as an
  // apostrophe.
  if next.opening.is_empty() and next.text.chars.any(words.stands_alone) { return }
  runs.push(Run { text: " " })
}

fn word_runs(word: Word, text: Str, style: Style) -> List<Run> {
  [Run { text: word.opening }, Run { text, style }, Run { text: word.closing }]
}

fn pair_style(typed: Word, model: Word, changed: Style) -> Style {
  match words.likeness(typed, model) {
    :same => Style {}
    :accents_differ => accent_style
    :different => changed
  }
}

fn is_opening(punctuation: Str) -> Bool { punctuation.chars.all(char => char is '¿' | '¡' | '(') }

fn is_closing(punctuation: Str) -> Bool {
  punctuation.chars.first()
    is some(' ' | '.' | ',' | ';' | ':' | '!' | '?' | '…' | ')' | '。' | '、' | '，' | '？' | '！')
}

fn ends_as_sentence(steps: [Step]) -> Bool {
  endings = repair.reading(steps).filter_map(token => match token {
    :word(word) => some(word.closing)
    :punctuation(text) => some(text)
    :blank | :pick(_) => none
  })

  endings.last() is some(ending) and ending.chars.any(char => char is '.' | '?' | '!')
}

// Leaves the word alone if its capital would be marked as another letter, as Turkish ı's would.
fn capitalized(word: Str) -> Text {
  first = word.chars.first() else return ""
  capital = "{unicode.title_char(first)}{word[first.utf8_size()..]}"
  if unicode.equals_no_case(capital, word) { capital } else { word }
}

pub fn word_repairs(steps: [Step]) -> List<Text> {
  steps.filter_map(step => match step {
    :pair(typed, model) if words.likeness(typed, model) is :different =>
      some("change “{typed.text}” to “{model.text}”")
    :add(:word(model)) => some("add “{model.text}”")
    :remove(typed) => some("remove “{typed.text}”")
    :pair(_, _) | :add(_) => none
  })
}

pub fn accent_repairs(steps: [Step]) -> List<Text> {
  steps.filter_map(step => {
    :pair(typed, model) = step else return none
    if words.likeness(typed, model) is not :accents_differ { return none }
    some("{typed.text} → {model.text}")
  })
}
