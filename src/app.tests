// Follows a class through the screens, beside a plain list of what they typed.
import system { FakeDisk }
import tasks
import ./marking { Verdict }
import ./screens/driver { User, down, escape, open, set_up }

with Fs, Disk, FileInfo, FileControl = FakeDisk.new()

// `words` is the answer without capitals or punctuation, and `bare` is that without accents.
table Answer     | typed: Str    | words: Str | bare: Str {
  why            | "¿Por qué?"   | "por qué"  | "por que"
  why_unaccented | "por que"     | "por que"  | "por que"
  because        | "porque"      | "porque"   | "porque"
  because_loudly | "¡PORQUE!"    | "porque"   | "porque"
  reason         | "porqué"      | "porqué"   | "porque"
  bracketed      | "(pues) [sí]" | "pues sí"  | "pues si"
  gave_up        | ""            | ""         | ""
}

table Question | prompt: Str | model: Answer {
  why          | "Why"       | :why
  because      | "Because"   | :because
}

type Action =
  | drill(Answer, Answer)
  | add(u8)
  | decline(u8)
  | drill_on_full_disk(Answer, Answer)
  | restart

data Given { question: Question, answer: Answer }
type Class { given: List<Given> = [], allowed: List<Given>, declined: Set<(Text, Text)> = Set() }

fn Given.id(self) -> (Text, Text) { (@question.prompt, @answer.words) }

fn Class.verdict(self, given: Given) -> Verdict {
  allowed = @allowed.filter(other => other.question == given.question)
  if allowed.any(other => other.answer.words == given.answer.words) { return :right }
  if allowed.any(other => other.answer.bare == given.answer.bare) { :accents_only } else { :wrong }
}

fn Class.drill(edit self, edit user: User, first: Answer, second: Answer) {
  // The list of sessions is in order of time.
  _ = tasks.sleep(1s)
  user.drill_as("Ana", [first.typed, second.typed])
  @given += [Given { question: :why, answer: first }, Given { question: :because, answer: second }]
}

// Opens the review, moves down to one of its rows, and returns that row's answer.
fn User.select(edit self, row: u8) -> Given? {
  _ = @press("r")
  :review(state) = copy @app.screen else panic("the review didn't open")
  if state.items.is_empty() { return none }
  at = Int(row) % state.items.size
  _ = @press("\x1b[H{down.repeat(at)}")
  given_as(state.items[at].id.prompt, state.items[at].answer)
}

fn given_as(prompt: Str, typed: Str) -> Given {
  Given {
    question: Question.all.first_where(question => question.prompt == prompt)
      else panic("nobody was asked that"),
    answer: Answer.all.first_where(answer => answer.typed == typed) else panic("nobody typed that"),
  }
}

// Compares the saved sessions with the class's list, and returns the marks, oldest first.
fn check_history(edit user: User, class: Class) -> List<(Size, Size)> {
  _ = user.press("s")
  :history(history) = copy user.app.screen else panic("the history didn't open")
  _ = user.press(escape)
  attempts = history.sessions.reversed().flat_map(session => session.attempts)
  expect attempts.map(graded => given_as(graded.attempt.prompt, graded.attempt.answer))
    == class.given
  expect attempts.map(graded => graded.mark.verdict())
    == class.given.map(given => class.verdict(given))
  attempts.map(graded => (graded.mark.word_changes, graded.mark.accent_mistakes))
}

fn check_review(edit user: User, class: Class) {
  _ = user.press("r")
  :review(state) = copy user.app.screen else panic("the review didn't open")
  _ = user.press(escape)
  var times = Map<(Text, Text), Int>()
  for given in class.given {
    if given.answer is not :gave_up and class.verdict(given) is not :right {
      times.increment(given.id())
    }
  }

  expect state.items.size == times.size
  for item in state.items {
    id = given_as(item.id.prompt, item.answer).id()
    expect times.swap_remove(id) == item.times_given and item.is_declined == class.declined.has(id)
  }
}

test "every answer is kept and reviewed, and no mark gets worse" (actions: List<Action>) {
  set_up("? Why\n= ¿Por qué?\n? Because\n= porque\n")
  var user = open(), marks = List<(Size, Size)>()
  var class = Class {
    allowed: Question.all.map(question => Given { question, answer: question.model }),
  }

  class.drill(edit user, :because, :reason)
  for action in actions.first_items(10) {
    match action {
      :drill(first, second) => class.drill(edit user, first, second)
      :drill_on_full_disk(first, second) => {
        room = replace(edit Fs.free_bytes, 0)
        class.drill(edit user, first, second)
        Fs.free_bytes = room
      }
      :add(row) => {
        if user.select(row) is some(given) {
          now_right = class.given.count(other => other.id() == given.id())
          expect user.press("a\r").contains("Added. {now_right} earlier")
          class.allowed.push(given)
        }

        _ = user.press(escape)
      }
      :decline(row) => {
        if user.select(row) is some(given) {
          _ = user.press("x")
          if not class.declined.add(given.id()) { _ = class.declined.swap_remove(given.id()) }
        }

        _ = user.press(escape)
      }
      :restart => user = open()
    }

    earlier = replace(edit marks, check_history(edit user, class))
    for at, mark in earlier { expect marks[at] <= mark }
    check_review(edit user, class)
  }
}
