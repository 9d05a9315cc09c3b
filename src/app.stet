// The state of the interface, and what the user can do to it.
import random
import zone { Zone }
import ./course { Course, SavedSessions }
import ./deck { Card, Deck }
import ./drill { Drill }
import ./gradebook { GradedSession }
import ./lessons
import ./practice
import ./review { AnswerId, Unrecognized }
import ./schedule { Learner, Schedule }
import ./sessions { Session, SessionFile }

pub type Screen = home | lessons(LessonList) | drill(Drill) | history(History) | review(Review)

// `order` is the one in which the chosen row's cards will be asked.
pub data LessonList { rows: List<lessons.Row>, order: Order, selected: Size = 0 }

// `opened` is the attempt that's selected, once the selected session has been opened.
pub data History { sessions: List<GradedSession>, selected: Size = 0, opened: Size? = none }

pub data Review {
  items: List<Unrecognized>,
  selected: Size,

  // The pattern that the teacher is about to add for the selected answer.
  draft: Text? = none,
  news: Text? = none,
}

pub data App {
  course: Course,
  learner: Text,
  time_zone: Zone,
  deck: Deck,
  screen: Screen = :home,

  // What went wrong in the last action, and what else the menu has to say about it.
  warning: Text? = none,
  news: Text? = none,

  // The sessions whose files are out of date, by name, and why the last save failed.
  unsaved: Map<Text, Session> = Map(),
  save_problem: Text? = none,
}

pub type Order = as_written | shuffled

// Each screen starts from the files as they are now, since a teacher may be editing them. If they
// can't be read, this fails and the screen stays as it was.
pub fn App.choose_lesson(edit self, order: Order) {
  claim never uses files except [files.read]

  @deck = @course.read_deck()
  if @deck.lesson_titles.size == 1 {
    return @start_drill(List.filled_by(@deck.cards.size, card => card), order)
  }

  due = @read_schedule()
  @screen = :lessons(LessonList { rows: lessons.rows(@deck, due), order })
}

pub fn App.start_practice(edit self) {
  claim never uses files except [files.read]

  @deck = @course.read_deck()
  due = @read_schedule()
  round = practice.pick(@deck, due)
  if round.cards.is_empty() {
    date = due.first_due_date() else panic("the first lesson's new cards weren't picked")
    @news = "Nothing is due until {date}."
  } else {
    @start_drill(round.cards, :as_written, round.more_due)
  }
}

pub fn App.start_drill(edit self, take round: List<Size>, order: Order, more_due: Size = 0) {
  if order is :shuffled {
    var rng = random.new(u64(Random.below(1 << 62)))
    rng.shuffle(edit round)
  }

  session = Session { learner: @learner, started: Clock.now() }
  @screen = :drill(Drill.new(course.new_session_name(session.started), session, round, more_due))
}

// Call this after each attempt, so that it's saved before its mark is shown.
pub fn App.save_drill(edit self) {
  claim if old @screen is :drill(open) {
    @unsaved.get(open.file_name) == open.session
      or any Course.save_session(_, name, saved) returned _ {
        name == open.file_name and saved == open.session
      }
  }

  :drill(drill) = @screen else panic("there's no drill")
  @unsaved[drill.file_name] = drill.session
  @save_sessions()
}

// A session that can't be saved is kept for the next try, and the drill goes on.
pub fn App.save_sessions(edit self) {
  claim every name, session in old @unsaved {
    @unsaved.get(name) == session
      or any Course.save_session(_, saved_name, saved) returned _ {
        saved_name == name and saved == session
      }
  }

  // The screen and the exit code go by this.
  claim (@save_problem is none) == @unsaved.is_empty()

  @save_problem = none
  names = @unsaved.keys()
  for done, name in names {
    invariant every other, session in old @unsaved {
      @unsaved.get(other) == session
        or any Course.save_session(_, saved_name, saved) returned _ {
          saved_name == other and saved == session
        }
    }

    invariant every later in names[done..] { @unsaved.has(later) }
    invariant every other, session in @unsaved { (old @unsaved).get(other) == session }
    invariant (@save_problem is none)
      == every earlier in names[..done] { not @unsaved.has(earlier) }

    @course.save_session(name, @unsaved[name]) catch problem {
      @save_problem = problem.message
      continue
    }

    _ = @unsaved.swap_remove(name)
  }
}

pub fn App.open_history(edit self) {
  deck = @course.read_deck()
  @screen = :history(History { sessions: @graded_sessions(deck) })
  @deck = deck
}

// What the teacher has just done in the review. `added` holds the card as it was without the line.
// That's none if the card had been taken out of the file, and was put back between our reading the
// file and adding to it. There's then nothing to count from.
type Change = declined | taken_back | added(Card?)

fn Change.verb(self) -> Str {
  match self {
    :declined => "Declined"
    :taken_back => "Taken back"
    :added(_) => "Added"
  }
}

fn Change.news(self, sessions: [GradedSession]) -> Text? {
  :added(some(before)) = self else return none
  count = gradebook.attempts_now_right(sessions, before)
  "Added. {count.with_noun("earlier attempt is", "earlier attempts are")} now right."
}

// If the review is open already, the selection stays in its row, where the next answer now is.
fn App.read_review(edit self, after: Change?) {
  deck = @course.read_deck()
  sessions = @graded_sessions(deck)
  items = review.gather(sessions, @course.read_declined())
  selected = if @screen is :review(open) { open.selected } else { 0 }
  @screen = :review(Review { items, selected, news: after?.news(sessions) })
  @deck = deck
}

pub fn App.open_review(edit self) { @read_review(after: none) }

pub fn App.set_declined(edit self, id: AnswerId, is_declined: Bool) {
  @course.set_declined(id, is_declined)
  @reopen_review(if is_declined { :declined } else { :taken_back })
}

pub fn App.add_pattern(edit self, prompt: Str, pattern: Str) {
  // What was added since the review opened isn't this line's doing. A mistake on another card
  // doesn't stop the line from being added, and is reported afterwards.
  before = @course.read_deck().card_for(prompt) catch _ { @deck.card_for(prompt) }
  @course.add_pattern(prompt, pattern)
  @reopen_review(:added(before))
}

// The change has been made, so a failure here mustn't look like a refusal.
fn App.reopen_review(edit self, change: Change) {
  @read_review(after: change) catch problem {
    @screen = :home
    fail course.Problem {
      message: "{change.verb()}, but the review can't go on: {problem.message}",
    }
  }
}

fn App.graded_sessions(edit self, deck: Deck) -> List<GradedSession> {
  @save_sessions()
  saved = @course.read_sessions()
  @warn_of_unread(saved)
  gradebook.grade(deck, saved.sessions())
}

// A learner can go on without the sessions that can't be read, so this warns and doesn't fail.
fn App.read_schedule(edit self) -> Schedule {
  var saved = @course.read_sessions() catch problem {
    @warning = "The saved sessions can't be read. {problem.message}"
    SavedSessions {}
  }

  @warn_of_unread(saved)
  saved.files.retain(file => not @unsaved.has(file.name))
  for name, session in @unsaved { saved.files.push(SessionFile { name, session }) }
  learner = Learner { name: @learner, time_zone: @time_zone, now: Clock.now() }
  Schedule.new(@deck, saved.files, learner)
}

fn App.warn_of_unread(edit self, saved: SavedSessions) {
  if saved.problems.first() is some(first) {
    @warning =
      "Left out {saved.problems.size.with_noun("file", "files")} that can't be read. {first}"
  }
}

// Runs an action, and has the screen say so if it fails.
pub fn App.perform(edit self, action: fn(edit App) fails course.Problem) {
  (@warning, @news) = (none, none)
  action(edit self) catch problem { @warning = problem.message }
}
