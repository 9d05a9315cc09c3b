// The state of the interface, and what the user can do to it.
import random
import ./course { Course }
import ./deck { Deck }
import ./drill { Drill }
import ./sessions { Session }

pub type Screen = home | drill(Drill)

pub data App {
  course: Course,
  learner: Text,
  deck: Deck,
  screen: Screen = :home,

  // The sessions whose files are out of date, by name, and why the last save failed.
  unsaved: Map<Text, Session> = Map(),
  save_problem: Text? = none,
}

pub type Order = as_written | shuffled

pub fn App.start_drill(edit self, order: Order) {
  var round: List<Size> = List.filled_by(@deck.cards.size, card => card)
  if order is :shuffled {
    var rng = random.new(u64(Random.below(1 << 62)))
    rng.shuffle(edit round)
  }

  session = Session { learner: @learner, started: Clock.now() }
  @screen = :drill(Drill.new(course.new_session_name(session.started), session, round))
}

// Call this after each attempt, so that it's saved before its mark is shown.
pub fn App.save_drill(edit self) {
  :drill(drill) = @screen else panic("there's no drill")
  @unsaved[drill.file_name] = drill.session
  @save_sessions()
}

// A session that can't be saved is kept for the next try, and the drill goes on.
pub fn App.save_sessions(edit self) {
  @save_problem = none
  for name in @unsaved.keys() {
    @course.save_session(name, @unsaved[name]) catch problem {
      @save_problem = problem.message
      continue
    }

    _ = @unsaved.swap_remove(name)
  }
}
