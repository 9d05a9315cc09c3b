// The state of the interface, and what the user can do to it.
import random
import ./course { Course }
import ./deck { Deck }
import ./drill { Drill }
import ./sessions { Session }

pub type Screen = home | drill(Drill)

pub data App { course: Course, learner: Text, deck: Deck, screen: Screen = :home }

pub type Order = as_written | shuffled

pub fn App.start_drill(edit self, order: Order) {
  var round: List<Size> = List.filled_by(@deck.cards.size, card => card)
  if order is :shuffled {
    var rng = random.new(u64(Random.below(1 << 62)))
    rng.shuffle(edit round)
  }

  @screen = :drill(Drill.new(Session { learner: @learner, started: Clock.now() }, round))
}
