// A course is a folder. This module is the only one that knows which files are in it.
import io
import ./deck { Deck }

const deck_name = "sentences.txt"

pub data Course { folder: Path }

// Why a file couldn't be read or written, in words for the user.
pub data Problem { message: Text }

pub fn Course.read_deck(self) -> Deck {
  deck.parse(io.read_text("{@folder}/{deck_name}")) catch e {
    fail match e {
      io.Error(error) => Problem { message: "{error.unquoted()}" }
      deck.Mistake(mistake) => deck_problem(mistake)
    }
  }
}

fn deck_problem(mistake: deck.Mistake) -> Problem {
  Problem { message: "{deck_name}, line {mistake.line}: {mistake.message}" }
}
