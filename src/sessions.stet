// What a learner did in one sitting.
import json { Json }
import ./marking { Mark }

// What a learner gave for a card. `answer` has its signs read, and is empty if they gave up. `keys`
// is what they typed, if it has a sign that can be an accent. Older attempts have none.
pub data Response { answer: Text, keys: Text? = none }

// These are the fields of a session's file, so the response's two are written out. `mark` is the
// one that the learner was shown at the time.
pub data Attempt { prompt: Text, answer: Text, mark: Mark, keys: Text? = none }

pub fn Attempt.new(prompt: Str, take response: Response, mark: Mark) -> Attempt {
  Attempt { prompt, answer: response.answer, mark, keys: response.keys }
}

pub fn Attempt.response(self) -> Response {
  // The gradebook's claims call this too, so they wouldn't notice if it lost the keys.
  claim result.answer == @answer and result.keys == @keys

  Response { answer: @answer, keys: @keys }
}

pub fn Attempt.keys_to_show(self) -> Text? {
  if @keys == @answer { none } else { @keys }
}

pub data Session { learner: Text, started: Moment, attempts: List<Attempt> = [] }

pub Session is Json { is_saved = true }

// A session with the name of its file, which may not have been written yet.
pub data SessionFile { name: Text, session: Session }
