// A course is a folder. This module is the only one that knows which files are in it.
//
// Each session has a file of its own, which only its learner's program writes. So a class can share
// the folder, and a teacher can gather sessions by copying them in.
import io
import json
import time
import ./deck { Deck }
import ./review { AnswerId, Declined }
import ./sessions { Session, SessionFile }

const deck_name = "sentences.txt"
const declined_name = "declined.json"

pub data Course { folder: Path }

// Why a file couldn't be read or written, in words for the user.
pub data Problem { message: Text }

pub fn Course.read_deck(self) -> Deck {
  deck.parse(io.read_text("{@folder}/{deck_name}")) catch e {
    fail match e {
      io.Error(error) => file_problem(error)
      deck.Mistake(mistake) => deck_problem(mistake)
    }
  }
}

// The file is read again under a lock, so that whatever was added to it meanwhile stays.
pub fn Course.add_pattern(self, prompt: Str, pattern: Str) {
  claim never uses files except [io.update]

  path: Path = "{@folder}/{deck_name}"
  io.update(path, saved => {
    claim if succeeds {
      saved is some(before) and (result == before or deck.has_one_more_line(before, result))
    }

    bytes = saved else fail io.error(path, :missing)
    text = bytes.utf8() else fail io.error(path, :not_utf8)
    deck.with_pattern(text, prompt, pattern).into_bytes()
  }) catch e {
    fail match e {
      io.Error(error) => file_problem(error)
      deck.Mistake(mistake) => deck_problem(mistake)
      deck.Refusal(refusal) => Problem { message: "Not added: {refusal.message}" }
    }
  }
}

// The random part keeps apart two sessions that began in the same second.
pub fn new_session_name(started: Moment) -> Text {
  "{time.format_ms(started).first_bytes(19).replace(":", "")}Z-{Random.below(1 << 48).hex(12)}.json"
}

pub fn Course.save_session(self, name: Str, session: Session) {
  claim never uses files except [io.make_folders, io.save]
  claim if succeeds {
    any io.save(_, _, is_durable) returned _ { is_durable }
  }

  {
    io.make_folders("{@folder}/sessions")
    io.save("{@folder}/sessions/{name}", "{json.pretty(json.encode(session))}\n")
  } catch error {
    fail file_problem(error)
  }
}

// A file that can't be read is named in `problems`, and doesn't hide the others.
pub data SavedSessions { files: List<SessionFile> = [], problems: List<Text> = [] }

pub fn SavedSessions.sessions(take self) -> List<Session> {
  var found = List<Session>()
  for file in take @files { found.push(file.session) }
  found
}

pub fn Course.read_sessions(self) -> SavedSessions {
  names = io.list_names("{@folder}/sessions") catch error {
    if error.reason is :missing { return SavedSessions {} }
    fail file_problem(error)
  }

  var found = SavedSessions {}
  for name in names {
    if name.starts_with(".") or not name.ends_with(".json") { continue }
    session = json.decode_saved<Session>(io.read("{@folder}/sessions/{name}")) catch e {
      found.problems.push(match e {
        io.Error(error) => file_problem(error).message
        json.Error(error) => "sessions/{name}: {error}"
      })

      continue
    }

    found.files.push(SessionFile { name, session })
  }

  found
}

pub fn Course.read_declined(self) -> Declined {
  saved = io.read("{@folder}/{declined_name}") catch error {
    if error.reason is :missing { return Declined {} }
    fail file_problem(error)
  }

  decode_declined(saved)
}

pub fn Course.set_declined(self, id: AnswerId, is_declined: Bool) {
  claim never uses files except [io.update]

  io.update("{@folder}/{declined_name}", saved => {
    var declined = if saved is some(bytes) { decode_declined(bytes) } else { Declined {} }
    declined.set(id, is_declined)
    "{json.pretty(json.encode(declined))}\n".into_bytes()
  }) catch io.Error(error) {
    fail file_problem(error)
  }
}

fn decode_declined(saved: [u8]) -> Declined {
  json.decode_saved<Declined>(saved) catch error {
    fail Problem { message: "{declined_name}: {error}" }
  }
}

fn file_problem(error: io.Error) -> Problem { Problem { message: "{error.unquoted()}" } }

fn deck_problem(mistake: deck.Mistake) -> Problem {
  Problem { message: "{deck_name}, line {mistake.line}: {mistake.message}" }
}
