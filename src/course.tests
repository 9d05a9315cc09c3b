import system { FakeDisk }

with Fs, Disk, FileInfo, FileControl = FakeDisk.new()

const course = Course { folder: "spanish" }

test "any session is read back as it was saved" (session: Session) {
  name = new_session_name(Clock.now())
  course.save_session(name, session)
  expect course.read_sessions() == SavedSessions { files: [SessionFile { name, session }] }
}

test "sessions that begin at the same moment don't replace each other" {
  session = Session { learner: "Ana", started: Clock.now() }
  for _ in 0..20 {
    course.save_session(new_session_name(session.started), session)
  }

  expect course.read_sessions().sessions().size == 20
}

test "any answer stays declined until that's taken back" (id: AnswerId, other: AnswerId) {
  io.make_folders("spanish")
  course.set_declined(id, true)
  course.set_declined(other, true)
  expect course.read_declined().answers.has(id)
  course.set_declined(id, false)
  expect course.read_declined().answers == if other == id { [] } else { [other] }
}
