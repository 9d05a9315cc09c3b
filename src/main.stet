// translations FOLDER
//
// Drills the sentences of the course in FOLDER, on a full screen.
import cli
import io
import json
import screen_io { ScreenIo }
import system
import terminal
import zone { Zone }
import extra/term_ui as ui
import ./app { App }
import ./course { Course }
import ./view

// A translation drill. FOLDER holds the teacher's sentences.txt, and the sessions are saved there.
data Options {
  folder: cli.File,
  name: Text = "",  // the learner's name, which the teacher sees
}

Options is cli.Cli { folder as "FOLDER", name as "--name NAME" }

// Only these write to the course, and each has a claim that says how.
claim never uses files except [
  files.read,
  Course.save_session,
  Course.add_pattern,
  Course.set_declined,
]

// How long the program has to finish after a signal such as SIGTERM.
const time_to_stop = 5s

// Takes over the terminal, runs the view until it ends, and then puts the terminal back.
fn run_on_screen(edit app: App) -> ui.Ending {
  (ending, received) = terminal.full_screen(time_to_stop, screen => with ScreenIo = screen.io() {
    ui.run_without_undo(view: (edit provider) => with ui.View = edit provider {
      view.show(edit app)
    })
  })

  // If a signal stopped the program, it exits by that signal once main has returned.
  if received is some(signal) { Signals.exit_with_signal(signal) }
  ending
}

fn main() -> u8 {
  // However the screen ends, the sessions that aren't saved yet get one more try.
  claim after run_on_screen(_) returned _ { App.save_sessions called }
  claim after run_on_screen(_) failed _ { App.save_sessions called }

  options = cli.read<Options>("translations") catch e { return cli.report(e) }
  course = Course { folder: options.folder.path() }
  deck = course.read_deck() catch problem {
    return io.report(1, "translations: {system.unquoted_line(problem.message)}")
  }

  // Times are shown with their zone's name, so it can be seen if days are going by UTC.
  time_zone = zone.local(system.time_zone()) catch _ { Zone.new_utc() }
  var app = App { course, learner: options.name, time_zone, deck }
  exit_code = exit_code_for(run_on_screen(edit app)) catch e {
    io.report(1, "translations: can't use the terminal: {e}")
  }

  app.save_sessions()
  if app.save_problem is some(problem) {
    for _, session in app.unsaved { Console.print(json.encode(session)) }
    return io.report(
      1,
      "translations: not saved, so printed above: {system.unquoted_line(problem)}",
    )
  }

  exit_code
}

table exit_code_for(ending: ui.Ending) -> u8 {
  :quit        => 0
  :interrupted => 130  // as a shell reports Ctrl-C
}
