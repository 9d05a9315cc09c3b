// These tests run the real main on a simulated machine, and type into its terminal.
import tasks
import extra/tui
import server/scenarios {
  CommandResult, HostProcess, becomes_true, main_host, read_file, run_command, start_command,
  write_file,
}

const sentences = """
  ? The cat is black.
  = El gato es negro.

  ? I'm here.
  = Estoy aquí.

  """

// A simulated disk can take seconds over each sync.
const patience = 1m

fn with_course(scene: fn()) {
  scenarios.run(main, autostart: false, files: [("spanish/sentences.txt", sentences)], scene)
}

fn screen(program: HostProcess) -> Text {
  var pane = tui.Pane.new(80, 24, 0)
  _ = pane.push(program.terminal_output().bytes)
  pane.frame(0).text()
}

// Types the keys, and waits for the screen to show the text.
fn press(program: HostProcess, keys: Str, expected: Str) {
  program.type_text(keys)
  _ = becomes_true(patience, () => screen(program).contains(expected))
  expect screen(program).contains(expected)
}

fn start(arguments: Str = "spanish") -> HostProcess {
  program = start_command(arguments, has_terminal: true)
  press(program, "", "2 sentences")
  program
}

test "the example in README.md runs as it's shown" with scenarios {
  with_course(() => {
    write_file("spanish/sentences.txt", "? I'm hungry.\n= [Yo] tengo hambre.\n")
    program = start_command("spanish --name Ana", has_terminal: true)
    for (keys, expected) in [
      ("", "1 sentence"),
      ("dtengo mucha hambre\r", "✗ 1 word change"),
      ("", "remove “mucha”"),
      ("\x1b", "1 sentence"),
      ("r", "1 waiting"),
      ("a\r", "Added. 1 earlier attempt is now right."),
      ("\x1b", "1 sentence"),
      ("s\r", "re-marked"),
      ("", "✓ Right"),
      ("\x1b", "Re-marked"),
      ("\x1b", "1 sentence"),
    ] {
      press(program, keys, expected)
    }

    program.type_text("q")
    expect program.wait_for_exit(1s) == 0
  })
}

test "q quits, and Ctrl-C isn't a success" with scenarios {
  with_course(() => {
    (keys, exit_code) = each(("q", 0), ("\x03", 130))
    program = start()
    program.type_text(keys)
    expect program.wait_for_exit(1s) == exit_code
  })
}

test "it says why it can't start" with scenarios {
  with_course(() => {
    expect run_command("spanish").stderr.contains("can't use the terminal")
    expect run_command("french") == CommandResult {
      exit_code: 1,
      stderr: "translations: french/sentences.txt: no such file or folder\n",
    }

    write_file("spanish/sentences.txt", "? Hello\nHola\n")
    expect run_command("spanish") == CommandResult {
      exit_code: 1,
      stderr: "translations: sentences.txt, line 2: a line has to begin with *, ?, = or #\n",
    }
  })
}

test "a session that can't be saved is printed at the end" with scenarios {
  with_course(() => {
    write_file("spanish/sessions", "This file is in the folder's way.")
    program = start()
    press(program, "dun gato negro\r", "Not saved yet")
    program.type_text("\x03")
    expect program.wait_for_exit(1s) == 1
    expect program.stdout().contains(`"answer":"un gato negro"`)
  })
}

test "a session that isn't saved yet gets one more try, however the program ends" with scenarios {
  with_course(() => {
    write_file("spanish/sessions", "This file is in the folder's way.")
    program = start()
    press(program, "dun gato negro\r", "Not saved yet")
    main_host().edit_disk(disk => { _ = disk.files.swap_remove("spanish/sessions") })
    match each("Ctrl-C", "TERM", "HUP") {
      "Ctrl-C" => program.type_text("\x03")
      "TERM" => program.signal(:term)
      else => program.signal(:hup)
    }

    expect program.wait_for_exit(patience) is not none
    press(start(), "r", "un gato negro")
  })
}

test "an answer whose mark was shown outlasts a kill or a signal" with scenarios {
  with_course(() => {
    program = start("spanish --name Ana")
    press(program, "del gato es negro\r", "✓ Right")
    program.signal(each(:kill, :term, :hup))
    expect program.wait_for_exit(10s) is not none

    next = start()
    press(next, "s", "Ana")
    press(next, "\r", "✓ el gato es negro")
  })
}

test "two learners drill at once, and two teachers add their answers at once" with scenarios {
  with_course(() => {
    programs = [start("spanish --name Ana"), start("spanish --name Ben")]
    answers = ["La gata es negra", "El minino es negro"]
    _ = simulate(only: [], () => tasks.map_index(2, at => {
      press(programs[at], "d{answers[at]}\r", "Nearest")
    }))

    for at, program in programs {
      press(program, "\x1b", "2 sentences")
      press(program, "r", "2 waiting")
      press(program, if at == 0 { "a" } else { "\x1b[Ba" }, "So far")
    }

    _ = simulate(only: [], () => tasks.map_index(2, at => press(programs[at], "\r", "Added.")))
    saved = read_file("spanish/sentences.txt") else panic("the file is gone")
    expect saved.lines().sorted() == "{sentences}= {answers[0]}\n= {answers[1]}\n".lines().sorted()
    press(start(), "r", "0 waiting")
  })
}

// Types the keys, and returns whether the screen then shows the text. The program may have died.
fn comes_to_show(program: HostProcess, keys: Str, expected: Str) -> Bool {
  program.type_text(keys)
  becomes_true(5s, () => screen(program).contains(expected))
}

test "whatever fails, a marked answer is saved or the learner is told that it isn't"
    with scenarios {
  with_course(() => {
    program = start()
    press(program, "d", "Translate")
    var is_promised = false
    simulate(() => {
      is_promised =
        comes_to_show(program, "un gato\r", "Nearest") and not screen(program).contains("Not saved")
    })

    program.signal(:kill)
    next = start()
    press(next, "r", if is_promised { "1 waiting" } else { "waiting" })
    expect not screen(next).contains("can't be read")
  })
}

test "whatever fails, the teacher's file is the old one or the new one" with scenarios {
  with_course(() => {
    program = start()
    press(program, "dUn gato\r", "Nearest")
    press(program, "\x1b", "2 sentences")
    press(program, "ra", "So far")
    is_added = simulate(() => comes_to_show(program, "\r", "Added."))

    saved = read_file("spanish/sentences.txt")
    expect saved == sentences.replace("negro.\n", "negro.\n= Un gato\n")
      or (saved == sentences and not is_added)
  })
}
