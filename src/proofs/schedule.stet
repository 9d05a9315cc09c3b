// The inductions behind the claims about due dates.
part of schedule

proof fn more_lines_never_shorten_a_run(before: Card, after: Card, answers: [Answer]) {
  require keeps_lines(before, after)
  require are_marked(before, answers), are_marked(after, answers)
  claim run_of(before, answers) <= run_of(after, answers)
  claim if answers.last() is some(last) and has_verdict(before, last, :right) {
    has_verdict(after, last, :right)
  }

  if answers.last() is some(last) {
    remarking.more_lines_never_hurt(before, after, last.response)
    more_lines_never_shorten_a_run(before, after, answers[..answers.size - 1])
  }
}

proof fn a_repeat_is_not_counted(answers: [Answer], first: Int, repeat: Int) {
  require 0 <= first < repeat < answers.size, is_repeat(answers[repeat], answers[first])
  claim without_repeats(answers) == without_repeats(answers.without(repeat))

  if repeat < answers.size - 1 {
    a_repeat_is_not_counted(answers[..answers.size - 1], first, repeat)
  }
}
