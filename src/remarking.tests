import random
import ./helpers { card_for, roll_sentence }
import ./syntax

test "keys are right when they're marked again just if they are in a drill" (seed: u64) {
  var rng = random.new(seed)
  for _ in 0..30 {
    (sentence, plain, alike) = roll_sentence(edit rng)
    (other, _, _) = roll_sentence(edit rng)
    (first, second) = (syntax.escape(sentence), syntax.escape(other))
    card = card_for(["{first}", "[{second} ]{first}[ z]", "({second}|{first})"][rng.below(3)])
    for typed in [sentence, plain, alike, "{other} {plain}", "{plain} z"] {
      is_right = card.mark(typing.answer_for(card, typed)).verdict() is :right
      expect (mark_again(card, Response { answer: "", keys: typed }).mark.verdict() is :right)
        == is_right
    }
  }
}
