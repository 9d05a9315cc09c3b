import ./helpers { small_texts }
import ./words { split }

test "a typing slip is nearer than another word" {
  [slip, meant, other] =
    split("cocje coche carro").map(word => word.letters) else panic("there are three words")
  expect 0 < letters_apart(slip, meant) < letters_apart(slip, other)
}

fn model_slips(a: [Char], b: [Char]) -> Int {
  if a.is_empty() or b.is_empty() { return a.size + b.size }
  paired = model_slips(a[1..], b[1..]) + (if a[0] == b[0] { 0 } else { 1 })
  fewest = min(paired, min(model_slips(a[1..], b), model_slips(a, b[1..])) + 1)
  is_swap = a.get(1) == b[0] and b.get(1) == a[0]
  if is_swap { min(fewest, model_slips(a[2..], b[2..]) + 1) } else { fewest }
}

test "the table finds the fewest slips between any two short words" {
  all = small_texts(["a", "b", "c"], 4).map(text => text.char_list())
  for a in all {
    for b in all { expect slips(a, b) == model_slips(a, b) }
  }
}
