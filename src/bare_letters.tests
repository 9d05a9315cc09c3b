import ./helpers { pieces }
import ./signs

test "no way of reading signs changes the letters" (typed: Text, signed: List<u8>) {
  keys = typed.char_list() + signed.flat_map(at => pieces[Int(at) % pieces.size].2.char_list())
  expect of(signs.to_accents(keys)) == of(keys.map(key => "{key}").join(""))
}
