test "each listed letter is listed once, in the form that words are compared in" {
  listed = families.join("")
  expect Set.of(listed.char_list()).size == listed.char_count()
  expect unicode.fold_simple(unicode.nfd(listed)) == listed
  for marked, base in base_letters { expect unicode.script(marked) == unicode.script(base) }
}
