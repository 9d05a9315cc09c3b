import random
import ./helpers { bare_text, readings }
import ./links

fn sentences(text: Str) -> List<Text> { readings(parse(text)).map(reading => bare_text(reading)) }

expect sentences("Hola,  amigo.") == ["Hola amigo"]
expect sentences("un ( coche | carro | auto )") == ["un coche", "un carro", "un auto"]
expect sentences("¿[Tú|Vos] vas?") == ["Tú vas", "Vos vas", "vas"]
expect sentences("(a [b]|c (d|e f)) g") == ["a b g", "a g", "c d g", "c e f g"]
expect sentences("cansad(o|a)[s].") == ["cansados", "cansado", "cansadas", "cansada"]
expect sentences("agua[, por favor]!") == ["agua por favor", "agua"]
expect sentences("(la |l')amie") == ["la amie", "l'amie"]
expect sentences("Tu viens [demain] ?") == ["Tu viens demain", "Tu viens"]
expect sentences(`a \(b\) c\|d`) == ["a b c|d"]
expect sentences("我[很](高兴|开心)。") == ["我 很 高 兴", "我 很 开 心", "我 高 兴", "我 开 心"]
expect sentences("a-猫 '猫'") == [words.split("a-猫 '猫'").map(word => word.text).join(" ")]

test "a long sentence with no spaces is read without listing its spellings" {
  _ = parse("(私|僕)は[毎日]".repeat(30))
}

// The real limit takes seconds to reach, and test/run.stet tries it.
fn error_in(text: Str) -> Text {
  _ = parse_within(text, 100_000) catch error { return error.message }
  "none"
}

expect error_in("(a|b") == "a ( has no )"
expect error_in("[a (b|c])") == "a ( has no )"
expect error_in("[a") == "a [ has no ]"
expect error_in("a|b") == "this | is in no group"
expect error_in("a)") == "this ) is in no group"
expect error_in("(yo) voy") == "( ) needs a |, and optional words go in [ ]"
expect error_in(`a\`) == `there's nothing after the \`
expect error_in(`{el|la}`) == `a { needs a name and a colon, as in {g: el|la}`
expect error_in(`{g: el|la`) == `a { has no }`
expect error_in(`{g: el} {g: gato}`) == "the link g needs a |"
expect error_in(`{g: el|la} {G: gato|gata}`) == "the link g is used only once"
expect error_in(`{g: el|la} [{g: gato|gata|gatos}]`) == "the link g has 2 options, and later 3"

test "a Chinese sentence may have a choice at each of its words" {
  expect error_in("{"(我们|咱们)[今天]".repeat(12)}。") == "none"
}

test "groups of whole words don't multiply, whichever kinds touch" {
  groups = [
    "(猫|犬)",
    "[很]",
    "[也|(都|全)]",
    `{g: 他|她}`,
    "(吗？|呢，)",
    "([小]狗|马)",
    "[ a| b c]",
    "的",
  ]
  (one, other) = (groups[each(0..groups.size)], groups[each(0..groups.size)])
  text = "{"{one}{other}(是|为)".repeat(20)}。"
  expect pattern.token_count(parse_within(text, 100_000)) <= text.char_count()
}

test "nor do the optional words of a quotation that follows an apostrophe" {
  expect error_in("l'« {"[a] ".repeat(30)}b »") == "none"
  expect error_in("l'« (a|b) » ".repeat(30)) == "none"
}

// What can't be seen doesn't part the word there either.
expect readings(parse("l'\u{200b}«\u{ad} (eau|or)")).all(reading => reading.size == 1)

test "groups that would multiply without end are refused" {
  text = each(":&/[]'".repeat(300), "(ดีใจ|ยินดี)".repeat(40))
  expect error_in(text) == "too many groups touch each other, so put a space between some"
  expect error_in("(ดีใจ|ยินดี) ".repeat(40)) == "none"
}

test "groups can't get past the limit by being in several words, or by holding many" {
  text = each("{"(a|b)".repeat(11)} ".repeat(20), "{"(a|b)".repeat(6)}((c|{"d,".repeat(300)})|e)")
  expect error_in(text) == "too many groups touch each other, so put a space between some"
}

// Whether the pattern is refused, or else has no more tokens than the limit once it's resolved.
fn keeps_to(text: Str, limit: Int) -> Bool {
  var copies_left = limit
  resolved = links.resolve_within(parse_within(text, limit), edit copies_left) catch _ {
    return true
  }

  pattern.token_count(resolved else panic("it permits nothing")) <= limit
}

test "whatever makes a pattern grow, it keeps to the limit or is refused" (seed: u64) {
  var rng = random.new(seed)
  pieces = [
    "(a|b)",
    "[a]",
    "((a|b,c,d,e,f)|猫猫猫)",
    `{g%: a|b} `,
    `{g%: a|b|c} `,
    `{g%: a|b}`,
    " ",
  ]

  // No one kind grows far, unless a run keeps to a few of them.
  kinds = List.filled_by(3, _ => rng.below(pieces.size))
  half = List.filled_by(rng.below(12), at => pieces[kinds[rng.below(3)]].replace("%", "{at}"))
  expect keeps_to("{half.join("")} ".repeat(2), 2000)
}

test "escaped text permits its own words, and nothing else" (text: Text) {
  expect sentences(escape(text)) == [words.split(text).map(word => word.text).join(" ")]
}

test "any text is read or refused" (text: Text) { _ = error_in(text) }
