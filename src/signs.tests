import unicode

fn accented(typed: Str) -> Text { to_accents(typed.char_list()) }

expect accented("Podri'a tomar un café, SEN~OR") == "Podría tomar un café, SEÑOR"
expect accented(`e'' e'^ u"" n~~ l'e'te'`) == `é' é^ ü" ñ~ l'été`
expect to_accents("qu'e'".char_list(), kept: Set.of([2])) == "qu'é"

test "a sign after anything else stays as it is" {
  typed = each("", "'a", "a ~", "é'", "e\u{301}^", "ñ~", "e~", "n'", "y'", "3\"", "а'", "İ'", "ﬂ'")
  expect accented(typed) == typed
}

// The table in README.md, written out.
const pairs =
  `a'á e'é i'í o'ó u'ú a\à e\è i\ì o\ò u\ù a^â e^ê i^î o^ô u^û ` + `a"ä e"ë i"ï o"ö u"ü n~ñ a~ã o~õ`

// An ASCII character, and the look-alikes that are read as it.
fn forms(plain: u8) -> List<Char> {
  wide = Char.of(u32(plain) + 0xfee0) else panic("it's a character")
  "{Char(plain)}{wide}{if plain == '\'' { "’‘ʼ´`\u{ff40}" } else { "" }}".char_list()
}

fn model(typed: Str) -> Text {
  var written = Text(typed)
  for pair in "{pairs} {unicode.upper(pairs)}".words() {
    for sign in forms(pair[1]) {
      for letter in forms(pair[0]) { written = written.replace("{letter}{sign}", pair[2..]) }
      if pair[0] == 'i' {
        written = written.replace("ﬁ{sign}", "f{pair[2..]}").replace("ﬃ{sign}", "ff{pair[2..]}")
      }
    }
  }

  written
}

test "any two keys give what the table says" {
  keys = List.filled_by(95, at => Char(u8(32 + at)))
  for first in keys {
    typed = keys.map(second => "{first}{second}").join(" ")
    expect accented(typed) == model(typed)
  }
}

test "so do letters and signs among any other text" (pieces: List<(u8, Text?)>) {
  keys = `aeiounAENé'\^"~`.char_list()
  typed = pieces.map(((key, other)) => "{keys[Int(key) % keys.size]}{other else ""}").join("")
  expect accented(typed) == model(typed)
}

test "a look-alike works as its plain form does" {
  expect accented("e{each("’", "‘", "ʼ", "´", "`", "＇", "\u{ff40}")}") == "é"
  expect accented("e\u{ff3c} e＾ u\u{ff02} n～ Ａ' ﬁ'sica oﬃ^") == "è ê ü ñ Á física offî"
}
