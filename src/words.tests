import ./helpers { small_texts }

fn texts(text: Str) -> List<Text> { split(text).map(word => word.text) }

expect texts("  ¿Dónde está,amigo\u{a0}mío? ") == ["Dónde", "está", "amigo", "mío"]
expect texts("Vas-tu à l'école - ou pas ?") == ["Vas-tu", "à", "l'école", "ou", "pas"]
expect texts("un po' di col·legi") == ["un", "po'", "di", "col·legi"]
expect texts("-3,5 % a las 10:30.") == ["-3,5", "%", "a", "las", "10:30"]
expect texts("-५ या ३.५") == ["-५", "या", "३.५"]
expect texts("私はTVとコーヒーが。") == ["私", "は", "TV", "と", "コ", "ー", "ヒ", "ー", "が"]
expect texts("か\u{3099}き") == ["が", "き"]
expect texts("¡ … !\u{200b}").is_empty()

// No two of these are the same amount.
fn amounts() -> List<Text> {
  var found = List<Text>()
  for minus in ["", "-"] {
    for currency in ["", "$", "€", "£", "￥"] {
      for digits in ["5", ".5", ".05", "5.5", "55", "-5.25", "५", ".५"] {
        if minus.is_empty() or not digits.starts_with("-") {
          found.push("{minus}{currency}{digits}")
        }
      }
    }
  }

  found
}

test "an amount is one whole word, so none can pass for another" {
  (before, after) = (each("", "is ", "is (", "is: ", "is—", "“", "3 "), each("", ".", ", so", "-"))
  for amount in amounts() {
    expect texts("{before}{amount}{after}") == texts(before) + [amount] + texts(after)
  }
}

test "a point that ends a word or an ellipsis isn't part of the number after it" {
  before = each("wait", "café", "q\u{303}", "है", "猫", "wait..", "5.")
  expect texts("{before}.5") == texts(before) + ["5"]
}

expect texts("a -. 5 -$ 5 -$a -..5") == ["a", "5", "$", "5", "$a", "5"]

test "quotation marks around a word change no word, whatever it follows" {
  before = each("", "de ", "l'", "qu’", "jusqu´", "aujourd'hui l'", "po' ", "dit : ")
  (opening, closing) = each(
    (`"`, `"`),
    ("\u{ff02}", "\u{ff02}"),
    ("“", "”"),
    ("„", "“"),
    ("«", "»"),
    ("« \u{202f}", " »"),
  )
  for word in ["eau", "Été", "ﬁn", "ώρα", "d'or"] {
    quoted = "{before}{opening}{word}{closing}"
    expect spelling(quoted) == spelling(before + word)
    expect split(quoted).last() is some(last) and quoted.ends_with(last.text + last.closing)
  }
}

test "any other quotation mark parts two words" {
  text =
    each(`po'" di`, "l'“ eau", `l'""eau`, "l' «eau", "l'»eau", `5'"3`, "l'«猫", `l"eau`, `l"'«eau`)
  expect texts(text).size == 2
}

test "a character that can't be seen doesn't cut a word in two" {
  expect spelling("l'\u{200b}eau") == "l'eau"
  expect spelling("vas-\u{2060}tu") == "vas-tu"
  expect spelling("Haus\u{ad}\u{ad}tür") == spelling("Haustür")
}

test "a text has the same words wherever an invisible character is put" {
  invisible = each("\u{ad}", "\u{200b}", "\u{200c}\u{200c}", "\u{fe0f}")
  for text in small_texts(["a", "3", "猫", " ", ",", "-", "'", "·"], 4) {
    for (at, _) in unicode.char_indices("{text}.") {
      expect spelling("{text[..at]}{invisible}{text[at..]}") == spelling(text)
    }
  }
}

test "punctuation stays with the word that it's written against" {
  words = split("¿Sí, «Ana»  ou « Eva » ?")
  expect words.map(word => "{word.opening}{word.text}{word.closing}")
    == ["¿Sí,", "«Ana»", "ou «", "Eva » ?"]
}

fn compare(a: Str, b: Str) -> Likeness { likeness(split(a)[0], split(b)[0]) }

expect compare("¿ESTÁ?", "está") == :same
expect compare("esta\u{301}", "está") == :same
expect compare("l’eau", "l'eau") == :same
expect compare("ΟΔΌΣ", "οδός") == :same
expect compare("İyi", "iyi") == :same
expect compare("Haus\u{ad}tür", "Haustür") == :same
expect compare("esta", "está") == :accents_differ
expect compare("élève", "èléve") == :accents_differ
expect compare("ano", "año") == :accents_differ
expect compare("Masse", "Maße") == :different
expect compare("leau", "l'eau") == :different
expect compare("き", "ぎ") == :different
expect compare("कुल", "कल") == :different
expect compare("=", "≠") == :different
expect compare("χώραι", "χώρᾳ") == :different

test "a stroke, a hook or a tail is an accent, in capitals too" {
  (plain, marked) = each(
    ("lodz", "Łódź"),
    ("ol", "øl"),
    ("dau", "đâu"),
    ("hobz", "ħobż"),
    ("ruotta", "Ruoŧŧa"),
    ("kasa", "ƙasa"),
    ("ганок", "ґанок"),
    ("казак", "қазақ"),
    ("χώρα", "χώρᾳ"),
    ("a", "a\u{1dc4}"),
  )

  written = each(Text(marked), marked.char_list().map(c => "{unicode.title_char(c)}").join(""))
  expect compare(written, marked) == :same
  expect compare(plain, written) == :accents_differ
}

test "a letter of its own isn't an accent on another" {
  (one, other) =
    each(("d", "ð"), ("ae", "æ"), ("o", "œ"), ("n", "ŋ"), ("i", "ı"), ("l", "ø"), ("ł", "đ"))
  expect compare(one, other) == :different
}

test "every letter that Unicode takes apart is its first part with an accent" {
  var tried = 0
  for code in 0..0x11_0000 {
    char = Char.of(u32(code)) else continue
    parts = unicode.nfd("{char}").char_list()
    is_alphabetic = unicode.script(char) is :latin | :greek | :cyrillic and unicode.is_letter(char)
    if parts.size == 1 or not is_alphabetic { continue }
    expect compare("{parts[0]}", "{char}") == if char == 'İ' { :same } else { :accents_differ }
    tried += 1
  }

  expect tried > 700
}

test "every capital is the same as its small letter" {
  for code in 0..0x11_0000 {
    char = Char.of(u32(code)) else continue
    small = unicode.lower_char(char)
    if small != char { expect spelling("{char}") == spelling("{small}") }
  }
}

test "words that are written out again are the same words" (text: Text) {
  words = split(text)
  again = split(words.map(word => "{word.opening}{word.text}{word.closing}").join(" "))
  expect again.map(word => word.letters) == words.map(word => word.letters)
}

// Saved lists of declined answers hold spellings, so these have to stay as they are.
expect spelling("¿Por  qué?") == "por que\u{301}"
expect spelling("L’eau, 3,5 猫が") == "l'eau 3,5 猫 か\u{3099}"

test "two texts have the same spelling just if they're the same words" {
  var by_spelling = Map<Text, List<List<Char>>>(), by_words = Map<List<List<Char>>, Text>()
  for text in small_texts(["a", "A", "á", "3", "猫", " ", ",", "-", "'"], 4) {
    (spelled, letters) = (spelling(text), split(text).map(word => word.letters))
    expect by_spelling.get_or_insert(spelled, letters) == letters
    expect by_words.get_or_insert(letters, spelled) == spelled
  }
}

// Each look-alike, and what it's read as. Unicode says what that is for those in the ranges.
fn look_alikes() -> List<(Text, Text)> {
  var found: List<(Text, Text)> = [("´", "'"), ("`", "'")]
  for dash in "−–\u{2010}\u{2011}".chars { found.push(("{dash}", "-")) }
  for (first, last) in [('ﬀ', 'ﬄ'), ('\u{ff01}', '\u{ff5e}')] {
    for code in Int(first)..=Int(last) {
      written = "{Char.of(u32(code)) else panic("it's a character")}"
      found.push((written, unicode.nfkc(written)))
    }
  }

  found
}

test "a text has the same words with any look-alike, whatever is around it" {
  pairs = look_alikes()
  (written, plain) = pairs[each(0..pairs.size)]
  for text in small_texts(["X", "a", "3", "猫", " ", "-", "'", "\u{307}"], 4) {
    if not text.has('X') { continue }
    expect spelling(text.replace("X", written)) == spelling(text.replace("X", plain))
  }
}

test "an amount is the same with any look-alike in it" {
  for (written, plain) in look_alikes() {
    for amount in amounts() { expect spelling(amount.replace(plain, written)) == amount }
  }
}

test "look-alikes of several kinds can be mixed with any text" (pieces: List<(u8, Text?)>) {
  pairs = look_alikes()
  var written = "", plain = ""
  for (number, other) in pieces {
    pair = pairs[Int(number) % pairs.size]
    written.add(pair.0 + (other else ""))
    plain.add(pair.1 + (other else ""))
  }

  expect spelling(written) == spelling(plain)
}

test "other characters that Unicode would read as plain ones stay as they are" {
  written = each("m²", "½", "ª", "ﬅ", "ｶ", "￥", "①", "ĳ")
  expect spelling(written) != spelling(unicode.nfkc(written))
}

// This apostrophe is a letter in Navajo, so a hyphen after it is inside the word.
expect spelling("aʼ-b") == "a'-b"

test "only a text with no words has no spelling" (text: Text) {
  expect spelling(text).is_empty() == split(text).is_empty()
}
