import ./helpers { bare_text, readings }

test "cards are read in order, around comments and blank lines" {
  cards =
    parse("\u{feff}# Greetings\r\n? Hello \r\n= Hola\r\n\r\n  =Buenas\r\n?Bye\r\n= Adiós").cards
  expect cards.map(card => card.prompt) == ["Hello", "Bye"]
  expect cards.map(card => readings(card.key.written).map(reading => bare_text(reading)))
    == [["Hola", "Buenas"], ["Adiós"]]
}

// Returns the line and the message of the text's first mistake.
fn mistake_in(text: Str) -> Text {
  _ = parse(text) catch mistake { return "{mistake.line}: {mistake.message}" }
  "none"
}

expect mistake_in("# Empty\n") == "1: there's no sentence to translate"
expect mistake_in("= Hola") == "1: a ? line has to come first"
expect mistake_in("? Hello\nHola") == "2: a line has to begin with ?, = or #"
expect mistake_in("?\n= Hola") == "1: there's nothing after the ?"
expect mistake_in("? Hello\n? Bye\n= Adiós") == "1: this sentence has no = line"
expect mistake_in("? Hi\n= Hola\n? Hi\n= Buenas") == "3: this sentence is already on line 1"
expect mistake_in("? Hi\n= Hola\n= (Buenas") == "3: a ( has no )"
expect mistake_in("? Hi\n= [Hola] [amigo]!") == "2: this allows an answer with no words"
