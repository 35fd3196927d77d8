import unicode

fn texts(letter: Str) -> List<Text> { split(letter).map(sentence => sentence.text()) }

fn without_spaces(text: Str) -> Text { unicode.words(text).map(word => "{word}").join("") }

test "a letter is split where its sentences end" {
  expect texts("We lend books. Can you help? \"Yes!\" Good.")
    == ["We lend books.", "Can you help?", "\"Yes!\"", "Good."]
}

test "titles, initials, decimals and examples don't end a sentence" {
  letter = "Dr. J. Osei charges 2.50 for extras, e.g. Maps, pens etc. and so on."
  expect texts(letter) == [letter]
}

test "wrapped lines are joined, but greetings, lists and signatures aren't" {
  letter = """
    Dear team,
    We run a small library, and every one of our members in
    Leeds has a card. We need:
    - a name
    2. An address

    Thanks,
    Ann
    """

  sentences = split(letter)
  expect sentences.map(sentence => (sentence.text(), sentence.starts_paragraph)) == [
    ("Dear team,", true),
    ("We run a small library, and every one of our members in Leeds has a card.", true),
    ("We need:", false),
    ("- a name", true),
    ("2. An address", true),
    ("Thanks,", true),
    ("Ann", true),
  ]
}

test "punctuation is kept apart from the words" {
  sentence = split("An owner's e-mail (or phone/fax)—café.")[0]
  expect sentence.words.map(word => word.text)
    == ["An", "owner's", "e-mail", "or", "phone", "fax", "café"]
  expect sentence.phrase(3, 5) == "or phone/fax"
}

test "a comma stays inside a word only between a number's thousands" {
  expect split("Seat 1,000, 12,500,000 or 1,2 and a,100")[0].words.map(word => word.text)
    == ["Seat", "1,000", "12,500,000", "or", "1", "2", "and", "a", "100"]
}

test "a blank letter has no sentences" { expect split(" \r\n\n\t").is_empty() }

test "nothing but white space is ever lost or changed" (letter: Text) {
  expect without_spaces(texts(letter).join("")) == without_spaces(letter)
}
