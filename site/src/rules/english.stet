// Just enough English to give "Members" and "a member's" one name, and to word a question.
import unicode

const irregular_nouns: List<(Text, Text)> = [
  ("person", "people"), ("child", "children"), ("man", "men"), ("woman", "women"),
  ("shelf", "shelves"), ("leaf", "leaves"), ("knife", "knives"), ("loaf", "loaves"),
  ("movie", "movies"), ("cookie", "cookies"), ("bus", "buses"), ("status", "statuses"),
  ("campus", "campuses"), ("quiz", "quizzes"), ("diagnosis", "diagnoses"), ("menu", "menus"),
  ("taxi", "taxis"), ("hero", "heroes"), ("series", "series"), ("species", "species"),
  ("news", "news"), ("staff", "staff"), ("equipment", "equipment"), ("sheep", "sheep"),
]

const determiners: List<Text> = [
  "a", "an", "the", "each", "every", "any", "all", "some", "our", "their", "its", "his", "her",
  "my", "your", "this", "that", "these", "those",
]

const helping_words: List<Text> = ["can", "may", "must", "will", "should", "might", "also", "to"]

const prepositions: List<Text> = ["for", "in", "on", "at", "to", "by", "per", "from", "with"]

// The form in which a name is kept and compared: lower case, with single spaces.
pub fn tidy(name: Str) -> Text { words_of(name).join(" ") }

fn words_of(phrase: Str) -> List<Text> {
  unicode.words(unicode.lower(unicode.nfc(phrase))).map(word => "{word}")
}

// The name that a phrase suggests, such as "phone number" for "their Phone Numbers".
pub fn noun(phrase: Str) -> Text {
  var words = without_leading(words_of(phrase), determiners)
  if words.is_empty() { return "" }
  head = head_position(words)
  words[head] = singular(without_possessive(words[head]))
  words.join(" ")
}

pub fn plural(name: Str) -> Text {
  var words = words_of(name)
  if words.is_empty() { return "" }
  head = head_position(words)
  words[head] = plural_word(words[head])
  words.join(" ")
}

// There's no telling which word of such a name takes the plural. It's the first in "reason for
// visit", and the last in "sign in time".
pub fn has_preposition(name: Str) -> Bool { words_of(name).any(word => prepositions.has(word)) }

// The word that takes the plural, which is "date" in both "due date" and "date of birth".
fn head_position(words: [Text]) -> Int {
  if words.find_where(word => word == "of") is some(of) and of > 0 {
    of - 1
  } else {
    words.size - 1
  }
}

// The last word always stays, so that no phrase is left without a name.
fn without_leading(words: [Text], unwanted: [Text]) -> List<Text> {
  start = words.find_where(word => not unwanted.has(word)) else max(words.size - 1, 0)
  words[start..].list()
}

fn without_possessive(word: Str) -> Str {
  owner = word.trim_suffix("'s").trim_suffix("’s")
  if owner.is_empty() { word } else { owner }
}

fn singular(word: Str) -> Text {
  if irregular_nouns.first_where(((one, many)) => word == one or word == many) is some((one, _)) {
    return one
  }

  without_s(word)
}

fn without_s(word: Str) -> Text {
  if word.size > 4 and word.strip_suffix("ies") is some(stem) { return "{stem}y" }
  if ends_with_any(word, ["sses", "ches", "shes", "xes"]) { return word.trim_suffix("es") }
  if word.char_count() <= 2 or ends_with_any(word, ["ss", "us", "is"]) { return word }
  word.trim_suffix("s")
}

fn plural_word(word: Str) -> Text {
  if irregular_nouns.first_where(((one, _)) => word == one) is some((_, many)) { return many }
  if ends_with_any(word, ["ss", "us", "ch", "sh", "x"]) { return "{word}es" }
  if word.ends_with("s") { return word }
  if word.ends_with("y") and not ends_with_any(word, ["ay", "ey", "oy", "uy"]) {
    return "{word.trim_suffix("y")}ies"
  }

  "{word}s"
}

fn ends_with_any(word: Str, endings: [Str]) -> Bool {
  endings.any(ending => word.ends_with(ending))
}

// A verb as it follows "can", such as "borrow" for "borrows" and "be owned by" for "owned by".
pub fn verb(phrase: Str) -> Text {
  var words = without_leading(words_of(phrase), helping_words)
  first = copy (words.first() else return "")
  words[0] = match first {
    "is" | "are" | "was" | "were" | "be" => "be"
    "has" => "have"
    "does" | "goes" => first.trim_suffix("es")
    else => if is_participle(words) { "be {first}" } else { without_s(first) }
  }

  words.join(" ")
}

fn is_participle(words: [Text]) -> Bool {
  first = words[0]
  if first.ends_with("ed") and not first.ends_with("eed") { return words.size > 1 }
  first is "written" | "kept" | "held" | "made" | "taught" | "given" | "sent" | "sold" | "paid"
}

// The verb as it follows a plural, as in "books are owned by".
pub fn present(verb: Str) -> Text {
  (first, rest) = verb.cut(' ')
  if first != "be" { return verb }
  if rest is some(words) { "are {words}" } else { "are" }
}

pub fn capitalized(text: Str) -> Text {
  first = text.first_chars(1)
  "{unicode.upper(first)}{text.trim_prefix(first)}"
}

// Joins items as in "2, 5 and 9".
pub fn listed(items: [Text]) -> Text {
  if items.size <= 1 { return items.join("") }
  "{items[..items.size - 1].join(", ")} and {items[items.size - 1]}"
}
