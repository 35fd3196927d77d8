// Reads a number from a word, and tells where a number runs on over several words.
import ./letter { Sentence, Span }

const names: List<Text> = [
  "zero", "one", "two", "three", "four", "five", "six", "seven", "eight", "nine", "ten", "eleven",
  "twelve",
]

// These aren't read, but "two" is only a part of "two hundred" or "twenty two".
const tens: List<Text> = [
  "twenty", "thirty", "forty", "fifty", "sixty", "seventy", "eighty", "ninety",
]

const multiples: List<Text> = ["dozen", "hundred", "thousand", "million", "billion"]

pub fn spelled(n: Int) -> Text { names.get(n) else "{n}" }

// Commas have to be between the thousands, since "1,5" may be a list or a decimal.
pub fn read(word: Str) -> Size? {
  if names.find_where(name => name == word) is some(n) { return n }
  n = try Size.of(try word.replace(",", "").to_int())
  if word.has(',') and word != n.with_commas() { none } else { n }
}

// Whether the word at this position goes on with a number that began before it. A saved letter may
// have "1,000" as two words.
pub fn runs_on(sentence: Sentence, at: Int) -> Bool {
  if not (0 < at < sentence.words.size) { return false }
  gap = sentence.words[at].before
  (earlier, word) =
    (sentence.words[at - 1].text.lower_ascii(), sentence.words[at].text.lower_ascii())
  if earlier.bytes.last()?.is_digit() == true and starts_with_digit(word) {
    return not gap.has(' ') or (gap == " " and earlier.size <= 3 and word.size == 3)
  }

  if gap != " " or not is_numeral(word) { return false }
  if earlier == "and" {
    return at > 1 and multiples.has(sentence.words[at - 2].text.lower_ascii())
  }

  tens.has(earlier) or multiples.has(earlier) or (is_numeral(earlier) and multiples.has(word))
}

pub fn is_cut_by(sentence: Sentence, span: Span) -> Bool {
  runs_on(sentence, span.first) or runs_on(sentence, span.last + 1)
}

fn is_numeral(word: Str) -> Bool {
  starts_with_digit(word) or names.has(word) or tens.has(word) or multiples.has(word)
}

fn starts_with_digit(word: Str) -> Bool { word.bytes.first()?.is_digit() == true }
