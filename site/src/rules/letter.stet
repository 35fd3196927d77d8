// Splits a client's letter into sentences and words, which are what a mark points at.
import unicode

// `before` has the spaces and punctuation that come between this word and the one before it.
pub data Word { before: Text, text: Text }

pub data Sentence { words: List<Word>, ending: Text, starts_paragraph: Bool }

// A run of words in one sentence, from `first` to `last` inclusive.
pub data Span { sentence: Size, first: Size, last: Size } where first <= last

const abbreviations: List<Text> = ["mr", "mrs", "ms", "dr", "prof", "st", "e.g", "i.e", "vs"]

// A mail program only breaks a line by itself once it's about this long.
const shortest_wrapped_line = 50

pub fn Span.overlaps(self, other: Span) -> Bool {
  @sentence == other.sentence and @first <= other.last and other.first <= @last
}

pub fn Span.is_before(self, other: Span) -> Bool {
  @sentence < other.sentence or (@sentence == other.sentence and @last < other.first)
}

pub fn Span.fits(self, sentences: [Sentence]) -> Bool {
  @sentence < sentences.size and @last < sentences[@sentence].words.size
}

// People count sentences from one.
pub fn Span.number(self) -> Int { @sentence + 1 }

pub fn Sentence.text(self) -> Text {
  @words.map(word => "{word.before}{word.text}").join("") + @ending
}

// The words from `first` to `last`, without the punctuation on either side of them.
pub fn Sentence.phrase(self, first: Size, last: Size) -> Text {
  @words[first].text + @words[first + 1..last + 1].map(word => "{word.before}{word.text}").join("")
}

pub fn split(letter: Str) -> List<Sentence> {
  var sentences = List<Sentence>()
  for paragraph in paragraphs(letter) {
    for index, text in sentence_texts(paragraph) {
      sentences.push(read_sentence(text, starts_paragraph: index == 0))
    }
  }

  sentences
}

fn paragraphs(letter: Str) -> List<Text> {
  var found = List<Text>(), previous = ""
  for raw_line in letter.lines() {
    line = unicode.trim(raw_line)
    if continues(previous, line) and edit found.last() is some(paragraph) {
      paragraph.add(" {line}")
    } else if not line.is_empty() {
      found.push(line)
    }

    previous = line
  }

  found
}

// Tells a line that was wrapped from one that starts something, such as a bullet or a signature.
fn continues(previous: Str, line: Str) -> Bool {
  if previous.is_empty() or line.is_empty() or is_list_item(line) { return false }
  previous.size >= shortest_wrapped_line or starts_in_lower_case(line)
}

fn is_list_item(line: Str) -> Bool {
  marker = line.cut(' ').0
  marker is "-" | "*" | "•" or is_list_number(marker)
}

fn is_list_number(chunk: Str) -> Bool {
  (chunk.strip_suffix(".") else chunk.strip_suffix(")") else "").to_int() is not none
}

fn starts_in_lower_case(text: Str) -> Bool { text.first_chars(1).char_list().any(unicode.is_lower) }

fn sentence_texts(paragraph: Str) -> List<Text> {
  chunks = unicode.words(paragraph)
  var texts = List<Text>(), current = List<Text>()
  for index, chunk in chunks {
    current.push(chunk)
    if index == 0 and is_list_number(chunk) and chunks.size > 1 { continue }
    if chunks.get(index + 1) is some(next) and not ends_sentence(chunk, next) { continue }
    texts.push(current.join(" "))
    current.clear()
  }

  texts
}

fn ends_sentence(chunk: Str, next: Str) -> Bool {
  bare = unicode.trim_where(chunk, c => c is '"' | '\'' | '(' | ')' | '“' | '”' | '’')
  if starts_in_lower_case(next) { return false }
  if bare.ends_with("?") or bare.ends_with("!") { return true }
  word = bare.strip_suffix(".") else return false
  is_initial = word.size == 1 and word[0] is 'A'..='Z'
  not is_initial and not abbreviations.has(word.lower_ascii())
}

fn read_sentence(text: Str, starts_paragraph: Bool = false) -> Sentence {
  chars = text.char_list()
  var words = List<Word>(), gap = ""
  for index, c in chars {
    is_in_word = gap.is_empty() and not words.is_empty()
    joins = is_in_word and is_joiner(chars, index)
    if not is_wordy(c) and not joins {
      gap.push_char(c)
    } else if is_in_word {
      words[words.size - 1].text.push_char(c)
    } else {
      words.push(Word { before: replace(edit gap, ""), text: "{c}" })
    }
  }

  Sentence { words, ending: gap, starts_paragraph }
}

fn is_wordy(c: Char) -> Bool { unicode.is_word_char(c) }

// These stay inside a word, as in "e-mail", "owner's", "2.5" and "1,000".
fn is_joiner(chars: [Char], at: Size) -> Bool {
  after = chars[at + 1..]
  match chars[at] {
    '-' | '\'' | '’' | '.' => after.first() is some(next) and is_wordy(next)
    ',' => chars[at - 1].is_digit()
      and (after.find_where(c => not c.is_digit()) else after.size) == 3
    else => false
  }
}
