// Reads a quantity from the client's words, and puts one into words again.
import ./letter { Sentence, Span }
import ./numbers { spelled }
import ./quantity { Limit, Most, Quantity, are_in_order }

// What these words say where they stand in their sentence, if that can be told.
pub fn read_at(sentence: Sentence, span: Span) -> Quantity? {
  if numbers.is_cut_by(sentence, span) or is_denied(sentence, span) { return none }
  read(sentence.phrase(span.first, span.last))
}

pub fn read_times_at(sentence: Sentence, span: Span) -> Quantity? {
  if is_denied(sentence, span) { none } else { read_times(sentence.phrase(span.first, span.last)) }
}

// "Can't have more than one" means the opposite of its last three words. The denial may be of
// something else, though, so they aren't read either way.
fn is_denied(sentence: Sentence, span: Span) -> Bool {
  phrase = sentence.phrase(span.first, span.last).lower_ascii()
  phrase is "more than one" | "more than 1" | "more than once"
    and sentence.words[..span.first].any(word => is_denial(word.text.lower_ascii()))
}

fn is_denial(word: Str) -> Bool {
  word is "no" | "not" | "never" | "cannot" | "nobody" | "none"
    or word.ends_with("n't")
    or word.ends_with("n’t")
}

// Returns none for words that it doesn't know, so that the person has to say what they mean.
pub fn read(phrase: Str) -> Quantity? {
  var shape = List<Text>(), found = List<Size>()
  for word in phrase.lower_ascii().words() {
    if numbers.read(word) is some(n) {
      found.push(n)
      shape.push("#")
    } else {
      shape.push(word)
    }
  }

  match found {
    [] => without_number(shape.join(" "))
    [n] => with_number(shape.join(" "), n)
    [low, high] => with_numbers(shape.join(" "), low, high)
    else => none
  }
}

// The same, for words that say how often a pair comes.
pub fn read_times(phrase: Str) -> Quantity? {
  match phrase.lower_ascii().words().list().join(" ") {
    "once" | "only once" | "once only" | "just once" | "at most once" => quantity.only_once
    "more than once" | "again" | "several times" | "many times" => quantity.more_than_once
    else => none
  }
}

fn without_number(shape: Str) -> Quantity? {
  match shape {
    "a single" | "just the" => quantity.exactly_one
    "several" | "many" | "multiple" | "lots of" | "a few" => Quantity { most: :several }
    "any number" | "any number of" => Quantity { least: 0, most: :unlimited }
    "as many" | "no limit" | "unlimited" => Quantity { most: :unlimited }
    "optional" | "optionally" | "may" | "might" | "if any" | "none" => Quantity { least: 0 }
    "must" | "always" | "required" | "mandatory" => Quantity { least: 1 }
    else => none
  }
}

fn with_number(shape: Str, n: Size) -> Quantity? {
  match shape {
    "#" | "exactly #" | "just #" => between(n, n)
    "at most #" | "up to #" | "only #" | "no more than #" | "never more than #" => up_to(n)
    "not more than #" | "a maximum of #" | "# at most" | "# or fewer" => up_to(n)
    "fewer than #" | "less than #" => up_to(n - 1)
    "at least #" | "no fewer than #" | "a minimum of #" => Quantity { least: n }
    "# or more" => Quantity { least: n, most: :several }
    "none or #" if n == 1 => between(0, 1)
    "more than #" if n == 1 => Quantity { most: :several }
    else => none
  }
}

fn with_numbers(shape: Str, low: Size, high: Size) -> Quantity? {
  match shape {
    "# to #" | "# or #" | "from # to #" | "between # and #" | "# and only #" => between(low, high)
    else => none
  }
}

fn up_to(n: Int) -> Quantity? { Quantity { most: :up_to(try Limit.of(n)) } }

fn between(least: Size, n: Int) -> Quantity? {
  most = Most.up_to(try Limit.of(n))
  if are_in_order(least, most) { Quantity { least, most } } else { none }
}

// Words that can stand by themselves as the answer to "How many?".
pub fn describe(quantity: Quantity) -> Text {
  match (quantity.least, quantity.most) {
    (none, none) => "not said"
    (none, some(:up_to(limit))) => "at most {spelled(limit)}"
    (none, some(:several)) => "possibly several"
    (none, some(:unlimited)) => "no limit"
    (some(0), none) => "possibly none"
    (some(0), some(:up_to(1))) => "none or one"
    (some(0), some(:up_to(limit))) => "none, or up to {spelled(limit)}"
    (some(0), some(:several)) => "none, one or several"
    (some(0), some(:unlimited)) => "any number"
    (some(least), none) => "at least {spelled(least)}"
    (some(least), some(:up_to(limit))) if least == limit => "exactly {spelled(limit)}"
    (some(least), some(:up_to(limit))) => "from {spelled(least)} to {spelled(limit)}"
    (some(least), some(:several)) => "{spelled(least)} or more"
    (some(least), some(:unlimited)) => "{spelled(least)} or more, with no limit"
  }
}

// The diagram's notation, such as "0..5", where a question mark is a bound that nobody has given.
pub fn notation(quantity: Quantity) -> Text {
  claim result.starts_with("?") == (quantity.least is none)
  claim result.ends_with("?") == not (quantity.says_single() or quantity.says_several())
  claim if quantity.least is some(least) { result == "{least}" or result.starts_with("{least}..") }
  claim if quantity.most is some(:up_to(limit)) {
    if quantity.least == limit { result == "{limit}" } else { result.ends_with("..{limit}") }
  } else if quantity.says_several() {
    result.ends_with("..*")
  }

  least = quantity.least.map(n => "{n}") else "?"
  most = match quantity.most {
    some(:up_to(limit)) => "{limit}"
    some(_) => "*"
    none => if quantity.says_several() { "*" } else { "?" }
  }

  if least == most { least } else { "{least}..{most}" }
}
