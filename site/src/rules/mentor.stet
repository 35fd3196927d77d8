// The page's own mentor, which points out the mistakes that a reviewer would look for first.
// These are rules of thumb. None of them changes the design unless the person agrees.
import ./brief { Brief, Mark }
import ./english { plural }
import ./letter { Span }
import ./meaning { Property, Relationship, Topic }
import ./mentions
import ./numbers
import ./outline
import ./quantity { Quantity, disagree }
import ./quantity_words
import ./renaming { Renaming }
import ./suggest
import ./synonyms
import ./wording

pub data Advice { span: Span, text: Text, merge: Renaming? = none }

const hedges: List<Text> = ["usually", "normally", "generally", "typically", "mostly", "often"]
const computed_words: List<Text> = ["age", "total", "average", "balance", "subtotal"]
const longest_quantity = 4

// What a brief remembers a dismissed piece of advice by.
pub fn Advice.id(self) -> Text { "{@span.sentence}.{@span.first} {@text}" }

pub fn advice(brief: Brief) -> List<Advice> {
  terms = mentions.vocabulary(brief)
  var found = brief.marks.filter_map(mark => on_mark(brief, mark))

  // What's unmarked isn't worth mentioning until the person has got as far as the relationships.
  if not outline.relationships(brief).is_empty() {
    for sentence in 0..brief.sentences.size { found.append(on_sentence(brief, terms, sentence)) }
  }

  found.filter(remark => not brief.dismissed.has(remark.id()))
}

// A mark gets only its most pressing remark, and a concept gets one only at its first mark.
fn on_mark(brief: Brief, mark: Mark) -> Advice? {
  span = mark.span
  if outline.is_loose(brief, mark) { return Advice { span, text: on_loose(brief, mark) } }
  if mark.meaning.concept() is some(concept) and brief.marks_of(concept)[0].span != span {
    return none
  }

  match mark.meaning {
    :thing(name) => on_thing(brief, span, name)
    :property(property, _) => Advice { span, text: try on_property(brief, property) }
    :relationship(link) => on_relationship(brief, span, link)
    :quantity(topic, quantity) => Advice {
      span,
      text: try on_quantity(brief, span, topic, quantity),
    }
  }
}

fn on_loose(brief: Brief, mark: Mark) -> Text {
  if outline.has_concept(brief, mark.meaning.subject()) {
    "This is out of the design for now. A pair can only recur while its relationship has a property, and neither side has only one."
  } else {
    "What this hangs from is no longer marked, so it's left out of the design. Point it at something else, or remove it."
  }
}

fn on_thing(brief: Brief, span: Span, name: Str) -> Advice? {
  things = outline.things(brief)
  earlier = things[..things.find_where(thing => thing == name) else 0]
  for other in earlier.filter(other => synonyms.are_alike(other, name)) {
    text =
      "Are {plural(name)} and {plural(other)} the same? Clients often use two words for one thing."
    remark = Advice { span, text, merge: :thing(name, other) }
    if not brief.dismissed.has(remark.id()) { return remark }
  }

  Advice { span, text: try on_bare_thing(brief, name) }
}

fn on_bare_thing(brief: Brief, name: Str) -> Text? {
  has_properties = outline.properties(brief).any(property => property.owner == :thing(name))
  links = outline.relationships(brief)
  if not has_properties and suggest.value_type_of(name) is not none {
    return "This sounds like a detail of something else. Would it be better as a property?"
  }

  // Until the first relationship is marked, it's too early to complain about any one thing.
  if links.is_empty() { return none }
  if not links.any(link => link.from == name or link.to == name) {
    return "Nothing links {plural(name)} to the rest of the design. Look for a verb that does, or ask why the client mentions them."
  }

  if has_properties {
    none
  } else {
    "This table has only keys so far. What does the client need to know about each {name}?"
  }
}

fn on_property(brief: Brief, property: Property) -> Text? {
  if outline.has_thing(brief, property.name) {
    return "There's already a table of {plural(property.name)}. A relationship to it would avoid keeping the same fact twice."
  }

  if property.name.words().any(word => computed_words.has(word)) {
    return "This can probably be worked out from other facts, and a stored copy goes stale. Ask what it's calculated from."
  }

  none
}

fn on_relationship(brief: Brief, span: Span, link: Relationship) -> Advice? {
  other = try outline.relationships(brief).first_where(it => renaming.can_merge(it, link))
  if other == link { return none }
  text = "Is “{wording.relationship(link)}” another way to say “{wording.relationship(other)}”? If so, merge them, so that their quantities are compared."
  Advice { span, text, merge: :relationship(link, other) }
}

fn on_quantity(brief: Brief, span: Span, topic: Topic, marked: Quantity) -> Text? {
  sentence = brief.sentences[span.sentence]
  reading = if topic is :recurrence(_) {
    quantity_words.read_times_at(sentence, span)
  } else {
    quantity_words.read_at(sentence, span)
  }

  if reading is some(written) and disagree(written, marked) {
    return "You've marked this as “{wording.count(topic, marked)}”, but I read it as “{wording.count(topic, written)}”."
  }

  words = sentence.words.map(word => word.text.lower_ascii())
  hedge = try words.first_where(word => hedges.has(word))
  "The sentence says “{hedge}”, so there are exceptions, and the tables have to hold those too. Ask about them."
}

// A contradiction often hides in a sentence that was skipped.
fn on_sentence(brief: Brief, terms: Map<Text, Text>, sentence: Size) -> List<Advice> {
  text = "This looks like a quantity, and it isn't marked. What does it count?"
  remarks = unmarked_quantities(brief, sentence).map(span => Advice { span, text })
  if not remarks.is_empty() or brief.marks.any(mark => mark.span.sentence == sentence) {
    return remarks
  }

  span = mentions.in_sentence(brief, terms, sentence).first()?.span else return []
  [Advice { span, text: "Nothing in this sentence is marked. Does it say anything new?" }]
}

// A number counts as one word, so no phrase starts or ends inside it.
fn unmarked_quantities(brief: Brief, sentence: Size) -> List<Span> {
  written = brief.sentences[sentence]
  breaks =
    List.filled_by(written.words.size + 1, at => at).filter(at => not numbers.runs_on(written, at))
  var found = List<Span>()
  for index, first in breaks {
    if found.last() is some(previous) and first <= previous.last { continue }
    for end in reverse breaks[index + 1..].first_items(longest_quantity) {
      span = Span { sentence, first, last: end - 1 }
      if quantity_words.read(brief.phrase(span)) is not none and brief.is_free(span) {
        found.push(span)
        break
      }
    }
  }

  found
}
