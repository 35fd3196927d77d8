// Suggests what a phrase means, from the words around it. It's only ever shown in the form, and the
// person has to accept it before it becomes a mark.
import ./brief { Brief }
import ./draft { Bounds, Draft, Field, TimesChoice }
import ./english
import ./letter { Span }
import ./meaning { Kind, Owner, Relationship, Topic, ValueType }
import ./mentions { Mention }
import ./outline
import ./quantity_words
import ./synonyms

const common_verbs: List<Text> = [
  "be", "have", "own", "belong", "buy", "borrow", "attend", "teach", "contain", "include", "meet",
  "show", "take", "make", "work", "come", "bring", "prescribe", "manage", "write", "hold", "use",
]

pub fn draft(brief: Brief, span: Span) -> Draft {
  phrase = brief.phrase(span)
  terms = mentions.vocabulary(brief)
  nearby = mentions.in_sentence(brief, terms, span.sentence)
  before = thing_before(brief, terms, span)
  (noun, verb) = (english.noun(phrase), english.verb(phrase))
  sentence = brief.sentences[span.sentence]
  known =
    terms.get(noun) else outline.things(brief).first_where(thing => synonyms.are_alike(thing, noun))
  var suggested = Draft {
    kind: if known is not none { :thing } else { kind_of(phrase) },
    name: known else noun,
    owner: before.map(thing => Owner.thing(thing)),
    value_type: Field { initial: value_type_of(noun) else :text },
    from: before,
    verb: Field { initial: verb },
    to: nearby.first_where(mention => mention.span.first > span.last)?.thing,
    topic: if quantity_words.read_times(phrase) is none {
      topic_for(brief, nearby, span)
    } else {
      recurrence_for(brief, nearby, span)
    },
    bounds: quantity_words.read_at(sentence, span).map(quantity => Bounds.of(quantity))
      else Bounds {},
    times: quantity_words.read_times_at(sentence, span).map(quantity => TimesChoice.of(quantity))
      else :unsaid,
  }

  mark = brief.mark_at(span) else return suggested
  suggested.show(mark.meaning)
  suggested.tick.initial = mark.meaning is :property(it, _)
    and brief.ticked.has(it)
    and brief.marks_of(:property(it)).size == 1
  suggested
}

fn kind_of(phrase: Str) -> Kind {
  if quantity_words.read(phrase) is not none
      or quantity_words.read_times(phrase) is not none
      or english.tidy(phrase) is "a" | "an" {
    return :quantity
  }

  if common_verbs.has(english.verb(phrase).cut(' ').0) { return :relationship }
  if value_type_of(english.noun(phrase)) is not none { :property } else { :thing }
}

// The type of a name that sounds like a property, or none if it doesn't.
pub fn value_type_of(name: Str) -> ValueType? {
  words = name.words().list()
  type_of_word(try words.last())
    else if name.contains(" of ") { type_of_word(words[0]) } else { none }
}

table type_of_word(word: Str) -> ValueType? {
  "name" or "title" or "address" or "email" or "e-mail" or "phone" or "number" => :text
  "description" or "code" or "postcode" or "status" or "color" or "colour" => :text
  "age" or "count" or "quantity" or "capacity" or "year" => :number
  "price" or "fee" or "cost" or "amount" or "total" or "weight" or "salary" => :decimal
  "date" or "birthday" or "deadline" => :date
  "time"                             => :moment
  else                               => none
}

// The nearest thing that's mentioned before a phrase, even if that's in an earlier sentence.
fn thing_before(brief: Brief, terms: Map<Text, Text>, span: Span) -> Text? {
  for sentence in reverse 0..=span.sentence {
    found = mentions.in_sentence(brief, terms, sentence)
    earlier = found.last_where(it => sentence < span.sentence or it.span.last < span.first)
    if earlier is some(mention) { return mention.thing }
  }

  none
}

// A quantity counts the next property or thing in its sentence.
fn topic_for(brief: Brief, nearby: [Mention], span: Span) -> Topic? {
  next_thing = nearby.first_where(mention => mention.span.first > span.last)
  for mark in brief.marks {
    if mark.span.sentence != span.sentence or mark.span.first <= span.last { continue }
    if next_thing is some(mention) and mention.span.first < mark.span.first { break }
    if mark.meaning is :property(property, _) { return :property(property) }
  }

  counted = (try next_thing).thing
  links = outline.relationships(brief).filter(link => link.from == counted or link.to == counted)
  link = try links.max_by(link => closeness(brief, nearby, span, link))
  if link.to == counted { :forward(link) } else { :backward(link) }
}

fn recurrence_for(brief: Brief, nearby: [Mention], span: Span) -> Topic? {
  links =
    outline.relationships(brief).filter(link => outline.matters_as_said(brief, :recurrence(link)))
  :recurrence(try links.max_by(link => closeness(brief, nearby, span, link)))
}

// Prefers the relationship that's marked nearest in this sentence, and then one whose things are
// both in it.
fn closeness(brief: Brief, nearby: [Mention], span: Span, link: Relationship) -> (Int, Int) {
  here = brief.marks_of(:relationship(link)).filter(mark => mark.span.sentence == span.sentence)
  distance = here.map(mark => (mark.span.last - span.first).abs()).min() else Int.max_value()
  ends = [link.from, link.to].count(end => nearby.any(mention => mention.thing == end))
  (-distance, ends)
}
