import ./brief { Assumption, Brief }
import ./letter { Span }
import ./meaning { Meaning, Owner, Property, Relationship, Topic, ValueType }
import ./outline
import ./quantity { Quantity, more_than_once, only_once }
import ./quantity_words
import ./samples

pub const borrowing = Relationship { from: "member", verb: "borrow", to: "book" }
pub const phone = Property { owner: :thing("member"), name: "phone" }

pub fn quantity(phrase: Str) -> Quantity {
  quantity_words.read(phrase) else panic("the test uses a phrase that can't be read")
}

pub fn count(topic: Topic, phrase: Str) -> Meaning { :quantity(topic, quantity(phrase)) }

pub fn assumption(topic: Topic, phrase: Str) -> Assumption {
  Assumption { topic, quantity: quantity(phrase) }
}

// The first word of a sentence, which is where `marked` puts its marks.
pub fn at(sentence: Size) -> Span { Span { sentence, first: 0, last: 0 } }

// A brief that has one sentence for each meaning.
pub fn marked(meanings: [Meaning]) -> Brief {
  var brief = Brief("Test", "")
  for meaning in meanings { add_sentence(edit brief, meaning) }
  brief
}

fn add_sentence(edit brief: Brief, meaning: Meaning) {
  index = brief.sentences.size
  brief.add_text("Some words here{index + 1}.")
  brief.add_mark(at(index), meaning) catch _ { panic("each sentence has room for a mark") }
}

// A letter with these phrases marked, each in the sentence that has its number.
pub fn marked_letter(text: Str, phrases: [(Int, Str, Meaning)]) -> Brief {
  var brief = Brief("Test", text)
  for (number, phrase, meaning) in phrases {
    span = samples.find(brief, number - 1, phrase) else panic("the phrase is in that sentence")
    brief.add_mark(span, meaning) catch _ { panic("the phrases don't overlap") }
  }

  brief
}

// Members borrow books. That takes three sentences, so the fourth has the first of `more`.
pub fn library(more: [Meaning]) -> Brief {
  var meanings: List<Meaning> = [:thing("member"), :thing("book"), :relationship(borrowing)]
  meanings.extend(more)
  marked(meanings)
}

// With so few names, generated marks often mention the same things.
pub type Noun = cat | dog | vet | pen

pub type Bound =
  | one
  | several
  | none_or_one
  | may
  | up_to_two
  | must
  | at_most_one
  | at_least_two
  | any_number

pub data Link { from: Noun, is_liking: Bool, to: Noun }

pub type Pick =
  | link(Link, Bound?, Bound?)
  | count(Link, Bound)
  | property(Noun, Noun, Bound?)
  | pair_property(Link, Noun, Bound?)
  | recurrence(Link, Noun, Bound, Bound?)

pub type Picks = List<Pick> where it.size <= 12

// Nothing marks a pen, so some of the marks are loose.
pub fn generated(picks: Picks) -> Brief {
  var meanings: List<Meaning> = [:thing("cat"), :thing("dog"), :thing("vet")]
  for pick in picks {
    match pick {
      :link(link, forward, backward) => {
        meanings.push(:relationship(link.relationship()))
        meanings.append(counts(:forward(link.relationship()), forward))
        meanings.append(counts(:backward(link.relationship()), backward))
      }
      :count(link, bound) => meanings.append(counts(:forward(link.relationship()), bound))
      :property(owner, name, bound) => meanings.append(property(:thing(owner.name), name, bound))
      :pair_property(link, name, bound) => {
        meanings.push(:relationship(link.relationship()))
        meanings.append(property(:relationship(link.relationship()), name, bound))
      }
      :recurrence(link, name, first, second) => {
        meanings.push(:relationship(link.relationship()))
        meanings.append(property(:relationship(link.relationship()), name, :one))
        meanings.append(counts(:recurrence(link.relationship()), first))
        meanings.append(counts(:recurrence(link.relationship()), second))
      }
    }
  }

  marked(meanings)
}

fn Link.relationship(self) -> Relationship {
  Relationship { from: @from.name, verb: if @is_liking { "like" } else { "see" }, to: @to.name }
}

fn counts(topic: Topic, bound: Bound?) -> List<Meaning> {
  chosen = bound else return []
  [Meaning.quantity(topic, chosen.said_of(topic))]
}

pub fn Bound.quantity(self) -> Quantity { quantity(@name.replace("_", " ")) }

// Only two things can be said of how often a pair comes.
fn Bound.said_of(self, topic: Topic) -> Quantity {
  if topic is not :recurrence(_) { return @quantity() }
  if @quantity().says_several() { more_than_once } else { only_once }
}

fn property(owner: Owner, name: Noun, bound: Bound?) -> List<Meaning> {
  named = Property { owner, name: name.name }
  [Meaning.property(named, ValueType.all[Int(name)])] + counts(:property(named), bound)
}

// Names that are keywords, that collide once they're written as SQL, or that are too long for it.
pub table Awkward | text: Str {
  keyword         | "order"
  id              | "id"
  key             | "cat id"
  pair            | "cat dog"
  hyphened        | "cat-dog"
  accented        | "2nd café"
  system          | "xmin"
  long            | "telephone number of the person to ring in an emergency when at home"
  also_long       | "telephone number of the person to ring in an emergency when at work"
}

// What's done after the first marks. Each number picks one of what the brief has by then.
pub type Change =
  | restate(u8, Bound)
  | answer(u8, Bound)
  | assume(u8, Bound)
  | withdraw(u8)
  | unmark(u8)
  | tick(u8)
  | rename_thing(u8, Awkward)
  | rename_property(u8, Awkward)

pub type Changes = List<Change> where it.size <= 12

pub fn worked_on(picks: Picks, changes: Changes) -> Brief {
  var brief = generated(picks)
  for change in changes {
    topics = outline.topics(brief)
    match change {
      :restate(n, bound) => {
        topic = nth(topics, n) else continue
        add_sentence(edit brief, :quantity(topic, bound.said_of(topic)))
      }
      :answer(n, bound) => {
        topic = nth(topics, n) else continue
        brief.answer(topic, bound.said_of(topic))
      }
      // As in someone else's file, this may be one that the page would refuse.
      :assume(n, bound) => {
        topic = nth(topics, n) else continue
        brief.put_assumption(Assumption { topic, quantity: bound.said_of(topic) })
      }
      :withdraw(n) => brief.withdraw(nth(brief.answers, n) else continue)
      :unmark(n) => brief.remove_mark(nth(brief.marks, n)?.span else continue)
      :tick(n) => brief.set_tick(nth(outline.properties(brief), n) else continue, true)
      :rename_thing(n, name) => {
        before = nth(outline.things(brief), n) else continue
        brief.rename(:thing(before, name.text), is_agreed: true) catch _ { continue }
      }
      :rename_property(n, name) => {
        before = nth(outline.properties(brief), n) else continue
        brief.rename(:property(before, Property { ..before, name: name.text })) catch _ {
          panic("renaming a property joins no relationships")
        }
      }
    }
  }

  brief
}

// What to assume of each count in turn.
pub type AssumedBounds = List<Bound> where it.size <= 24

// Most of its counts have an assumption or two, whatever was said of them.
pub fn assumed_on(picks: Picks, changes: Changes, bounds: AssumedBounds) -> Brief {
  var brief = worked_on(picks, changes)
  topics = outline.topics(brief)
  for n, bound in bounds {
    topic = nth(topics, u8(n)) else break
    brief.put_assumption(Assumption { topic, quantity: bound.said_of(topic) })
  }

  brief
}

fn nth<T: Copy>(items: [T], n: u8) -> T? {
  if items.is_empty() { none } else { items[Int(n) % items.size] }
}
