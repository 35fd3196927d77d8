import ./brief { Brief }
import ./letter { Span }
import ./meaning { Meaning, Owner, Property, Relationship, Topic }
import ./quantity { Quantity }
import ./quantity_words

pub const borrowing = Relationship { from: "member", verb: "borrow", to: "book" }
pub const phone = Property { owner: :thing("member"), name: "phone" }

pub fn quantity(phrase: Str) -> Quantity {
  quantity_words.read(phrase) else panic("the test uses a phrase that can't be read")
}

pub fn count(topic: Topic, phrase: Str) -> Meaning { :quantity(topic, quantity(phrase)) }

// The first word of a sentence, which is where `marked` puts its marks.
pub fn at(sentence: Size) -> Span { Span { sentence, first: 0, last: 0 } }

// A brief that has one sentence for each meaning.
pub fn marked(meanings: [Meaning]) -> Brief {
  var brief = Brief("Test", "Some words here. ".repeat(meanings.size))
  for index, meaning in meanings {
    brief.add_mark(at(index), meaning) catch _ { panic("each sentence has room for a mark") }
  }

  brief
}

// Members borrow books. That takes three sentences, so the fourth has the first of `more`.
pub fn library(more: [Meaning]) -> Brief {
  var meanings: List<Meaning> = [:thing("member"), :thing("book"), :relationship(borrowing)]
  meanings.extend(more)
  marked(meanings)
}

// With so few names, generated marks often mention the same things.
pub type Noun = cat | dog | vet | pen
pub type Bound = one | several | none_or_one | may | up_to_two
pub data Link { from: Noun, is_liking: Bool, to: Noun }

pub type Pick =
  | link(Link, Bound?, Bound?)
  | count(Link, Bound)
  | property(Noun, Noun, Bound?)
  | pair_property(Link, Noun, Bound?)

pub type Picks = List<Pick> where it.size <= 12

// Nothing marks a pen, so some of the marks are loose.
pub fn generated(picks: Picks) -> Brief {
  var meanings: List<Meaning> = [:thing("cat"), :thing("dog"), :thing("vet")]
  for pick in picks {
    match pick {
      :link(link, forward, backward) => {
        meanings.push(:relationship(link.relationship()))
        meanings.append(counts(:forward(link.relationship()), forward))
        meanings.append(counts(:backward(link.relationship()), backward))
      }
      :count(link, bound) => meanings.append(counts(:forward(link.relationship()), bound))
      :property(owner, name, bound) => meanings.append(property(:thing(owner.name), name, bound))
      :pair_property(link, name, bound) => {
        meanings.push(:relationship(link.relationship()))
        meanings.append(property(:relationship(link.relationship()), name, bound))
      }
    }
  }

  marked(meanings)
}

fn Link.relationship(self) -> Relationship {
  Relationship { from: @from.name, verb: if @is_liking { "like" } else { "see" }, to: @to.name }
}

fn counts(topic: Topic, bound: Bound?) -> List<Meaning> {
  chosen = bound else return []
  [count(topic, chosen.name.replace("_", " "))]
}

fn property(owner: Owner, name: Noun, bound: Bound?) -> List<Meaning> {
  named = Property { owner, name: name.name }
  [Meaning.property(named, :text)] + counts(:property(named), bound)
}
