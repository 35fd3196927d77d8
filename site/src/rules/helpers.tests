import ./brief { Brief }
import ./letter { Span }
import ./meaning { Meaning, Property, Relationship, Topic }
import ./quantity { Quantity }
import ./quantity_words

pub const borrowing = Relationship { from: "member", verb: "borrow", to: "book" }
pub const phone = Property { owner: :thing("member"), name: "phone" }

pub fn quantity(phrase: Str) -> Quantity {
  quantity_words.read(phrase) else panic("the test uses a phrase that can't be read")
}

pub fn count(topic: Topic, phrase: Str) -> Meaning { :quantity(topic, quantity(phrase)) }

// The first word of a sentence, which is where `marked` puts its marks.
pub fn at(sentence: Size) -> Span { Span { sentence, first: 0, last: 0 } }

// A brief that has one sentence for each meaning.
pub fn marked(meanings: [Meaning]) -> Brief {
  var brief = Brief("Test", "Some words here. ".repeat(meanings.size))
  for index, meaning in meanings {
    brief.add_mark(at(index), meaning) catch _ { panic("each sentence has room for a mark") }
  }

  brief
}

// Members borrow books. That takes three sentences, so the fourth has the first of `more`.
pub fn library(more: [Meaning]) -> Brief {
  var meanings: List<Meaning> = [:thing("member"), :thing("book"), :relationship(borrowing)]
  meanings.extend(more)
  marked(meanings)
}
