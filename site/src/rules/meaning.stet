// What a marked phrase can mean. Everything is known by its name, so two phrases that are given the
// same name are synonyms, and stand for one table, column or link.
import ./quantity { Quantity, Tally, more_than_once, only_once }

// It reads as "members borrow books".
pub data Relationship { from: Text, verb: Text, to: Text }

// A due date belongs to neither the member nor the book, but to the borrowing.
pub type Owner = thing(Text) | relationship(Relationship)

pub data Property { owner: Owner, name: Text }

pub type Concept = thing(Text) | property(Property) | relationship(Relationship)

// What a quantity counts. For "members borrow books", `forward` is the books that one member has,
// `backward` is the members that one book has, and `recurrence` is the times that the same member
// borrows the same book.
pub type Topic =
  | forward(Relationship)
  | backward(Relationship)
  | property(Property)
  | recurrence(Relationship)

pub table ValueType | label: Str      | sql: Str {
  text              | "text"          | "TEXT"
  number            | "whole number"  | "INTEGER"
  decimal           | "decimal"       | "NUMERIC"
  date              | "date"          | "DATE"
  moment            | "date and time" | "TIMESTAMP"
  flag              | "yes or no"     | "BOOLEAN"
}

pub type Meaning =
  | thing(Text)
  | property(Property, ValueType)
  | relationship(Relationship)
  | quantity(Topic, Quantity)

pub table Kind | label: Str {
  thing        | "Thing"
  property     | "Property"
  relationship | "Relationship"
  quantity     | "Quantity"
}

pub fn Meaning.kind(self) -> Kind {
  match self {
    :thing(_) => :thing
    :property(_, _) => :property
    :relationship(_) => :relationship
    :quantity(_, _) => :quantity
  }
}

// The concept that a phrase names. A quantity names none of its own.
pub fn Meaning.concept(self) -> Concept? {
  match self {
    :thing(name) => :thing(name)
    :property(property, _) => :property(property)
    :relationship(relationship) => :relationship(relationship)
    :quantity(_, _) => none
  }
}

// The concept that a phrase names or counts.
pub fn Meaning.subject(self) -> Concept {
  match self {
    :thing(name) => :thing(name)
    :property(property, _) => :property(property)
    :relationship(relationship) => :relationship(relationship)
    :quantity(topic, _) => topic.concept()
  }
}

pub fn Concept.kind(self) -> Kind {
  match self {
    :thing(_) => :thing
    :property(_) => :property
    :relationship(_) => :relationship
  }
}

// The relationship that a concept is, or is a property of.
pub fn Concept.link(self) -> Relationship? {
  match self {
    :relationship(link) => link
    :property(property) if property.owner is :relationship(link) => link
    else => none
  }
}

pub fn Concept.topics(self) -> List<Topic> {
  claim every topic: Topic { result.has(topic) == (topic.concept() == self) }

  match self {
    :thing(_) => []
    :property(property) => [:property(property)]
    :relationship(link) => [:forward(link), :backward(link), :recurrence(link)]
  }
}

pub fn Owner.concept(self) -> Concept {
  claim if self is :thing(name) { result == :thing(name) }
  claim if self is :relationship(link) { result == :relationship(link) }

  match self {
    :thing(name) => :thing(name)
    :relationship(relationship) => :relationship(relationship)
  }
}

pub fn Topic.concept(self) -> Concept {
  claim if self is :forward(link) | :backward(link) | :recurrence(link) {
    result == :relationship(link)
  }

  claim if self is :property(property) { result == :property(property) }

  match self {
    :forward(link) | :backward(link) | :recurrence(link) => :relationship(link)
    :property(property) => :property(property)
  }
}

// A pair comes only once or more than once, and nothing else can be said of that.
pub fn Topic.admits(self, quantity: Quantity) -> Bool {
  self is not :recurrence(_) or quantity == only_once or quantity == more_than_once
}

pub fn Topic.is_settled_by(self, known: Tally) -> Bool {
  lacks_least = known.is_required is none and self is not :recurrence(_)
  not known.is_disputed and not lacks_least and known.is_several is not none
}
