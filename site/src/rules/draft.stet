// A mark as it's being filled in. It has every kind's fields, so changing the kind loses nothing.
import ./brief { Brief }
import ./english
import ./meaning { Kind, Meaning, Owner, Property, Relationship, Topic, ValueType }
import ./outline
import ./quantity { Limit, Most, Quantity, are_in_order, more_than_once, only_once }

pub table LeastChoice | label: Str {
  unsaid              | "Not said"
  zero                | "Can be none"
  one                 | "At least one"
  number              | "At least…"
}

pub table MostChoice | label: Str {
  unsaid             | "Not said"
  one                | "Only one"
  several            | "Can be several"
  number             | "Up to…"
  unlimited          | "No limit"
}

// How often the same pair can come.
pub table TimesChoice | label: Str {
  unsaid              | "Not said"
  once                | "Only once"
  more                | "More than once"
}

pub data Bounds {
  least: LeastChoice = :unsaid,
  least_number: Int? = none,
  most: MostChoice = :unsaid,
  most_number: Int? = none,
}

pub data Draft {
  kind: Kind,
  name: Text,
  owner: Owner?,
  suggested_type: ValueType,
  picked_type: ValueType? = none,
  // A ticked property's only mark takes the tick along, whatever it's renamed to.
  carries_tick: Bool = false,
  picked_tick: Bool? = none,
  from: Text?,
  // `suggested_verb` is as it's saved, such as "be taught by", and `verb` is what's in the field.
  suggested_verb: Text,
  verb: Text,
  to: Text?,
  topic: Topic?,
  bounds: Bounds,
  times: TimesChoice = :unsaid,
}

// What's wrong with a draft, in words for the person who's filling it in.
pub data Problem { text: Text }

pub fn Bounds.of(quantity: Quantity) -> Bounds {
  var bounds = Bounds {}
  match quantity.least {
    none => {}
    some(0) => bounds.least = :zero
    some(1) => bounds.least = :one
    some(n) => (bounds.least, bounds.least_number) = (:number, n)
  }

  match quantity.most {
    none => {}
    some(:up_to(1)) => bounds.most = :one
    some(:up_to(n)) => (bounds.most, bounds.most_number) = (:number, n)
    some(:several) => bounds.most = :several
    some(:unlimited) => bounds.most = :unlimited
  }

  bounds
}

pub fn Bounds.quantity(self) -> Quantity {
  // A bound that's left as "Not said" isn't filled in.
  claim if succeeds { (result.least is none) == (@least == :unsaid) }
  claim if succeeds { (result.most is none) == (@most == :unsaid) }

  least: Size? = match @least {
    :unsaid => none
    :zero => 0
    :one => 1
    :number => Size.of(@least_number else -1)
      else fail Problem { text: "Give the fewest as a number." }
  }

  most: Most? = match @most {
    :unsaid => none
    :one => :up_to(1)
    :several => :several
    :number => :up_to(Limit.of(@most_number else 0)
      else fail Problem { text: "Give the most as a number, from 1 up." })
    :unlimited => :unlimited
  }

  if least is none and most is none {
    fail Problem { text: "Choose the fewest, the most or both." }
  }

  if not are_in_order(least, most) {
    fail Problem { text: "The fewest can't be more than the most." }
  }

  Quantity { least, most }
}

pub proof fn a_quantity_survives_the_form(quantity: Quantity) {
  require quantity.least is not none or quantity.most is not none

  claim Bounds.of(quantity).quantity() == quantity
}

pub fn TimesChoice.of(quantity: Quantity) -> TimesChoice {
  if quantity.says_single() { :once } else { :more }
}

fn TimesChoice.quantity(self) -> Quantity {
  claim fails == (self == :unsaid)
  claim if succeeds { TimesChoice.of(result) == self }

  match self {
    :unsaid => fail Problem { text: "Choose how often the same pair can come." }
    :once => only_once
    :more => more_than_once
  }
}

// Fills in the fields for a meaning that's already known, and keeps the others.
pub fn Draft.show(edit self, meaning: Meaning) {
  @kind = meaning.kind()
  match meaning {
    :thing(name) => @name = name
    :property(it, value_type) => (@name, @owner, @suggested_type) = (it.name, it.owner, value_type)
    :relationship(link) => {
      (@from, @to) = (link.from, link.to)
      (@suggested_verb, @verb) = (link.verb, english.present(link.verb))
    }
    :quantity(topic, quantity) if topic is :recurrence(_) =>
      (@topic, @times) = (topic, TimesChoice.of(quantity))
    :quantity(topic, quantity) => (@topic, @bounds) = (topic, Bounds.of(quantity))
  }
}

pub fn Draft.meaning(self, brief: Brief) -> Meaning {
  match @kind {
    :thing => :thing(@tidy_name())
    :property => :property(@property(brief), @value_type(brief))
    :relationship => :relationship(@relationship(brief))
    :quantity if @topic is some(:recurrence(_)) => :quantity(@counted(brief), @times.quantity())
    :quantity => :quantity(@counted(brief), @bounds.quantity())
  }
}

// Saving sets the type of the whole column, so one that it already has comes before a suggestion.
pub fn Draft.value_type(self, brief: Brief) -> ValueType {
  if @picked_type is some(picked) { return picked }
  property = Property { owner: @owner else return @suggested_type, name: english.tidy(@name) }
  if brief.marks_of(:property(property)).is_empty() {
    @suggested_type
  } else {
    brief.type_of(property)
  }
}

// Saving sets the tick of the whole property, so until it's clicked the box shows the one it has.
pub fn Draft.is_ticked(self, brief: Brief) -> Bool {
  if @picked_tick is some(picked) { return picked }
  names = [@name, english.tidy(@name)]
  @carries_tick or brief.ticked.any(it => @owner == it.owner and names.has(it.name))
}

fn Draft.tidy_name(self) -> Text {
  name = english.tidy(@name)
  if name.is_empty() { fail Problem { text: "Give it a name." } }
  name
}

fn Draft.property(self, brief: Brief) -> Property {
  if @owner is some(owner) and outline.has_owner(brief, owner) {
    return Property { owner, name: @tidy_name() }
  }

  fail Problem { text: "Choose what it belongs to." }
}

fn Draft.relationship(self, brief: Brief) -> Relationship {
  // Only a verb that's typed is guessed at, since a second guess can change the first.
  is_as_shown = english.tidy(@verb) == english.tidy(english.present(@suggested_verb))
  verb = if is_as_shown { @suggested_verb } else { english.verb(@verb) }
  if verb.is_empty() { fail Problem { text: "Give it a verb." } }
  Relationship { from: marked_thing(brief, @from), verb, to: marked_thing(brief, @to) }
}

fn marked_thing(brief: Brief, chosen: Text?) -> Text {
  if chosen is some(name) and outline.has_thing(brief, name) { return name }
  fail Problem { text: "Choose the things at both ends." }
}

fn Draft.counted(self, brief: Brief) -> Topic {
  if @topic is some(topic) and outline.has_topic(brief, topic) { return topic }
  fail Problem { text: "Choose what it counts." }
}
