// A mark as it's being filled in. It has every kind's fields, so changing the kind loses nothing.
import ./brief { Brief }
import ./english
import ./meaning { Kind, Meaning, Owner, Property, Relationship, Topic, ValueType }
import ./outline
import ./quantity { Limit, Most, Quantity, are_in_order, more_than_once, only_once }

pub table LeastChoice | label: Str {
  unsaid              | "Not said"
  zero                | "Can be none"
  one                 | "At least one"
  number              | "At least…"
}

pub table MostChoice | label: Str {
  unsaid             | "Not said"
  one                | "Only one"
  several            | "Can be several"
  number             | "Up to…"
  unlimited          | "No limit"
}

// How often the same pair can come.
pub table TimesChoice | label: Str {
  unsaid              | "Not said"
  once                | "Only once"
  more                | "More than once"
}

pub data Bounds {
  least: LeastChoice = :unsaid,
  least_number: Int? = none,
  most: MostChoice = :unsaid,
  most_number: Int? = none,
}

// A field that's saved as the form shows it, which follows from `initial` until it's changed.
pub data Field<T> { initial: T, changed: T? = none }

pub data Draft {
  kind: Kind,
  name: Text,
  owner: Owner?,
  value_type: Field<ValueType>,
  // It starts on for a ticked property's only mark, which takes the tick along to any new name.
  tick: Field<Bool> = Field { initial: false },
  from: Text?,
  // It starts as it's saved, such as "be taught by", and is changed to whatever is typed.
  verb: Field<Text>,
  to: Text?,
  topic: Topic?,
  bounds: Bounds,
  times: TimesChoice = :unsaid,
}

// What's wrong with a draft, in words for the person who's filling it in.
pub data Problem { text: Text }

pub fn Bounds.of(quantity: Quantity) -> Bounds {
  var bounds = Bounds {}
  match quantity.least {
    none => {}
    some(0) => bounds.least = :zero
    some(1) => bounds.least = :one
    some(n) => (bounds.least, bounds.least_number) = (:number, n)
  }

  match quantity.most {
    none => {}
    some(:up_to(1)) => bounds.most = :one
    some(:up_to(n)) => (bounds.most, bounds.most_number) = (:number, n)
    some(:several) => bounds.most = :several
    some(:unlimited) => bounds.most = :unlimited
  }

  bounds
}

pub fn Bounds.quantity(self) -> Quantity {
  // A bound that's left as "Not said" isn't filled in.
  claim if succeeds { (result.least is none) == (@least == :unsaid) }
  claim if succeeds { (result.most is none) == (@most == :unsaid) }

  least: Size? = match @least {
    :unsaid => none
    :zero => 0
    :one => 1
    :number => Size.of(@least_number else -1)
      else fail Problem { text: "Give the fewest as a number." }
  }

  most: Most? = match @most {
    :unsaid => none
    :one => :up_to(1)
    :several => :several
    :number => :up_to(Limit.of(@most_number else 0)
      else fail Problem { text: "Give the most as a number, from 1 up." })
    :unlimited => :unlimited
  }

  if least is none and most is none {
    fail Problem { text: "Choose the fewest, the most or both." }
  }

  if not are_in_order(least, most) {
    fail Problem { text: "The fewest can't be more than the most." }
  }

  Quantity { least, most }
}

pub proof fn a_quantity_survives_the_form(quantity: Quantity) {
  require quantity.least is not none or quantity.most is not none

  claim Bounds.of(quantity).quantity() == quantity
}

pub fn TimesChoice.of(quantity: Quantity) -> TimesChoice {
  if quantity.says_single() { :once } else { :more }
}

fn TimesChoice.quantity(self) -> Quantity {
  claim fails == (self == :unsaid)
  claim if succeeds { TimesChoice.of(result) == self }

  match self {
    :unsaid => fail Problem { text: "Choose how often the same pair can come." }
    :once => only_once
    :more => more_than_once
  }
}

// Fills in the fields for a meaning that's already known, and keeps the others.
pub fn Draft.show(edit self, meaning: Meaning) {
  @kind = meaning.kind()
  match meaning {
    :thing(name) => @name = name
    :property(it, initial) => (@name, @owner, @value_type) = (it.name, it.owner, Field { initial })
    :relationship(link) => (@from, @verb, @to) = (link.from, Field { initial: link.verb }, link.to)
    :quantity(topic, quantity) if topic is :recurrence(_) =>
      (@topic, @times) = (topic, TimesChoice.of(quantity))
    :quantity(topic, quantity) => (@topic, @bounds) = (topic, Bounds.of(quantity))
  }
}

pub fn Draft.meaning(self, brief: Brief) -> Meaning {
  match @kind {
    :thing => :thing(@tidy_name())
    :property => :property(@property(brief), @shown_type(brief))
    :relationship => :relationship(@relationship(brief))
    :quantity if @topic is some(:recurrence(_)) => :quantity(@counted(brief), @times.quantity())
    :quantity => :quantity(@counted(brief), @bounds.quantity())
  }
}

// Saving sets the type of the whole column, so one that it already has comes before a suggestion.
pub fn Draft.shown_type(self, brief: Brief) -> ValueType {
  @value_type.changed else @type_of_column(brief) else @value_type.initial
}

fn Draft.type_of_column(self, brief: Brief) -> ValueType? {
  property = Property { owner: try @owner, name: english.tidy(@name) }
  if brief.marks_of(:property(property)).is_empty() { none } else { brief.type_of(property) }
}

// Saving sets the tick of the whole property, so until it's clicked the box shows the one it has.
pub fn Draft.shown_tick(self, brief: Brief) -> Bool {
  @tick.changed else (@tick.initial or @names_ticked_property(brief))
}

// A changed form is saved under the tidy name. One that's left as it opened keeps its mark's own
// name, which needn't be tidy if it came in a file, and mustn't lose its tick for that.
fn Draft.names_ticked_property(self, brief: Brief) -> Bool {
  names = [@name, english.tidy(@name)]
  brief.ticked.any(it => @owner == it.owner and names.has(it.name))
}

pub fn Draft.shown_verb(self) -> Text { @verb.changed else english.present(@verb.initial) }

// Typing back what was shown leaves the form as it opened.
pub fn Draft.type_verb(edit self, typed: Str) {
  @verb.changed = if typed == english.present(@verb.initial) { none } else { typed }
}

fn Draft.tidy_name(self) -> Text {
  name = english.tidy(@name)
  if name.is_empty() { fail Problem { text: "Give it a name." } }
  name
}

fn Draft.property(self, brief: Brief) -> Property {
  if @owner is some(owner) and outline.has_owner(brief, owner) {
    return Property { owner, name: @tidy_name() }
  }

  fail Problem { text: "Choose what it belongs to." }
}

fn Draft.relationship(self, brief: Brief) -> Relationship {
  // Only a verb that's typed is guessed at, since a second guess can change the first.
  is_as_shown = english.tidy(@shown_verb()) == english.tidy(english.present(@verb.initial))
  verb = if is_as_shown { @verb.initial } else { english.verb(@shown_verb()) }
  if verb.is_empty() { fail Problem { text: "Give it a verb." } }
  Relationship { from: marked_thing(brief, @from), verb, to: marked_thing(brief, @to) }
}

fn marked_thing(brief: Brief, chosen: Text?) -> Text {
  if chosen is some(name) and outline.has_thing(brief, name) { return name }
  fail Problem { text: "Choose the things at both ends." }
}

fn Draft.counted(self, brief: Brief) -> Topic {
  if @topic is some(topic) and outline.has_topic(brief, topic) { return topic }
  fail Problem { text: "Choose what it counts." }
}
