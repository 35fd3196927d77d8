// Puts concepts and questions into words that a client would follow.
import ./assumptions { Objection }
import ./brief { Assumption, Brief, Mark, Statement }
import ./design
import ./english { capitalized, plural }
import ./meaning { Concept, Meaning, Owner, Property, Relationship, Topic }
import ./outline
import ./quantity { Quantity, disagree, sides_of_dispute }
import ./quantity_words
import ./questions { Question }
import ./renaming { Join }

pub fn relationship(link: Relationship) -> Text {
  "{plural(link.from)} {english.present(link.verb)} {plural(link.to)}"
}

// What a merge of things would do to these relationships.
pub fn joining(brief: Brief, joins: [Join]) -> Text {
  joins
    .map(
      it => "It would make {quoted(brief, it.first)} and {quoted(brief, it.second)} one relationship."
    )
    .join(" ")
}

// One that's out of the design isn't in the Glossary, so the person is told where to look.
fn quoted(brief: Brief, link: Relationship) -> Text {
  if outline.has_relationship(brief, link) { return "“{relationship(link)}”" }
  "“{relationship(link)}” (out of the design, but still in a mark, an answer or an assumption)"
}

pub fn owner(holder: Owner) -> Text {
  match holder {
    :thing(name) => name
    :relationship(link) => "{link.from}–{link.to} pair"
  }
}

pub fn concept(named: Concept) -> Text {
  match named {
    :thing(name) => name
    :property(property) => "{owner(property.owner)}’s {property.name}"
    :relationship(link) => relationship(link)
  }
}

pub fn meaning(brief: Brief, meant: Meaning) -> Text {
  match meant {
    :thing(name) => name
    :property(property, _) => concept(:property(property))
    :relationship(link) => relationship(link)
    :quantity(topic, quantity) => "{how_many(brief, topic)} {capitalized(count(topic, quantity))}."
  }
}

pub fn assumption(brief: Brief, assumed: Assumption) -> Text {
  meaning(brief, :quantity(assumed.topic, assumed.quantity))
}

// Words that can stand by themselves as the answer to a count's question.
pub fn count(topic: Topic, quantity: Quantity) -> Text {
  if topic is not :recurrence(_) { return quantity_words.describe(quantity) }
  if quantity.says_single() { "only once" } else { "more than once" }
}

// A pair's property is counted for each time that the pair comes, and the same two things may be
// paired by more than one relationship.
fn setting(brief: Brief, holder: Owner) -> Text {
  :relationship(link) = holder else return ""
  times = if design.is_held_to_one_row(brief, link) { "" } else { " each time" }
  "{times}, where {relationship(link)}"
}

// What a property's count is of. "Paids" and "reason for visits" couldn't be sent to a client.
data Unit { one: Text, many: Text }

fn unit(brief: Brief, property: Property) -> Unit {
  name = property.name
  if brief.is_yes_or_no(property) or english.has_preposition(name) {
    Unit { one: "value of “{name}”", many: "values of “{name}”" }
  } else {
    Unit { one: name, many: plural(name) }
  }
}

pub fn exactly_one_each(brief: Brief, holder: Owner, properties: [Property]) -> Text {
  counted = properties.map(property => "exactly one {unit(brief, property).one}")
  "Each {owner(holder)} has {english.listed(counted)}{setting(brief, holder)}."
}

pub fn how_many(brief: Brief, topic: Topic) -> Text {
  match topic {
    :forward(link) => "How many {plural(link.to)} can one {link.from} {link.verb}?"
    :backward(link) => "How many {plural(link.from)} can {link.verb} the same {link.to}?"
    :property(it) =>
      "How many {unit(brief, it).many} can one {owner(it.owner)} have{setting(brief, it.owner)}?"
    :recurrence(_) => can_be_several(brief, topic)
  }
}

fn can_be_several(brief: Brief, topic: Topic) -> Text {
  match topic {
    :forward(link) => "Can one {link.from} {link.verb} more than one {link.to}?"
    :backward(link) => "Can more than one {link.from} {link.verb} the same {link.to}?"
    :property(it) => "Can one {owner(it.owner)} have more than one {unit(brief, it).one}{setting(brief, it.owner)}?"
    :recurrence(link) => "Can the same {link.from} {link.verb} the same {link.to} more than once?"
  }
}

fn must_there_be_one(brief: Brief, topic: Topic) -> Text {
  proved require topic is not :recurrence(_)

  match topic {
    :forward(link) => "Must every {link.from} {link.verb} at least one {link.to}?"
    :backward(link) =>
      "For every {link.to}, must at least one {link.from} {link.verb} that {link.to}?"
    :property(it) => "Must every {owner(it.owner)} have at least one {unit(brief, it).one}{setting(brief, it.owner)}?"
    :recurrence(_) => panic("the times that a pair comes have no fewest")
  }
}

// It asks only for what isn't known yet.
pub fn question(brief: Brief, asked: Question) -> Text {
  // The words ask for each bound that's missing, and ask afresh about a count that's disputed.
  claim if asked.topic is :recurrence(_) {
    result == can_be_several(brief, asked.topic)
  } else if asked.tally.is_required is none {
    result.ends_with(" Can it be none?") or result == must_there_be_one(brief, asked.topic)
  }

  claim if asked.tally.is_several is none {
    result.starts_with(how_many(brief, asked.topic)) or result == can_be_several(brief, asked.topic)
  }

  claim if asked.tally.is_disputed { result.starts_with(how_many(brief, asked.topic)) }

  if asked.topic is :recurrence(_) { return can_be_several(brief, asked.topic) }
  known = asked.tally
  if not known.is_disputed {
    if known.is_several is not none { return must_there_be_one(brief, asked.topic) }
    if known.is_required is not none { return can_be_several(brief, asked.topic) }
  }

  if known.is_required is none {
    "{how_many(brief, asked.topic)} Can it be none?"
  } else if asked.is_least_disputed {
    "{how_many(brief, asked.topic)} What's the fewest?"
  } else {
    how_many(brief, asked.topic)
  }
}

// What has been said about a count so far, as in "Sentence 4 says “up to five”." In a dispute, it's
// just the statements that disagree.
pub fn evidence(brief: Brief, topic: Topic) -> List<Text> {
  said = brief.said(topic)
  sides = sides_of_dispute(said)
  brief.statements_giving(topic, if sides.is_empty() { said } else { sides })
    .map(statement => reported(brief, statement))
}

fn reported(brief: Brief, statement: Statement) -> Text {
  match statement {
    :mark(mark) =>
      with_remnant(brief, mark, "Sentence {mark.span.number()} says “{brief.phrase(mark.span)}”.")
    :answer(answer) => "The client answered “{count(answer.topic, answer.quantity)}”."
  }
}

// Goes on from some words about a mark to what's left of it, if it's partly overruled.
pub fn with_remnant(brief: Brief, mark: Mark, words: Str) -> Text {
  :partly(left) = brief.overruling(mark) else return words
  "{words} What's left of it is “{quantity_words.describe(left)}”."
}

// Why an assumption is refused, or set aside.
pub fn objection(brief: Brief, assumed: Assumption, reason: Objection) -> Text {
  match reason {
    :out_of_design => "Its count is out of the design."
    :disputed => "Its count is disputed, and only the client can settle that."
    :needless => "It gives no bound that's missing from what the client said."
    :contradicted => {
      topic = assumptions.contradicted_on(brief, assumed) else panic("something contradicts it")
      against = brief.said(topic).filter(said => disagree(said, assumed.quantity))
      reports = brief.statements_giving(topic, against).map(it => reported(brief, it))
      "It disagrees with what's said. {reports.join(" ")}"
    }
    :rivaled => {
      rival = brief.assumptions.first_where(it => it.rivals(assumed)) else panic("it has a rival")
      "It disagrees with the assumption “{count(rival.topic, rival.quantity)}”."
    }
  }
}
