// The message that takes the open questions and the assumptions to the client. It quotes their own
// sentences, since the client has never seen them numbered.
import ./assumption_spec { is_in_force }
import ./assumptions
import ./brief { Assumption, Brief }
import ./english
import ./meaning { Owner, Property }
import ./quantity { disagree, exactly_one }
import ./questions { Question }
import ./wording

const greeting =
  "Thank you for your letter. Before we build anything, could you help us with these?"

pub const assumptions_heading = "We've assumed the following. Please tell us if any is wrong."

// Properties of one owner that are assumed "exactly one" share a statement.
pub type Statement = one_each(Owner, List<Property>) | other(Assumption)

// Why the client is asked, which only needs saying when two statements disagree.
pub fn background(brief: Brief, question: Question) -> Text? {
  claim (result is not none) == question.tally.is_disputed

  if not question.tally.is_disputed { return none }
  var statements = List<Text>()
  for mark in brief.marks {
    if mark.quantity_of(question.topic) is none or questions.standing(brief, mark) != :disputed {
      continue
    }

    statements.push_unique("“{brief.sentences[mark.span.sentence].text()}”")
  }

  said = brief.said(question.topic)
  for answer in brief.answers_on(question.topic) {
    if said.any(other => disagree(answer.quantity, other)) {
      statements.push_unique("“{wording.count(answer.topic, answer.quantity)}”")
    }
  }

  "We may have misunderstood, since you told us {english.listed(statements)}"
}

pub fn text(brief: Brief, asked: [Question]) -> Text {
  // No question is left out, and nor is the reason for one.
  claim every index, question in asked { result.contains(item(brief, index, question)) }

  // Nor is any assumption, and their numbers run on.
  claim result.ends_with(closing(brief, asked.size))

  var written = "Hello,\n\n{greeting}\n\n"
  for index, question in asked {
    invariant every i in 0..index { written.contains(item(brief, i, asked[i])) }

    written.add(item(brief, index, question))
  }

  written + closing(brief, asked.size)
}

fn closing(brief: Brief, questions_before: Size) -> Text {
  claim every index, it in statements(brief) {
    result.contains(stated_item(brief, questions_before, index, it))
  }

  stated = statements(brief)
  var written = if stated.is_empty() { "" } else { "{assumptions_heading}\n\n" }
  for index, statement in stated {
    invariant every i in 0..index {
      written.contains(stated_item(brief, questions_before, i, stated[i]))
    }

    written.add(stated_item(brief, questions_before, index, statement))
  }

  written + "Many thanks!"
}

fn stated_item(brief: Brief, questions_before: Size, index: Size, statement: Statement) -> Text {
  "{questions_before + index + 1}. {statement.text(brief)}\n\n"
}

fn item(brief: Brief, index: Size, question: Question) -> Text {
  claim result.starts_with("{index + 1}. {wording.question(brief, question)}\n")
  claim if background(brief, question) is some(reason) { result.ends_with("{reason}\n\n") }

  asked = "{index + 1}. {wording.question(brief, question)}\n"
  if background(brief, question) is some(reason) { "{asked}   {reason}\n\n" } else { "{asked}\n" }
}

pub fn statements(brief: Brief) -> List<Statement> {
  // The client is told of every assumption that's in force, and of no other.
  claim every it: Assumption {
    (any statement in result { states(statement, it) })
      == (brief.assumptions.has(it) and is_in_force(brief, it))
  }

  grouped(assumptions.in_force(brief))
}

fn grouped(assumed: [Assumption]) -> List<Statement> {
  claim every it in assumed {
    any statement in result { states(statement, it) }
  }

  claim every statement in result {
    every it: Assumption {
      if states(statement, it) { assumed.has(it) }
    }
  }

  singles = assumed.filter_map(property_of_exactly_one)
  owners(singles).map(owner => Statement.one_each(owner, singles.filter(it => it.owner == owner)))
    + assumed.filter(it => property_of_exactly_one(it) is none).map(it => Statement.other(it))
}

fn property_of_exactly_one(assumed: Assumption) -> Property? {
  if assumed.topic is :property(property) and assumed.quantity == exactly_one {
    property
  } else {
    none
  }
}

fn owners(properties: [Property]) -> List<Owner> {
  claim every property in properties { result.has(property.owner) }

  var found = List<Owner>()
  for property in properties { found.push_unique(property.owner) }
  found
}

pub spec fn states(statement: Statement, assumed: Assumption) -> Bool {
  match statement {
    :one_each(owner, properties) => assumed.topic is :property(property)
      and property.owner == owner
      and properties.has(property)
      and assumed.quantity == exactly_one
    :other(stated) => stated == assumed
  }
}

pub fn Statement.text(self, brief: Brief) -> Text {
  match self {
    :one_each(owner, properties) => wording.exactly_one_each(brief, owner, properties)
    :other(assumed) => wording.assumption(brief, assumed)
  }
}
