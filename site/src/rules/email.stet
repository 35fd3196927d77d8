// The message that takes the open questions and the assumptions to the client. It quotes their own
// sentences, since the client has never seen them numbered.
import ./assumption_spec { is_in_force }
import ./assumptions
import ./brief { Assumption, Brief, Statement }
import ./english
import ./meaning { Owner, Property }
import ./quantity { exactly_one, sides_of_dispute }
import ./questions { Question }
import ./wording

const greeting =
  "Thank you for your letter. Before we build anything, could you help us with these?"

pub const assumptions_heading = "We've assumed the following. Please tell us if any is wrong."

// What the client is told has been assumed. Properties of one owner that are assumed "exactly one"
// share a notice.
pub type Notice = one_each(Owner, List<Property>) | other(Assumption)

// Why the client is asked, which only needs saying when two statements disagree.
pub fn background(brief: Brief, question: Question) -> Text? {
  claim (result is not none) == question.tally.is_disputed

  if not question.tally.is_disputed { return none }
  sides = sides_of_dispute(brief.said(question.topic))
  var quotes = List<Text>()
  for side in brief.statements_giving(question.topic, sides) {
    quotes.push_unique("“{clients_words(brief, side)}”")
  }

  "We may have misunderstood, since you told us {english.listed(quotes)}"
}

fn clients_words(brief: Brief, statement: Statement) -> Text {
  match statement {
    :mark(mark) => brief.sentences[mark.span.sentence].text()
    :answer(answer) => wording.count(answer.topic, answer.quantity)
  }
}

pub fn text(brief: Brief, asked: [Question]) -> Text {
  // No question is left out, and nor is the reason for one.
  claim every index, question in asked { result.contains(item(brief, index, question)) }

  // Nor is any assumption, and their numbers run on.
  claim result.ends_with(closing(brief, asked.size))

  var written = "Hello,\n\n{greeting}\n\n"
  for index, question in asked {
    invariant every i in 0..index { written.contains(item(brief, i, asked[i])) }

    written.add(item(brief, index, question))
  }

  written + closing(brief, asked.size)
}

fn closing(brief: Brief, questions_before: Size) -> Text {
  claim every index, it in notices(brief) {
    result.contains(notice_item(brief, questions_before, index, it))
  }

  stated = notices(brief)
  var written = if stated.is_empty() { "" } else { "{assumptions_heading}\n\n" }
  for index, notice in stated {
    invariant every i in 0..index {
      written.contains(notice_item(brief, questions_before, i, stated[i]))
    }

    written.add(notice_item(brief, questions_before, index, notice))
  }

  written + "Many thanks!"
}

fn notice_item(brief: Brief, questions_before: Size, index: Size, notice: Notice) -> Text {
  "{questions_before + index + 1}. {notice.text(brief)}\n\n"
}

fn item(brief: Brief, index: Size, question: Question) -> Text {
  claim result.starts_with("{index + 1}. {wording.question(brief, question)}\n")
  claim if background(brief, question) is some(reason) { result.ends_with("{reason}\n\n") }

  asked = "{index + 1}. {wording.question(brief, question)}\n"
  if background(brief, question) is some(reason) { "{asked}   {reason}\n\n" } else { "{asked}\n" }
}

pub fn notices(brief: Brief) -> List<Notice> {
  // The client is told of every assumption that's in force, and of no other.
  claim every it: Assumption {
    (any notice in result { states(notice, it) })
      == (brief.assumptions.has(it) and is_in_force(brief, it))
  }

  grouped(assumptions.in_force(brief))
}

fn grouped(assumed: [Assumption]) -> List<Notice> {
  claim every it in assumed {
    any notice in result { states(notice, it) }
  }

  claim every notice in result {
    every it: Assumption {
      if states(notice, it) { assumed.has(it) }
    }
  }

  singles = assumed.filter_map(property_of_exactly_one)
  owners(singles).map(owner => Notice.one_each(owner, singles.filter(it => it.owner == owner)))
    + assumed.filter(it => property_of_exactly_one(it) is none).map(it => Notice.other(it))
}

fn property_of_exactly_one(assumed: Assumption) -> Property? {
  if assumed.topic is :property(property) and assumed.quantity == exactly_one {
    property
  } else {
    none
  }
}

fn owners(properties: [Property]) -> List<Owner> {
  claim every property in properties { result.has(property.owner) }

  var found = List<Owner>()
  for property in properties { found.push_unique(property.owner) }
  found
}

pub spec fn states(notice: Notice, assumed: Assumption) -> Bool {
  match notice {
    :one_each(owner, properties) => assumed.topic is :property(property)
      and property.owner == owner
      and properties.has(property)
      and assumed.quantity == exactly_one
    :other(stated) => stated == assumed
  }
}

pub fn Notice.text(self, brief: Brief) -> Text {
  match self {
    :one_each(owner, properties) => wording.exactly_one_each(brief, owner, properties)
    :other(assumed) => wording.assumption(brief, assumed)
  }
}
