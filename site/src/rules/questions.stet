// Which counts the client has to be asked about.
import ./assumptions { given, matters_with_assumptions }
import ./brief { Assumption, Brief, Mark }
import ./meaning { Topic }
import ./outline { is_counted }
import ./quantity {
  Most, Quantity, Tally, are_disputed, disagree, more_than_once, only_once, sides_of_dispute, tally,
}

pub data Question { key topic: Topic, tally: Tally, is_least_disputed: Bool }

// Disputes come first.
pub fn questions(brief: Brief) -> List<Question> {
  // Every missing or conflicting quantity is asked about unless it's assumed, and nothing else is.
  claim every topic: Topic {
    if is_counted(brief, topic)
        and matters_with_assumptions(brief, topic)
        and is_open(topic, given(brief, topic)) {
      any question in result { question.topic == topic }
    }
  }

  claim every question in result {
    is_counted(brief, question.topic)
      and matters_with_assumptions(brief, question.topic)
      and is_open(question.topic, given(brief, question.topic))
  }

  // Each is asked once, and carries what has been said or assumed about its own count.
  claim result.all_distinct(question => question.topic)
  claim every question in result { question.tally == tally(given(brief, question.topic)) }

  var found = List<Question>()
  topics = outline.topics(brief).filter(topic => matters_with_assumptions(brief, topic))
  for at, topic in topics {
    invariant every seen in topics[..at] {
      if is_open(seen, given(brief, seen)) {
        any question in found { question.topic == seen }
      }
    }

    invariant found.all_distinct(question => question.topic)
    invariant every question in found { topics[..at].has(question.topic) }

    said = given(brief, topic)
    if unsettled(topic, said) is some(known) {
      found.push(Question { topic, tally: known, is_least_disputed: differ_on_least(said) })
    }
  }

  found.sorted_by(question => not question.tally.is_disputed)
}

fn unsettled(topic: Topic, said: [Quantity]) -> Tally? {
  claim (result is not none) == is_open(topic, said)
  claim result is none or result == tally(said)

  known = tally(said)
  if topic.is_settled_by(known) { none } else { known }
}

fn differ_on_least(said: [Quantity]) -> Bool {
  leasts = said.filter_map(quantity => quantity.least)
  leasts.any(least => least != leasts[0])
}

// No fewest is asked for of the times that a pair comes.
pub spec fn is_open(topic: Topic, said: [Quantity]) -> Bool {
  opaque
  lacks_least = every q in said { not q.says_required() and not q.says_optional() }
  lacks_most = every q in said { not q.says_several() and not q.says_single() }
  (lacks_least and topic is not :recurrence(_)) or lacks_most or are_disputed(said)
}

// The answers to offer. They're the sides of a dispute, or else the ways to fill in what's missing.
pub fn choices(brief: Brief, question: Question) -> List<Quantity> {
  if question.topic is :recurrence(_) { return [only_once, more_than_once] }
  if question.tally.is_disputed { return sides_of_dispute(brief.said(question.topic)) }

  leasts: List<Size?> = if question.tally.is_required is none { [1, 0] } else { [none] }
  mosts: List<Most?> = if question.tally.is_several is none {
    [:up_to(1), :several]
  } else {
    [none]
  }

  var offered = List<Quantity>()
  for most in mosts {
    for least in leasts { offered.push(Quantity { least, most }) }
  }

  offered
}

// The answers to offer in place of an assumption that's in force.
pub fn alternatives(brief: Brief, assumed: Assumption) -> List<Quantity> {
  known = unsettled(assumed.topic, brief.said(assumed.topic)) else return []
  unassumed = Question { topic: assumed.topic, tally: known, is_least_disputed: false }
  choices(brief, unassumed).filter(choice => choice != assumed.quantity)
}

// How a mark stands in the design, which the letter shows.
pub type Standing = sound | loose | overruled | disputed

pub fn standing(brief: Brief, mark: Mark) -> Standing {
  // A mark is shown as disputed just when something else that's said disagrees with what's left of
  // it.
  claim (result == :disputed)
    == (mark.meaning is :quantity(topic, _)
      and is_counted(brief, topic)
      and brief.said_by(mark, topic) is some(left)
      and any other in brief.said(topic) { disagree(left, other) })
  claim (result == :overruled)
    == (brief.overruling(mark) == :wholly and not outline.is_loose(brief, mark))

  if outline.is_loose(brief, mark) { return :loose }
  :quantity(topic, _) = mark.meaning else return :sound
  left = brief.said_by(mark, topic) else return :overruled
  if left.is_side_in(brief.said(topic)) { :disputed } else { :sound }
}
