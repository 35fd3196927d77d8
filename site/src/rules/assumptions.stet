// Which assumptions can be made, and which are in force. That's worked out afresh from what's said,
// so one that's set aside comes back by itself, and nothing in a file can force one through.
import ./assumption_spec {
  column_rests_on_assumption, gives_first_limit, gives_missing_bound, goes_against_client,
  is_assumed_single, is_in_force, is_unopposed, rests_on_assumption,
}
import ./brief { Assumption, Brief }
import ./meaning { Concept, Topic }
import ./outline { has_own_property, is_counted }
import ./quantity { Quantity, are_disputed, are_single, disagree, exactly_one, tally }
import ./schema { Column }

// Why an assumption is refused, or set aside.
pub type Objection = out_of_design | disputed | contradicted | needless | rivaled

// What the design goes by for one count: all that's said, and then the assumptions in force.
pub fn given(brief: Brief, topic: Topic) -> List<Quantity> {
  claim every quantity in brief.said(topic) { result.has(quantity) }
  claim every it in brief.assumptions {
    if it.topic == topic and is_in_force(brief, it) { result.has(it.quantity) }
  }

  claim every quantity in result {
    brief.said(topic).has(quantity) or any it in brief.assumptions {
      it.topic == topic and it.quantity == quantity and is_in_force(brief, it)
    }
  }

  claim rests_on_assumption(brief, topic) or result == brief.said(topic)

  brief.said(topic) + in_force_on(brief, topic).map(it => it.quantity)
}

// This decides what's built and asked about, where an assumption in force is as good as said.
pub fn matters_with_assumptions(brief: Brief, topic: Topic) -> Bool {
  claim result
    == if topic is :recurrence(link) {
      has_own_property(brief, link)
        and not are_single(given(brief, :forward(link)))
        and not are_single(given(brief, :backward(link)))
    }

  outline.matters_by(brief, topic, end => given(brief, end))
}

// They come in the order that their counts are asked about.
pub fn in_force(brief: Brief) -> List<Assumption> {
  claim every it in result { brief.assumptions.has(it) and is_in_force(brief, it) }
  claim every it in brief.assumptions {
    if is_in_force(brief, it) { result.has(it) }
  }

  if brief.assumptions.is_empty() { return [] }
  topics = outline.topics(brief)

  var found = List<Assumption>()
  for at, topic in topics {
    invariant every it in brief.assumptions {
      if is_in_force(brief, it) and topics[..at].has(it.topic) { found.has(it) }
    }

    found.append(in_force_on(brief, topic))
  }

  found
}

pub fn is_assumed(brief: Brief, topic: Topic) -> Bool {
  claim result == rests_on_assumption(brief, topic)

  brief.assumptions.any(it => it.topic == topic and objection(brief, it) is none)
}

// Whether a table's pair is assumed to come only once, or more than once.
pub fn is_assumed_pair(brief: Brief, concept: Concept) -> Bool {
  concept is :relationship(link) and is_assumed(brief, :recurrence(link))
}

// A column rests on all the counts of its property or relationship, unless it's an id.
pub fn is_assumed_column(brief: Brief, column: Column) -> Bool {
  claim result == column_rests_on_assumption(brief, column)

  column.role is not :id(_) and column.concept().topics().any(topic => is_assumed(brief, topic))
}

pub fn in_force_on(brief: Brief, topic: Topic) -> List<Assumption> {
  claim result.all_distinct(it => it)
  claim every it in result {
    brief.assumptions.has(it) and it.topic == topic and is_in_force(brief, it)
  }

  claim every it in brief.assumptions {
    if it.topic == topic and is_in_force(brief, it) { result.has(it) }
  }

  once_each(brief.assumptions.filter(it => it.topic == topic and objection(brief, it) is none))
}

// A merge can make two assumptions the same.
pub fn once_each(listed: [Assumption]) -> List<Assumption> {
  claim result.all_distinct(it => it)
  claim every it in listed { result.has(it) }
  claim every it in result { listed.has(it) }

  var found = List<Assumption>()
  for it in listed { found.push_unique(it) }
  found
}

// This is none for an assumption that's in force.
pub fn objection(brief: Brief, assumed: Assumption) -> Objection? {
  claim (result is none) == is_in_force(brief, assumed)

  if assumed.topic is :recurrence(link)
      and (assumes_single(brief, :forward(link)) or assumes_single(brief, :backward(link))) {
    return :out_of_design
  }

  own_objection(brief, assumed)
}

fn assumes_single(brief: Brief, end: Topic) -> Bool {
  claim result == is_assumed_single(brief, end)

  brief.assumptions.any(
    it => it.topic == end and it.quantity.says_single() and own_objection(brief, it) is none
  )
}

fn own_objection(brief: Brief, assumed: Assumption) -> Objection? {
  claim (result is none) == is_unopposed(brief, assumed)

  if obstacle(brief, assumed) is some(found) { return found }
  said = brief.said(assumed.topic)
  if not fills_gap(assumed.quantity, said) and not adds_limit(assumed.quantity, said) {
    return :needless
  }

  if brief.assumptions.any(other => other.rivals(assumed)) { :rivaled } else { none }
}

// What stands in the way of an assumption, whether it's new or was made earlier.
fn obstacle(brief: Brief, assumed: Assumption) -> Objection? {
  claim (result is none)
    == (is_counted(brief, assumed.topic)
      and not are_disputed(brief.said(assumed.topic))
      and not goes_against_client(brief, assumed))

  if not outline.has_topic(brief, assumed.topic) { return :out_of_design }
  if tally(brief.said(assumed.topic)).is_disputed { return :disputed }
  if contradicted_on(brief, assumed) is none { none } else { :contradicted }
}

// The count on which the client has said otherwise, which is its own or else its pair's recurring.
pub fn contradicted_on(brief: Brief, assumed: Assumption) -> Topic? {
  claim (result is not none) == goes_against_client(brief, assumed)

  if brief.said(assumed.topic).any(it => disagree(it, assumed.quantity)) { return assumed.topic }
  if assumed.topic is :forward(link) | :backward(link)
      and assumed.quantity.says_single()
      and brief.said(:recurrence(link)).any(times => times.says_several()) {
    return :recurrence(link)
  }

  none
}

fn fills_gap(quantity: Quantity, said: [Quantity]) -> Bool {
  claim result == gives_missing_bound(quantity, said)

  (quantity.least is not none and said.all(it => it.least is none))
    or (tells_if_several(quantity) and not said.any(tells_if_several))
}

fn tells_if_several(quantity: Quantity) -> Bool {
  quantity.says_single() or quantity.says_several()
}

fn adds_limit(quantity: Quantity, said: [Quantity]) -> Bool {
  claim result == gives_first_limit(quantity, said)

  quantity.ceiling() is not none and said.all(it => it.ceiling() is none)
}

pub fn refusal(brief: Brief, made: Assumption) -> Objection? {
  claim (result is none)
    == (is_counted(brief, made.topic)
      and not are_disputed(brief.said(made.topic))
      and not goes_against_client(brief, made)
      and gives_missing_bound(made.quantity, brief.said(made.topic)))

  if obstacle(brief, made) is some(found) { return found }
  if fills_gap(made.quantity, brief.said(made.topic)) { none } else { :needless }
}

pub fn assume(edit brief: Brief, made: Assumption) {
  claim fails == (refusal(old brief, made) is not none)
  claim if fails { identical(brief, old brief) } else { brief.assumptions.has(made) }
  claim brief.marks == old brief.marks and brief.answers == old brief.answers

  if refusal(brief, made) is some(reason) { fail reason }
  brief.put_assumption(made)
}

// What the button for properties assumes. A property that has no question has no missing bound.
pub fn for_properties(brief: Brief) -> List<Assumption> {
  claim every made: Assumption {
    result.has(made)
      == (made.topic is :property(_)
        and made.quantity == exactly_one
        and refusal(brief, made) is none
        and every it in brief.assumptions { it.topic != made.topic })
  }

  outline.properties(brief)
    .map(property => Assumption { topic: :property(property), quantity: exactly_one })
    .filter(
      made => brief.assumptions.all(it => it.topic != made.topic) and refusal(brief, made) is none
    )
}

// One that's set aside can't be confirmed, since as an answer it might overrule the client.
pub fn confirm(edit brief: Brief, assumed: Assumption) {
  claim is_in_force(old brief, assumed) or identical(brief, old brief)

  if in_force_on(brief, assumed.topic).has(assumed) { brief.turn_into_answer(assumed) }
}

pub fn confirm_all(edit brief: Brief) {
  for assumed in in_force(brief) { brief.turn_into_answer(assumed) }
}
