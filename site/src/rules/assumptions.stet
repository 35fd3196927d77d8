// Which assumptions can be made, and which are in force. That's worked out afresh from what's said,
// so one that's set aside comes back by itself, and nothing in a file can force one through.
import ./assumption_spec {
  gives_first_limit, gives_missing_bound, goes_against_client, is_assumed_single, is_in_force,
  is_unopposed,
}
import ./brief { Assumption, Brief }
import ./meaning { Topic }
import ./outline { is_counted }
import ./quantity { Quantity, are_disputed, disagree, tally }

// Why an assumption is refused, or set aside.
pub type Objection = out_of_design | disputed | contradicted | needless | rivaled

// This is none for an assumption that's in force.
pub fn objection(brief: Brief, assumed: Assumption) -> Objection? {
  claim (result is none) == is_in_force(brief, assumed)

  if assumed.topic is :recurrence(link)
      and (assumes_single(brief, :forward(link)) or assumes_single(brief, :backward(link))) {
    return :out_of_design
  }

  own_objection(brief, assumed)
}

fn assumes_single(brief: Brief, end: Topic) -> Bool {
  claim result == is_assumed_single(brief, end)

  brief.assumptions.any(
    it => it.topic == end and it.quantity.says_single() and own_objection(brief, it) is none
  )
}

fn own_objection(brief: Brief, assumed: Assumption) -> Objection? {
  claim (result is none) == is_unopposed(brief, assumed)

  if obstacle(brief, assumed) is some(found) { return found }
  said = brief.said(assumed.topic)
  if not fills_gap(assumed.quantity, said) and not adds_limit(assumed.quantity, said) {
    return :needless
  }

  if brief.assumptions.any(other => other.rivals(assumed)) { :rivaled } else { none }
}

// What stands in the way of an assumption, whether it's new or was made earlier.
fn obstacle(brief: Brief, assumed: Assumption) -> Objection? {
  claim (result is none)
    == (is_counted(brief, assumed.topic)
      and not are_disputed(brief.said(assumed.topic))
      and not goes_against_client(brief, assumed))

  if not outline.has_topic(brief, assumed.topic) { return :out_of_design }
  if tally(brief.said(assumed.topic)).is_disputed { return :disputed }
  if contradicted_on(brief, assumed) is none { none } else { :contradicted }
}

// The count on which the client has said otherwise, which is its own or else its pair's recurring.
pub fn contradicted_on(brief: Brief, assumed: Assumption) -> Topic? {
  claim (result is not none) == goes_against_client(brief, assumed)

  if brief.said(assumed.topic).any(it => disagree(it, assumed.quantity)) { return assumed.topic }
  if assumed.topic is :forward(link) | :backward(link)
      and assumed.quantity.says_single()
      and brief.said(:recurrence(link)).any(times => times.says_several()) {
    return :recurrence(link)
  }

  none
}

fn fills_gap(quantity: Quantity, said: [Quantity]) -> Bool {
  claim result == gives_missing_bound(quantity, said)

  (quantity.least is not none and said.all(it => it.least is none))
    or (tells_if_several(quantity) and not said.any(tells_if_several))
}

fn tells_if_several(quantity: Quantity) -> Bool {
  quantity.says_single() or quantity.says_several()
}

fn adds_limit(quantity: Quantity, said: [Quantity]) -> Bool {
  claim result == gives_first_limit(quantity, said)

  quantity.ceiling() is not none and said.all(it => it.ceiling() is none)
}

pub fn refusal(brief: Brief, made: Assumption) -> Objection? {
  claim (result is none)
    == (is_counted(brief, made.topic)
      and not are_disputed(brief.said(made.topic))
      and not goes_against_client(brief, made)
      and gives_missing_bound(made.quantity, brief.said(made.topic)))

  if obstacle(brief, made) is some(found) { return found }
  if fills_gap(made.quantity, brief.said(made.topic)) { none } else { :needless }
}

pub fn assume(edit brief: Brief, made: Assumption) {
  claim fails == (refusal(old brief, made) is not none)
  claim if fails { identical(brief, old brief) } else { brief.assumptions.has(made) }
  claim brief.marks == old brief.marks and brief.answers == old brief.answers

  if refusal(brief, made) is some(reason) { fail reason }
  brief.put_assumption(made)
}
