import ./design
import ./helpers { AssumedBounds, Changes, Picks, assumption, at, borrowing, count, library, phone }
import ./meaning { Property }
import ./quantity { more_than_once, only_once }
import ./questions
import ./wording

const books = Topic.forward(borrowing)
const members = Topic.backward(borrowing)
const times = Topic.recurrence(borrowing)
const due_date = Property { owner: :relationship(borrowing), name: "due date" }

// Why it's refused if it's new, and why it's set aside if it was made before this was said.
fn objections(said: Str, phrase: Str) -> (Objection?, Objection?) {
  (brief, made) = (library([count(books, said)]), assumption(books, phrase))
  (refusal(brief, made), objection(brief, made))
}

test objections {
  "up to three", "must"             => (none, none)
  "must", "exactly one"             => (none, none)
  "may", "several"                  => (none, none)
  "up to three", "at least four"    => (:contradicted, :contradicted)
  "several", "exactly one"          => (:contradicted, :contradicted)
  "may", "must"                     => (:contradicted, :contradicted)
  "up to three", "several"          => (:needless, :needless)
  "at least two", "several"         => (:needless, :needless)
  "exactly one", "exactly one"      => (:needless, :needless)
  "several", "up to five"           => (:needless, none)
  "one or more", "from one to five" => (:needless, none)
}

fn reasons(brief: Brief) -> List<Text> {
  brief.assumptions.map(
    it => objection(brief, it).map(reason => wording.objection(brief, it, reason)) else "In force."
  )
}

test "one that's refused changes nothing" {
  var brief = library([count(books, "up to three")])
  expect assume(edit brief, assumption(books, "at least four")) fails Objection.contradicted
  expect brief == library([count(books, "up to three")])
}

test "a reason names just the sentences and answers that disagree" {
  var brief = library([count(books, "must"), count(books, "several")])
  brief.put_assumption(assumption(books, "exactly one"))
  brief.answer(books, helpers.quantity("up to two"))
  expect reasons(brief)
    == ["It disagrees with what's said. Sentence 5 says “Some”. The client answered “at most two”."]
}

test "a dispute sets aside even a bound that's no part of it, until it's answered" {
  var brief = library([count(books, "up to three"), count(books, "up to five")])
  expect refusal(brief, assumption(books, "must")) == :disputed
  brief.put_assumption(assumption(books, "must"))
  expect reasons(brief) == ["Its count is disputed, and only the client can settle that."]
  brief.answer(books, helpers.quantity("up to five"))
  expect reasons(brief) == ["In force."]
}

test "'only one' at either end disagrees with the pair's 'more than once'" {
  var brief = library([:property(due_date, :date), :quantity(times, more_than_once)])
  end = each(books, members)
  expect refusal(brief, assumption(end, "one or more")) is none
  brief.put_assumption(assumption(end, "at most one"))
  expect reasons(brief) == ["It disagrees with what's said. Sentence 5 says “Some”."]
}

test "an end that's assumed to be single takes an assumption about its pair out of the design" {
  var brief = library([:property(due_date, :date)])
  assume(edit brief, Assumption { topic: times, quantity: each(only_once, more_than_once) })
  assume(edit brief, assumption(members, "one"))
  expect reasons(brief) == ["Its count is out of the design.", "In force."]
  brief.answer(members, helpers.quantity("several"))
  expect reasons(brief)[0] == "In force."
}

test "two that disagree after a merge are both set aside" {
  mobile = Property { ..phone, name: "mobile" }
  var brief = library([:property(phone, :text), :property(mobile, :text)])
  assume(edit brief, assumption(:property(phone), "one"))
  assume(edit brief, assumption(:property(mobile), "several"))
  brief.rename(:property(mobile, phone))
  expect reasons(brief) == [
    "It disagrees with the assumption “possibly several”.",
    "It disagrees with the assumption “exactly one”.",
  ]
  brief.remove_mark(at(0))
  expect reasons(brief) == ["Its count is out of the design.", "Its count is out of the design."]
}

test "those in force shape the design and the questions as answers would, and no others do" (
  picks: Picks,
  changes: Changes,
  bounds: AssumedBounds,
) {
  brief = helpers.assumed_on(picks, changes, bounds)
  var answered = brief.without_assumptions()
  for it in brief.assumptions {
    if objection(brief, it) is none { answered.answer(it.topic, it.quantity) }
  }

  expect design.tables(brief) == design.tables(answered)
  expect questions.questions(brief) == questions.questions(answered)
}

test "no assumption makes or settles a dispute, or changes how a mark stands" (
  picks: Picks,
  changes: Changes,
  bounds: AssumedBounds,
) {
  brief = helpers.assumed_on(picks, changes, bounds)
  plain = brief.without_assumptions()
  expect questions.questions(brief).filter(it => it.tally.is_disputed)
    == questions.questions(plain).filter(it => it.tally.is_disputed)
  expect brief.marks.all(it => questions.standing(brief, it) == questions.standing(plain, it))
}

test "confirming one or all changes no table or question, and loses nothing that was said" (
  picks: Picks,
  changes: Changes,
  bounds: AssumedBounds,
) {
  brief = helpers.assumed_on(picks, changes, bounds)
  for assumed in brief.assumptions {
    var one = copy brief
    confirm(edit one, assumed)
    expect_confirmed(brief, one, in_force(brief).filter(it => it == assumed))
  }

  var all = copy brief
  confirm_all(edit all)
  expect_confirmed(brief, all, in_force(brief))
  expect in_force(all).is_empty()
}

fn expect_confirmed(before: Brief, after: Brief, confirmed: [Assumption]) {
  expect design.tables(after) == design.tables(before)
  expect questions.questions(after) == questions.questions(before)
  expect after.assumptions == before.assumptions.filter(it => not confirmed.has(it))
  expect after.answers.map(it => (it.topic, it.quantity))
    == before.answers.map(it => (it.topic, it.quantity))
      + confirmed.map(it => (it.topic, it.quantity))
  expect before.marks.all(mark => after.overruling(mark) == before.overruling(mark))
}
