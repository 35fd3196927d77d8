import ../helpers { at, borrowing, count, library, phone }

test "merging two things brings along their properties, links and answers" {
  reading = Relationship { ..borrowing, from: "reader" }
  var brief = library([
    :thing("reader"),
    :property(Property { owner: :thing("reader"), name: "phone" }, :text),
    :relationship(reading),
    count(:forward(reading), "several"),
  ])

  brief.answer(:backward(reading), helpers.quantity("one"))
  expect brief.rename(:thing("reader", "member")) fails :joins_relationships
  brief.rename(:thing("reader", "member"), is_agreed: true)
  expect brief.marks_of(:thing("member")).size == 2 and brief.marks_of(:property(phone)).size == 1
  expect said(brief, :forward(borrowing)) == ["possibly several"]
  expect said(brief, :backward(borrowing)) == ["exactly one"]
}

test "what's left of an unmarked relationship isn't joined to another unasked, or turned round" {
  reverse_way = Relationship { ..borrowing, from: "book", to: "member" }
  topic = Topic.forward(reverse_way)
  var brief = library([])
  match each("quantity", "property", "answer", "assumption") {
    "quantity" => brief = library([count(topic, "must")])
    "property" =>
      brief = library([:property(Property { ..phone, owner: :relationship(reverse_way) }, :text)])
    "answer" => brief.answer(topic, helpers.quantity("must"))
    else => brief.put_assumption(helpers.assumption(topic, "must"))
  }

  expect brief.joins(:thing("book", "member")) == [Join { first: borrowing, second: reverse_way }]
  expect brief.rename(:thing("book", "member"), is_agreed: true) fails :joins_relationships
  expect brief.change_mark(at(1), :thing("member"), is_agreed: true) fails :joins_relationships
}

test "merging a relationship into its reverse keeps each quantity at its own end" {
  lending = Relationship { from: "book", verb: "be lent to", to: "member" }
  var brief = library([:relationship(lending), count(:forward(lending), "at most one")])
  brief.rename(:relationship(lending, borrowing))
  expect said(brief, :backward(borrowing)) == ["at most one"]
  expect said(brief, :forward(borrowing)).is_empty()
}

test "merging brings together what was said about recurring, whichever way each verb runs" {
  lending = Relationship { from: "book", verb: "be lent to", to: "reader" }
  var brief =
    library([:thing("reader"), :relationship(lending), count(:recurrence(lending), "several")])
  brief.answer(:recurrence(borrowing), quantity.only_once)
  brief.rename(:thing("reader", "member"))
  brief.rename(:relationship(Relationship { ..lending, to: "member" }, borrowing))
  expect brief.said(:recurrence(borrowing)) == [quantity.more_than_once, quantity.only_once]
}

test "an assumption follows a merge, and changes ends if the verbs run opposite ways" {
  lending = Relationship { from: "book", verb: "be lent to", to: "reader" }
  var brief = library([:thing("reader"), :relationship(lending)])
  brief.put_assumption(helpers.assumption(:forward(lending), "one"))
  brief.rename(:thing("reader", "member"))
  brief.rename(:relationship(Relationship { ..lending, to: "member" }, borrowing))
  expect brief.assumptions == [helpers.assumption(:backward(borrowing), "one")]
}

test "a merge is ticked if either property was, and one unticking clears it" {
  (is_kept_ticked, is_merged_ticked) = (each(true, false), each(true, false))
  other = Property { ..phone, owner: :thing("reader") }
  var brief = library([:thing("reader"), :property(phone, :text), :property(other, :text)])
  brief.set_tick(phone, is_kept_ticked)
  brief.set_tick(other, is_merged_ticked)
  brief.rename(:thing("reader", "member"))
  expect brief.ticked.has(phone) == (is_kept_ticked or is_merged_ticked)
  brief.set_tick(phone, false)
  expect brief.ticked.is_empty()
}

test "a pair's tick follows its relationship into a merge" {
  lending = Relationship { from: "book", verb: "be lent to", to: "member" }
  reference = Property { owner: :relationship(lending), name: "reference" }
  var brief = library([:relationship(lending), :property(reference, :text)])
  brief.set_tick(reference, true)
  brief.rename(:relationship(lending, borrowing))
  expect brief.ticked == [Property { ..reference, owner: :relationship(borrowing) }]
}
