import ./helpers { at, borrowing, count, library, marked, phone }
import ./meaning { Relationship }
import ./quantity_words { describe }

fn said(brief: Brief, topic: Topic) -> List<Text> { brief.said(topic).map(describe) }

test "marks stay in the order of the letter, and can't overlap or run past it" {
  var brief = Brief("Library", "Members borrow library books.")
  brief.add_mark(Span { sentence: 0, first: 2, last: 3 }, :thing("book"))
  brief.add_mark(at(0), :thing("member"))
  expect brief.marks.map(mark => brief.phrase(mark.span)) == ["Members", "library books"]
  expect brief.add_mark(Span { sentence: 0, first: 1, last: 2 }, :thing("x")) fails :overlapping
  expect brief.add_mark(at(1), :thing("x")) fails :outside_letter
}

test "merging two things brings along their properties, links and answers" {
  reading = Relationship { ..borrowing, from: "reader" }
  var brief = library([
    :thing("reader"),
    :property(Property { owner: :thing("reader"), name: "phone" }, :text),
    :relationship(reading),
    count(:forward(reading), "several"),
  ])

  brief.answer(:backward(reading), helpers.quantity("one"))
  expect brief.rename(:thing("reader", "member")) fails :joins_relationships
  brief.rename(:thing("reader", "member"), is_agreed: true)
  expect brief.marks_of(:thing("member")).size == 2 and brief.marks_of(:property(phone)).size == 1
  expect said(brief, :forward(borrowing)) == ["possibly several"]
  expect said(brief, :backward(borrowing)) == ["exactly one"]
}

test "what's left of an unmarked relationship isn't joined to another unasked, or turned round" {
  reverse_way = Relationship { ..borrowing, from: "book", to: "member" }
  topic = Topic.forward(reverse_way)
  var brief = library([])
  match each("quantity", "property", "answer", "assumption") {
    "quantity" => brief = library([count(topic, "must")])
    "property" =>
      brief = library([:property(Property { ..phone, owner: :relationship(reverse_way) }, :text)])
    "answer" => brief.answer(topic, helpers.quantity("must"))
    else => brief.put_assumption(helpers.assumption(topic, "must"))
  }

  expect brief.joins(:thing("book", "member")) == [Join { first: borrowing, second: reverse_way }]
  expect brief.rename(:thing("book", "member"), is_agreed: true) fails :joins_relationships
  expect brief.change_mark(at(1), :thing("member"), is_agreed: true) fails :joins_relationships
}

test "merging a relationship into its reverse keeps each quantity at its own end" {
  lending = Relationship { from: "book", verb: "be lent to", to: "member" }
  var brief = library([:relationship(lending), count(:forward(lending), "at most one")])
  brief.rename(:relationship(lending, borrowing))
  expect said(brief, :backward(borrowing)) == ["at most one"]
  expect said(brief, :forward(borrowing)).is_empty()
}

test "merging brings together what was said about recurring, whichever way each verb runs" {
  lending = Relationship { from: "book", verb: "be lent to", to: "reader" }
  var brief =
    library([:thing("reader"), :relationship(lending), count(:recurrence(lending), "several")])
  brief.answer(:recurrence(borrowing), quantity.only_once)
  brief.rename(:thing("reader", "member"))
  brief.rename(:relationship(Relationship { ..lending, to: "member" }, borrowing))
  expect brief.said(:recurrence(borrowing)) == [quantity.more_than_once, quantity.only_once]
}

test "a file can say only once or more than once of a pair, and nothing else" (said: Quantity) {
  var answered = library([])
  answered.answer(:forward(borrowing), said)
  brief = each(answered, library([:quantity(:forward(borrowing), said)]))
  file = json.encode(brief).replace(`"forward"`, `"recurrence"`)
  expect json.try_decode<Brief>(file)?.said(:recurrence(borrowing))
    == if said == quantity.only_once or said == quantity.more_than_once {
      [said].list()
    } else {
      none
    }
}

test "renaming a thing's only mark takes its properties along, but renaming one of two doesn't" {
  var only = library([:property(phone, :text)])
  var one_of_two = library([:property(phone, :text), :thing("member")])
  only.change_mark(at(0), :thing("reader"))
  one_of_two.change_mark(at(0), :thing("reader"))
  expect only.marks_of(:property(Property { ..phone, owner: :thing("reader") })).size == 1
  expect one_of_two.marks_of(:property(phone)).size == 1
}

test "a relationship that's moved to another thing leaves its quantities behind" {
  var brief = library([count(:forward(borrowing), "several"), :thing("film")])
  films = Relationship { ..borrowing, to: "film" }
  brief.change_mark(at(2), :relationship(films))
  expect said(brief, :forward(films)).is_empty()
}

test "a link from a thing to itself leaves its quantities behind when its verb is changed" {
  managing = Relationship { from: "member", verb: "manage", to: "member" }
  reporting = Relationship { ..managing, verb: "report to" }
  var brief =
    library([:relationship(managing), :relationship(reporting), count(:forward(reporting), "one")])
  brief.change_mark(at(4), :relationship(managing))
  expect said(brief, :forward(managing)).is_empty()
  expect said(brief, :forward(reporting)) == ["exactly one"]
}

test "an answer sets aside the marks that disagree, until it's withdrawn" {
  books = Topic.forward(borrowing)
  var brief = library([count(books, "up to 3"), count(books, "up to 5"), count(books, "must")])
  brief.answer(books, helpers.quantity("up to 5"))
  expect said(brief, books) == ["at most five", "at least one", "at most five"]
  brief.withdraw(copy brief.answers[0])
  expect said(brief, books) == ["at most three", "at most five", "at least one"]
}

// What's left of a phrase after an answer, which is the same if it's a mark or an earlier answer.
fn left(phrase: Str, answered: Str) -> List<Text> {
  books = Topic.forward(borrowing)
  var by_mark = library([count(books, phrase)]), by_answer = library([])
  by_answer.answer(books, helpers.quantity(phrase))
  by_mark.answer(books, helpers.quantity(answered))
  by_answer.answer(books, helpers.quantity(answered))
  expect said(by_mark, books) == said(by_answer, books)
  said(by_mark, books).filter(it => it != describe(helpers.quantity(answered)))
}

test left {
  "exactly one", "may"           => ["at most one"]
  "exactly one", "several"       => ["at least one"]
  "exactly one", "at least two"  => []
  "any number", "at most one"    => ["possibly none"]
  "any number", "must"           => ["no limit"]
  "one or more", "may"           => ["possibly several"]
  "at least four", "may"         => ["possibly several"]
  "at least four", "up to three" => ["possibly several"]
  "at least four", "at most one" => []
  "two to six", "may"            => ["at most six"]
  "two to six", "up to three"    => ["at least two"]
  "exactly four", "three"        => []
  "up to five", "must"           => ["at most five"]
}

test "an answer doesn't set aside a mark that was changed afterward" {
  books = Topic.forward(borrowing)
  var brief = library([count(books, "up to 3")])
  brief.answer(books, helpers.quantity("up to 5"))
  brief.change_mark(at(3), count(books, "up to 4"))
  expect said(brief, books) == ["at most four", "at most five"]
}

test "a new answer replaces an earlier one that it contradicts" {
  var brief = library([])
  for phrase in ["must", "up to 3", "up to 5"] {
    brief.answer(:forward(borrowing), helpers.quantity(phrase))
  }

  expect said(brief, :forward(borrowing)) == ["at least one", "at most five"]
}

test "an answer that's given again is one answer, and is withdrawn at once" {
  books = Topic.forward(borrowing)
  var brief = library([count(books, "up to 3"), count(books, "may")])
  brief.answer(books, helpers.quantity("up to 5"))
  brief.change_mark(at(4), count(books, "up to 4"))
  brief.answer(books, helpers.quantity("up to 5"))
  expect said(brief, books) == ["at most five"]
  brief.withdraw(copy brief.answers[0])
  expect said(brief, books) == ["at most three", "at most four"]
}

test "an answer from a file can't set aside a mark that agrees with it, or is on another count" {
  (books, members) = (Topic.forward(borrowing), Topic.backward(borrowing))
  var brief = library([count(books, "may"), count(members, "several"), count(books, "many")])
  brief.answers.push(Answer {
    topic: books,
    quantity: helpers.quantity("at most one"),
    overrules: brief.marks,
  })

  expect said(brief, books) == ["possibly none", "at most one"]
  expect said(brief, members) == ["possibly several"]
}

test "all of a property's marks share a type" {
  var brief = marked([:property(phone, :text), :property(phone, :date)])
  brief.set_type(phone, :number)
  expect brief.marks.all(mark => mark.meaning == :property(phone, :number))
}

test "an assumption replaces any on its count that's the same or disagrees, and is never said" {
  (forward, backward) = (Topic.forward(borrowing), Topic.backward(borrowing))
  var brief = library([])
  brief.put_assumption(helpers.assumption(backward, "one"))
  for phrase in ["must", "at most one", "several", "must"] {
    brief.put_assumption(helpers.assumption(forward, phrase))
  }

  expect brief.assumptions.map(it => describe(it.quantity))
    == ["exactly one", "possibly several", "at least one"]
  expect said(brief, forward).is_empty()
  brief.drop_assumption(helpers.assumption(forward, "several"))
  expect brief.assumptions.map(it => describe(it.quantity)) == ["exactly one", "at least one"]
}

test "an assumption follows a merge, and changes ends if the verbs run opposite ways" {
  lending = Relationship { from: "book", verb: "be lent to", to: "reader" }
  var brief = library([:thing("reader"), :relationship(lending)])
  brief.put_assumption(helpers.assumption(:forward(lending), "one"))
  brief.rename(:thing("reader", "member"))
  brief.rename(:relationship(Relationship { ..lending, to: "member" }, borrowing))
  expect brief.assumptions == [helpers.assumption(:backward(borrowing), "one")]
}

test "a file carries its assumptions, and one from before there were any still opens" {
  var brief = library([])
  older = json.encode(brief).replace(`"assumptions":[],`, "")
  expect not older.contains("assumptions") and json.try_decode<Brief>(older) == brief

  brief.put_assumption(helpers.assumption(:forward(borrowing), "one"))
  expect json.try_decode<Brief>(json.encode(brief)) == brief
  expect json.try_decode<Brief>(json.encode(brief).replace(`"forward"`, `"recurrence"`)) is none
}

test "a tick stays while its property has a mark, and goes with the last however that goes" {
  var brief = library([:property(phone, :text), :property(phone, :text)])
  brief.set_tick(phone, true)
  brief.remove_mark(at(0))
  brief.remove_mark(at(3))
  expect brief.ticked == [phone]

  if each(true, false) { brief.remove_mark(at(4)) } else { brief.change_mark(at(4), :thing("x")) }
  brief.put_mark(at(4), :property(phone, :text))
  expect brief.ticked.is_empty()
}

test "a merge is ticked if either property was, and one unticking clears it" {
  (is_kept_ticked, is_merged_ticked) = (each(true, false), each(true, false))
  other = Property { ..phone, owner: :thing("reader") }
  var brief = library([:thing("reader"), :property(phone, :text), :property(other, :text)])
  brief.set_tick(phone, is_kept_ticked)
  brief.set_tick(other, is_merged_ticked)
  brief.rename(:thing("reader", "member"))
  expect brief.ticked.has(phone) == (is_kept_ticked or is_merged_ticked)
  brief.set_tick(phone, false)
  expect brief.ticked.is_empty()
}

test "a pair's tick follows its relationship into a merge" {
  lending = Relationship { from: "book", verb: "be lent to", to: "member" }
  reference = Property { owner: :relationship(lending), name: "reference" }
  var brief = library([:relationship(lending), :property(reference, :text)])
  brief.set_tick(reference, true)
  brief.rename(:relationship(lending, borrowing))
  expect brief.ticked == [Property { ..reference, owner: :relationship(borrowing) }]
}

test "a file carries its ticks, an older one has none, and one on nothing marked is refused" {
  var brief = library([:property(phone, :text)])
  older = json.encode(brief).replace(`"ticked":[],`, "")
  expect not older.contains("ticked") and json.try_decode<Brief>(older) == brief

  brief.set_tick(phone, true)
  file = json.encode(brief)
  expect json.try_decode<Brief>(file)?.ticked == [phone].list()
  expect json.try_decode<Brief>(file.replace(`"phone"}],"comments"`, `"fax"}],"comments"`)) is none
}
