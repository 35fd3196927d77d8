import ../helpers { at, borrowing, count, library, phone }

test "marks stay in the order of the letter, and can't overlap or run past it" {
  var brief = Brief("Library", "Members borrow library books.")
  brief.add_mark(Span { sentence: 0, first: 2, last: 3 }, :thing("book"))
  brief.add_mark(at(0), :thing("member"))
  expect brief.marks.map(mark => brief.phrase(mark.span)) == ["Members", "library books"]
  expect brief.add_mark(Span { sentence: 0, first: 1, last: 2 }, :thing("x")) fails :overlapping
  expect brief.add_mark(at(1), :thing("x")) fails :outside_letter
}

test "renaming a thing's only mark takes its properties along, but renaming one of two doesn't" {
  var only = library([:property(phone, :text)])
  var one_of_two = library([:property(phone, :text), :thing("member")])
  only.change_mark(at(0), :thing("reader"))
  one_of_two.change_mark(at(0), :thing("reader"))
  expect only.marks_of(:property(Property { ..phone, owner: :thing("reader") })).size == 1
  expect one_of_two.marks_of(:property(phone)).size == 1
}

test "a relationship that's moved to another thing leaves its quantities behind" {
  var brief = library([count(:forward(borrowing), "several"), :thing("film")])
  films = Relationship { ..borrowing, to: "film" }
  brief.change_mark(at(2), :relationship(films))
  expect said(brief, :forward(films)).is_empty()
}

test "a link from a thing to itself leaves its quantities behind when its verb is changed" {
  managing = Relationship { from: "member", verb: "manage", to: "member" }
  reporting = Relationship { ..managing, verb: "report to" }
  var brief =
    library([:relationship(managing), :relationship(reporting), count(:forward(reporting), "one")])
  brief.change_mark(at(4), :relationship(managing))
  expect said(brief, :forward(managing)).is_empty()
  expect said(brief, :forward(reporting)) == ["exactly one"]
}
