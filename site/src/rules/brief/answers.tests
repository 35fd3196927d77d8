import ../helpers { at, borrowing, count, library }
import ../quantity_words { describe }

test "an answer overrules the marks that disagree, until it's withdrawn" {
  books = Topic.forward(borrowing)
  var brief = library([count(books, "up to 3"), count(books, "up to 5"), count(books, "must")])
  brief.answer(books, helpers.quantity("up to 5"))
  expect said(brief, books) == ["at most five", "at least one", "at most five"]
  brief.withdraw(copy brief.answers[0])
  expect said(brief, books) == ["at most three", "at most five", "at least one"]
}

// What's left of a phrase after an answer, which is the same if it's a mark or an earlier answer.
fn left(phrase: Str, answered: Str) -> List<Text> {
  books = Topic.forward(borrowing)
  var by_mark = library([count(books, phrase)]), by_answer = library([])
  by_answer.answer(books, helpers.quantity(phrase))
  by_mark.answer(books, helpers.quantity(answered))
  by_answer.answer(books, helpers.quantity(answered))
  expect said(by_mark, books) == said(by_answer, books)
  said(by_mark, books).filter(it => it != describe(helpers.quantity(answered)))
}

test left {
  "exactly one", "may"           => ["at most one"]
  "exactly one", "several"       => ["at least one"]
  "exactly one", "at least two"  => []
  "any number", "at most one"    => ["possibly none"]
  "any number", "must"           => ["no limit"]
  "one or more", "may"           => ["possibly several"]
  "at least four", "may"         => ["possibly several"]
  "at least four", "up to three" => ["possibly several"]
  "at least four", "at most one" => []
  "two to six", "may"            => ["at most six"]
  "two to six", "up to three"    => ["at least two"]
  "exactly four", "three"        => []
  "up to five", "must"           => ["at most five"]
}

test "an answer doesn't overrule a mark that was changed afterward" {
  books = Topic.forward(borrowing)
  var brief = library([count(books, "up to 3")])
  brief.answer(books, helpers.quantity("up to 5"))
  brief.change_mark(at(3), count(books, "up to 4"))
  expect said(brief, books) == ["at most four", "at most five"]
}

test "a new answer replaces an earlier one that it contradicts" {
  var brief = library([])
  for phrase in ["must", "up to 3", "up to 5"] {
    brief.answer(:forward(borrowing), helpers.quantity(phrase))
  }

  expect said(brief, :forward(borrowing)) == ["at least one", "at most five"]
}

test "an answer that's given again is one answer, and is withdrawn at once" {
  books = Topic.forward(borrowing)
  var brief = library([count(books, "up to 3"), count(books, "may")])
  brief.answer(books, helpers.quantity("up to 5"))
  brief.change_mark(at(4), count(books, "up to 4"))
  brief.answer(books, helpers.quantity("up to 5"))
  expect said(brief, books) == ["at most five"]
  brief.withdraw(copy brief.answers[0])
  expect said(brief, books) == ["at most three", "at most four"]
}

test "an answer from a file can't overrule a mark that agrees with it, or is on another count" {
  (books, members) = (Topic.forward(borrowing), Topic.backward(borrowing))
  var brief = library([count(books, "may"), count(members, "several"), count(books, "many")])
  brief.answers.push(Answer {
    topic: books,
    quantity: helpers.quantity("at most one"),
    overrules: brief.marks,
  })

  expect said(brief, books) == ["possibly none", "at most one"]
  expect said(brief, members) == ["possibly several"]
}
