import ./helpers { Changes, Picks, borrowing, count, library, phone }
import ./meaning { Property, Relationship, Topic }

const books = Topic.forward(borrowing)

// The paragraphs between the greeting and the thanks.
fn items(brief: Brief) -> List<Text> {
  paragraphs = text(brief, questions.questions(brief)).split_text("\n\n").list().map(it => "{it}")
  paragraphs[2..paragraphs.size - 1].list()
}

test "the email has each question, and quotes just the statements that disagree" (
  picks: Picks,
  changes: Changes,
) {
  brief = helpers.worked_on(picks, changes)
  (asked, written) = (questions.questions(brief), items(brief))
  expect written.size == asked.size
  for index, question in asked {
    (first_line, reason) = written[index].cut('\n')
    expect first_line == "{index + 1}. {wording.question(brief, question)}"

    said = brief.said(question.topic)
    var quotes = List<Text>()
    for mark in brief.marks {
      marked = mark.quantity_of(question.topic) else continue
      if not brief.is_overruled(mark) and said.any(other => disagree(marked, other)) {
        quotes.push("“{brief.sentences[mark.span.sentence].text()}”")
      }
    }

    for answer in brief.answers_on(question.topic) {
      if said.any(other => disagree(answer.quantity, other)) {
        quotes.push_unique("“{wording.count(answer.topic, answer.quantity)}”")
      }
    }

    expect (reason is none) == quotes.is_empty()
    expect (reason else "").count("“") == quotes.size
      and quotes.all(quote => (reason else "").contains(quote))
  }
}

test "no two questions read alike" (picks: Picks, changes: Changes) {
  brief = helpers.worked_on(picks, changes)
  asked = questions.questions(brief).map(it => wording.question(brief, it))
  expect Set.of(asked).size == asked.size
}

test "a question about a pair's property says which relationship it means" {
  reserving = Relationship { ..borrowing, verb: "reserve" }
  brief = library([
    :relationship(reserving),
    :property(Property { owner: :relationship(borrowing), name: "date" }, :date),
    :property(Property { owner: :relationship(reserving), name: "date" }, :date),
  ])

  expect items(brief)[4..] == [
    "5. How many dates can one member–book pair have, where members borrow books? Can it be none?",
    "6. How many dates can one member–book pair have, where members reserve books? Can it be none?",
    "7. Can the same member borrow the same book more than once?",
    "8. Can the same member reserve the same book more than once?",
  ]
}

test "a dispute over the most doesn't hide that the fewest is missing" {
  expect items(library([count(books, "up to 3"), count(books, "up to 5")]))[0] == """
    1. How many books can one member borrow? Can it be none?
       We may have misunderstood, since you told us “Some words here4.” and “Some words here5.”
    """
}

test "an earlier answer is quoted only if it's part of the dispute" {
  var brief = library([count(books, "up to 3"), count(books, "up to 5")])
  brief.answer(books, helpers.quantity("must"))
  expect items(brief)[0].ends_with("you told us “Some words here4.” and “Some words here5.”")

  brief.put_mark(helpers.at(4), count(books, "may"))
  expect items(brief)[0].ends_with("you told us “Some words here5.” and “at least one”")
}

fn asked_after(topic: Topic, phrase: Str) -> Text {
  brief = library([:property(phone, :text), count(topic, phrase)])
  asked = questions.questions(brief)
  asked.first_where(question => question.topic == topic).map(it => wording.question(brief, it))
    else ""
}

test asked_after {
  :forward(borrowing), "must"         => "Can one member borrow more than one book?"
  :forward(borrowing), "several"      => "Must every member borrow at least one book?"
  :backward(borrowing), "may"         => "Can more than one member borrow the same book?"
  :backward(borrowing), "at most one" => "For every book, must at least one member borrow that book?"
  :property(phone), "may"             => "Can one member have more than one phone?"
  :property(phone), "several"         => "Must every member have at least one phone?"
  :property(phone), "exactly one"     => ""
}
