import ./helpers { AssumedBounds, Changes, Picks, assumption, borrowing, count, library, phone }
import ./meaning { Property, Relationship, Topic }
import ./quantity { disagree }

const books = Topic.forward(borrowing)

// The paragraphs between the greeting and the thanks.
fn items(brief: Brief) -> List<Text> {
  paragraphs = text(brief, questions.questions(brief)).split_text("\n\n").list().map(it => "{it}")
  paragraphs[2..paragraphs.size - 1].list()
}

test "the email has each question, and quotes just the statements that disagree" (
  picks: Picks,
  changes: Changes,
) {
  brief = helpers.worked_on(picks, changes)
  (asked, written) = (questions.questions(brief), items(brief))
  expect (written.find(assumptions_heading) else written.size) == asked.size
  for index, question in asked {
    (first_line, reason) = written[index].cut('\n')
    expect first_line == "{index + 1}. {wording.question(brief, question)}"

    said = brief.said(question.topic)
    var quotes = List<Text>()
    for mark in brief.marks {
      left = brief.said_by(mark, question.topic) else continue
      if said.any(other => disagree(left, other)) {
        quotes.push("“{brief.sentences[mark.span.sentence].text()}”")
      }
    }

    for answer in brief.answers_on(question.topic) {
      if said.any(other => disagree(answer.quantity, other)) {
        quotes.push_unique("“{wording.count(answer.topic, answer.quantity)}”")
      }
    }

    expect (reason is none) == quotes.is_empty()
    expect (reason else "").count("“") == quotes.size
      and quotes.all(quote => (reason else "").contains(quote))
  }
}

test "no two questions read alike" (picks: Picks, changes: Changes) {
  brief = helpers.worked_on(picks, changes)
  asked = questions.questions(brief).map(it => wording.question(brief, it))
  expect Set.of(asked).size == asked.size
}

test "a question about a pair's property says which relationship it means" {
  reserving = Relationship { ..borrowing, verb: "reserve" }
  brief = library([
    :relationship(reserving),
    :property(Property { owner: :relationship(borrowing), name: "date" }, :date),
    :property(Property { owner: :relationship(reserving), name: "date" }, :date),
  ])

  expect items(brief)[4..] == [
    "5. How many dates can one member–book pair have each time, where members borrow books? Can it be none?",
    "6. How many dates can one member–book pair have each time, where members reserve books? Can it be none?",
    "7. Can the same member borrow the same book more than once?",
    "8. Can the same member reserve the same book more than once?",
  ]
}

test "a dispute over the most doesn't hide that the fewest is missing" {
  expect items(library([count(books, "up to 3"), count(books, "up to 5")]))[0] == """
    1. How many books can one member borrow? Can it be none?
       We may have misunderstood, since you told us “Some words here4.” and “Some words here5.”
    """
}

test "an earlier answer is quoted only if it's part of the dispute" {
  var brief = library([count(books, "up to 3"), count(books, "up to 5")])
  brief.answer(books, helpers.quantity("must"))
  expect items(brief)[0].ends_with("you told us “Some words here4.” and “Some words here5.”")

  brief.put_mark(helpers.at(4), count(books, "may"))
  expect items(brief)[0].ends_with("you told us “Some words here5.” and “at least one”")
}

fn asked_after(topic: Topic, phrase: Str) -> Text {
  brief = library([:property(phone, :text), count(topic, phrase)])
  asked = questions.questions(brief)
  asked.first_where(question => question.topic == topic).map(it => wording.question(brief, it))
    else ""
}

test asked_after {
  :forward(borrowing), "must"         => "Can one member borrow more than one book?"
  :forward(borrowing), "several"      => "Must every member borrow at least one book?"
  :backward(borrowing), "may"         => "Can more than one member borrow the same book?"
  :backward(borrowing), "at most one" => "For every book, must at least one member borrow that book?"
  :property(phone), "may"             => "Can one member have more than one phone?"
  :property(phone), "several"         => "Must every member have at least one phone?"
  :property(phone), "exactly one"     => ""
}

test "assumptions follow the questions, with an owner's 'exactly one's first and in the letter's order" {
  paid = Property { ..phone, name: "paid" }
  name = Property { ..phone, name: "name" }
  hobby = Property { ..phone, name: "hobby" }
  due_date = Property { owner: :relationship(borrowing), name: "due date" }
  var brief = library([
    :property(hobby, :text),
    :property(phone, :text),
    :property(due_date, :date),
    :property(paid, :flag),
    :property(name, :text),
    count(books, "up to five"),
  ])
  for property in [name, due_date, paid, phone] {
    brief.put_assumption(assumption(:property(property), "one"))
  }

  brief.put_assumption(assumption(:property(hobby), "one or more"))
  brief.put_assumption(assumption(:recurrence(borrowing), "several"))
  brief.put_assumption(assumption(books, "may"))
  expect items(brief) == [
    "1. How many members can borrow the same book? Can it be none?",
    "We've assumed the following. Please tell us if any is wrong.",
    "2. Each member has exactly one phone, exactly one value of “paid” and exactly one name.",
    "3. Each member–book pair has exactly one due date each time, where members borrow books.",
    "4. How many books can one member borrow? Possibly none.",
    "5. How many hobbies can one member have? One or more.",
    "6. Can the same member borrow the same book more than once? More than once.",
  ]
}

test "two assumptions that a merge makes the same are stated once" {
  mobile = Property { ..phone, name: "mobile" }
  var brief = library([:property(phone, :text), :property(mobile, :text)])
  for property in [phone, mobile] { brief.put_assumption(assumption(:property(property), "one")) }
  brief.rename(:property(mobile, phone))
  expect items(brief)[3..] == ["3. Each member has exactly one phone."]
}

test "a question leaves the email only for an assumption that's stated in it" (
  picks: Picks,
  changes: Changes,
  bounds: AssumedBounds,
) {
  brief = helpers.assumed_on(picks, changes, bounds)
  (asked, written) = (questions.questions(brief), items(brief))
  for index, paragraph in written.filter(it => it != assumptions_heading) {
    expect paragraph.starts_with("{index + 1}. ")
  }

  stated = written[asked.size..]
  for question in questions.questions(brief.without_assumptions()) {
    expect asked.any(it => it.topic == question.topic)
      or stated.any(paragraph => tells_of(brief, paragraph, question.topic))
  }
}

fn tells_of(brief: Brief, paragraph: Str, topic: Topic) -> Bool {
  paragraph.contains(wording.how_many(brief, topic)) or match topic {
    :property(it) =>
      paragraph.contains("Each {wording.owner(it.owner)} has") and paragraph.contains(it.name)
    :recurrence(link) => [Topic.forward(link), :backward(link)].any(
      end => paragraph.cut_text(wording.how_many(brief, end)).1
        is some(" Exactly one." | " None or one." | " At most one.")
    )
    else => false
  }
}
