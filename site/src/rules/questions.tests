import ./email
import ./helpers { Changes, Picks, at, borrowing, count, library, phone }
import ./quantity_words { describe }
import ./wording

const books = Topic.forward(borrowing)
const members = Topic.backward(borrowing)

fn asked(brief: Brief) -> List<Text> { questions(brief).map(it => wording.question(brief, it)) }

fn offered(brief: Brief) -> List<Text> { choices(brief, questions(brief)[0]).map(describe) }

test "both ends of a relationship and every property are asked about" {
  brief = library([:property(phone, :text), :relationship(borrowing)])
  expect asked(brief) == [
    "How many books can one member borrow? Can it be none?",
    "How many members can borrow the same book? Can it be none?",
    "How many phones can one member have? Can it be none?",
  ]
  expect offered(brief) == ["exactly one", "none or one", "one or more", "none, one or several"]
}

test "only the missing bound is asked for" {
  brief = library([count(books, "up to five"), count(members, "at least one")])
  expect asked(brief) == [
    "Must every member borrow at least one book?",
    "Can more than one member borrow the same book?",
  ]
  expect offered(brief) == ["at least one", "possibly none"]
}

test "sentences that disagree are asked about, though nothing is missing" {
  var brief = library([
    count(books, "up to five"),
    count(books, "may"),
    count(books, "at most three"),
    count(members, "none or one"),
  ])

  expect asked(brief) == ["How many books can one member borrow?"]
  expect offered(brief) == ["at most five", "at most three"]
  brief.answer(books, helpers.quantity("at most three"))
  expect asked(brief).is_empty()
}

test "a dispute over the fewest asks for the fewest" {
  brief = library([count(books, "at least two"), count(books, "at least four")])
  expect asked(brief)[0] == "How many books can one member borrow? What's the fewest?"
}

test "a statement that agrees with all the others isn't listed as part of a dispute" {
  brief = library([count(books, "up to five"), count(books, "may"), count(books, "at most three")])
  expect wording.evidence(brief, books) == ["Sentence 4 says “Some”.", "Sentence 6 says “Some”."]
}

test "nothing is asked about a relationship that has lost one of its things" {
  var brief = library([count(books, "several")])
  brief.remove_mark(at(1))
  expect asked(brief).is_empty()
  expect brief.marks.map(mark => outline.is_loose(brief, mark)) == [false, true, true]
}

test "taking any offered answer each time leads to an end" (said: List<Quantity>, pick: u8) {
  var brief = library(said.first_items(5).map(quantity => :quantity(books, quantity)))
  for _ in 0..8 {
    question = copy (questions(brief).first() else break)
    options = choices(brief, question)
    brief.answer(question.topic, options[Int(pick) % options.size])
  }

  expect questions(brief).is_empty()
}

test "a dispute's evidence is what the email quotes, and any other's is all that's said" (
  picks: Picks,
  changes: Changes,
) {
  brief = helpers.worked_on(picks, changes)
  for question in questions(brief) {
    evidence = wording.evidence(brief, question.topic)
    if email.background(brief, question) is some(reason) {
      for index, sentence in brief.sentences {
        expect evidence.any(it => it.starts_with("Sentence {index + 1} says “Some”."))
          == reason.contains(sentence.text())
      }

      for answer in brief.answers_on(question.topic) {
        quoted = "“{wording.count(answer.topic, answer.quantity)}”"
        expect evidence.has("The client answered {quoted}.") == reason.contains(quoted)
      }
    } else {
      expect evidence.size == brief.said(question.topic).size
    }
  }
}

test "a client who gives just the bounds that the words ask for ends a dispute" (
  picks: Picks,
  changes: Changes,
) {
  var brief = helpers.worked_on(picks, changes)
  for question in questions(brief).filter(it => it.tally.is_disputed) {
    (words, before) = (wording.question(brief, question), brief.said(question.topic))
    brief.answer(question.topic, Quantity {
      least: if words.ends_with("none?") or words.ends_with("fewest?") { 1 } else { none },
      most: if words.starts_with("How many") {
        :unlimited
      } else if words.ends_with("more than once?") {
        :several
      } else {
        none
      },
    })

    // A mark that a replaced answer had overruled comes back, and may start a dispute of its own.
    expect not tally(brief.said(question.topic).filter(it => before.has(it))).is_disputed
  }
}

test "a mark that comes back when an answer is replaced is asked about if it disagrees" {
  var brief = library([count(books, "up to three"), :thing("shelf")])
  brief.answer(books, helpers.quantity("at least five"))
  brief.put_mark(at(4), count(books, "up to six"))
  expect not tally(brief.said(books)).is_disputed
  brief.answer(books, helpers.quantity("must"))
  expect asked(brief)[0] == "How many books can one member borrow?"
  expect offered(brief) == ["at most three", "at most six"]
}

test "only what an assumption leaves missing is asked for" {
  var brief = library([count(members, "any number")])
  brief.put_assumption(helpers.assumption(books, "must"))
  expect asked(brief) == ["Can one member borrow more than one book?"]
  expect offered(brief) == ["at most one", "possibly several"]
  brief.put_assumption(helpers.assumption(books, "several"))
  expect asked(brief).is_empty()
}
