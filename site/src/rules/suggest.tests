import ./draft { Problem }
import ./samples
import ./wording

// What the form would offer for a phrase of the worked example, once any mark on it is removed.
fn suggestion(number: Int, phrase: Str) -> Text {
  var brief = samples.worked_example()
  span = samples.find(brief, number - 1, phrase) else panic("the phrase is in the example")
  brief.remove_mark(span)
  meant = draft(brief, span).meaning(brief) catch problem { return problem.text }
  "{meant.kind().label}: {wording.meaning(brief, meant)}"
}

test suggestion {
  10, "room"         => "Thing: room"
  4, "Pupils"        => "Thing: pupil"
  5, "title"         => "Property: class’s title"
  9, "borrow"        => "Relationship: pupils borrow instruments"
  6, "is taught by"  => "Relationship: classes are taught by teachers"
  10, "meet in"      => "Choose the things at both ends."
  3, "one or more"   => "Quantity: How many phone numbers can one pupil have? One or more."
  4, "up to three"   => "Quantity: How many classes can one pupil attend? At most three."
  5, "at least four" => "Quantity: How many pupils can attend the same class? At least four."
  10, "one"          => "Choose what it counts."
}

test "a synonym that has been merged once is suggested from then on" {
  var brief = samples.worked_example()
  brief.add_text("Students pay.")
  expect draft(brief, Span { sentence: 14, first: 0, last: 0 }).name == "pupil"
}

test "a vague word is given no bounds" {
  brief = samples.worked_example()
  span = Span { sentence: 4, first: 3, last: 3 }
  expect brief.phrase(span) == "a"
  expect draft(brief, span).meaning(brief) fails Problem {
    text: "Choose the fewest, the most or both.",
  }
}

test "reopening a mark and saving it changes nothing" {
  brief = samples.worked_example()
  for mark in brief.marks {
    expect draft(brief, mark.span).meaning(brief) == mark.meaning
  }
}

test "a thing of several words is found before the words in it" {
  var brief = Brief("Test", "A tool and a tool box. Tool boxes hold tools.")
  brief.add_mark(Span { sentence: 0, first: 1, last: 1 }, :thing("tool"))
  brief.add_mark(Span { sentence: 0, first: 4, last: 5 }, :thing("tool box"))
  found = mentions.in_sentence(brief, mentions.vocabulary(brief), 1)
  expect found.map(mention => mention.thing) == ["tool box", "tool"]
}
