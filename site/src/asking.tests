import test_tabs { BrowserTab, css, in_row, open_tab, role }
import ./page_helpers {
  answers, asked, columns, drawn_column, ends, marked_phrase, open_with, table_names, teachers,
  unmark, word,
}
import ./rules/helpers
import ./rules/meaning { Property, ValueType }

with test_tabs

test "the worked example asks about its dispute first, and then about each gap" {
  tab = open_tab("/")
  expect asked(tab) == [
    teachers,
    "Must every pupil attend at least one class?",
    "How many pupils can borrow the same instrument? Can it be none?",
    "How many titles can one class have? Can it be none?",
    "How many email addresses can one tutor have? Can it be none?",
    "How many serial numbers can one instrument have? Can it be none?",
    "Can the same pupil attend the same class more than once?",
  ]
  expect tab.is_visible("Questions 7")
  expect tab.texts(css(".question.disputed .evidence"))
    == ["These disagree. Sentence 6 says “exactly one”. Sentence 11 says “several”."]
  expect tab.texts(css("mark.disputed")) == ["exactly one", "several"]
}

test "answering 'several' makes a linking table, and withdrawing the answer takes it away" {
  tab = open_tab("/")
  tab.click(in_row(teachers, "possibly several"))
  expect columns(tab, "class_teacher") == ["class_id", "teacher_id"]
  expect tab.count(css("mark.overruled")) == 0 and tab.count(css("mark.disputed")) == 0
  expect answers(tab) == ["{teachers} Possibly several."]

  // Sentence 6 still says that a class has at least one.
  expect asked(tab).size == 6
  expect not asked(tab).has("Must every class be taught by at least one teacher?")
  expect ends(tab, "classes are taught by teachers to class") == ["1..*", "1"]

  tab.click("Withdraw")
  expect not table_names(tab).has("class_teacher") and asked(tab)[0] == teachers
}

test "answering 'exactly one' makes a foreign key instead" {
  tab = open_tab("/")
  tab.click(in_row(teachers, "exactly one"))
  expect columns(tab, "class") == ["id", "title", "teacher_id"] and asked(tab).size == 6
}

test "an answer that leaves a gap is given as evidence under its question" {
  tab = open_tab("/")
  tab.click(marked_phrase(6, "exactly one"))
  tab.type("Fewest", "Not said")
  tab.click("Save")
  tab.click(in_row("{teachers} Can it be none?", "possibly several"))
  expect tab.texts(css("mark.overruled")) == ["exactly one"]
  expect tab.texts(css(".question", showing: "at least one teacher"))
    .join("")
    .contains("teacher? Sentence 11 says “several”. The client answered “possibly several”.")
}

test "an answer that fills one bound keeps the letter's other one" {
  tab = open_tab("/")
  tab.click(in_row("Must every pupil attend at least one class?", "possibly none"))
  expect ends(tab, "pupils attend classes to pupil") == ["0..3", "1"]
}

test "another answer can be written in, once it makes sense" {
  tab = open_tab("/")
  tab.click(in_row(teachers, "Other…"))
  tab.click("Record answer")
  expect tab.texts(role(:alert)) == ["Choose the fewest, the most or both."]
  tab.type("Fewest", "At least one")
  tab.type("Most", "Up to…")
  tab.type("Most, as a number", "2")
  tab.click("Record answer")
  expect ends(tab, "classes are taught by teachers to class") == ["1..2", "1"]
}

test "answering everything leaves no flag in the diagram" {
  tab = open_tab("/")
  while asked(tab).first() is some(question) {
    tab.click(css(".question:first-child .answers button:first-of-type"))
    expect not asked(tab).has(question)
  }

  expect tab.is_visible("Every quantity in what you've marked is settled.")
  expect tab.count(css(".diagram :is(.open, .disputed, .undecided)")) == 0
}

test "unmarking a thing shows what hung from it as loose, and drops its questions" {
  tab = open_tab("/")
  unmark(tab, 8, "instruments")
  expect tab.texts(css("mark.loose")) == ["serial numbers", "may", "borrow", "at most one"]
  expect asked(tab).size == 5
}

fn open_appointments() -> BrowserTab {
  details = [("reason for visit", ValueType.text), ("paid", :flag), ("date of birth", :date)]
  open_with(
    helpers.marked(
      [:thing("appointment")] + details.map(
        ((name, value_type)) => :property(
          Property { owner: :thing("appointment"), name },
          value_type,
        )
      )
    )
  )
}

test "a property whose plural would read badly is counted in values" {
  tab = open_appointments()
  expect asked(tab) == [
    "How many values of “reason for visit” can one appointment have? Can it be none?",
    "How many values of “paid” can one appointment have? Can it be none?",
    "How many dates of birth can one appointment have? Can it be none?",
  ]

  tab.click(in_row(asked(tab)[1], "Other…"))
  tab.type("Most", "Only one")
  tab.click("Record answer")
  expect asked(tab)[1] == "Must every appointment have at least one value of “paid”?"
}

test "so it is in the answers, the trace, the form and what's read aloud" {
  paid = "How many values of “paid” can one appointment have?"
  tab = open_appointments()
  tab.click(in_row(asked(tab)[1], "exactly one"))
  expect answers(tab) == ["{paid} Exactly one."]
  tab.click(drawn_column("appointment", "paid"))
  expect tab.texts(css("blockquote")).last() == "Answer{paid} Exactly one."

  tab.click(word(3, "words"))
  tab.click(role(:radio, "Quantity"))
  tab.type("It answers", paid)
  tab.type("Most", "Only one")
  tab.click("Mark it")
  expect tab.texts(css("#letter [role=status]")) == ["words. Quantity: {paid} At most one."]

  // A property's type goes with its last mark, and its answer is still listed.
  unmark(tab, 3, "Some")
  expect tab.has_text(css(".slip li"), "Exactly one. This is no longer in the design.")
}
