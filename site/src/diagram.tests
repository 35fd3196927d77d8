import test_tabs { css, open_tab }
import ./page_helpers {
  columns, ends, mark_word, marked_phrase, open_with, select, table_names, word,
}
import ./rules/helpers { borrowing, phone }
import ./rules/meaning { Property }

with test_tabs

test "the worked example's tables and columns are all drawn" {
  tab = open_tab("/")
  expect table_names(tab)
    == ["pupil", "class", "teacher", "tutor", "instrument", "pupil_class", "pupil_phone_number"]
  expect columns(tab, "pupil") == ["id", "name", "instrument_id"]
  expect tab.texts(css("[data-table=pupil] .detail")).last() == "optional"
  expect columns(tab, "class") == ["id", "title"]
  expect columns(tab, "pupil_class") == ["id", "pupil_id", "class_id", "grade"]
  expect tab.texts(css("[data-table=pupil_phone_number] .keys")) == ["PK FK", "PK"]
  expect tab.texts(css(".column.open .name")) == ["title", "email_address", "serial_number"]
}

test "each count is at its own end of its line, and a dispute leaves the line undecided" {
  tab = open_tab("/")
  expect ends(tab, "pupils attend classes to pupil") == ["?..3", "1"]
  expect ends(tab, "pupils attend classes to class") == ["4..*", "1"]
  expect ends(tab, "pupil’s phone number to pupil") == ["1..*", "1"]
  expect ends(tab, "pupil to instrument") == ["?", "0..1"]
  expect ends(tab, "class to teacher") == ["0..*", "!"]
  expect tab.attribute(css(".undecided"), "data-line") == "class to teacher"
}

test "no symbol is drawn for a bound that nobody has given" {
  tab = open_tab("/")
  line = "[data-line='pupil to instrument']"
  expect tab.count(css("{line} .open :is(path, circle)")) == 0
  expect tab.count(css("{line} .settled :is(.single, .optional)")) == 2
  expect tab.count(css(".undecided .disputed :is(path, circle)")) == 0
}

test "marking a sentence grows a table, a column, a dashed line and then a foreign key" {
  tab = open_tab("/")
  tab.click(css("#word-9-5"))
  tab.click("Mark it")
  mark_word(tab, 10, "name")
  expect columns(tab, "room") == ["id", "name"]

  select(tab, 10, "meet", "in")
  tab.click("Mark it")
  expect ends(tab, "class to room") == ["?", "?"] and columns(tab, "class") == ["id", "title"]

  mark_word(tab, 10, "one")
  expect ends(tab, "class to room") == ["?", "1"]
  expect columns(tab, "class") == ["id", "title", "room_id"]
}

test "a key that's in the second thing's table keeps its counts the right way round" {
  tab = open_tab("/")
  tab.click(marked_phrase(9, "at most one"))
  tab.type("It answers", "How many pupils can borrow the same instrument?")
  tab.click("Save")
  expect columns(tab, "instrument") == ["id", "serial_number", "pupil_id"]
  expect ends(tab, "instrument to pupil") == ["0..?", "?..1"]
}

test "a thing that's marked as the same as another gets no table of its own" {
  tab = open_tab("/")
  tab.click(word(14, "Marguerite"))
  tab.click(css(".same-as button", text: "teacher"))
  tab.click("Mark it")
  expect table_names(tab).size == 7 and tab.is_visible(marked_phrase(14, "Marguerite"))
}

test "each symbol and arrow agrees with its count and its verb" {
  tab = open_tab("/")
  four_or_more = "[data-line='pupils attend classes to class'] .end:first-of-type"
  expect tab.count(css("{four_or_more} :is(.several, .required)")) == 2
  expect tab.count(css("{four_or_more} :is(.single, .optional)")) == 0

  // A verb's arrow points away from its subject, wherever the two tables have been put.
  for (subject, line) in [
    ("pupil", "pupils attend classes to pupil"),
    ("pupil", "pupil to instrument"),
    ("class", "class to teacher"),
  ] {
    verb = css("[data-line='{line}'] .verb")
    (card, label) = (tab.bounding_box(css("[data-table={subject}]")), tab.bounding_box(verb))
    arrow = if label.x > card.x + card.width {
      "→"
    } else if label.x < card.x {
      "←"
    } else if label.y > card.y {
      "↓"
    } else {
      "↑"
    }

    expect tab.has_text(verb, arrow)
  }
}

test "a property that's marked twice is one column, with the type that was chosen last" {
  tab = open_tab("/")
  tab.click(word(10, "name"))
  tab.type("Belongs to", "pupil")
  tab.type("Type", "date")
  tab.click("Mark it")
  expect columns(tab, "pupil") == ["id", "name", "instrument_id"]
  expect tab.texts(css("[data-table=pupil] .detail")).has("date")
}

test "an assumed count has an A, beside any flag for what's still open, and the key explains it" {
  due_date = Property { owner: :relationship(borrowing), name: "due date" }
  var brief = helpers.library([
    :property(phone, :text),
    :property(due_date, :date),
    helpers.count(:property(due_date), "one"),
    helpers.count(:forward(borrowing), "any number"),
  ])
  brief.put_assumption(helpers.assumption(:backward(borrowing), "any number"))
  brief.put_assumption(helpers.assumption(:property(phone), "must"))
  brief.put_assumption(helpers.assumption(:recurrence(borrowing), "at most one"))
  tab = open_with(brief)
  expect ends(tab, "members borrow books to member") == ["0..*", "1"]
  expect ends(tab, "members borrow books to book") == ["0..* A", "1"]
  expect tab.texts(css("[data-table=member] :is(.flag, .assumed)")) == ["?", "A"]
  expect tab.texts(css("[data-table=member_book] .recurring text")) == ["A"]
  expect tab.texts(css(".column:has(.assumed) .name"))
    == ["phone", "member_id", "book_id", "(member_id, book_id)"]
  expect tab.texts(css(".key li")).has("A assumed, not confirmed")
}
