// Whether a pair that has properties can come more than once.
import test_tabs { BrowserTab, css, in_row, open_tab, role }
import ./page_helpers {
  answers, asked, attending, columns, database, drawn_column, mark_word, marked_phrase, open_loans,
  open_marked, select, sql_column, unmark, word,
}
import ./rules/sql_reader

with test_tabs

const borrowing_again = "Can the same member borrow the same book more than once?"

fn flags(tab: BrowserTab, table: Str) -> List<Text> {
  tab.texts(css("[data-table={table}] .recurring .flag"))
}

// Each UNIQUE over several columns, with what it cites.
fn uniques(script: sql_reader.Database) -> List<Text> {
  script.tables.flat_map(
    table => table.uniques.map(it => "{table.name} ({it.columns.join(", ")}): {it.note}")
  )
}

test "the example asks whether a pupil can attend the same class again" {
  tab = open_tab("/")
  expect asked(tab).size == 7 and asked(tab).last() == attending
  expect flags(tab, "pupil_class") == ["?"] and tab.count(css(".recurring")) == 1
}

test "answering 'only once' adds a UNIQUE that keeps one grade, until the answer is withdrawn" {
  tab = open_tab("/")
  at_first = database(tab)
  expect at_first.to_ask == asked(tab) and uniques(at_first).is_empty()
  expect tab.texts(css(".question:last-child .answers button")) == ["only once", "more than once"]

  tab.click(in_row(attending, "only once"))
  expect asked(tab) == at_first.to_ask[..6]
  expect answers(tab) == ["{attending} Only once."]
  expect columns(tab, "pupil_class")
    == ["id", "pupil_id", "class_id", "grade", "(pupil_id, class_id)"]
  expect tab.texts(css("[data-table=pupil_class] .detail")).last() == "unique"
  expect flags(tab, "pupil_class").is_empty()
  answered = database(tab)
  expect uniques(answered) == ["pupil_class (pupil_id, class_id): the client's answer"]
  expect answered.to_check.size == 3
  expect answered.to_check == at_first.to_check

  tab.click("Withdraw")
  expect database(tab) == at_first and asked(tab) == at_first.to_ask
  expect columns(tab, "pupil_class").size == 4 and flags(tab, "pupil_class") == ["?"]
}

test "the UNIQUE traces to the answer, from the diagram and from the Trace tab" {
  unique = "pupil_class UNIQUE (pupil_id, class_id)"
  tab = open_tab("/")
  tab.click(in_row(attending, "only once"))
  tab.click(drawn_column("pupil_class", "(pupil_id, class_id)"))
  expect tab.texts(css("blockquote")).last() == "Answer{attending} Only once."
  expect tab.texts(css(".parts code")).last() == unique
  tab.click("Trace everything")
  expect tab.texts(css("tbody tr", showing: unique))
    == ["{unique} the client's answer Details of a pair"]
}

test "answering 'more than once' ends the question, and the application never checks a grade" {
  tab = open_tab("/")
  at_first = database(tab)
  tab.click(in_row(attending, "more than once"))
  expect asked(tab).size == 6 and not asked(tab).has(attending)
  expect answers(tab) == ["{attending} More than once."]
  expect columns(tab, "pupil_class").size == 4 and flags(tab, "pupil_class").is_empty()
  answered = database(tab)
  expect uniques(answered).is_empty()
  expect answered.to_check == [
    "How many classes can one pupil attend? At most three.",
    "How many pupils can attend the same class? At least four.",
    "How many phone numbers can one pupil have? One or more.",
  ]
  expect at_first.to_check == answered.to_check
}

test "a pair that recurs has one due date each time, which its column keeps" {
  due_dates =
    "How many due dates can one member–book pair have each time, where members borrow books?"
  tab = open_loans("Members borrow books, each with a due date.")
  expect asked(tab)[2] == "{due_dates} Can it be none?"
  tab.click(in_row(borrowing_again, "more than once"))
  tab.click(in_row(asked(tab)[2], "exactly one"))
  expect answers(tab)[1] == "{due_dates} Exactly one."
  script = database(tab)
  expect sql_column(script, "member_book", "due_date").is_required and script.to_check.is_empty()
}

test "a pair that comes only once has no 'each time'" {
  tab = open_loans("Members borrow books, each with a due date.")
  tab.click(in_row(borrowing_again, "only once"))
  expect asked(tab)[2]
    == "How many due dates can one member–book pair have, where members borrow books? Can it be none?"
}

test "a pair's several values hang from its id, and lose 'each time' while it's assumed to come once" {
  set_time_limit(2m)
  tab = open_marked("Members borrow books, each with up to two reminders.", [
    (1, "Members"), (1, "books"), (1, "borrow"),
  ])
  tab.click(word(1, "reminders"))
  tab.click(role(:radio, "Property"))
  tab.type("Belongs to", "members borrow books")
  tab.click("Mark it")
  select(tab, 1, "up", "two")
  tab.click("Mark it")

  limit = "How many reminders can one member–book pair have each time, where members borrow books? At most two."
  question =
    "Must every member–book pair have at least one reminder each time, where members borrow books?"
  script = database(tab)
  expect script.tables[3].columns.map(it => (it.name, it.is_key))
    == [("member_book_id", true), ("reminder", true)]
  expect sql_column(script, "member_book_reminder", "member_book_id").references == "member_book"
  expect script.to_check == [limit] and asked(tab)[2] == question

  tab.click("Assume only once")
  assumed = database(tab)
  expect assumed.to_check == [limit.replace(" each time", "")]
  expect asked(tab)[2] == question.replace(" each time", "")
  expect uniques(assumed) == ["member_book (member_id, book_id): ASSUMED: an assumption"]

  tab.click("Drop")
  expect asked(tab)[2] == question
}

// Every mark is as the form suggests it, apart from whose the due date is.
fn open_disputed_loans() -> BrowserTab {
  tab = open_loans(
    "Members borrow many books, each with a due date. A book goes to many members. A member gets a book only once. Regulars take the same book again."
  )
  for sentence in [1, 2] { mark_word(tab, sentence, "many") }
  select(tab, 3, "only", "once")
  tab.click("Mark it")
  mark_word(tab, 4, "again")
  tab
}

test "'only once' and 'again' are a dispute, which an answer settles" {
  set_time_limit(2m)
  tab = open_disputed_loans()
  expect tab.texts(css(".question.disputed h3")) == [borrowing_again]
  expect tab.texts(css(".question.disputed .evidence"))
    == ["These disagree. Sentence 3 says “only once”. Sentence 4 says “again”."]
  expect flags(tab, "member_book") == ["!"] and uniques(database(tab)).is_empty()

  tab.click(in_row(borrowing_again, "only once"))
  expect tab.texts(css("mark.overruled")) == ["again"] and not asked(tab).has(borrowing_again)
  expect uniques(database(tab))
    == ["member_book (member_id, book_id): “only once” (3), the client's answer"]
}

test "any phrase can say how often a pair comes, and the form fills in neither answer" {
  tab = open_tab("/")
  tab.click(word(4, "term"))
  tab.click(role(:radio, "Quantity"))
  tab.type("It answers", attending)
  expect not tab.is_visible("Fewest")
  tab.click("Mark it")
  expect tab.texts(role(:alert)) == ["Choose how often the same pair can come."]
  tab.type("How often", "Only once")
  tab.click("Mark it")
  expect uniques(database(tab)) == ["pupil_class (pupil_id, class_id): “term” (4)"]

  tab.click(marked_phrase(4, "term"))
  expect tab.value("How often") == "once"
  tab.type("How often", "More than once")
  tab.click("Save")
  expect uniques(database(tab)).is_empty() and not asked(tab).has(attending)
}

fn expect_out_of_the_design(tab: BrowserTab) {
  expect not asked(tab).has(borrowing_again) and flags(tab, "member_book").is_empty()
  expect uniques(database(tab)).is_empty()
  expect tab.texts(css(".sheet mark.loose")) == ["only once", "again"]
  expect answers(tab) == ["{borrowing_again} Only once. This is no longer in the design."]
}

test "what was said about recurring waits while there's no property, or an end is single" {
  set_time_limit(2m)
  tab = open_disputed_loans()
  tab.click(in_row(borrowing_again, "only once"))
  answered = database(tab)

  unmark(tab, 1, "due date")
  expect tab.texts(css("[data-table=member_book] .keys")) == ["PK FK", "PK FK"]
  expect_out_of_the_design(tab)
  expect database(tab).tables[2].note == "“borrow” (1), “many” (1), “many” (2). Rule: Linking table"

  tab.click("Undo")
  expect database(tab) == answered and tab.count(css("mark.loose")) == 0
  expect columns(tab, "member_book")
    == ["id", "member_id", "book_id", "due_date", "(member_id, book_id)"]

  tab.click(marked_phrase(2, "many"))
  tab.type("Most", "Only one")
  tab.click("Save")
  expect database(tab).tables[2].columns.filter(it => it.is_unique).map(it => it.name)
    == ["book_id"]
  expect_out_of_the_design(tab)
  tab.click(drawn_column("member_book", "book_id"))
  expect tab.texts(css("blockquote .loose")) == ["only once", "again"]
  expect tab.texts(css("blockquote")).last()
    == "Answer{borrowing_again} Only once. This is no longer in the design."
}
