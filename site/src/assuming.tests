// Assuming a count openly, in place of asking about it.
import test_tabs { BrowserTab, css, in_row, open_tab, role }
import ./page_helpers {
  answers, asked, attending, choose, database, drawn_column, mark_word, open_file, open_loans,
  open_marked, select, sql_column, table_names, unmark, word,
}
import ./rules/sql_reader { Column, Database }

with test_tabs

const borrowers = "How many pupils can borrow the same instrument?"
const classes = "Must every pupil attend at least one class?"
const for_properties = "Assume “exactly one” for the properties"

fn in_force(tab: BrowserTab) -> List<Text> { tab.texts(css(".assumption:not(.aside) h3")) }

fn reasons(tab: BrowserTab) -> List<Text> { tab.texts(css(".assumption .evidence")) }

// The numbered lines of the email that Result copies.
fn emailed(tab: BrowserTab) -> List<Text> {
  tab.click("Result")
  tab.click("Copy as an email")
  tab.click("Close")
  text = tab.copied() else panic("the email was copied")
  text.lines().filter(line => not line.is_empty() and line[0].is_digit()).map(line => "{line}")
}

test "each question but a dispute offers the answer's choices as assumptions too" {
  tab = open_tab("/")
  expect tab.count(css(".question .assumption-choices")) == 6
    and tab.count(css(".disputed .assumption-choices")) == 0
  expect tab.texts(css(".assumption-choices button"))
    == tab.texts(css(".question:not(.disputed) .answers button"))
}

test "an assumption shapes the design, and is listed and traced apart from the client's words" {
  tab = open_tab("/")
  tab.click(in_row("{borrowers} Can it be none?", "Assume none or one"))
  expect asked(tab).size == 6 and tab.count(css(".slip")) == 0
  expect in_force(tab) == ["{borrowers} None or one."]
  expect emailed(tab).last() == "7. {borrowers} None or one."
  key = sql_column(database(tab), "pupil", "instrument_id")
  cited = "“may” (9), “borrow” (9), “at most one” (9), an assumption"
  expect key.is_unique and not key.is_required and key.note == "ASSUMED: {cited}"

  tab.reload()
  tab.click(drawn_column("pupil", "instrument_id"))
  expect tab.texts(css(".story h4")) == ["The client said", "You assumed", "So the design has"]
  expect tab.texts(css("blockquote small")) == ["9"]
  expect tab.texts(css(".story .assumption")) == ["{borrowers} None or one."]
  tab.click("Trace everything")
  expect tab.texts(css("tbody tr", showing: "pupil.instrument_id"))
    == ["pupil.instrument_id {cited} Foreign key"]
}

test "one that disagrees with a sentence, or gives no missing bound, is refused" {
  tab = open_tab("/")
  tab.click(in_row(classes, "Assume other…"))
  tab.type("Fewest", "At least…")
  tab.type("Fewest, as a number", "4")
  tab.click("Record assumption")
  expect tab.texts(role(:alert))
    == ["That can't be assumed. It disagrees with what's said. Sentence 4 says “up to three”."]
  tab.type("Fewest", "Not said")
  tab.type("Most", "Can be several")
  tab.click("Record assumption")
  expect tab.texts(role(:alert))
    == ["That can't be assumed. It gives no bound that's missing from what the client said."]
  expect asked(tab).size == 7 and tab.count(css(".assumption")) == 0 and tab.is_disabled("Undo")
}

test "a question that's half assumed asks for the rest, and says what's assumed" {
  tab = open_tab("/")
  tab.click(in_row("{borrowers} Can it be none?", "Assume other…"))
  tab.type("Fewest", "Can be none")
  tab.click("Record assumption")
  expect asked(tab)[2] == "Can more than one pupil borrow the same instrument?"
  expect tab.texts(css(".question .evidence"))[2]
    == "Nothing that's marked says how many. You've assumed “possibly none”."
}

test "a mark that disagrees sets an assumption aside whole, until it's unmarked" {
  set_time_limit(2m)
  authors = "How many authors can write the same book?"
  tab = open_marked("Authors write one or more books. Some books have several authors.", [
    (1, "Authors"), (1, "books"), (1, "write"), (1, "one or more"),
  ])
  tab.click("Assume exactly one")
  assumed = database(tab)
  key = sql_column(assumed, "book", "author_id")
  expect key.is_required and key.note.starts_with("ASSUMED: ")
  expect asked(tab).is_empty() and not tab.screen().contains("settled")
  expect emailed(tab) == ["1. {authors} Exactly one."]

  tab.click(word(2, "several"))
  tab.type("It answers", authors)
  tab.click("Mark it")
  expect reasons(tab) == ["Set aside. It disagrees with what's said. Sentence 2 says “several”."]
  expect table_names(tab) == ["author", "book", "author_book"]
  expect asked(tab) == ["For every book, must at least one author write that book?"]

  unmark(tab, 2, "several")
  expect database(tab) == assumed and reasons(tab).is_empty()
}

test "two that disagree after a merge are both set aside, until one is dropped" {
  set_time_limit(2m)
  phones = "How many phones can one teacher have?"
  tab = open_marked("Teachers have a phone. Tutors have a phone.", [(1, "Teachers"), (1, "phone")])
  tab.click(word(2, "Tutors"))
  tab.type("Name", "tutor")
  tab.click("Mark it")
  mark_word(tab, 2, "phone")
  tab.click(in_row("{phones} Can it be none?", "Assume exactly one"))
  tab.click("Assume one or more")
  tab.click(css("[role=tab]", showing: "Mentor"))
  tab.click("Merge")
  tab.click(css("[role=tab]", showing: "Questions"))
  expect reasons(tab) == [
    "Set aside. It disagrees with the assumption “one or more”.",
    "Set aside. It disagrees with the assumption “exactly one”.",
  ]
  expect asked(tab) == ["{phones} Can it be none?"] and tab.count(css(".question.disputed")) == 0
  tab.click(for_properties)
  expect tab.screen().contains("Nothing was assumed.") and reasons(tab).size == 2

  tab.click(in_row("{phones} Exactly one.", "Drop"))
  expect sql_column(database(tab), "teacher_phone", "phone").note.starts_with("ASSUMED: ")
  expect asked(tab).is_empty() and in_force(tab) == ["{phones} One or more."]
}

const regulars = "Members borrow books, each with a due date. Regulars take the same book again."
const members = "How many members can borrow the same book? Can it be none?"

test "a pair that comes more than once can't be assumed to have a single end" {
  set_time_limit(2m)
  tab = open_loans(regulars)
  mark_word(tab, 2, "again")
  tab.click(in_row(members, "Assume exactly one"))
  expect tab.has_text(role(:alert), "Sentence 2 says “again”.") and in_force(tab).is_empty()
  tab.click(in_row(members, "Assume one or more"))
  expect in_force(tab) == ["How many members can borrow the same book? One or more."]
  tab.click(for_properties)
  expect emailed(tab) == [
    "1. How many books can one member borrow? Can it be none?",
    "2. Each member–book pair has exactly one due date each time, where members borrow books.",
    "3. How many members can borrow the same book? One or more.",
  ]
}

test "an end that's assumed to be single doesn't keep 'again' from being marked" {
  set_time_limit(2m)
  tab = open_loans(regulars)
  tab.click(in_row(members, "Assume exactly one"))
  expect asked(tab) == [
    "How many books can one member borrow? Can it be none?",
    "How many due dates can one member–book pair have, where members borrow books? Can it be none?",
  ]
  mark_word(tab, 2, "again")
  expect reasons(tab) == ["Set aside. It disagrees with what's said. Sentence 2 says “again”."]
  expect not sql_column(database(tab), "member_book", "book_id").is_unique
}

fn open_assumed_ring() -> BrowserTab {
  tab = open_marked(
    "Every employee works in exactly one department. Departments are run by employees.",
    [(1, "employee"), (1, "department"), (1, "works in"), (2, "are run by"), (1, "exactly one")],
  )
  tab.click(
    in_row("How many employees can one department be run by? Can it be none?", "Assume exactly one")
  )
  tab
}

test "an assumption can close a ring, travels in the file, and waits while its verb is unmarked" {
  set_time_limit(2m)
  tab = open_assumed_ring()
  assumed = database(tab)
  expect deferred(assumed) == ["department_id", "employee_id"]
  expect sql_column(assumed, "department", "employee_id").note
    == "OPEN: ASSUMED: “are run by” (2), an assumption"

  choose(tab, "Save as a file for a mentor")
  other = open_tab("/", browser: "mentor")
  open_file(other, (tab.downloads().last()?.text() else "").bytes)
  expect database(other) == assumed

  unmark(tab, 2, "are run by")
  expect reasons(tab) == ["Set aside. Its count is out of the design."]
  expect emailed(tab) == ["1. How many employees can work in the same department? Can it be none?"]
  expect deferred(database(tab)).is_empty()
}

test "the trace and the SQL say that a ring rests on an assumption, until that's confirmed" {
  set_time_limit(2m)
  note = ". The ring rests on an assumption"
  tab = open_assumed_ring()
  expect key_notes(database(tab)) == ["Rule: Ring of keys{note}", "Rule: Ring of keys{note}"]
  tab.click(role(:tab, "Trace"))
  expect tab.texts(css("tbody tr", showing: "DEFERRED")) == [
    "employee.department_id DEFERRED “works in” (1), “exactly one” (1){note} Ring of keys",
    "department.employee_id DEFERRED “are run by” (2), an assumption{note} Ring of keys",
  ]

  tab.click(css("[role=tab]", showing: "Questions"))
  tab.click("Confirm")
  confirmed = database(tab)
  expect deferred(confirmed) == ["department_id", "employee_id"]
  expect key_notes(confirmed) == ["Rule: Ring of keys", "Rule: Ring of keys"]
  tab.click(role(:tab, "Trace"))
  expect tab.texts(css("tbody tr", showing: "DEFERRED")) == [
    "employee.department_id DEFERRED “works in” (1), “exactly one” (1) Ring of keys",
    "department.employee_id DEFERRED “are run by” (2), the client's answer Ring of keys",
  ]
}

fn key_notes(script: Database) -> List<Text> {
  script.tables.flat_map(table => table.columns.filter_map(it => it.key_note))
}

fn deferred(script: Database) -> List<Text> {
  script.tables.flat_map(table => table.columns.filter(it => it.is_deferred).map(it => it.name))
}

test "confirming turns an assumption into the client's answer, and leaves its column as it was" {
  tab = open_tab("/")
  tab.click(in_row("{borrowers} Can it be none?", "Assume none or one"))
  assumed = sql_column(database(tab), "pupil", "instrument_id")
  tab.click("Confirm")
  note = "“may” (9), “borrow” (9), “at most one” (9), the client's answer"
  expect sql_column(database(tab), "pupil", "instrument_id") == Column { ..assumed, note }
  expect answers(tab) == ["{borrowers} None or one."]
  tab.click("Withdraw")
  expect asked(tab).size == 7 and tab.count(css(".assumption")) == 0
}

test "another answer sets an assumption aside with no dispute, until it's withdrawn" {
  tab = open_tab("/")
  tab.click("Assume only once")
  assumed = database(tab)
  expect assumed.tables.flat_map(table => table.uniques)
    == [sql_reader.Unique { columns: ["pupil_id", "class_id"], note: "ASSUMED: an assumption" }]
  expect emailed(tab).last() == "7. {attending} Only once."

  tab.click(in_row("{attending} Only once.", "more than once"))
  expect database(tab).tables.all(table => table.uniques.is_empty())
  expect tab.count(css(".question.disputed")) == 1 and emailed(tab).size == 6
  expect reasons(tab)
    == ["Set aside. It disagrees with what's said. The client answered “more than once”."]
  expect tab.texts(css(".assumption button")) == ["Drop"] and tab.is_disabled("Confirm all")

  tab.click("Withdraw")
  expect database(tab) == assumed
}

test "another answer can be written in, and an assumption stays for the bound that it leaves" {
  tab = open_tab("/")
  tab.click(in_row("{borrowers} Can it be none?", "Assume none or one"))
  expect tab.texts(css(".assumption .answers button"))
    == ["exactly one", "one or more", "none, one or several", "Other…"]
  tab.click(css(".assumption button", text: "Other…"))
  tab.type("Most", "Only one")
  tab.click("Record answer")
  expect answers(tab) == ["{borrowers} At most one."]
  expect in_force(tab) == ["{borrowers} None or one."]
  expect tab.texts(css(".assumption .answers button"))
    == ["at least one", "possibly none", "Other…"]
}

test "one button assumes 'exactly one' for the example's properties, in one step of Undo" {
  tab = open_tab("/")
  tab.click(for_properties)
  expect tab.is_visible("Assumed “exactly one” for 3 properties.")
  script = database(tab)
  for (table, name) in [
    ("class", "title"), ("tutor", "email_address"), ("instrument", "serial_number"),
  ] {
    found = sql_column(script, table, name)
    expect found.is_required
      and found.note.starts_with("ASSUMED: ")
      and not found.note.contains("OPEN")
  }

  expect emailed(tab) == [
    "1. How many teachers can one class be taught by?",
    "2. {classes}",
    "3. {borrowers} Can it be none?",
    "4. {attending}",
    "5. Each class has exactly one title.",
    "6. Each tutor has exactly one email address.",
    "7. Each instrument has exactly one serial number.",
  ]
  tab.click("Result")
  expect tab.is_visible("7 tables · 4 open questions · 3 assumptions")
  expect tab.attribute(css("ol.stated"), "start") == "5"
  tab.click("Close")

  tab.click("Undo")
  expect asked(tab).size == 7 and tab.count(css(".assumption")) == 0 and tab.is_disabled("Undo")
}

test "the button skips what would be refused, and 'Confirm all' is one step too" {
  set_time_limit(2m)
  tab = open_marked(
    "An invoice has a due date, a total and up to two references. It may have a note.",
    [(1, "invoice"), (1, "due date"), (1, "total")],
  )

  // The form takes these two for things.
  for (sentence, name) in [(1, "references"), (2, "note")] {
    tab.click(word(sentence, name))
    tab.click(role(:radio, "Property"))
    tab.click("Mark it")
  }

  select(tab, 1, "up", "two")
  tab.click("Mark it")
  mark_word(tab, 2, "may")
  tab.click(for_properties)
  expect tab.is_visible("Assumed “exactly one” for 2 properties.")
  expect emailed(tab) == [
    "1. Must every invoice have at least one reference?",
    "2. Can one invoice have more than one note?",
    "3. Each invoice has exactly one due date and exactly one total.",
  ]

  assumed = database(tab)
  tab.click("Confirm all")
  expect tab.count(css(".slip li")) == 2 and tab.count(css(".assumption")) == 0
  expect without_notes(database(tab)) == without_notes(assumed)
  tab.click("Undo")
  expect database(tab) == assumed
}

// Each table's name and columns, without their comments.
fn without_notes(script: Database) -> List<(Text, List<Column>)> {
  script.tables.map(table => (table.name, table.columns.map(it => Column { ..it, note: "" })))
}
