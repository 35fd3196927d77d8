// The property that tells things apart.
import test_tabs { BrowserTab, css, in_row, open_tab, role }
import ./page_helpers {
  accept, asked, choose, database, drawn_column, mark_word, marked_phrase, merge, open_file,
  paste_letter, table_names, unmark, word,
}

with test_tabs

const box = "Tells them apart"

fn shortfalls(tab: BrowserTab) -> List<Text> { tab.texts(css(".shortfall")) }

// Clicks the box in a mark's form, and saves.
fn toggle(tab: BrowserTab, sentence: Int, phrase: Str) {
  tab.click(marked_phrase(sentence, phrase))
  tab.click(box)
  tab.click("Save")
}

fn is_ticked(tab: BrowserTab, sentence: Int, phrase: Str) -> Bool {
  tab.click(marked_phrase(sentence, phrase))
  found = tab.is_checked(box)
  tab.click("Close")
  found
}

// A table's columns and its UNIQUEs over several, as the SQL has them.
fn defined_in_sql(tab: BrowserTab, name: Str) -> List<Text> {
  table = database(tab).tables.first_where(it => it.name == name) else return []
  table.columns.map(it => {
    constraints = if it.is_key { " KEY" } else if it.is_required { " NOT NULL" } else { "" }
    "{it.name} {it.type_name}{constraints}{if it.is_unique { " UNIQUE" } else { "" }}"
  }) + table.uniques.map(it => "UNIQUE ({it.columns.join(", ")})")
}

fn open_tool_with_code() -> BrowserTab {
  tab = open_tab("/")
  paste_letter(
    tab,
    "Every tool has exactly one code, which is how we tell them apart, and a description.",
  )
  for text in ["tool", "code", "description"] { mark_word(tab, 1, text) }
  accept(tab, 1, 3, 4)
  tab
}

test "ticking a tool's code makes it unique, in one step of Undo" {
  set_time_limit(2m)
  tab = open_tool_with_code()
  at_first = database(tab)
  expect not is_ticked(tab, 1, "code")
  expect defined_in_sql(tab, "tool") == ["id SERIAL KEY", "code TEXT NOT NULL", "description TEXT"]

  toggle(tab, 1, "code")
  expect defined_in_sql(tab, "tool")
    == ["id SERIAL KEY", "code TEXT NOT NULL UNIQUE", "description TEXT"]
  expect tab.texts(css("[data-table=tool] .detail")).filter(it => it != "")
    == ["text, unique", "text"]
  expect asked(tab) == ["How many descriptions can one tool have? Can it be none?"]
  expect asked(tab) == at_first.to_ask

  tab.click("Undo")
  expect database(tab) == at_first and not is_ticked(tab, 1, "code")
}

test "an instrument's serial number is unique and traced, and keys still point at the id" {
  set_time_limit(2m)
  question = "How many serial numbers can one instrument have? Can it be none?"
  tab = open_tab("/")
  others = asked(tab).filter(it => it != question)
  tab.click(in_row(question, "exactly one"))
  toggle(tab, 8, "serial numbers")
  expect defined_in_sql(tab, "instrument")
    == ["id SERIAL KEY", "serial_number TEXT NOT NULL UNIQUE"]
  expect tab.downloads()[0]
    .text()
    .contains("ALTER TABLE pupil ADD FOREIGN KEY (instrument_id) REFERENCES instrument (id);")
  expect asked(tab) == others and others.size == 6

  tab.click(drawn_column("instrument", "serial_number"))
  expect tab.texts(css("blockquote small")) == ["8", "Answer"]
  expect tab.texts(css(".parts code"))
    == ["instrument.serial_number", "instrument.serial_number UNIQUE"]
  expect tab.texts(css(".rules dt")) == ["One column", box]
  expect tab.texts(css(".rules dd"))[1].contains("no two may share a value")
  tab.click("Trace everything")
  expect tab.texts(css("tbody tr", showing: "serial_number UNIQUE"))
    == ["instrument.serial_number UNIQUE “serial numbers” (8), the client's answer {box}"]
}

test "two ticks are each unique by themselves, and any of a property's marks clears its tick" {
  set_time_limit(2m)
  tab = open_tab("/")
  paste_letter(
    tab,
    "Each member has exactly one card number and exactly one email address. We look people up by card number.",
  )
  for (first, last) in [(1, 1), (5, 6), (10, 11), (3, 4), (8, 9)] { accept(tab, 1, first, last) }
  toggle(tab, 1, "card number")
  toggle(tab, 1, "email address")
  both: List<Text> = [
    "id SERIAL KEY",
    "card_number TEXT NOT NULL UNIQUE",
    "email_address TEXT NOT NULL UNIQUE",
  ]
  expect defined_in_sql(tab, "member") == both

  accept(tab, 2, 5, 6)
  expect defined_in_sql(tab, "member") == both and is_ticked(tab, 2, "card number")
  toggle(tab, 2, "card number")
  expect defined_in_sql(tab, "member") == [both[0], "card_number TEXT NOT NULL", both[2]]
  expect not is_ticked(tab, 1, "card number")
}

test "a pair's property is ticked as it's marked, and doesn't say whether the pair recurs" {
  set_time_limit(2m)
  tab = open_tab("/")
  paste_letter(tab, "Guests book rooms, and each booking has exactly one reference.")
  for text in ["Guests", "rooms"] { mark_word(tab, 1, text) }
  tab.click(word(1, "book"))
  tab.click(role(:radio, "Relationship"))
  tab.click("Mark it")
  tab.click(word(1, "reference"))
  tab.click(role(:radio, "Property"))
  tab.click(box)
  tab.type("Belongs to", "guests book rooms")
  tab.click("Mark it")
  accept(tab, 1, 7, 8)
  expect defined_in_sql(tab, "guest_room") == [
    "id SERIAL KEY",
    "guest_id INTEGER NOT NULL",
    "room_id INTEGER NOT NULL",
    "reference TEXT NOT NULL UNIQUE",
  ]
  expect asked(tab).size == 3
  expect asked(tab).last() == "Can the same guest book the same room more than once?"
}

test "a merge is ticked if either property was, whichever way it goes" {
  set_time_limit(2m)
  (merged, kept) = each(("tutor", "teacher"), ("teacher", "tutor"))
  tab = open_tab("/")
  paste_letter(tab, "Teachers have exactly one staff number. Tutors have exactly one staff number.")
  mark_word(tab, 1, "Teachers")
  tab.click(word(2, "Tutors"))
  tab.click("Keep it apart")
  tab.click("Mark it")
  for sentence in [1, 2] {
    accept(tab, sentence, 4, 5)
    accept(tab, sentence, 2, 3)
  }

  toggle(tab, 2, "staff number")
  expect defined_in_sql(tab, "teacher") == ["id SERIAL KEY", "staff_number TEXT NOT NULL"]
  expect defined_in_sql(tab, "tutor") == ["id SERIAL KEY", "staff_number TEXT NOT NULL UNIQUE"]

  merge(tab, merged, kept)
  expect table_names(tab) == [kept]
  expect defined_in_sql(tab, kept) == ["id SERIAL KEY", "staff_number TEXT NOT NULL UNIQUE"]
}

test "a tick travels in the file, waits for its thing, and goes with its property's last mark" {
  set_time_limit(2m)
  junior = open_tool_with_code()
  toggle(junior, 1, "code")
  choose(junior, "Save as a file for a mentor")
  tab = open_tab("/", browser: "mentor")
  open_file(tab, junior.downloads()[0].body)
  junior.reload()
  ticked = database(junior)
  expect database(tab) == ticked and ticked.tables[0].columns[1].is_unique

  unmark(tab, 1, "tool")
  tab.click(marked_phrase(1, "code"))
  expect tab.is_checked(box)
  expect shortfalls(tab)
    == ["This property is out of the design. Its tick is kept, and does nothing for now."]
  tab.click("Close")
  mark_word(tab, 1, "tool")
  expect database(tab) == ticked

  unmark(tab, 1, "code")
  mark_word(tab, 1, "code")
  expect not is_ticked(tab, 1, "code") and defined_in_sql(tab, "tool")[1] == "code TEXT NOT NULL"
}

test "a tick that's out of the design can be cleared" {
  set_time_limit(2m)
  tab = open_tool_with_code()
  toggle(tab, 1, "code")
  unmark(tab, 1, "tool")
  toggle(tab, 1, "code")
  mark_word(tab, 1, "tool")
  expect defined_in_sql(tab, "tool")[1] == "code TEXT NOT NULL"
}

test "a tick fills in no quantity, and the form and the trace say what it's waiting for" {
  set_time_limit(2m)
  question = "How many descriptions can one tool have? Can it be none?"
  unsaid = "It's unique, but isn't required until that's said or assumed. Whether there can be none is still a question."
  description = drawn_column("tool", "description")
  tab = open_tool_with_code()
  tab.click(marked_phrase(1, "description"))
  expect shortfalls(tab).is_empty()
  tab.click(box)
  expect shortfalls(tab) == [unsaid]
  tab.click("Save")
  expect defined_in_sql(tab, "tool")[2] == "description TEXT UNIQUE" and asked(tab) == [question]
  tab.click(description)
  expect shortfalls(tab) == [unsaid]

  tab.click(css("[role=tab]", showing: "Questions"))
  tab.click(in_row(question, "none or one"))
  expect defined_in_sql(tab, "tool")[2] == "description TEXT UNIQUE"
  tab.click(description)
  expect shortfalls(tab)
    == ["It's unique, but isn't required, since the client said that there can be none."]

  tab.click("Withdraw")
  tab.click(css("[role=tab]", showing: "Questions"))
  tab.click(in_row(question, "exactly one"))
  expect defined_in_sql(tab, "tool")[2] == "description TEXT NOT NULL UNIQUE"
  tab.click(description)
  expect shortfalls(tab).is_empty()
}

test "a count follows a property that's being renamed, so the form finds nothing missing" {
  set_time_limit(2m)
  tab = open_tool_with_code()
  tab.click(marked_phrase(1, "code"))
  tab.click(box)
  tab.type("Name", "barcode")
  expect shortfalls(tab).is_empty()
  tab.click("Save")
  expect defined_in_sql(tab, "tool")[1] == "barcode TEXT NOT NULL UNIQUE"
  tab.click("Undo")
  expect defined_in_sql(tab, "tool")[1] == "code TEXT NOT NULL"
}
