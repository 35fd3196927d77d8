// Merges of things that would make two relationships one, and so ask first or are refused.
import test_tabs { BrowserTab, css, open_tab, role }
import ./page_helpers {
  columns, database, mark_word, marked_phrase, merge, open_marked, open_with, sql_column,
  table_names, unmark, word,
}
import ./rules/helpers { count }
import ./rules/meaning { Relationship }

with test_tabs

fn dialog_text(tab: BrowserTab) -> Text { tab.texts(css("dialog")).join(" ") }

// The sender has been merged into the customer, which joins nothing.
fn open_parcels() -> BrowserTab {
  sending = Relationship { from: "parcel", verb: "have", to: "sender" }
  receiving = Relationship { ..sending, to: "recipient" }
  tab = open_with(
    helpers.marked_letter(
      "Each parcel has exactly one sender. Each parcel has exactly one recipient. Both are customers.",
      [
        (1, "parcel", :thing("parcel")),
        (1, "has", :relationship(sending)),
        (1, "exactly one", count(:forward(sending), "one")),
        (1, "sender", :thing("sender")),
        (2, "has", :relationship(receiving)),
        (2, "exactly one", count(:forward(receiving), "one")),
        (2, "recipient", :thing("recipient")),
        (3, "customers", :thing("customer")),
      ],
    )
  )

  merge(tab, "sender", "customer")
  expect dialog_text(tab) == "" and table_names(tab) == ["parcel", "customer", "recipient"]
  tab
}

type Way = menu | glossary_name | form

fn merge_recipient(tab: BrowserTab, way: Way) {
  match way {
    :menu => merge(tab, "recipient", "customer")
    :glossary_name => {
      tab.click(role(:tab, "Glossary"))
      tab.type("Rename recipient", "Customer")
      tab.press("enter")
    }
    :form => {
      tab.click(marked_phrase(2, "recipient"))
      tab.type("Name", "customer")
      tab.click("Save")
    }
  }
}

test "a merge that would fold two keys into one asks first, and Cancel changes nothing" {
  set_time_limit(2m)
  tab = open_parcels()
  before = database(tab)
  merge_recipient(tab, each(Way.all))
  expect dialog_text(tab).contains("“parcels have customers” and “parcels have recipients”")
  expect dialog_text(tab).contains("another verb keeps them apart")
  tab.click("Cancel")
  expect database(tab) == before
}

test "going ahead joins them, however it was asked for, and one Undo parts them" {
  set_time_limit(2m)
  tab = open_parcels()
  merge_recipient(tab, each(Way.all))
  tab.click("Merge and join")
  expect columns(tab, "parcel") == ["id", "customer_id"]
  tab.click("Undo")
  expect columns(tab, "parcel") == ["id", "customer_id", "recipient_id"]
}

test "after Cancel, the Glossary has the old name, and the form still has what was typed" {
  tab = open_parcels()
  merge_recipient(tab, :glossary_name)
  tab.click("Cancel")
  expect tab.value("Rename recipient") == "recipient"

  tab.click(marked_phrase(2, "recipient"))
  tab.click("Add a comment")
  tab.type("Comment", "Also a customer?")
  tab.type("Name", "customer")
  tab.click("Save")
  tab.click("Cancel")
  expect tab.value("Name") == "customer" and tab.value("Comment") == "Also a customer?"
  expect tab.count(css("mark.commented")) == 0
}

test "going ahead does nothing if another tab has changed the brief meanwhile" {
  tab = open_parcels()
  merge(tab, "recipient", "customer")
  mark_word(open_tab("/"), 3, "Both")
  tab.click("Merge and join")
  expect table_names(tab).has("recipient") and table_names(tab).has("both")
}

test "the mentor's merge asks too, and the joined counts are compared" {
  buying = Relationship { from: "visitor", verb: "buy", to: "ticket" }
  patrons_buying = Relationship { ..buying, from: "patron" }
  tab = open_with(
    helpers.marked_letter("Visitors buy up to six tickets. Patrons buy any number of tickets.", [
      (1, "Visitors", :thing("visitor")),
      (1, "buy", :relationship(buying)),
      (1, "up to six", count(:forward(buying), "up to six")),
      (1, "tickets", :thing("ticket")),
      (2, "Patrons", :thing("patron")),
      (2, "buy", :relationship(patrons_buying)),
      (2, "any number of", count(:forward(patrons_buying), "any number of")),
    ])
  )

  tab.click(css("[role=tab]", showing: "Mentor"))
  tab.click("Merge")
  expect dialog_text(tab).contains("“visitors buy tickets” and “patrons buy tickets”")
  tab.click("Merge and join")
  tab.click(css("[role=tab]", showing: "Questions"))
  expect tab.count(css(".connector")) == 1
  expect tab.texts(css(".question.disputed h3")) == ["How many tickets can one visitor buy?"]
  tab.click("Undo")
  expect table_names(tab) == ["visitor", "ticket", "patron"]
}

test "a merge that joins two pairs of relationships asks once, and is one step of Undo" {
  set_time_limit(2m)
  tab = open_marked(
    "Visitors buy tickets. Patrons buy tickets. Visitors rate films. Patrons rate films.",
    [(1, "Visitors"), (1, "tickets"), (3, "films")],
  )
  tab.click(word(2, "Patrons"))
  tab.click("Keep it apart")
  tab.click("Mark it")
  for (sentence, verb) in [(1, "buy"), (2, "buy"), (3, "rate"), (4, "rate")] {
    tab.click(word(sentence, verb))
    tab.click(role(:radio, "Relationship"))
    tab.click("Mark it")
  }

  expect tab.is_visible("Questions 8")
  merge(tab, "patron", "visitor")
  expect tab.texts(css("dialog p")) == [
    "It would make “visitors buy tickets” and “patrons buy tickets” one relationship. It would make “visitors rate films” and “patrons rate films” one relationship. Giving one of them another verb keeps them apart.",
  ]
  tab.click("Merge and join")
  expect dialog_text(tab) == "" and tab.is_visible("Questions 4")
  tab.click("Undo")
  expect tab.is_visible("Questions 8")
}

test "a relationship that's out of the design is named as such" {
  tab = open_parcels()
  unmark(tab, 2, "has")
  merge(tab, "recipient", "customer")
  expect dialog_text(tab).contains("customers” and “parcels have recipients” (out of the design")
}

test "with another verb, nothing is asked and both keys stay" {
  tab = open_parcels()
  tab.click(marked_phrase(2, "has"))
  tab.type("Verb", "go to")
  tab.click("Save")
  merge(tab, "recipient", "customer")
  script = database(tab)
  expect sql_column(script, "parcel", "have_customer_id").is_required
  expect sql_column(script, "parcel", "go_to_customer_id").is_required
}

fn open_managers() -> BrowserTab {
  open_marked(
    "Each manager has at least one employee. Each employee has at most one manager. Managers are employees too.",
    [
      (1, "manager"), (1, "employee"), (1, "has"), (2, "has"), (1, "at least one"),
      (2, "at most one"),
    ],
  )
}

test "a merge is refused while two relationships run opposite ways between its things" {
  set_time_limit(2m)
  tab = open_managers()
  before = database(tab)
  merge(tab, "manager", "employee")
  expect dialog_text(tab).contains("“managers have employees” and “employees have managers”")
  expect dialog_text(tab).contains("Merge the relationships first, or change a verb")
  tab.click("Close")
  expect database(tab) == before and before.to_ask.size == 4

  merge(tab, "managers have employees", "employees have managers")
  merge(tab, "manager", "employee")
  expect dialog_text(tab) == ""
  after = database(tab)
  key = sql_column(after, "employee", "have_employee_id")
  expect not key.is_required and not key.is_deferred
  expect after.to_ask.size == 2 and tab.count(css(".question.disputed")) == 0
}

test "it's refused in the form too, which stays open with what was typed" {
  set_time_limit(2m)
  tab = open_managers()
  before = database(tab)
  tab.click(marked_phrase(1, "manager"))
  tab.type("Name", "employee")
  tab.click("Save")
  expect dialog_text(tab).contains("These things can't be merged yet")
  expect dialog_text(tab).contains("“managers have employees” and “employees have managers”")
  tab.click(css("dialog button", text: "Close"))
  expect tab.value("Name") == "employee" and database(tab) == before
}
