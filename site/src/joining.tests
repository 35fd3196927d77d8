// Merges of things that would make two relationships one.
import test_tabs { BrowserTab, css, open_tab, role }
import ./page_helpers { column, database, marked, open_marked, open_with, table_names }
import ./rules/helpers { count }
import ./rules/meaning { Relationship }

with test_tabs

fn merge(tab: BrowserTab, merged: Str, kept: Str) {
  tab.click(role(:tab, "Glossary"))
  tab.click("Merge {merged} into")
  tab.click(role(:menuitem, kept))
}

fn dialog_text(tab: BrowserTab) -> Text { tab.texts(css("dialog")).join(" ") }

// The sender has been merged into the customer, which joins nothing.
fn open_parcels() -> BrowserTab {
  sending = Relationship { from: "parcel", verb: "have", to: "sender" }
  receiving = Relationship { ..sending, to: "recipient" }
  tab = open_with(
    helpers.marked_letter(
      "Each parcel has exactly one sender. Each parcel has exactly one recipient. Both are customers.",
      [
        (1, "parcel", :thing("parcel")),
        (1, "has", :relationship(sending)),
        (1, "exactly one", count(:forward(sending), "one")),
        (1, "sender", :thing("sender")),
        (2, "has", :relationship(receiving)),
        (2, "exactly one", count(:forward(receiving), "one")),
        (2, "recipient", :thing("recipient")),
        (3, "customers", :thing("customer")),
      ],
    )
  )

  merge(tab, "sender", "customer")
  expect dialog_text(tab) == "" and table_names(tab) == ["parcel", "customer", "recipient"]
  tab
}

type Way = menu | glossary_name | form

fn merge_recipient(tab: BrowserTab, way: Way) {
  match way {
    :menu => merge(tab, "recipient", "customer")
    :glossary_name => {
      tab.click(role(:tab, "Glossary"))
      tab.type("Rename recipient", "Customer")
      tab.press("enter")
    }
    :form => {
      tab.click(marked(2, "recipient"))
      tab.type("Name", "customer")
      tab.click("Save")
    }
  }
}

test "a merge that would fold two keys into one asks first, and Cancel changes nothing" {
  set_time_limit(2m)
  tab = open_parcels()
  before = database(tab)
  merge_recipient(tab, each(Way.all))
  expect dialog_text(tab).contains("“parcels have customers” and “parcels have recipients”")
  expect dialog_text(tab).contains("another verb keeps them apart")
  tab.click("Cancel")
  expect database(tab) == before
}

test "with another verb, nothing is asked and both keys stay" {
  tab = open_parcels()
  tab.click(marked(2, "has"))
  tab.type("Verb", "go to")
  tab.click("Save")
  merge(tab, "recipient", "customer")
  script = database(tab)
  expect column(script, "parcel", "have_customer_id").is_required
  expect column(script, "parcel", "go_to_customer_id").is_required
}

fn open_managers() -> BrowserTab {
  open_marked(
    "Each manager has at least one employee. Each employee has at most one manager. Managers are employees too.",
    [
      (1, "manager"), (1, "employee"), (1, "has"), (2, "has"), (1, "at least one"),
      (2, "at most one"),
    ],
  )
}

test "a merge is refused while two relationships run opposite ways between its things" {
  set_time_limit(2m)
  tab = open_managers()
  before = database(tab)
  merge(tab, "manager", "employee")
  expect dialog_text(tab).contains("“managers have employees” and “employees have managers”")
  expect dialog_text(tab).contains("Merge the relationships first, or change a verb")
  tab.click("Close")
  expect database(tab) == before and before.to_ask.size == 4

  merge(tab, "managers have employees", "employees have managers")
  merge(tab, "manager", "employee")
  expect dialog_text(tab) == ""
  after = database(tab)
  key = column(after, "employee", "have_employee_id")
  expect not key.is_required and not key.is_deferred
  expect after.to_ask.size == 2 and tab.count(css(".disputed")) == 0
}
