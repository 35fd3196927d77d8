// A double-click on a list's button acts once.
import test_tabs { BrowserTab, css, in_row, open_tab, wait }
import ./page_helpers { answers, marked_phrase, open_marked, open_with }
import ./rules/brief { Brief, Comment }
import ./rules/helpers { assumption, at, borrowing, phone }
import ./rules/meaning { Property, Relationship }

with test_tabs

const first_withdraw = css(".slip li:first-child button")

// Its three properties have been answered in order.
fn open_answered_tools() -> BrowserTab {
  tab = open_marked("Each tool has a code, a name and a price.", [
    (1, "tool"), (1, "code"), (1, "name"), (1, "price"),
  ])

  for _ in 0..3 {
    tab.click(css(".question:first-child .answers button", text: "exactly one"))
  }

  tab
}

test "a double-click or a double tap on Withdraw takes just its own answer" {
  tab = open_answered_tools()
  if each(true, false) {
    tab.double_click(first_withdraw)
  } else {
    tab.tap(first_withdraw)
    wait(120ms)
    tab.tap(first_withdraw)
  }

  expect answers(tab) == [
    "How many names can one tool have? Exactly one.",
    "How many prices can one tool have? Exactly one.",
  ]
}

test "a double-click on Resolve takes just its own comment" {
  tab = open_tab("/")
  tab.click(marked_phrase(3, "name"))
  tab.click("Add a comment")
  tab.type("Comment", "First or last?")
  tab.click("Save")
  tab.click(css("[role=tab]", showing: "Mentor"))
  tab.double_click(in_row("“at least four”", "Resolve"))
  expect tab.texts(css(".comment p")) == ["Anonymous First or last?"]
}

test "separate clicks, taps and keys each withdraw an answer" {
  tab = open_answered_tools()
  way = each("click", "tap", "enter")
  tab.focus(first_withdraw)
  for _ in 0..2 {
    match way {
      "click" => tab.click(first_withdraw)
      "tap" => {
        tab.tap(first_withdraw)
        wait(1s)
      }
      else => tab.press("enter")
    }
  }

  expect answers(tab) == ["How many prices can one tool have? Exactly one."]
}

// Each list has a second row like its first, which moves up when that goes.
fn crowded() -> Brief {
  details = ["code", "fee", "title", "color"].map(name => Property { ..phone, name })
  var brief = helpers.library(
    [
      :thing("reader"),
      :thing("borrower"),
      :relationship(Relationship { ..borrowing, verb: "hold" }),
    ] + details.map(it => :property(it, :text))
  )

  for it in details[..2] { brief.answer(:property(it), helpers.quantity("one")) }
  for it in details[2..] { brief.put_assumption(assumption(:property(it), "must")) }
  for _ in 0..2 {
    brief.add_comment(Comment { span: at(0), author: "Sam", text: "Why?" }) catch _ {
      panic("the letter has a first word")
    }
  }

  brief
}

// Where each list's buttons are, and the tab that shows it.
table Place  | tab: Str    | selector: Str {
  answer     | "Questions" | ".slip li:first-child"
  question   | "Questions" | ".question:first-child .answers"
  assume     | "Questions" | ".question:first-child .assumption-choices"
  shortcut   | "Questions" | ".shortcut"
  heading    | "Questions" | ".assumptions header"
  assumption | "Questions" | ".assumption:first-child"
  comment    | "Mentor"    | ".comment:first-child"
  advice     | "Mentor"    | ".advice:nth-child(1 of :has(.buttons > :nth-child(2)))"
  term       | "Glossary"  | ".glossary > li:first-child"
  origin     | "Trace"     | "tbody tr:first-child"
}

fn open_at(place: Place) -> BrowserTab {
  tab = open_with(crowded())
  tab.click(css("[role=tab]", showing: place.tab))
  tab
}

// What's shown and what's saved afterward.
fn outcome(place: Place, label: Str, is_double: Bool) -> (Text, Text?) {
  tab = open_at(place)
  button = css("{place.selector} button", text: label)
  if is_double { tab.double_click(button) } else { tab.click(button) }
  found = (tab.screen(), tab.stored(:local, "briefs"))
  tab.close()
  found
}

test "a double-click on any button of any list does just what one click does" {
  set_time_limit(5m)
  place = each(Place.all)
  tab = open_at(place)
  labels = tab.texts(css("{place.selector} button"))
  tab.close()
  expect not labels.is_empty()
  expect labels.filter(label => outcome(place, label, true) != outcome(place, label, false)) == []
}
