// What the mentor and the form make of a limit in the letter.
import test_tabs { BrowserTab, css, role }
import ./page_helpers { columns, open_marked, select }

with test_tabs

fn open_mentor_on(letter: Str, phrases: [Str]) -> BrowserTab {
  tab = open_marked(letter, phrases.map(phrase => (1, phrase)))
  tab.click(css("[role=tab]", showing: "Mentor"))
  tab
}

test "a number with commas between its thousands is pointed at and read whole" {
  tab = open_mentor_on("Each event has up to 1,000 guests.", ["event", "guests", "has"])
  tab.click("“up to 1,000”")
  expect tab.value("Most, as a number") == "1000"
  tab.click("Mark it")
  expect columns(tab, "event") == ["id"]
}

test "after \"can't\", \"more than one\" gets no bounds from the form, and no reading from the mentor" {
  tab = open_mentor_on("A member can't have more than one locker.", ["member", "locker", "have"])
  tab.click("“more than one”")
  expect tab.is_checked(role(:radio, "Quantity"))
  expect tab.value("Fewest") == "unsaid" and tab.value("Most") == "unsaid"
  tab.type("Most", "Only one")
  tab.click("Mark it")
  expect columns(tab, "member") == ["id", "locker_id"] and not tab.is_visible("“more than one”")
}

fn suggested_most(letter: Str, first: Str) -> Text {
  tab = open_mentor_on(letter, [])
  select(tab, 1, first, "one")
  tab.value("Most")
}

test "it still suggests several with no such word, and the whole of 'no more than one' is one" {
  expect suggested_most("Events have more than one guest", "more") == "several"
  expect suggested_most("Events have no more than one guest", "no") == "one"
}
