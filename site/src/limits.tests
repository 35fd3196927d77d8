// What the mentor and the form make of a limit in the letter.
import test_tabs { BrowserTab, css }
import ./page_helpers { columns, open_marked }

with test_tabs

fn open_mentor(letter: Str, phrases: [Str]) -> BrowserTab {
  tab = open_marked(letter, phrases.map(phrase => (1, phrase)))
  tab.click(css("[role=tab]", showing: "Mentor"))
  tab
}

test "a number with commas between its thousands is pointed at and read whole" {
  tab = open_mentor("Each event has up to 1,000 guests.", ["event", "guests", "has"])
  tab.click("“up to 1,000”")
  expect tab.value("Most, as a number") == "1000"
  tab.click("Mark it")
  expect columns(tab, "event") == ["id"]
}
