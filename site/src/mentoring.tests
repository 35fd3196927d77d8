import test_tabs { BrowserTab, css, in_row, open_tab, role }
import ./page_helpers { columns, table_names }

with test_tabs

fn open_mentor() -> BrowserTab {
  tab = open_tab("/")
  tab.click(css("[role=tab]", showing: "Mentor"))
  tab
}

fn subjects(tab: BrowserTab) -> List<Text> { tab.texts(css(".advice h3")) }

test "taking the mentor's advice merges the synonyms, which answers its other remark too" {
  tab = open_mentor()
  expect subjects(tab)
    == ["“teacher” in sentence 6", "“tutors” in sentence 7", "“one” in sentence 10"]
  tab.click("Merge")
  expect columns(tab, "teacher") == ["id", "email_address"]
  expect subjects(tab) == ["“one” in sentence 10"]
}

test "two things that are kept apart stay apart, until the advice is brought back" {
  tab = open_mentor()
  tab.click("Keep apart")
  expect table_names(tab).has("tutor") and not tab.is_visible("Merge")
  tab.click("Bring back dismissed advice")
  expect tab.is_visible("Merge")
}

test "a remark leads to the words that it's about" {
  tab = open_mentor()
  tab.click("“one”")
  expect tab.texts(css("#mark-panel h2")) == ["“one”"] and tab.is_checked(role(:radio, "Quantity"))
}
