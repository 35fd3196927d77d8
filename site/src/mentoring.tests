import test_tabs { BrowserTab, css, in_row, open_tab, role }
import ./page_helpers { columns, marked, marks, table_names, word }

with test_tabs

fn open_mentor() -> BrowserTab {
  tab = open_tab("/")
  tab.click(css("[role=tab]", showing: "Mentor"))
  tab
}

fn subjects(tab: BrowserTab) -> List<Text> { tab.texts(css(".advice h3")) }

test "taking the mentor's advice merges the synonyms, which answers its other remark too" {
  tab = open_mentor()
  expect subjects(tab)
    == ["“teacher” in sentence 6", "“tutors” in sentence 7", "“one” in sentence 10"]
  tab.click("Merge")
  expect columns(tab, "teacher") == ["id", "email_address"]
  expect subjects(tab) == ["“one” in sentence 10"]
}

test "two things that are kept apart stay apart, until the advice is brought back" {
  tab = open_mentor()
  tab.click("Keep apart")
  expect table_names(tab).has("tutor") and not tab.is_visible("Merge")
  tab.click("Bring back dismissed advice")
  expect tab.is_visible("Merge")
}

test "a remark leads to the words that it's about" {
  tab = open_mentor()
  tab.click("“one”")
  expect tab.texts(css("#mark-panel h2")) == ["“one”"] and tab.is_checked(role(:radio, "Quantity"))
}

fn write_comment(tab: BrowserTab, text: Str) {
  tab.click("Add a comment")
  tab.type("Comment", text)
}

test "a comment is kept with its author, shown at its mark, and resolved" {
  tab = open_mentor()
  tab.click(marked(5, "title"))
  write_comment(tab, "Are titles unique?")
  tab.type("Your name", "Sam")
  tab.click("Save")
  expect tab.texts(css(".comment p"))[1] == "Sam Are titles unique?" and tab.is_visible("Mentor 5")
  expect tab.texts(css("mark.commented")) == ["title", "at least four"]

  tab.click(marked(5, "title"))
  expect tab.texts(css(".remark")) == ["Sam Are titles unique?"]
  tab.click(in_row("“title”", "Resolve"))
  expect tab.texts(css("mark.commented")) == ["at least four"]
}

test "a blank comment isn't kept, and saving an unchanged mark leaves nothing to undo" {
  tab = open_mentor()
  tab.click(marked(5, "title"))
  write_comment(tab, "  ")
  tab.click("Save")
  expect tab.count(css(".comment")) == 1 and tab.is_disabled("Undo")
}

test "a comment outlasts its mark, and then leads to the mark that took its place" {
  tab = open_mentor()
  tab.click(marked(5, "at least four"))
  write_comment(tab, "Agreed.")
  tab.click("Remove mark")
  expect tab.texts(css(".comment p"))[1] == "Anonymous Agreed."

  tab.click(word(5, "four"))
  tab.click("Mark it")
  tab.click(css(".comment:first-child h3 button"))
  expect tab.texts(css("#mark-panel h2")) == ["“four”"]
  tab.click("Save")
  expect marks(tab, 5) == ["title", "four"]
}

test "a loose mark can be commented on without being mended" {
  tab = open_mentor()
  tab.click(marked(7, "tutors"))
  tab.click("Remove mark")
  tab.click(marked(7, "email address"))
  write_comment(tab, "Whose?")
  tab.click("Save")
  expect tab.count(css("mark.loose.commented")) == 1
}

test "a comment that's being typed goes with its phrase when a word is added" {
  tab = open_mentor()
  tab.click(word(10, "seat"))
  write_comment(tab, "Or standing room?")
  tab.click("Add the word after")
  tab.click(role(:radio, "Thing"))
  tab.click("Mark it")
  expect tab.texts(css(".comment p"))[1..] == ["Anonymous Or standing room?"]
  expect tab.texts(css("mark.commented")) == ["at least four", "seat count"]
}
