import test_tabs { BrowserTab, css, in_row, open_tab, role }
import ./page_helpers {
  choose, columns, mark_word, marked_phrase, marks, paste_letter, table_names, unmark, word,
}

with test_tabs

fn open_mentor() -> BrowserTab {
  tab = open_tab("/")
  tab.click(css("[role=tab]", showing: "Mentor"))
  tab
}

fn subjects(tab: BrowserTab) -> List<Text> { tab.texts(css(".advice h3")) }

test "taking the mentor's advice merges the synonyms, which answers its other remark too" {
  tab = open_mentor()
  expect subjects(tab)
    == ["“teacher” in sentence 6", "“tutors” in sentence 7", "“one” in sentence 10"]
  tab.click("Merge")
  expect columns(tab, "teacher") == ["id", "email_address"]
  expect subjects(tab) == ["“one” in sentence 10"]
}

test "two things that are kept apart stay apart, until the advice is brought back" {
  tab = open_mentor()
  tab.click("Keep apart")
  expect table_names(tab).has("tutor") and not tab.is_visible("Merge")
  tab.click("Bring back dismissed advice")
  expect tab.is_visible("Merge")
}

test "a remark leads to the words that it's about" {
  tab = open_mentor()
  tab.click("“one”")
  expect tab.texts(css("#mark-panel h2")) == ["“one”"] and tab.is_checked(role(:radio, "Quantity"))
}

fn write_comment(tab: BrowserTab, text: Str) {
  tab.click("Add a comment")
  tab.type("Comment", text)
}

test "a comment is kept with its author, shown at its mark, and resolved" {
  tab = open_mentor()
  tab.click(marked_phrase(5, "title"))
  write_comment(tab, "Are titles unique?")
  tab.type("Your name", "Sam")
  tab.click("Save")
  expect tab.texts(css(".comment p"))[1] == "Sam Are titles unique?" and tab.is_visible("Mentor 5")
  expect tab.texts(css("mark.commented")) == ["title", "at least four"]

  tab.click(marked_phrase(5, "title"))
  expect tab.texts(css(".remark")) == ["Sam Are titles unique?"]
  tab.click(in_row("“title”", "Resolve"))
  expect tab.texts(css("mark.commented")) == ["at least four"]
}

test "a blank comment isn't kept, and saving an unchanged mark leaves nothing to undo" {
  tab = open_mentor()
  tab.click(marked_phrase(5, "title"))
  write_comment(tab, "  ")
  tab.click("Save")
  expect tab.count(css(".comment")) == 1 and tab.is_disabled("Undo")
}

test "a comment outlasts its mark, and then leads to the mark that took its place" {
  tab = open_mentor()
  tab.click(marked_phrase(5, "at least four"))
  write_comment(tab, "Agreed.")
  tab.click("Remove mark")
  expect tab.texts(css(".comment p"))[1] == "Anonymous Agreed."

  tab.click(word(5, "four"))
  tab.click("Mark it")
  tab.click(css(".comment:first-child h3 button"))
  expect tab.texts(css("#mark-panel h2")) == ["“four”"]
  tab.click("Save")
  expect marks(tab, 5) == ["title", "four"]
}

test "a loose mark can be commented on without being mended" {
  tab = open_mentor()
  unmark(tab, 7, "tutors")
  tab.click(marked_phrase(7, "email address"))
  write_comment(tab, "Whose?")
  tab.click("Save")
  expect tab.count(css("mark.loose.commented")) == 1
}

test "a comment that's being typed goes with its phrase when a word is added" {
  tab = open_mentor()
  tab.click(word(10, "seat"))
  write_comment(tab, "Or standing room?")
  tab.click("Add the word after")
  tab.click(role(:radio, "Thing"))
  tab.click("Mark it")
  expect tab.texts(css(".comment p"))[1..] == ["Anonymous Or standing room?"]
  expect tab.texts(css("mark.commented")) == ["at least four", "seat count"]
}

// All that closes the form, or draws it afresh, without saving it.
type Interruption =
  | escape
  | other_mark
  | other_word
  | diagram
  | result
  | undo
  | other_brief
  | other_tab
  | narrow_window

fn interrupt(tab: BrowserTab, interruption: Interruption) {
  match interruption {
    :escape => tab.press("escape")
    :other_mark => {
      tab.click(marked_phrase(3, "pupil"))
      expect tab.is_visible("Add a comment")
      tab.click("Close")
    }
    :other_word => mark_word(tab, 1, "team")
    :diagram => tab.click(css("[data-table=class] .heading text"))
    :result => {
      tab.click("Result")
      tab.press("escape")
    }
    :undo => tab.click("Undo")
    :other_brief => {
      paste_letter(tab, "We sell hats.")
      choose(tab, "Music school")
    }
    :other_tab => mark_word(open_tab("/"), 1, "team")
    :narrow_window => tab.resize(700, 800)
  }
}

test "whatever interrupts a comment, it waits at its own mark until it's saved" {
  set_time_limit(3m)
  tab = open_tab("/")
  mark_word(tab, 2, "register")
  tab.click(marked_phrase(5, "title"))
  write_comment(tab, "Are titles unique?")
  interrupt(tab, each(Interruption.all))
  expect tab.texts(css("mark.commented")) == ["at least four"]

  tab.click(marked_phrase(5, "title"))
  expect tab.value("Comment") == "Are titles unique?"
  tab.click("Save")
  tab.click(marked_phrase(5, "title"))
  expect tab.texts(css(".remark")) == ["Anonymous Are titles unique?"]
  expect tab.is_visible("Add a comment")
}

test "a comment that's being typed doesn't turn up in another copy of the letter" {
  tab = open_tab("/")
  for _ in 0..2 {
    tab.click("New brief")
    tab.click("Vet surgery")
    tab.click(word(3, "customer"))
    write_comment(tab, "Or client?")
  }

  expect tab.value("Comment") == "Or client?"
}
