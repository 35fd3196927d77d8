// Renaming, and the merges that go ahead without asking.
import test_tabs { BrowserTab, css, open_tab, role }
import ./page_helpers { columns, ends, marked_phrase, merge, select, table_names, unmark, word }

with test_tabs

test "merging one thing into another moves its columns, and can be undone" {
  tab = open_tab("/")
  merge(tab, "tutor", "teacher")
  expect not table_names(tab).has("tutor") and columns(tab, "teacher") == ["id", "email_address"]
  expect tab.texts(css(".glossary .evidence"))[2] == "“teacher” (6), “tutors” (7)"

  tab.click("Undo")
  expect columns(tab, "tutor") == ["id", "email_address"]
}

test "renaming a thing renames its table and keys, but a blank name is turned down" {
  tab = open_tab("/")
  tab.click(role(:tab, "Glossary"))
  tab.type("Rename pupil", " ")
  tab.press("enter")
  expect tab.value("Rename pupil") == "pupil"
  tab.type("Rename pupil", "Young Musician")
  tab.press("enter")
  expect columns(tab, "young_musician_class") == ["id", "young_musician_id", "class_id", "grade"]
}

test "a known synonym is merged as it's marked, unless it's kept apart" {
  tab = open_tab("/")
  unmark(tab, 7, "tutors")
  tab.click(word(7, "tutors"))
  expect tab.value("Name") == "teacher" and tab.is_visible("This is merged with “teacher”.")
  tab.click("Mark it")
  expect not table_names(tab).has("tutor")

  tab.click(marked_phrase(7, "tutors"))
  tab.click("Keep it apart")
  tab.click("Save")
  expect columns(tab, "tutor") == ["id", "email_address"] and table_names(tab).has("teacher")
}

test "two relationships between the same things are merged into one line" {
  tab = open_tab("/")
  select(tab, 11, "are", "by")
  tab.click("Mark it")
  expect ends(tab, "class to teacher") == ["0..*", "!", "?", "?"]
  merge(tab, "classes are shared by teachers", "classes are taught by teachers")
  expect ends(tab, "class to teacher") == ["0..*", "!"]
}

fn teacher_types(tab: BrowserTab) -> List<Text> {
  tab.texts(css("[data-table=teacher] .detail")).filter(detail => detail != "")
}

// The tutors have an email address already, which is text.
fn give_teachers_a_date(tab: BrowserTab) {
  tab.click(word(6, "Every"))
  tab.click(role(:radio, "Property"))
  tab.type("Name", "email address")
  tab.type("Belongs to", "teacher")
  tab.type("Type", "date")
  tab.click("Mark it")
}

test "marking a property again keeps its column's type, unless another is picked" {
  tab = open_tab("/")
  give_teachers_a_date(tab)
  tab.click(word(10, "name"))
  tab.type("Name", "email address")
  tab.type("Belongs to", "teacher")
  expect tab.value("Type") == "date"
  tab.click("Mark it")
  expect teacher_types(tab) == ["date"]

  tab.click(marked_phrase(10, "name"))
  tab.type("Type", "text")
  tab.click("Save")
  expect teacher_types(tab) == ["text"]
}

test "commenting on a property that was merged doesn't change its column's type" {
  tab = open_tab("/")
  give_teachers_a_date(tab)
  merge(tab, "tutor", "teacher")
  expect teacher_types(tab) == ["date"]

  tab.click(marked_phrase(7, "email address"))
  tab.click("Add a comment")
  tab.type("Comment", "Is this a date?")
  tab.click("Save")
  expect teacher_types(tab) == ["date"]
}
