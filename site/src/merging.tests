import test_tabs { css, open_tab, role }
import ./page_helpers { columns, ends, marked, select, table_names, word }

with test_tabs

test "merging one thing into another moves its columns, and can be undone" {
  tab = open_tab("/")
  tab.click(role(:tab, "Glossary"))
  tab.click("Merge tutor into")
  tab.click(role(:menuitem, "teacher"))
  expect not table_names(tab).has("tutor") and columns(tab, "teacher") == ["id", "email_address"]
  expect tab.texts(css(".glossary .evidence"))[2] == "“teacher” (6), “tutors” (7)"

  tab.click("Undo")
  expect columns(tab, "tutor") == ["id", "email_address"]
}

test "renaming a thing renames its table and keys, but a blank name is turned down" {
  tab = open_tab("/")
  tab.click(role(:tab, "Glossary"))
  tab.type("Rename pupil", " ")
  tab.press("enter")
  expect tab.value("Rename pupil") == "pupil"
  tab.type("Rename pupil", "Young Musician")
  tab.press("enter")
  expect columns(tab, "young_musician_class") == ["id", "young_musician_id", "class_id", "grade"]
}

test "a known synonym is merged as it's marked, unless it's kept apart" {
  tab = open_tab("/")
  tab.click(marked(7, "tutors"))
  tab.click("Remove mark")
  tab.click(word(7, "tutors"))
  expect tab.value("Name") == "teacher" and tab.is_visible("This is merged with “teacher”.")
  tab.click("Mark it")
  expect not table_names(tab).has("tutor")

  tab.click(marked(7, "tutors"))
  tab.click("Keep it apart")
  tab.click("Save")
  expect columns(tab, "tutor") == ["id", "email_address"] and table_names(tab).has("teacher")
}

test "two relationships between the same things are merged into one line" {
  tab = open_tab("/")
  select(tab, 11, "are", "by")
  tab.click("Mark it")
  expect ends(tab, "class to teacher") == ["0..*", "!", "?", "?"]
  tab.click(role(:tab, "Glossary"))
  tab.click("Merge classes are shared by teachers into")
  tab.click(role(:menuitem, "classes are taught by teachers"))
  expect ends(tab, "class to teacher") == ["0..*", "!"]
}
