import test_tabs { css, in_row, open_tab, role }

with test_tabs

const teachers = "How many teachers can one class be taught by?"

test "the SQL follows the client's answers, and is what's downloaded" {
  tab = open_tab("/")
  tab.click(role(:tab, "SQL"))
  expect tab.has_text(role(:tabpanel), "-- 1. {teachers}")
  expect not tab.has_text(role(:tabpanel), "teacher_id")

  tab.click(css("[role=tab]", showing: "Questions"))
  tab.click(in_row(teachers, "exactly one"))
  tab.click(role(:tab, "SQL"))
  tab.click("Download")
  file = tab.downloads()[0]
  expect file.name == "music_school.sql" and file.text().count("CREATE TABLE") == 7
  expect file.text().contains("teacher_id INTEGER NOT NULL")
  expect file.text()
    .contains("ALTER TABLE class ADD FOREIGN KEY (teacher_id) REFERENCES teacher (id);")
}
