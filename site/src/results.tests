import test_tabs { css, in_row, open_tab, role }
import ./page_helpers { mark_word, open_with, paste_letter, teachers }
import ./rules/helpers { phone }

with test_tabs

test "the SQL follows the client's answers, and is what's downloaded" {
  tab = open_tab("/")
  tab.click(role(:tab, "SQL"))
  expect tab.has_text(role(:tabpanel), "-- 1. {teachers}")
  expect not tab.has_text(role(:tabpanel), "teacher_id")

  tab.click(css("[role=tab]", showing: "Questions"))
  tab.click(in_row(teachers, "exactly one"))
  tab.click(role(:tab, "SQL"))
  tab.click("Download")
  file = tab.downloads()[0]
  expect file.name == "music_school.sql" and file.text().count("CREATE TABLE") == 7
  expect file.text().contains("teacher_id INTEGER NOT NULL")
  expect file.text()
    .contains("ALTER TABLE class ADD FOREIGN KEY (teacher_id) REFERENCES teacher (id);")
}

test "the result has the diagram and the questions, and copies them as an email" {
  tab = open_tab("/")
  tab.click("Result")
  expect tab.is_visible("7 tables · 7 open questions") and tab.count(css("dialog .table-card")) == 7
  expect tab.count(css("dialog ol li")) == 7
  tab.click("Copy as an email")
  expect tab.copied() == """
    Hello,

    Thank you for your letter. Before we build anything, could you help us with these?

    1. {teachers}
       We may have misunderstood, since you told us “Every class is taught by exactly one teacher.” and “Oh, and the big Saturday classes are shared by several teachers.”

    2. Must every pupil attend at least one class?

    3. How many pupils can borrow the same instrument? Can it be none?

    4. How many titles can one class have? Can it be none?

    5. How many email addresses can one tutor have? Can it be none?

    6. How many serial numbers can one instrument have? Can it be none?

    7. Can the same pupil attend the same class more than once?

    Many thanks!
    """
}

test "there's no result until there's a table, and no email until there's a question" {
  tab = open_tab("/")
  paste_letter(tab, "We sell hats.")
  expect tab.is_disabled("Result")
  mark_word(tab, 1, "hats")
  tab.click("Result")
  expect tab.is_visible("1 table · 0 open questions") and tab.is_disabled("Copy as an email")
}

test "with only an assumption, the result counts it, isn't settled, and can be copied" {
  var brief = helpers.marked([:thing("member"), :property(phone, :text)])
  brief.put_assumption(helpers.assumption(:property(phone), "one"))
  tab = open_with(brief)
  tab.click("Result")
  expect tab.is_visible("1 table · 0 open questions · 1 assumption")
  expect tab.texts(css("dialog ol li")) == ["Each member has exactly one phone."]
  expect tab.is_visible("There are none, apart from the assumptions below.")
  tab.click("Copy as an email")
  expect tab.copied() == """
    Hello,

    Thank you for your letter. Before we build anything, could you help us with these?

    We've assumed the following. Please tell us if any is wrong.

    1. Each member has exactly one phone.

    Many thanks!
    """
}
