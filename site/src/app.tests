import test_tabs { css, open_blank_tab, open_tab }

with test_tabs

test "a first visit shows the worked example, with numbered sentences and its marks" {
  tab = open_tab("/")
  expect tab.count(css(".sentence")) == 14
  expect tab.texts(css("#sentence-5")) == ["6Every class is taught by exactly one teacher."]
  expect tab.texts(css("#sentence-5 mark")) == ["is taught by", "exactly one", "teacher"]
  expect tab.texts(css(".legend li")) == ["Thing 6", "Property 6", "Relationship 3", "Quantity 10"]
}

test "on a phone the letter and the design take turns, and a mentor's remark leads to the letter" {
  tab = open_blank_tab()
  tab.resize(390, 800)
  tab.visit("/")
  expect tab.is_visible(css(".sheet")) and not tab.is_visible(css(".diagram"))
  expect not tab.overflows_horizontally(css("html"))

  tab.click("Design · 7 tables")
  expect tab.is_visible(css(".diagram")) and not tab.is_visible(css(".sheet"))
  expect not tab.overflows_horizontally(css("html"))

  tab.click(css("[role=tab]", showing: "Mentor"))
  tab.click("“one”")
  expect tab.is_visible(css(".sheet"))
  panel = tab.bounding_box(css("#mark-panel"))
  expect panel.x >= 0.0 and panel.x + panel.width <= 390.0
  tab.click("Close")
  expect tab.is_visible(css(".diagram"))
}
