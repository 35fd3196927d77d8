import test_tabs { css, open_tab }

with test_tabs

test "a first visit shows the worked example, with numbered sentences and its marks" {
  tab = open_tab("/")
  expect tab.count(css(".sentence")) == 14
  expect tab.texts(css("#sentence-5")) == ["6Every class is taught by exactly one teacher."]
  expect tab.texts(css("#sentence-5 mark")) == ["is taught by", "exactly one", "teacher"]
  expect tab.texts(css(".legend li")) == ["Thing 6", "Property 6", "Relationship 3", "Quantity 10"]
}
