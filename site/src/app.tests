import test_tabs { css, in_row, open_blank_tab, open_tab, role }
import ./page_helpers { mark_word, marks }

with test_tabs

test "a first visit shows the worked example, with numbered sentences and its marks" {
  tab = open_tab("/")
  expect tab.count(css(".sentence")) == 14
  expect tab.texts(css("#sentence-5")) == ["6Every class is taught by exactly one teacher."]
  expect tab.texts(css("#sentence-5 mark")) == ["is taught by", "exactly one", "teacher"]
  expect tab.texts(css(".legend li")) == ["Thing 6", "Property 6", "Relationship 3", "Quantity 10"]
}

test "on a phone the letter and the design take turns, and a mentor's remark leads to the letter" {
  tab = open_blank_tab()
  tab.resize(390, 800)
  tab.visit("/")
  expect tab.is_visible(css(".sheet")) and not tab.is_visible(css(".diagram"))
  expect not tab.overflows_horizontally(css("html"))

  tab.click("Design · 7 tables")
  expect tab.is_visible(css(".diagram")) and not tab.is_visible(css(".sheet"))
  expect not tab.overflows_horizontally(css("html"))

  tab.click(css("[role=tab]", showing: "Mentor"))
  tab.click("“one”")
  expect tab.is_visible(css(".sheet"))
  panel = tab.bounding_box(css("#mark-panel"))
  expect panel.x >= 0.0 and panel.x + panel.width <= 390.0
  tab.click("Close")
  expect tab.is_visible(css(".diagram"))
}

test "the example says how to go on, until it has been changed" {
  tab = open_tab("/")
  expect tab.has_text(css(".how"), "Click “room” in sentence 10")
  mark_word(tab, 14, "Okafor")
  expect tab.has_text(css(".how"), "Click a word")
}

test "saved briefs that can't be read are reported, and aren't thrown away" {
  tab = open_blank_tab()
  tab.store(:local, "briefs", `{"briefs":[],"open":3}`)
  tab.visit("/")
  expect tab.has_text(role(:alert), "couldn't be read")
  mark_word(tab, 14, "Okafor")
  expect tab.stored(:local, "briefs.unread") == `{"briefs":[],"open":3}`
}

test "the page says so when it can't save, and the work goes on" {
  tab = open_tab("/")
  tab.set_storage_full(true)
  mark_word(tab, 14, "Okafor")
  expect tab.has_text(role(:alert), "save") and marks(tab, 14) == ["Okafor"]
}

test "only the panes scroll, even once an answer has made the letter's pane longer" {
  tab = open_blank_tab()
  tab.resize(1400, 900)
  tab.visit("/")
  tab.click(in_row("How many teachers can one class be taught by?", "exactly one"))
  tab.scroll_by(css("html"), 0, 500)
  expect tab.bounding_box(css(".top-bar")).y == 0.0

  top = tab.bounding_box(css(".sheet")).y
  tab.scroll_by(css("#letter"), 0, 500)
  expect tab.bounding_box(css(".sheet")).y < top and tab.bounding_box(css(".top-bar")).y == 0.0
}
