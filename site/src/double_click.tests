// A double-click on a list's button acts once.
import test_tabs { BrowserTab, css, in_row, open_tab, wait }
import ./page_helpers { marked, open_marked }

with test_tabs

const first_withdraw = css(".slip li:first-child button")

fn answers(tab: BrowserTab) -> List<Text> { tab.texts(css(".slip li span")) }

// Its three properties have been answered in order.
fn open_tools() -> BrowserTab {
  tab = open_marked("Each tool has a code, a name and a price.", [
    (1, "tool"), (1, "code"), (1, "name"), (1, "price"),
  ])

  for _ in 0..3 {
    tab.click(css(".question:first-child .answers button", text: "exactly one"))
  }

  tab
}

test "a double-click or a double tap on Withdraw takes just its own answer" {
  tab = open_tools()
  if each(true, false) {
    tab.double_click(first_withdraw)
  } else {
    tab.tap(first_withdraw)
    wait(120ms)
    tab.tap(first_withdraw)
  }

  expect answers(tab) == [
    "How many names can one tool have? Exactly one.",
    "How many prices can one tool have? Exactly one.",
  ]
}

test "a double-click on Resolve takes just its own comment" {
  tab = open_tab("/")
  tab.click(marked(3, "name"))
  tab.click("Add a comment")
  tab.type("Comment", "First or last?")
  tab.click("Save")
  tab.click(css("[role=tab]", showing: "Mentor"))
  tab.double_click(in_row("“at least four”", "Resolve"))
  expect tab.texts(css(".comment p")) == ["Anonymous First or last?"]
}

test "separate clicks, taps and keys each withdraw an answer" {
  tab = open_tools()
  way = each("click", "tap", "enter")
  tab.focus(first_withdraw)
  for _ in 0..2 {
    match way {
      "click" => tab.click(first_withdraw)
      "tap" => {
        tab.tap(first_withdraw)
        wait(1s)
      }
      else => tab.press("enter")
    }
  }

  expect answers(tab) == ["How many prices can one tool have? Exactly one."]
}
