import test_tabs { BrowserTab, css, open_blank_tab, open_tab, role }
import ./page_helpers { asked, mark_word, marked_phrase, marks, paste_letter, select, unmark, word }

with test_tabs

fn phrase(tab: BrowserTab) -> List<Text> { tab.texts(css("#mark-panel h2")) }

test "a word is marked, survives a reload, and its plain mentions are underlined" {
  tab = open_tab("/")
  mark_word(tab, 14, "Okafor")
  tab.reload()
  expect marks(tab, 14) == ["Okafor"]
  expect tab.texts(css("#sentence-4 .mention")) == ["class", "pupils"]
}

test "a drag selects a phrase in either direction, and stops short of a mark" {
  tab = open_tab("/")
  select(tab, 10, "count", "seat")
  expect phrase(tab) == ["“seat count”"]
  tab.click("Close")
  select(tab, 5, "and", "run")
  expect phrase(tab) == ["“and needs”"]
}

test "a drag that ends outside the letter still opens the form" {
  tab = open_tab("/")
  tab.hover(word(10, "seat"))
  tab.pointer_down()
  tab.hover(word(11, "big"))
  tab.hover(css("h1"))
  tab.pointer_up()
  expect phrase(tab) == ["“seat count”"]
}

test "a finger taps a word, and adds the next one with a button" {
  tab = open_blank_tab()
  tab.add_touch_screen()
  tab.visit("/")
  tab.tap(word(10, "seat"))
  tab.tap("Add the word after")
  expect phrase(tab) == ["“seat count”"] and tab.is_disabled("Add the word after")
}

test "a phrase can be marked with the keyboard alone" {
  tab = open_tab("/")
  tab.focus(css("#letter"))
  for key in ["down", "down", "right", "right", "shift+right", "shift+right", "shift+right"] {
    tab.press(key)
  }

  tab.press("shift+left")
  tab.press("enter")
  expect phrase(tab) == ["“a small music”"]
  tab.press("enter")
  expect marks(tab, 2) == ["a small music"] and tab.is_focused(css("#letter"))
}

test "a form that's half filled is refused with the reason, and Escape leaves no mark" {
  tab = open_tab("/")
  select(tab, 10, "meet", "in")
  tab.click("Mark it")
  expect tab.texts(role(:alert)) == ["Choose the things at both ends."]
  tab.click(role(:radio, "Thing"))
  expect not tab.is_visible(role(:alert))
  tab.type("Name", " ")
  tab.click("Mark it")
  expect tab.texts(role(:alert)) == ["Give it a name."]
  tab.press("escape")
  expect phrase(tab).is_empty() and marks(tab, 10).is_empty()
}

test "a mark is reopened as it was saved, and its removal can be undone and redone" {
  tab = open_tab("/")
  tab.click(marked_phrase(4, "up to three"))
  expect tab.value("Fewest") == "unsaid" and tab.value("Most, as a number") == "3"
  tab.click("Remove mark")
  expect not marks(tab, 4).has("up to three")
  tab.press("ctrl+z")
  expect marks(tab, 4).has("up to three") and tab.is_disabled("Undo")
  tab.click("Redo")
  expect not marks(tab, 4).has("up to three")
}

test "Undo closes a form whose words it has just marked again" {
  tab = open_tab("/")
  unmark(tab, 4, "up to three")
  tab.click(word(4, "three"))
  tab.click("Undo")
  expect phrase(tab).is_empty()
  tab.press_in(css("#letter"), "enter")
  expect phrase(tab) == ["“up to three”"]
}

test "two tabs see each other's marks, and neither can undo the other's" {
  (first, second) = (open_tab("/"), open_tab("/"))
  mark_word(first, 14, "Okafor")
  first.click(word(14, "Marguerite"))
  mark_word(second, 14, "Marguerite")
  expect marks(first, 14) == ["Marguerite", "Okafor"] and marks(second, 14) == marks(first, 14)
  expect first.is_disabled("Undo") and phrase(first).is_empty()
}

test "a verb that's accepted as the form shows it is saved as shown" {
  question = "How many pages can one video embed in? Can it be none?"
  tab = open_tab("/")
  paste_letter(tab, "A video embeds in a page.")
  mark_word(tab, 1, "video")
  mark_word(tab, 1, "page")
  select(tab, 1, "embeds", "in")
  tab.click(role(:radio, "Relationship"))
  expect tab.value("Verb") == "embed in"
  tab.click("Mark it")
  expect asked(tab)[0] == question

  tab.click(marked_phrase(1, "embeds in"))
  tab.click("Save")
  expect asked(tab)[0] == question

  // It also stays while another field is changed.
  tab.click(marked_phrase(1, "embeds in"))
  tab.type("To", "videos")
  tab.click("Save")
  expect asked(tab)[0] == question.replace("pages", "videos")
}
