import test_tabs { BrowserTab, css, open_blank_tab, open_tab, role }
import ./page_helpers { asked, choose, mark_word, marks, open_file, paste_letter, table_names }

with test_tabs

fn title(tab: BrowserTab) -> Text { tab.texts(css("#brief-menu")).join("") }

test "a pasted letter starts with nothing marked, and every panel says what to do" {
  tab = open_tab("/")
  paste_letter(tab, "We sell hats. Each hat has a size.")
  expect title(tab) == "Untitled brief" and tab.count(css(".sentence")) == 2
  expect tab.is_visible("No tables yet") and tab.is_disabled("Undo")
  for (name, hint) in [
    ("Questions", "appear here"), ("Mentor", "Read the whole"), ("Trace", "Mark a thing"),
    ("Glossary", "are listed here"),
  ] {
    tab.click(role(:tab, name))
    expect tab.has_text(role(:tabpanel), hint)
  }

  mark_word(tab, 1, "hats")
  expect table_names(tab) == ["hat"]
}

test "a letter with no words is refused, and what's pasted survives closing the dialog" {
  tab = open_tab("/")
  paste_letter(tab, " ... ")
  expect tab.texts(role(:alert)) == ["Paste the client's letter first."]
  tab.type("The client's letter", "We sell hats.")
  tab.press("escape")
  tab.click("New brief")
  expect tab.value("The client's letter") == "We sell hats."
}

test "each brief keeps its own marks, and Undo doesn't cross from one to another" {
  tab = open_tab("/")
  tab.click("New brief")
  tab.click("Vet surgery")
  mark_word(tab, 3, "customer")
  choose(tab, "Music school")
  expect table_names(tab).size == 7 and tab.is_disabled("Undo")
  choose(tab, "Vet surgery")
  expect table_names(tab) == ["customer"]
}

test "a later message is added after the letter, and can be undone" {
  tab = open_tab("/")
  choose(tab, "Add a later message…")
  expect tab.is_disabled("Add to the letter")
  tab.type("What else the client wrote", "We sell books.")
  tab.click("Add to the letter")
  mark_word(tab, 15, "books")
  expect table_names(tab).has("book")
  tab.click("Undo")
  tab.click("Undo")
  expect tab.count(css(".sentence")) == 14
}

test "a brief is renamed, and is deleted only once that's confirmed" {
  tab = open_tab("/")
  paste_letter(tab, "We sell hats.")
  choose(tab, "Rename…")
  tab.type("Title", "Hats")
  tab.click("Rename")
  choose(tab, "Delete…")
  tab.click("Cancel")
  expect title(tab) == "Hats"
  choose(tab, "Delete…")
  tab.click("Delete")
  expect title(tab) == "Music school"
}

test "a brief that another tab opens meanwhile isn't deleted in place of the one asked about" {
  (first, second) = (open_tab("/"), open_tab("/"))
  choose(first, "Delete…")
  paste_letter(second, "We sell hats.")
  first.click("Delete")
  expect title(first) == "Untitled brief"
}

test "a saved file opens in a mentor's browser with all its marks and comments" {
  junior = open_tab("/")
  mark_word(junior, 14, "Okafor")
  choose(junior, "Save as a file for a mentor")
  file = junior.downloads()[0]
  expect file.name == "music_school.brief.json"

  mentor = open_tab("/", browser: "mentor")
  open_file(mentor, file.body)
  expect marks(mentor, 14) == ["Okafor"] and mentor.count(css("mark.commented")) == 1
  expect title(mentor) == "Music school 2"
}

// As the page wrote it before it asked whether a pair can recur.
const brief_with_old_pair = """
  \{"title":"Old","sentences":[\{"words":[\{"before":"","text":"Members"},
  \{"before":" ","text":"borrow"},\{"before":" ","text":"books"},\{"before":", ","text":"due"},
  \{"before":" ","text":"soon"}],"ending":".","starts_paragraph":true}],"marks":[
  \{"span":\{"sentence":0,"first":0,"last":0},"meaning":\{"thing":"member"}},
  \{"span":\{"sentence":0,"first":1,"last":1},
  "meaning":\{"relationship":\{"from":"member","verb":"borrow","to":"book"}}},
  \{"span":\{"sentence":0,"first":2,"last":2},"meaning":\{"thing":"book"}},
  \{"span":\{"sentence":0,"first":3,"last":3},"meaning":\{"property":[
  \{"owner":\{"relationship":\{"from":"member","verb":"borrow","to":"book"}},"name":"due"},"date"]}}],
  "answers":[\{"topic":\{"forward":\{"from":"member","verb":"borrow","to":"book"}},
  "quantity":\{"least":0,"most":"unlimited"},"overrules":[]}],"comments":[],"dismissed":[]}
  """

test "a brief that an earlier page saved opens from storage or a file, and gains its question" {
  stored = open_blank_tab()
  stored.store(:local, "briefs", "\{\"briefs\":[{brief_with_old_pair}],\"open\":0}")
  stored.visit("/")
  mentor = open_tab("/", browser: "mentor")
  open_file(mentor, brief_with_old_pair.bytes)
  for tab in [stored, mentor] {
    expect title(tab) == "Old" and marks(tab, 1) == ["Members", "borrow", "books", "due"]
    expect asked(tab) == [
      "How many members can borrow the same book? Can it be none?",
      "How many dues can one member–book pair have each time, where members borrow books? Can it be none?",
      "Can the same member borrow the same book more than once?",
    ]
  }
}

test "a file whose mark points past the letter is refused" {
  tab = open_tab("/")
  choose(tab, "Save as a file for a mentor")
  damaged = tab.downloads()[0].text().replace(`"sentence":10`, `"sentence":99`)
  open_file(tab, damaged.bytes)
  expect tab.texts(role(:alert)) == ["That file isn't a brief that this page saved."]
}

test "deleting the first brief keeps the others, and deleting the last brings back the example" {
  tab = open_tab("/")
  paste_letter(tab, "We sell hats.")
  choose(tab, "Music school")
  for remaining in ["Untitled brief", "Music school"] {
    choose(tab, "Delete…")
    tab.click("Delete")
    expect title(tab) == remaining
  }
}
