import test_tabs { css, in_row, open_tab, role }
import ./drawing/picture
import ./page_helpers { drawn_column, marked_phrase, open_with, unmark }
import ./rules/design
import ./rules/english
import ./rules/helpers { Link, Pick }
import ./rules/wording

with test_tabs

test "every table and column in the diagram is listed with its phrases and its rule" {
  tab = open_tab("/")
  tab.click(role(:tab, "Trace"))
  rows = tab.texts(css("tbody tr"))
  expect rows.size == tab.count(css(".table-card")) + tab.count(css(".column"))
  expect rows[..4] == [
    "pupil “pupil” (3), “student” (9)",
    "pupil.id “pupil” (3), “student” (9) Own id",
    "pupil.name “a single” (3), “name” (3) One column",
    "pupil.instrument_id “may” (9), “borrow” (9), “at most one” (9) Foreign key",
  ]
  expect rows.has(
    "pupil_class “attend” (4), “up to three” (4), “at least four” (5) Details of a pair"
  )
}

test "clicking a column quotes its sentences, and lights them up in the letter" {
  tab = open_tab("/")
  tab.click(drawn_column("pupil_class", "class_id"))
  expect tab.texts(css("blockquote small")) == ["4", "5"]
  expect tab.texts(css(".parts code"))
    == ["pupil_class", "pupil_class.id", "pupil_class.pupil_id", "pupil_class.class_id"]
  expect tab.texts(css(".rules dt")) == ["Details of a pair"]
  expect tab.texts(css(".sheet .lit")) == ["attend", "up to three", "at least four"]

  tab.click("Trace everything")
  expect tab.count(css(".sheet .lit")) == 0
}

test "a linking table cites the rule of each pair once, when it has no details to hold" {
  tab = open_tab("/")
  unmark(tab, 4, "grade")
  tab.click(drawn_column("pupil_class", "class_id"))
  expect tab.texts(css(".rules dt")) == ["Linking table"]
  expect tab.texts(css("[data-table=pupil_class] .keys")) == ["PK FK", "PK FK"]
}

test "a key on a ring cites the rule that defers it" {
  seeing = Link { from: :cat, is_liking: false, to: :dog }
  tab = open_with(helpers.generated([
    :link(seeing, :one, none),
    :link(Link { ..seeing, from: :dog, to: :cat }, :one, none),
    :link(Link { ..seeing, from: :vet }, :one, none),
  ]))

  tab.click(drawn_column("cat", "dog_id"))
  expect tab.texts(css(".parts code")) == ["cat.dog_id", "cat.dog_id DEFERRED"]
  expect tab.texts(css(".rules dt")) == ["Foreign key", "Ring of keys"]
  tab.click(drawn_column("vet", "dog_id"))
  expect tab.texts(css(".rules dt")) == ["Foreign key"]
}

test "pointing at a mark lights up what it became" {
  tab = open_tab("/")
  tab.hover(marked_phrase(9, "borrow"))
  expect tab.texts(css(".column.lit .name")) == ["instrument_id"]
  expect tab.attribute(css(".connector.lit"), "data-line") == "pupil to instrument"
}

test "a trace cites the client's answer in place of the phrase that it overruled" {
  tab = open_tab("/")
  tab.click(in_row("How many teachers can one class be taught by?", "exactly one"))
  tab.click(role(:tab, "Trace"))
  expect tab.texts(css("tbody tr", showing: "class.teacher_id")) == [
    "class.teacher_id “is taught by” (6), “exactly one” (6), “any number of” (7), the client's answer Foreign key",
  ]

  tab.click("class.teacher_id")
  expect tab.texts(css("blockquote small")) == ["6", "7", "11", "Answer"]
  expect tab.texts(css("blockquote .overruled")) == ["several"]
}

test "the trace of a column goes when its mark is removed" {
  tab = open_tab("/")
  tab.click(drawn_column("class", "title"))
  expect tab.is_visible("Class’s title")
  unmark(tab, 5, "title")
  expect not tab.is_visible("Class’s title") and tab.is_visible("The design rules")
}

test "the trace of a column goes when its table's mark is removed" {
  tab = open_tab("/")
  tab.click(drawn_column("instrument", "serial_number"))
  expect tab.is_visible("Instrument’s serial number")
  unmark(tab, 8, "instruments")
  expect not tab.is_visible("Instrument’s serial number") and tab.is_visible("The design rules")
}

test "a relationship that has no column yet can be traced with the keyboard" {
  tab = open_tab("/")
  tab.click(role(:tab, "Trace"))
  tab.press_in("classes are taught by teachers", "enter")
  expect tab.texts(css("blockquote small")) == ["6", "7", "11"]
  expect tab.texts(css(".parts")) == ["No column yet. That waits for the client's answer."]
}

test "the keyboard can trace just what a mouse can click in the diagram" (a: Pick, b: Pick) {
  set_time_limit(5m)
  brief = helpers.generated([a, b])
  drawn = picture.draw(brief, design.tables(brief))
  clickable = drawn.cards.flat_map(it => it.0.rows.map(row => row.concept))
    + drawn.cards.map(it => it.0.concept)
    + drawn.lines.map(it => it.0.concept)

  tab = open_with(brief)
  tab.click(role(:tab, "Trace"))
  var reached = Set<Text>()
  for label in tab.texts(css(".notes button.link")) {
    tab.press_in(css(".notes button.link", text: label), "enter")
    reached.add(tab.texts(css(".notes h3")).join(""))
    tab.press_in("Trace everything", "enter")
  }

  expect reached == Set.of(clickable.map(it => english.capitalized(wording.concept(it))))
}
