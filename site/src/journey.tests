// Whole sessions, from a fresh letter to its result.
import test_tabs { BrowserTab, css, in_row, open_tab }
import ./page_helpers { accept, asked, columns, ends, mark_word, open_marked, table_names }

with test_tabs

test "the example in README.md runs as shown" {
  set_time_limit(2m)
  tab = open_marked(
    "Members borrow up to five books. A book goes to many members. Each member has exactly one phone. Some members give us several phones.",
    [
      (1, "Members"), (1, "books"), (1, "borrow"), (1, "up to five"), (2, "many"), (3, "phone"),
      (3, "exactly one"), (4, "phones"), (4, "several"),
    ],
  )
  expect sketch(tab) == ["member (id, phone)", "book (id)", "member_book (member_id, book_id)"]
  expect asked(tab) == [
    "How many phones can one member have?",
    "Must every member borrow at least one book?",
    "For every book, must at least one member borrow that book?",
  ]
  expect tab.texts(css("mark.disputed")) == ["exactly one", "several"]

  tab.click(in_row(asked(tab)[0], "possibly several"))
  expect columns(tab, "member") == ["id"] and columns(tab, "member_phone") == ["member_id", "phone"]
}

fn sketch(tab: BrowserTab) -> List<Text> {
  table_names(tab).map(name => "{name} ({columns(tab, name).join(", ")})")
}

fn mark_vet_surgery(tab: BrowserTab) {
  tab.click("New brief")
  tab.click("Vet surgery")
  for (sentence, noun) in [
    (3, "customer"), (4, "pets"), (4, "client"), (6, "appointments"), (7, "vet"), (8, "medicines"),
  ] {
    mark_word(tab, sentence, noun)
  }

  for (sentence, noun) in [(3, "name"), (3, "address"), (5, "name"), (5, "age"), (6, "fee")] {
    mark_word(tab, sentence, noun)
  }

  // Phone numbers and a start time, and then owns, belongs to, come in for, is handled by,
  // prescribe.
  for (sentence, first, last) in [
    (3, 11, 12), (6, 8, 9), (4, 2, 2), (4, 10, 11), (6, 1, 3), (7, 2, 4), (8, 5, 5),
  ] {
    accept(tab, sentence, first, last)
  }

  // Up to two, one or more, exactly one, one, several, many, and at least two.
  for (sentence, first, last) in [
    (3, 8, 10), (4, 3, 5), (4, 12, 13), (7, 5, 5), (8, 6, 6), (8, 22, 22), (10, 3, 5),
  ] {
    accept(tab, sentence, first, last)
  }
}

test "a practice letter is marked from the suggestions, and its contradictions come out" {
  set_time_limit(2m)
  tab = open_tab("/")
  mark_vet_surgery(tab)
  expect table_names(tab) == [
    "customer", "pet", "appointment", "vet", "medicine", "appointment_medicine",
    "customer_phone_number",
  ]
  expect columns(tab, "pet") == ["id", "name", "age", "customer_id"]
  expect ends(tab, "pet to customer") == ["?", "1"]
    and ends(tab, "customer to pet") == ["?", "1..*"]
  expect tab.texts(css("mark.disputed")) == ["one", "at least two"]

  // "Owns" and "belongs to" are one relationship, read from its two ends.
  tab.click(css("[role=tab]", showing: "Mentor"))
  tab.click("Merge")
  expect ends(tab, "pet to customer") == ["1..*", "1"] and ends(tab, "customer to pet").is_empty()

  // The sentence about couples names none of the things, but the mentor finds its quantity.
  tab.click("“two”")
  tab.type("It answers", "How many customers can own the same pet?")
  tab.click("Mark it")
  expect tab.texts(css("mark.disputed")) == ["exactly one", "one", "two", "at least two"]
  expect columns(tab, "pet") == ["id", "name", "age"]

  tab.click(css("[role=tab]", showing: "Questions"))
  tab.click(in_row("How many customers can own the same pet? What's the fewest?", "Other…"))
  tab.type("Fewest", "At least one")
  tab.type("Most", "Can be several")
  tab.click("Record answer")
  expect columns(tab, "customer_pet") == ["customer_id", "pet_id"]
}

test "clicking and typing at random never breaks the page" {
  set_time_limit(3m)
  open_tab("/").run_random_steps(150)
}
