// An answer overrules only the bounds that it disagrees with.
import test_tabs { BrowserTab, css, open_tab, role }
import ./page_helpers {
  answers, asked, database, mark_word, marked_phrase, open_file, open_with, sql_column, table_names,
}
import ./rules/helpers { count, phone }
import ./rules/meaning { Meaning, Property }

with test_tabs

const first_card = ".question:first-child"

fn offered(tab: BrowserTab) -> List<Text> {
  tab.texts(css(".question.disputed .answers button:not(.ghost)"))
}

// The numbers of the sentences that the dispute quotes.
fn quoted(tab: BrowserTab) -> List<Int> {
  evidence = tab.texts(css(".question.disputed .evidence")).join("")
  evidence.split_text("Sentence ").list().filter_map(part => part.cut(' ').0.to_int())
}

fn answer(tab: BrowserTab, words: Str) {
  tab.click(css("{first_card} .answers button", text: words))
}

fn answer_only_that_there_can_be_none(tab: BrowserTab) {
  answer(tab, "Other…")
  tab.type("Fewest", "Can be none")
  tab.click("Record answer")
}

// All is marked but "may".
fn open_phones() -> BrowserTab {
  named = Meaning.property(phone, :text)
  open_with(
    helpers.marked_letter(
      "Each member has exactly one phone. Members give us several phones. A member may have a phone.",
      [
        (1, "member", :thing("member")),
        (1, "exactly one", count(:property(phone), "exactly one")),
        (1, "phone", named),
        (2, "several", count(:property(phone), "several")),
        (2, "phones", named),
        (3, "phone", named),
      ],
    )
  )
}

test "an answer about the fewest leaves the dispute about the most" {
  tab = open_phones()
  mark_word(tab, 3, "may")
  answer(tab, "possibly none")
  expect quoted(tab) == [1, 2] and offered(tab) == ["at most one", "possibly several"]
  expect sql_column(database(tab), "member", "phone").note.starts_with("OPEN: “exactly one” (1)")

  answer(tab, "at most one")
  expect asked(tab).is_empty() and not sql_column(database(tab), "member", "phone").is_required
}

test "an answer about the most leaves the dispute about the fewest" {
  tab = open_phones()
  mark_word(tab, 3, "may")
  answer(tab, "possibly several")
  expect quoted(tab) == [1, 3] and offered(tab) == ["at least one", "possibly none"]
}

test "the other bound of an earlier answer stands, and goes on overruling" {
  tab = open_phones()
  answer(tab, "exactly one")
  mark_word(tab, 3, "may")
  answer(tab, "possibly none")
  expect table_names(tab) == ["member"]
    and not sql_column(database(tab), "member", "phone").is_required
  expect tab.texts(css("mark.overruled")) == ["several"] and asked(tab).is_empty()

  for _ in 0..2 { tab.click(css(".slip li:first-child button")) }
  expect quoted(tab) == [1, 2, 3] and tab.count(css(".slip")) == 0
}

test "an answer that was cut down stays so when the later one is withdrawn, until Undo" {
  phones = "How many phones can one member have?"
  tab = open_phones()
  answer(tab, "exactly one")
  mark_word(tab, 3, "may")
  answer(tab, "possibly none")
  tab.click(css(".slip li:last-child button"))
  expect answers(tab) == ["{phones} At most one."]
  expect tab.texts(css("mark.overruled")) == ["several"] and tab.count(css(".remnant")) == 0
  expect quoted(tab) == [1, 3] and offered(tab) == ["exactly one", "possibly none"]
  expect not tab.has_text(css(".question.disputed .evidence"), "The client answered")

  for _ in 0..2 { tab.click("Undo") }
  expect answers(tab) == ["{phones} Exactly one."]
  expect tab.texts(css(".question.disputed .evidence")) == [
    "These disagree. Sentence 1 says “exactly one”. Sentence 3 says “may”. The client answered “exactly one”.",
  ]
}

test "the email, a tick and the SQL all go by what's left of a mark" {
  set_time_limit(2m)
  tab = open_phones()
  mark_word(tab, 3, "may")
  answer(tab, "possibly none")
  tab.click("Result")
  tab.click("Copy as an email")
  tab.click("Close")
  expect tab.copied() == """
    Hello,

    Thank you for your letter. Before we build anything, could you help us with these?

    1. How many phones can one member have?
       We may have misunderstood, since you told us “Each member has exactly one phone.” and “Members give us several phones.”

    Many thanks!
    """

  tab.click(marked_phrase(1, "phone"))
  tab.click("Tells them apart")
  expect tab.texts(css(".shortfall"))
    == ["It's unique, but isn't required, since the client said that there can be none."]
  tab.click("Save")
  answer(tab, "possibly several")
  stored = sql_column(database(tab), "member_phone", "phone")
  expect asked(tab).is_empty() and stored.is_required and stored.is_unique
  expect not tab.downloads()[0].text().contains("exactly one")
}

test "the example's teachers are still disputed once there can be none" {
  tab = open_tab("/")
  answer_only_that_there_can_be_none(tab)
  expect quoted(tab) == [6, 11] and not table_names(tab).has("class_teacher")
}

test "a dispute says what's left of a sentence, until the answer is withdrawn" {
  tab = open_phones()
  answer_only_that_there_can_be_none(tab)
  expect tab.texts(css(".question .evidence")) == [
    "These disagree. Sentence 1 says “exactly one”. What's left of it is “at most one”. Sentence 2 says “several”.",
  ]

  tab.click("Withdraw")
  answer(tab, "Other…")
  tab.type("Fewest", "At least one")
  tab.click("Record answer")
  expect quoted(tab) == [1, 2] and offered(tab) == ["exactly one", "possibly several"]
}

test "the letter and the trace show what's left of a mark, and it's read aloud" {
  tab = open_phones()
  expect tab.count(css(".remnant")) == 0
  answer_only_that_there_can_be_none(tab)
  expect tab.texts(css("#sentence-0 mark.disputed + .remnant")) == ["still “at most one”"]
  tab.click(marked_phrase(1, "exactly one"))
  expect tab.has_text(
    css("#letter [role=status]"),
    "Exactly one. What's left of it is “at most one”.",
  )
  tab.click("Close")
  tab.click(role(:tab, "Trace"))
  tab.click("member.phone")
  expect tab.texts(css("blockquote .remnant")) == ["still “at most one”"]

  // The second answer takes the rest.
  tab.click(css("[role=tab]", showing: "Questions"))
  answer(tab, "possibly several")
  expect tab.count(css(".remnant")) == 0 and tab.texts(css("mark.overruled")) == ["exactly one"]
}

// As the page wrote it when an answer overruled the whole of a mark.
const brief_with_old_answer = """
  \{"title":"Old","sentences":[\{"words":[\{"before":"","text":"Members"},
  \{"before":": ","text":"one"},\{"before":" ","text":"phone"}],"ending":".",
  "starts_paragraph":true}],"marks":[
  \{"span":\{"sentence":0,"first":0,"last":0},"meaning":\{"thing":"member"}},
  \{"span":\{"sentence":0,"first":1,"last":1},"meaning":\{"quantity":[
  \{"property":\{"owner":\{"thing":"member"},"name":"phone"}},\{"least":1,"most":\{"up_to":1}}]}},
  \{"span":\{"sentence":0,"first":2,"last":2},"meaning":\{"property":[
  \{"owner":\{"thing":"member"},"name":"phone"},"text"]}}],
  "answers":[\{"topic":\{"property":\{"owner":\{"thing":"member"},"name":"phone"}},
  "quantity":\{"least":0},"overrules":[
  \{"span":\{"sentence":0,"first":1,"last":1},"meaning":\{"quantity":[
  \{"property":\{"owner":\{"thing":"member"},"name":"phone"}},\{"least":1,"most":\{"up_to":1}}]}}]}]}
  """

test "a brief that was saved earlier opens, and its mark keeps the other bound" {
  tab = open_tab("/")
  open_file(tab, brief_with_old_answer.bytes)
  expect tab.texts(css(".remnant")) == ["still “at most one”"] and asked(tab).is_empty()
}

test "a fewest above one still says 'several' when only the fewest is overruled" {
  shirt = Property { owner: :thing("team"), name: "shirt" }
  tab = open_with(
    helpers.marked_letter("Each team has at least four shirts. A team has at most one shirt.", [
      (1, "team", :thing("team")),
      (1, "at least four", count(:property(shirt), "at least four")),
      (1, "shirts", :property(shirt, :text)),
      (2, "at most one", count(:property(shirt), "at most one")),
    ])
  )

  answer_only_that_there_can_be_none(tab)
  expect offered(tab) == ["possibly several", "at most one"]
}
