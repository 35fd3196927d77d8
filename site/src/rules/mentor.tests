import json
import ./draft { Bounds }
import ./helpers { at, borrowing, count, library, phone }
import ./samples

// The start of each remark, after the number of its sentence.
fn remarks(brief: Brief) -> List<Text> {
  advice(brief).map(it => "{it.span.number()} {it.text.words().list()[..4].join(" ")}")
}

fn remark_on(brief: Brief, sentence: Size) -> Text {
  advice(brief).first_where(it => it.span.sentence == sentence)?.text else ""
}

test "the worked example has the loose ends that it was left with" {
  expect remarks(samples.worked_example())
    == ["6 This table has only", "7 Are tutors and teachers", "10 This looks like a"]
}

test "a letter with no marks gets no advice" {
  expect advice(Brief("Vets", samples.Practice.vets.text)).is_empty()
}

test "a thing that sounds like a property, or that's linked to nothing, is pointed out" {
  brief = library([:thing("email address"), :thing("shelf")])
  expect remark_on(brief, 3).starts_with("This sounds like a detail")
  expect remark_on(brief, 4).starts_with("Nothing links shelves")
}

test "a property that repeats a table, or that can be worked out, is pointed out" {
  brief = library([
    :property(Property { ..phone, name: "book" }, :text),
    :property(Property { ..phone, name: "age" }, :number),
    :property(phone, :text),
  ])

  expect remark_on(brief, 3).starts_with("There's already a table of books")
  expect remark_on(brief, 4).starts_with("This can probably be worked out")
  expect remark_on(brief, 5) == ""
}

test "the second of two relationships between the same things is offered a merge" {
  lending = Relationship { from: "book", verb: "go to", to: "member" }
  merges = advice(library([:relationship(lending)])).filter_map(it => it.merge)
  expect merges == [:relationship(lending, borrowing)]
}

test "a quantity that's misread or hedged is pointed out" {
  var brief = library([])
  brief.add_text("Several are lent. One is usually enough.")
  brief.add_mark(at(3), count(:forward(borrowing), "at most one"))
  brief.add_mark(at(4), count(:forward(borrowing), "one"))
  expect remark_on(brief, 3)
    == "You've marked this as “at most one”, but I read it as “possibly several”."
  expect remark_on(brief, 4).starts_with("The sentence says “usually”")
}

test "so is a misreading of how often a pair comes" {
  var brief = library([:property(Property { owner: :relationship(borrowing), name: "due" }, :date)])
  brief.add_text("Again they come.")
  brief.add_mark(at(4), count(:recurrence(borrowing), "at most one"))
  expect remark_on(brief, 4)
    == "You've marked this as “only once”, but I read it as “more than once”."
}

test "a count of recurring that's out of the design is given the true reason" {
  var brief = library([count(:recurrence(borrowing), "several")])
  expect remark_on(brief, 3).starts_with("This is out of the design for now")
  brief.remove_mark(at(2))
  expect remark_on(brief, 3).starts_with("What this hangs from is no longer marked")
}

test "the whole of an unmarked quantity is found, and so is a sentence that was skipped" {
  var brief = library([])
  brief.add_text("Members take no more than three. Books are heavy. We have two cats.")
  later = advice(brief).filter(it => it.span.sentence >= 3)
  expect later.map(it => brief.phrase(it.span)) == ["no more than three", "Books", "two"]
}

test "any marks at all can be advised on, and each remark can be dismissed" (picks: helpers.Picks) {
  var brief = helpers.generated(picks)
  brief.dismissed = advice(brief).map(it => it.id())
  expect advice(brief).is_empty()
}

test "a thing that's kept apart from its synonym is then advised on by itself" {
  var brief = samples.worked_example()
  brief.dismissed = advice(brief).map(it => it.id())
  expect remarks(brief) == ["7 Nothing links tutors to"]
}

test "two links from a thing to itself aren't offered a merge, since they may run opposite ways" {
  sponsoring = Relationship { from: "member", verb: "sponsor", to: "member" }
  brief = library([
    :relationship(sponsoring),
    :relationship(Relationship { ..sponsoring, verb: "report to" }),
  ])
  expect advice(brief).all(it => it.merge is none)
}

table Lead  | text: Str {
  bare      | ""
  up_to     | "up to "
  at_least  | "at least "
  longest   | "no more than "
  two_ended | "between 1 and "
}

// A letter that was pasted while a comma still ended a word keeps its numbers in pieces.
fn with_sentence(text: Str, is_in_pieces: Bool) -> Brief {
  var brief = library([])
  brief.add_text(text)
  if not is_in_pieces { return brief }
  var file = json.encode(brief)
  for word in brief.sentences[3].words {
    pieces = word.text.replace(",", `"},{"before":",","text":"`)
    file = file.replace("\"text\":\"{word.text}\"", "\"text\":\"{pieces}\"")
  }

  json.try_decode<Brief>(file) else panic("only the last sentence's words have changed")
}

// The words that the mentor points at in the last sentence, and the bounds that the form suggests.
fn pointed_at(brief: Brief) -> List<(Text, Bounds)> {
  advice(brief)
    .filter(it => it.span.sentence == 3)
    .map(it => (brief.phrase(it.span), suggest.draft(brief, it.span).bounds))
}

test "a limit is pointed at and suggested the same with commas in it as without" (
  n: u32,
  lead: Lead,
  is_in_pieces: Bool,
) {
  limit = Int(n) + 1000
  phrase = "{lead.text}{limit.with_commas()}"
  expect pointed_at(with_sentence("We seat {phrase}, they say.", is_in_pieces))
    == [(phrase, Bounds.of(helpers.quantity("{lead.text}{limit}")))]
}

const unreadable_numbers: List<Text> = [
  "1,5", "0,500", "1,0000", "1,00,000", "1,000.50", "2.5", "1 000", "1/2", "10:30", "2 million",
  "two hundred", "twenty five", "twenty-five", "a hundred and five", "one thousand two hundred",
  "two dozen", "99,999,999,999,999,999,999",
]

test "no part of a number that can't be read is pointed at, or given bounds by the form" {
  (number, lead) = (each(unreadable_numbers), each(Lead.bare, Lead.up_to))
  brief = with_sentence("Seat {lead.text}{number}.", each(true, false))
  expect pointed_at(brief) == []
  size = brief.sentences[3].words.size
  for last in 0..size {
    for first in 0..=last {
      expect suggest.draft(brief, Span { sentence: 3, first, last }).bounds == Bounds {}
    }
  }
}

test "numbers that are only near each other are each pointed at" {
  brief = with_sentence("Seat up to two 10 kg cats, 3, 400 or more, and in 2024 500.", false)
  expect pointed_at(brief).map(it => it.0) == ["up to two", "10", "3", "400 or more", "2024", "500"]
}

test "a saved mark on part of a number stays on its words, and the mentor gives no reading of it" {
  var brief = with_sentence("Seat up to 1,000.", true)
  brief.add_mark(Span { sentence: 3, first: 1, last: 3 }, count(:forward(borrowing), "up to 1,000"))
  opened = json.decode<Brief>(json.encode(brief))
  expect opened.phrase(opened.marks[3].span) == "up to 1" and pointed_at(opened) == []
}

table Neighbor | text: Str | denies: Bool {
  no           | "no"      | true
  not_word     | "NOT"     | true
  never_word   | "Never"   | true
  cannot       | "cannot"  | true
  nobody       | "nobody"  | true
  none_word    | "none"    | true
  plain_quote  | "can't"   | true
  curly_quote  | "doesn’t" | true
  note         | "note"    | false
  want         | "want"    | false
  nothing      | "nothing" | false
  can          | "can"     | false
}

type Neighbors = List<Neighbor> where it.size <= 3

test "'more than one' and 'more than once' are read just when no earlier word denies them" (
  before: Neighbors,
  after: Neighbors,
  is_of_times: Bool,
) {
  (phrase, topic) = if is_of_times {
    ("more than once", Topic.recurrence(borrowing))
  } else {
    (each("more than one", "More than 1"), Topic.forward(borrowing))
  }

  var brief = library([:property(Property { owner: :relationship(borrowing), name: "due" }, :date)])
  brief.add_text("No, not this sentence.")
  brief.add_text((before.map(it => it.text) + [phrase] + after.map(it => it.text)).join(" "))
  span = Span { sentence: 5, first: before.size, last: before.size + 2 }
  is_read = not before.any(it => it.denies)
  suggested = suggest.draft(brief, span)
  expect suggested.kind == :quantity
  expect (suggested.bounds != Bounds {} or suggested.times != :unsaid) == is_read
  expect (suggested.topic == :recurrence(borrowing)) == is_of_times

  brief.add_mark(span, count(topic, "at most one"))
  expect advice(brief).any(it => it.span == span) == is_read
}
