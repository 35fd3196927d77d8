// What the script does about a pair that has properties, which may come more than once.
import ./assumptions { given }
import ./brief { Brief }
import ./design
import ./email
import ./helpers { AssumedBounds, Changes, Picks, assumption, borrowing, count, library, marked }
import ./meaning { Property, Relationship, Topic }
import ./quantity
import ./questions
import ./sql { read_back, written }
import ./wording

test "a linking table that lets a pair recur doesn't cite the rule that has each pair once" {
  containing = Relationship { from: "order", verb: "contain", to: "tool" }
  text = written(marked([
    :thing("order"),
    :thing("tool"),
    :relationship(containing),
    count(:forward(containing), "several"),
    count(:backward(containing), "several"),
    :property(Property { owner: :relationship(containing), name: "quantity" }, :number),
  ]))

  expect text.contains(
    "Rule: Details of a pair\nCREATE TABLE order_tool (\n  id SERIAL PRIMARY KEY"
  )
  expect not text.contains("Linking table")
}

test "a pair's limit is listed for each time, and what its column keeps isn't listed" {
  grade = Property { owner: :relationship(borrowing), name: "grade" }
  note = Property { ..grade, name: "note" }
  brief = library([
    count(:forward(borrowing), "any number of"),
    count(:backward(borrowing), "any number of"),
    :property(grade, :text),
    count(:property(grade), "one"),
    :property(note, :text),
    count(:property(note), "up to two"),
  ])

  expect read_back(brief).to_check == [
    "How many notes can one member–book pair have each time, where members borrow books? At most two.",
  ]
}

test "a pair that comes only once has a UNIQUE, which cites just what says so while it applies" {
  grade = Property { owner: :relationship(borrowing), name: "grade" }
  var brief = library([
    :property(grade, :text),
    count(:property(grade), "one"),
    :quantity(:recurrence(borrowing), quantity.only_once),
  ])

  expect written(brief).contains("""
    CREATE TABLE member_book (
      id SERIAL PRIMARY KEY,        -- Rule: Details of a pair
      member_id INTEGER NOT NULL,   -- OPEN: “Some” (3), “Some” (6)
      book_id INTEGER NOT NULL,     -- OPEN: “Some” (3), “Some” (6)
      grade TEXT NOT NULL,          -- “Some” (4), “Some” (5)
      UNIQUE (member_id, book_id)   -- “Some” (6)
    );
    """)
  expect read_back(brief).to_check.is_empty()

  brief.answer(:backward(borrowing), helpers.quantity("at most one"))
  expect not written(brief).contains("UNIQUE (") and not written(brief).contains("(6)")
}

test "the client's 'only once' is still kept and cited while an end is assumed to be single" {
  var brief = library([
    :property(Property { owner: :relationship(borrowing), name: "grade" }, :text),
    :quantity(:recurrence(borrowing), quantity.only_once),
  ])
  brief.put_assumption(assumption(:backward(borrowing), "one"))
  book_id = read_back(brief).tables[2].columns[2]
  expect book_id.is_unique
    and book_id.note == "OPEN: ASSUMED: “Some” (3), “Some” (5), an assumption"
}

test "the database takes a pair twice just when it's said or assumed that it may, or that's asked" (
  picks: Picks,
  changes: Changes,
) {
  brief = helpers.worked_on(picks, changes)
  tables = design.tables(brief)
  database = read_back(brief)
  for index, table in tables {
    :relationship(link) = table.concept else continue
    question = "Can the same {link.from} {link.verb} the same {link.to} more than once?"
    is_held = database.tables[index].has_one_row_each()
    expect is_held == (not table.has_id() or is_said_to_come_once(brief, link))
    said = given(brief, :recurrence(link))
    is_allowed = not said.is_empty() and said.all(it => it == quantity.more_than_once)
    expect database.to_ask.has(question) == not (is_held or is_allowed)
  }
}

// "Only once" says so, and so does "only one" at either end, if nothing says otherwise.
fn is_said_to_come_once(brief: Brief, link: Relationship) -> Bool {
  [Topic.forward(link), :backward(link), :recurrence(link)].any(topic => {
    said = given(brief, topic)
    said.any(it => it.most == :up_to(1)) and not said.any(it => it.says_several())
  })
}

test "wherever a pair's property is counted, it's 'each time' just if the pair can come twice" (
  picks: Picks,
  changes: Changes,
  bounds: AssumedBounds,
) {
  brief = each(helpers.worked_on(picks, changes), helpers.assumed_on(picks, changes, bounds))
  tables = design.tables(brief)
  database = read_back(brief)
  lines = (written(brief) + email.text(brief, questions.questions(brief))).lines()
  for index, table in tables {
    :relationship(link) = table.concept else continue
    can_come_twice = not database.tables[index].has_one_row_each()
    for line in lines.filter(it => it.contains(", where {wording.relationship(link)}")) {
      expect line.contains(" each time, where") == can_come_twice
    }
  }
}
