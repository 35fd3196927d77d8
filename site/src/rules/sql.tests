import ./helpers {
  AssumedBounds, Changes, Picks, assumption, borrowing, count, library, marked, phone,
}
import ./meaning { Property }
import ./sql_reader

pub fn written(brief: Brief) -> Text { script(brief, design.tables(brief)) }

pub fn read_back(brief: Brief) -> sql_reader.Database { sql_reader.read(written(brief)) }

test "a script has the tables, their keys, the limits that it can't keep and the open questions" {
  brief = library([
    count(:forward(borrowing), "up to five"),
    count(:backward(borrowing), "any number of"),
    :property(phone, :number),
    count(:property(phone), "one"),
  ])

  expect written(brief) == """
    -- “Some” (1)
    CREATE TABLE member (
      id SERIAL PRIMARY KEY,   -- Rule: Own id
      phone INTEGER NOT NULL   -- “Some” (6), “Some” (7)
    );

    -- “Some” (2)
    CREATE TABLE book (
      id SERIAL PRIMARY KEY   -- Rule: Own id
    );

    -- “Some” (3), “Some” (4), “Some” (5). Rule: Linking table
    CREATE TABLE member_book (
      member_id INTEGER NOT NULL,        -- OPEN: “Some” (3), “Some” (4), “Some” (5)
      book_id INTEGER NOT NULL,          -- OPEN: “Some” (3), “Some” (4), “Some” (5)
      PRIMARY KEY (member_id, book_id)
    );

    ALTER TABLE member_book ADD FOREIGN KEY (member_id) REFERENCES member (id);
    ALTER TABLE member_book ADD FOREIGN KEY (book_id) REFERENCES book (id);

    -- The application has to check these itself:
    -- 1. How many books can one member borrow? At most five.

    -- Still to ask the client:
    -- 1. Must every member borrow at least one book?

    """
}

test "a one-to-one key is unique, and the other side's need for a partner is noted" {
  text = written(library([count(:forward(borrowing), "one"), count(:backward(borrowing), "one")]))
  expect text.contains("book_id INTEGER NOT NULL UNIQUE")
  expect text.ends_with("itself:\n-- 1. How many members can borrow the same book? Exactly one.\n")
}

test "a column whose count is open gets no constraint, and says so" {
  expect written(library([:property(phone, :text)])).contains("phone TEXT              -- OPEN:")
}

test quoted {
  "order"  => `"order"`
  "2nd"    => `"2nd"`
  "café"   => `"café"`
  "border" => "border"
}

test "no name can break out of its quotes or its comment" (name: Text) {
  hostile = "{name}\"\nDROP TABLE x;\r"
  text = written(marked([
    :thing(hostile),
    :property(Property { owner: :thing(hostile), name: hostile }, :text),
  ]))
  for line in text.replace("\r", "\n").lines() {
    expect not line.cut_text("--").0.contains("DROP TABLE")
      and line.cut_text("--").0.count("\"") % 2 == 0
  }
}

test "the script reads back as the design's tables, keys and questions" (
  picks: Picks,
  changes: Changes,
) {
  brief = helpers.worked_on(picks, changes)
  tables = design.tables(brief)
  asked = questions.questions(brief)
  database = read_back(brief)
  titles = names.of_tables(tables)
  expect database.tables.map(table => table.name) == titles
  expect database.to_ask == asked.map(it => wording.question(brief, it))
  for index, table in tables {
    stored = database.tables[index]
    expect stored.columns.map(column => column.name) == names.of_columns(table)
    keys = stored.columns.filter(it => it.references is not none).map(it => it.name)
    expect stored.uniques.map(it => it.columns)
      == if table.has_unique_pair { [keys].list() } else { [] }
    for position, column in table.columns {
      found = stored.columns[position]
      if column.role is :value(property) {
        expect brief.marks.any(
          mark => mark.meaning is :property(marked, chosen)
            and marked == property
            and chosen.sql == found.type_name
        )
      }

      expect found.is_key == table.is_key(column)
      expect found.is_required == (column.is_required == true)
      expect found.is_unique == (column.is_unique == true)
      expect found.references.map(name => tables[titles.find(name) else -1].concept)
        == column.target()
      expect found.note.starts_with("OPEN: ")
        == (column.role is not :id(_) and asked.any(it => it.topic.concept() == column.concept()))
    }
  }
}

test "each count that was given is kept by a constraint, or is listed for the application" (
  picks: Picks,
  changes: Changes,
) {
  brief = helpers.worked_on(picks, changes)
  tables = design.tables(brief)
  database = read_back(brief)
  var left_over = List<Text>()
  for topic in outline.topics(brief) {
    said = quantity.combined(given(brief, topic)) else continue
    (fewest, is_single) = kept(tables, database, topic)
    expect fewest <= (said.least else 0)
    if said.most == :up_to(1) { expect is_single }
    if said.says_several() { expect not is_single }
    if fewest < (said.least else 0) or (said.most is some(:up_to(_)) and not is_single) {
      parts = assumptions.in_force_on(brief, topic).map(it => wording.count(topic, it.quantity))
      named = if brief.said(topic).is_empty() { "" } else { ": {parts.join("; ")}" }
      label = if parts.is_empty() { "" } else { " (ASSUMED{named})" }
      left_over.push(wording.meaning(brief, :quantity(topic, said)) + label)
    }
  }

  expect database.to_check == left_over
}

// The fewest that the database insists on for a count, and whether it allows only one.
fn kept(tables: [Table], database: sql_reader.Database, topic: Topic) -> (Int, Bool) {
  (partner, counter): (schema.Role, schema.Role) = match topic {
    :forward(link) => (:to_end(link), :from_end(link))
    :backward(link) => (:from_end(link), :to_end(link))
    :property(property) => (:value(property), :owner(property))
    :recurrence(link) => {
      at = schema.position(tables, :relationship(link))
      return (0, database.tables[at].has_one_row_each())
    }
  }

  for index, table in tables {
    columns = database.tables[index].columns
    if table.columns.find_where(it => it.role == counter) is some(at) {
      return (0, columns[at].is_unique)
    }

    // A column has one value for each row, and a pair has a row for each time that it comes.
    if table.columns.find_where(it => it.role == partner) is some(at) {
      return (if columns[at].is_required { 1 } else { 0 }, true)
    }
  }

  (0, false)
}

test "the script labels and lists what's assumed, and calls none of it the client's" {
  var brief = library([count(:forward(borrowing), "up to five"), :property(phone, :text)])
  brief.put_assumption(assumption(:property(phone), "one or more"))
  brief.put_assumption(assumption(:forward(borrowing), "must"))
  brief.put_assumption(assumption(:backward(borrowing), "at most one"))
  expect written(brief) == """
    -- “Some” (1)
    CREATE TABLE member (
      id SERIAL PRIMARY KEY   -- Rule: Own id
    );

    -- “Some” (2)
    CREATE TABLE book (
      id SERIAL PRIMARY KEY,  -- Rule: Own id
      member_id INTEGER       -- OPEN: ASSUMED: “Some” (3), “Some” (4), an assumption
    );

    -- “Some” (5), an assumption. Rule: Several values
    CREATE TABLE member_phone (
      member_id INTEGER NOT NULL,      -- ASSUMED: “Some” (5), an assumption
      phone TEXT NOT NULL,             -- ASSUMED: “Some” (5), an assumption
      PRIMARY KEY (member_id, phone)
    );

    ALTER TABLE book ADD FOREIGN KEY (member_id) REFERENCES member (id);
    ALTER TABLE member_phone ADD FOREIGN KEY (member_id) REFERENCES member (id);

    -- The application has to check these itself:
    -- 1. How many books can one member borrow? From one to five. (ASSUMED: at least one)
    -- 2. How many phones can one member have? One or more. (ASSUMED)

    -- Still to ask the client:
    -- 1. For every book, must at least one member borrow that book?

    -- Assumed, for the client to confirm:
    -- 1. How many books can one member borrow? At least one.
    -- 2. How many members can borrow the same book? At most one.
    -- 3. How many phones can one member have? One or more.

    """
}

test "just the assumptions in force are listed, and just what rests on one is labelled" (
  picks: Picks,
  changes: Changes,
  bounds: AssumedBounds,
) {
  brief = helpers.assumed_on(picks, changes, bounds)
  tables = design.tables(brief)
  database = read_back(brief)
  standing = brief.assumptions.filter(it => assumptions.objection(brief, it) is none)
  stated = Set.of(standing.map(it => wording.meaning(brief, :quantity(it.topic, it.quantity))))
  expect Set.of(database.assumed) == stated and database.assumed.size == stated.size
  if standing.is_empty() {
    expect written(brief) == written(brief.without_assumptions())
  }

  for index, table in tables {
    stored = database.tables[index]
    expect stored.note.contains("an assumption")
      == standing.any(it => it.topic.concept() == table.concept)
    for position, column in table.columns {
      note = stored.columns[position].note
      is_assumed =
        column.role is not :id(_) and standing.any(it => it.topic.concept() == column.concept())
      expect note.contains("ASSUMED") == is_assumed and note.contains("an assumption") == is_assumed
      if note.contains("the client's") {
        expect brief.answers.any(it => it.topic.concept() == column.concept())
      }
    }
  }
}
