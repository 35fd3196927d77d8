import ./helpers { borrowing, count, library, marked, phone }
import ./meaning { Property, Relationship }

fn written(brief: Brief) -> Text { script(brief, design.tables(brief)) }

test "a script has the tables, their keys, the limits that it can't keep and the open questions" {
  brief = library([
    count(:forward(borrowing), "up to five"),
    count(:backward(borrowing), "any number of"),
    :property(phone, :number),
    count(:property(phone), "one"),
  ])

  expect written(brief) == """
    -- “Some” (1)
    CREATE TABLE member (
      id SERIAL PRIMARY KEY,   -- Rule: Own id
      phone INTEGER NOT NULL   -- “Some” (6), “Some” (7)
    );

    -- “Some” (2)
    CREATE TABLE book (
      id SERIAL PRIMARY KEY   -- Rule: Own id
    );

    -- “Some” (3), “Some” (4), “Some” (5). Rule: Linking table
    CREATE TABLE member_book (
      member_id INTEGER NOT NULL,        -- OPEN: “Some” (3), “Some” (4), “Some” (5)
      book_id INTEGER NOT NULL,          -- OPEN: “Some” (3), “Some” (4), “Some” (5)
      PRIMARY KEY (member_id, book_id)
    );

    ALTER TABLE member_book ADD FOREIGN KEY (member_id) REFERENCES member (id);
    ALTER TABLE member_book ADD FOREIGN KEY (book_id) REFERENCES book (id);

    -- The application has to check these itself:
    -- 1. How many books can one member borrow? At most five.

    -- Still to ask the client:
    -- 1. Must every member borrow at least one book?

    """
}

test "a one-to-one key is unique, and the other side's need for a partner is noted" {
  text = written(library([count(:forward(borrowing), "one"), count(:backward(borrowing), "one")]))
  expect text.contains("book_id INTEGER NOT NULL UNIQUE")
  expect text.ends_with("itself:\n-- 1. How many members can borrow the same book? Exactly one.\n")
}

test "a column whose count is open gets no constraint, and says so" {
  expect written(library([:property(phone, :text)])).contains("phone TEXT              -- OPEN:")
}

test quoted {
  "order"  => `"order"`
  "2nd"    => `"2nd"`
  "café"   => `"café"`
  "border" => "border"
}

test "no name can break out of its quotes or its comment" (name: Text) {
  hostile = "{name}\"\nDROP TABLE x;\r"
  text = written(marked([
    :thing(hostile),
    :property(Property { owner: :thing(hostile), name: hostile }, :text),
  ]))
  for line in text.replace("\r", "\n").lines() {
    expect not line.cut_text("--").0.contains("DROP TABLE")
      and line.cut_text("--").0.count("\"") % 2 == 0
  }
}

test "a linking table that lets a pair recur doesn't cite the rule that has each pair once" {
  containing = Relationship { from: "order", verb: "contain", to: "tool" }
  text = written(marked([
    :thing("order"),
    :thing("tool"),
    :relationship(containing),
    count(:forward(containing), "several"),
    count(:backward(containing), "several"),
    :property(Property { owner: :relationship(containing), name: "quantity" }, :number),
  ]))

  expect text.contains(
    "Rule: Details of a pair\nCREATE TABLE order_tool (\n  id SERIAL PRIMARY KEY"
  )
  expect not text.contains("Linking table")
}
