import ./email
import ./helpers { Changes, Guesses, Picks, assumption, borrowing, count, library, marked, phone }
import ./meaning { Meaning, Property, Relationship }
import ./sql_reader

fn written(brief: Brief) -> Text { script(brief, design.tables(brief)) }

test "a script has the tables, their keys, the limits that it can't keep and the open questions" {
  brief = library([
    count(:forward(borrowing), "up to five"),
    count(:backward(borrowing), "any number of"),
    :property(phone, :number),
    count(:property(phone), "one"),
  ])

  expect written(brief) == """
    -- “Some” (1)
    CREATE TABLE member (
      id SERIAL PRIMARY KEY,   -- Rule: Own id
      phone INTEGER NOT NULL   -- “Some” (6), “Some” (7)
    );

    -- “Some” (2)
    CREATE TABLE book (
      id SERIAL PRIMARY KEY   -- Rule: Own id
    );

    -- “Some” (3), “Some” (4), “Some” (5). Rule: Linking table
    CREATE TABLE member_book (
      member_id INTEGER NOT NULL,        -- OPEN: “Some” (3), “Some” (4), “Some” (5)
      book_id INTEGER NOT NULL,          -- OPEN: “Some” (3), “Some” (4), “Some” (5)
      PRIMARY KEY (member_id, book_id)
    );

    ALTER TABLE member_book ADD FOREIGN KEY (member_id) REFERENCES member (id);
    ALTER TABLE member_book ADD FOREIGN KEY (book_id) REFERENCES book (id);

    -- The application has to check these itself:
    -- 1. How many books can one member borrow? At most five.

    -- Still to ask the client:
    -- 1. Must every member borrow at least one book?

    """
}

test "a one-to-one key is unique, and the other side's need for a partner is noted" {
  text = written(library([count(:forward(borrowing), "one"), count(:backward(borrowing), "one")]))
  expect text.contains("book_id INTEGER NOT NULL UNIQUE")
  expect text.ends_with("itself:\n-- 1. How many members can borrow the same book? Exactly one.\n")
}

test "a column whose count is open gets no constraint, and says so" {
  expect written(library([:property(phone, :text)])).contains("phone TEXT              -- OPEN:")
}

test quoted {
  "order"  => `"order"`
  "2nd"    => `"2nd"`
  "café"   => `"café"`
  "border" => "border"
}

test "no name can break out of its quotes or its comment" (name: Text) {
  hostile = "{name}\"\nDROP TABLE x;\r"
  text = written(marked([
    :thing(hostile),
    :property(Property { owner: :thing(hostile), name: hostile }, :text),
  ]))
  for line in text.replace("\r", "\n").lines() {
    expect not line.cut_text("--").0.contains("DROP TABLE")
      and line.cut_text("--").0.count("\"") % 2 == 0
  }
}

test "a linking table that lets a pair recur doesn't cite the rule that has each pair once" {
  containing = Relationship { from: "order", verb: "contain", to: "tool" }
  text = written(marked([
    :thing("order"),
    :thing("tool"),
    :relationship(containing),
    count(:forward(containing), "several"),
    count(:backward(containing), "several"),
    :property(Property { owner: :relationship(containing), name: "quantity" }, :number),
  ]))

  expect text.contains(
    "Rule: Details of a pair\nCREATE TABLE order_tool (\n  id SERIAL PRIMARY KEY"
  )
  expect not text.contains("Linking table")
}

test "a pair's limit is listed for each time, and what its column keeps isn't listed" {
  grade = Property { owner: :relationship(borrowing), name: "grade" }
  note = Property { ..grade, name: "note" }
  brief = library([
    count(:forward(borrowing), "any number of"),
    count(:backward(borrowing), "any number of"),
    :property(grade, :text),
    count(:property(grade), "one"),
    :property(note, :text),
    count(:property(note), "up to two"),
  ])

  expect sql_reader.read(written(brief)).to_check == [
    "How many notes can one member–book pair have each time, where members borrow books? At most two.",
  ]
}

test "a pair that comes only once has a UNIQUE, which cites just what says so while it applies" {
  grade = Property { owner: :relationship(borrowing), name: "grade" }
  var brief = library([
    :property(grade, :text),
    count(:property(grade), "one"),
    :quantity(:recurrence(borrowing), quantity.only_once),
  ])

  expect written(brief).contains("""
    CREATE TABLE member_book (
      id SERIAL PRIMARY KEY,        -- Rule: Details of a pair
      member_id INTEGER NOT NULL,   -- OPEN: “Some” (3), “Some” (6)
      book_id INTEGER NOT NULL,     -- OPEN: “Some” (3), “Some” (6)
      grade TEXT NOT NULL,          -- “Some” (4), “Some” (5)
      UNIQUE (member_id, book_id)   -- “Some” (6)
    );
    """)
  expect sql_reader.read(written(brief)).to_check.is_empty()

  brief.answer(:backward(borrowing), helpers.quantity("at most one"))
  expect not written(brief).contains("UNIQUE (") and not written(brief).contains("(6)")
}

// Each of `from` has this many of `to`.
fn needing(from: Str, verb: Str, how_many: Str, to: Str) -> List<Meaning> {
  link = Relationship { from, verb, to }
  [:thing(from), :thing(to), :relationship(link), count(:forward(link), how_many)]
}

fn alterations(brief: Brief) -> List<Text> {
  written(brief).lines().filter(line => line.starts_with("ALTER")).map(line => "{line}")
}

const deferred = " DEFERRABLE INITIALLY DEFERRED;  -- Rule: Ring of keys"

test "two tables that require each other have both keys deferred, until one key is optional" {
  working = needing("employee", "work in", "exactly one", "department")
  brief = marked(working + needing("department", "be run by", "exactly one", "employee"))
  expect written(brief).contains("department_id INTEGER NOT NULL")
  expect written(brief).contains("employee_id INTEGER NOT NULL")
  expect alterations(brief) == [
    "ALTER TABLE employee ADD FOREIGN KEY (department_id) REFERENCES department (id){deferred}",
    "ALTER TABLE department ADD FOREIGN KEY (employee_id) REFERENCES employee (id){deferred}",
  ]

  loosened = marked(working + needing("department", "be run by", "none or one", "employee"))
  expect alterations(loosened) == [
    "ALTER TABLE employee ADD FOREIGN KEY (department_id) REFERENCES department (id);",
    "ALTER TABLE department ADD FOREIGN KEY (employee_id) REFERENCES employee (id);",
  ]
}

test "a ring through three tables is deferred, and a key that only leads into it isn't" {
  brief = marked(
    needing("team", "have", "exactly one", "coach")
      + needing("coach", "join", "exactly one", "club")
      + needing("club", "field", "exactly one", "team")
      + needing("player", "play for", "exactly one", "team")
  )

  expect alterations(brief) == [
    "ALTER TABLE team ADD FOREIGN KEY (coach_id) REFERENCES coach (id){deferred}",
    "ALTER TABLE coach ADD FOREIGN KEY (club_id) REFERENCES club (id){deferred}",
    "ALTER TABLE club ADD FOREIGN KEY (team_id) REFERENCES team (id){deferred}",
    "ALTER TABLE player ADD FOREIGN KEY (team_id) REFERENCES team (id);",
  ]
}

test "a required key to its own table is deferred, and an optional one beside it isn't" {
  brief = marked(
    needing("clerk", "obey", "exactly one", "clerk")
      + needing("clerk", "help", "at most one", "clerk")
  )

  expect alterations(brief) == [
    "ALTER TABLE clerk ADD FOREIGN KEY (obey_clerk_id) REFERENCES clerk (id){deferred}",
    "ALTER TABLE clerk ADD FOREIGN KEY (help_clerk_id) REFERENCES clerk (id);",
  ]
}

test "the script reads back as the design's tables, keys and questions" (
  picks: Picks,
  changes: Changes,
) {
  brief = helpers.worked_on(picks, changes)
  tables = design.tables(brief)
  asked = questions.questions(brief)
  database = sql_reader.read(script(brief, tables))
  titles = names.of_tables(tables)
  expect database.tables.map(table => table.name) == titles
  expect database.to_ask == asked.map(it => wording.question(brief, it))
  for index, table in tables {
    stored = database.tables[index]
    expect stored.columns.map(column => column.name) == names.of_columns(table)
    keys = stored.columns.filter(it => it.references is not none).map(it => it.name)
    expect stored.uniques.map(it => it.columns)
      == if table.has_unique_pair { [keys].list() } else { [] }
    for position, column in table.columns {
      found = stored.columns[position]
      if column.role is :value(property) {
        expect brief.marks.any(
          mark => mark.meaning is :property(marked, chosen)
            and marked == property
            and chosen.sql == found.type_name
        )
      }

      expect found.is_key == table.is_key(column)
      expect found.is_required == (column.is_required == true)
      expect found.is_unique == (column.is_unique == true)
      expect found.references.map(name => tables[titles.find(name) else -1].concept)
        == column.target()
      expect found.note.starts_with("OPEN: ")
        == (column.role is not :id(_) and asked.any(it => it.topic.concept() == column.concept()))
    }
  }
}

test "each table and column cites the sentences that name it, and its own rule" (
  picks: Picks,
  changes: Changes,
) {
  brief = helpers.worked_on(picks, changes)
  tables = design.tables(brief)
  database = sql_reader.read(script(brief, tables))
  var parts = List<trace.Origin>()
  for index, table in tables {
    stored = database.tables[index]
    expect cites(stored.note, brief, table.concept)
    expect stored.note.cut_text(". Rule: ").1 == table.rule?.title
    parts.push(trace.Origin { part: stored.name, concept: table.concept, rule: table.rule })
    for position, column in table.columns {
      found = stored.columns[position]
      expect if column.role is :id(_) {
        found.note == "Rule: {column.rule.title}"
      } else {
        cites(found.note, brief, column.concept())
      }

      parts.push(trace.Origin {
        part: "{stored.name}.{found.name}",
        concept: column.concept(),
        rule: column.rule,
      })

      is_ticked = column.role is :value(property) and brief.ticked.has(property)
      expect found.note.ends_with(". Rule: Tells them apart") == is_ticked
      if is_ticked {
        part = "{stored.name}.{found.name} UNIQUE"
        parts.push(trace.Origin { part, concept: column.concept(), rule: :tells_apart })
      }

      if found.is_deferred {
        part = "{stored.name}.{found.name} DEFERRED"
        is_assumed_ring = (found.key_note else "").ends_with("assumption")
        parts.push(trace.Origin {
          part,
          concept: column.concept(),
          rule: :ring_of_keys,
          is_assumed_ring,
        })
      }
    }

    for unique in stored.uniques {
      part = "{stored.name} UNIQUE ({unique.columns.join(", ")})"
      origin = trace.Origin {
        part,
        concept: table.concept,
        rule: :pair_details,
        is_unique_pair: true,
      }

      expect unique.note.trim_prefix("ASSUMED: ") == origin.phrases(brief)
        and cites_only_once(unique.note, brief, table.concept)
      parts.push(origin)
    }
  }

  // The Trace tab lists the same parts.
  expect trace.origins(brief, tables) == parts
}

fn cites_only_once(note: Str, brief: Brief, concept: Concept) -> Bool {
  :relationship(link) = concept else return false
  if assumptions.is_assumed(brief, :recurrence(link)) { return note == "ASSUMED: an assumption" }
  saying = brief.marks.filter(
    mark => mark.meaning == :quantity(:recurrence(link), quantity.only_once)
      and brief.overruling(mark) != :wholly
  )
  cited = saying.map(mark => "“Some” ({mark.span.sentence + 1})")
    + brief.answers_on(:recurrence(link)).map(_ => "the client's answer")
  not cited.is_empty() and note == cited.join(", ")
}

fn cites(note: Str, brief: Brief, concept: Concept) -> Bool {
  naming = brief.marks_of(concept)
  counting = brief.marks.filter(
    mark => concept.topics().any(topic => mark.quantity_of(topic) is not none)
      and brief.overruling(mark) != :wholly
      and not outline.is_loose(brief, mark)
  )
  not naming.is_empty()
    and note.count("“") == naming.size + counting.size
    and (naming + counting).all(mark => note.contains("“Some” ({mark.span.sentence + 1})"))
}

test "each count that was given is kept by a constraint, or is listed for the application" (
  picks: Picks,
  changes: Changes,
) {
  brief = helpers.worked_on(picks, changes)
  tables = design.tables(brief)
  database = sql_reader.read(script(brief, tables))
  var left_over = List<Text>()
  for topic in outline.topics(brief) {
    said = quantity.combined(given(brief, topic)) else continue
    (fewest, is_single) = kept(tables, database, topic)
    expect fewest <= (said.least else 0)
    if said.most == :up_to(1) { expect is_single }
    if said.says_several() { expect not is_single }
    if fewest < (said.least else 0) or (said.most is some(:up_to(_)) and not is_single) {
      parts = assumptions.in_force_on(brief, topic).map(it => wording.count(topic, it.quantity))
      named = if brief.said(topic).is_empty() { "" } else { ": {parts.join("; ")}" }
      label = if parts.is_empty() { "" } else { " (ASSUMED{named})" }
      left_over.push(wording.meaning(brief, :quantity(topic, said)) + label)
    }
  }

  expect database.to_check == left_over
}

test "the database takes a pair twice just when it's said or assumed that it may, or that's asked" (
  picks: Picks,
  changes: Changes,
) {
  brief = helpers.worked_on(picks, changes)
  tables = design.tables(brief)
  database = sql_reader.read(script(brief, tables))
  for index, table in tables {
    :relationship(link) = table.concept else continue
    question = "Can the same {link.from} {link.verb} the same {link.to} more than once?"
    is_held = has_one_row_each(database.tables[index])
    expect is_held == (not table.has_id() or is_said_to_come_once(brief, link))
    said = given(brief, :recurrence(link))
    is_allowed = not said.is_empty() and said.all(it => it == quantity.more_than_once)
    expect database.to_ask.has(question) == not (is_held or is_allowed)
  }
}

test "wherever a pair's property is counted, it's 'each time' just if the pair can come twice" (
  picks: Picks,
  changes: Changes,
  guesses: Guesses,
) {
  brief = each(helpers.worked_on(picks, changes), helpers.guessed_at(picks, changes, guesses))
  tables = design.tables(brief)
  database = sql_reader.read(script(brief, tables))
  lines = (script(brief, tables) + email.text(brief, questions.questions(brief))).lines()
  for index, table in tables {
    :relationship(link) = table.concept else continue
    can_come_twice = not has_one_row_each(database.tables[index])
    for line in lines.filter(it => it.contains(", where {wording.relationship(link)}")) {
      expect line.contains(" each time, where") == can_come_twice
    }
  }
}

// "Only once" says so, and so does "only one" at either end, if nothing says otherwise.
fn is_said_to_come_once(brief: Brief, link: Relationship) -> Bool {
  [Topic.forward(link), :backward(link), :recurrence(link)].any(topic => {
    said = given(brief, topic)
    said.any(it => it.most == :up_to(1)) and not said.any(it => it.says_several())
  })
}

// The fewest that the database insists on for a count, and whether it allows only one.
fn kept(tables: [Table], database: sql_reader.Database, topic: Topic) -> (Int, Bool) {
  (partner, counter): (schema.Role, schema.Role) = match topic {
    :forward(link) => (:to_end(link), :from_end(link))
    :backward(link) => (:from_end(link), :to_end(link))
    :property(property) => (:value(property), :owner(property))
    :recurrence(link) => {
      at = schema.position(tables, :relationship(link))
      return (0, has_one_row_each(database.tables[at]))
    }
  }

  for index, table in tables {
    columns = database.tables[index].columns
    if table.columns.find_where(it => it.role == counter) is some(at) {
      return (0, columns[at].is_unique)
    }

    // A column has one value for each row, and a pair has a row for each time that it comes.
    if table.columns.find_where(it => it.role == partner) is some(at) {
      return (if columns[at].is_required { 1 } else { 0 }, true)
    }
  }

  (0, false)
}

// A pair is known by its foreign keys, so the database has to stop those from coming again.
fn has_one_row_each(stored: sql_reader.Table) -> Bool {
  pair = stored.columns.filter(it => it.references is not none)
  pair.any(it => it.is_unique)
    or pair.all(it => it.is_key)
    or stored.uniques.any(unique => unique.columns == pair.map(it => it.name))
}

test "the script labels and lists what's assumed, and calls none of it the client's" {
  var brief = library([count(:forward(borrowing), "up to five"), :property(phone, :text)])
  brief.put_assumption(assumption(:property(phone), "one or more"))
  brief.put_assumption(assumption(:forward(borrowing), "must"))
  brief.put_assumption(assumption(:backward(borrowing), "at most one"))
  expect written(brief) == """
    -- “Some” (1)
    CREATE TABLE member (
      id SERIAL PRIMARY KEY   -- Rule: Own id
    );

    -- “Some” (2)
    CREATE TABLE book (
      id SERIAL PRIMARY KEY,  -- Rule: Own id
      member_id INTEGER       -- OPEN: ASSUMED: “Some” (3), “Some” (4), an assumption
    );

    -- “Some” (5), an assumption. Rule: Several values
    CREATE TABLE member_phone (
      member_id INTEGER NOT NULL,      -- ASSUMED: “Some” (5), an assumption
      phone TEXT NOT NULL,             -- ASSUMED: “Some” (5), an assumption
      PRIMARY KEY (member_id, phone)
    );

    ALTER TABLE book ADD FOREIGN KEY (member_id) REFERENCES member (id);
    ALTER TABLE member_phone ADD FOREIGN KEY (member_id) REFERENCES member (id);

    -- The application has to check these itself:
    -- 1. How many books can one member borrow? From one to five. (ASSUMED: at least one)
    -- 2. How many phones can one member have? One or more. (ASSUMED)

    -- Still to ask the client:
    -- 1. For every book, must at least one member borrow that book?

    -- Assumed, for the client to confirm:
    -- 1. How many books can one member borrow? At least one.
    -- 2. How many members can borrow the same book? At most one.
    -- 3. How many phones can one member have? One or more.

    """
}

test "a ring says that it rests on an assumption only if it would be none without" {
  running = Relationship { from: "shop", verb: "be run by", to: "clerk" }
  var brief = marked(
    needing("clerk", "work in", "exactly one", "shop")
      + needing("boss", "obey", "exactly one", "boss")
      + [:relationship(running)]
  )
  brief.put_assumption(assumption(:forward(running), "one"))
  brief.put_assumption(
    assumption(:backward(Relationship { from: "boss", verb: "obey", to: "boss" }), "several")
  )
  expect alterations(brief).map(line => "{line.cut_text(deferred).1 else "not deferred"}")
    == [". The ring rests on an assumption", ". The ring rests on an assumption", ""]
}

test "the client's 'only once' is still kept and cited while an end is assumed to be single" {
  var brief = library([
    :property(Property { owner: :relationship(borrowing), name: "grade" }, :text),
    :quantity(:recurrence(borrowing), quantity.only_once),
  ])
  brief.put_assumption(assumption(:backward(borrowing), "one"))
  book_id = sql_reader.read(written(brief)).tables[2].columns[2]
  expect book_id.is_unique
    and book_id.note == "OPEN: ASSUMED: “Some” (3), “Some” (5), an assumption"
}

test "just the assumptions in force are listed, and just what rests on one is labelled" (
  picks: Picks,
  changes: Changes,
  guesses: Guesses,
) {
  brief = helpers.guessed_at(picks, changes, guesses)
  tables = design.tables(brief)
  database = sql_reader.read(script(brief, tables))
  standing = brief.assumptions.filter(it => assumptions.objection(brief, it) is none)
  stated = Set.of(standing.map(it => wording.meaning(brief, :quantity(it.topic, it.quantity))))
  expect Set.of(database.assumed) == stated and database.assumed.size == stated.size
  if standing.is_empty() {
    expect written(brief) == written(brief.without_assumptions())
  }

  for index, table in tables {
    stored = database.tables[index]
    expect stored.note.contains("an assumption")
      == standing.any(it => it.topic.concept() == table.concept)
    for position, column in table.columns {
      note = stored.columns[position].note
      is_assumed =
        column.role is not :id(_) and standing.any(it => it.topic.concept() == column.concept())
      expect note.contains("ASSUMED") == is_assumed and note.contains("an assumption") == is_assumed
      if note.contains("the client's") {
        expect brief.answers.any(it => it.topic.concept() == column.concept())
      }
    }
  }
}

test "a ticked column is NOT NULL UNIQUE, and cites the rule" {
  var brief = library([:property(phone, :text), count(:property(phone), "exactly one")])
  brief.set_tick(phone, true)
  expect written(brief).contains("""
    CREATE TABLE member (
      id SERIAL PRIMARY KEY,       -- Rule: Own id
      phone TEXT NOT NULL UNIQUE   -- “Some” (4), “Some” (5). Rule: Tells them apart
    );
    """)
}

test "a tick makes its own column UNIQUE, and changes no other constraint and no question" (
  picks: Picks,
  changes: Changes,
  guesses: Guesses,
  ticks: u16,
) {
  var plain = helpers.guessed_at(picks, changes, guesses)
  for property in copy plain.ticked { plain.set_tick(property, false) }
  var ticked = copy plain
  var expected = sql_reader.read(written(plain))
  for index, table in design.tables(plain) {
    for position, column in table.columns {
      :value(property) = column.role else continue
      edit stored = expected.tables[index].columns[position]
      expect not stored.is_unique
      if (ticks >> ((index + position) % 16)) & 1 == 0 { continue }
      ticked.set_tick(property, true)
      stored.is_unique = true
      stored.note.add(". Rule: Tells them apart")
    }
  }

  expect sql_reader.read(written(ticked)) == expected
}
