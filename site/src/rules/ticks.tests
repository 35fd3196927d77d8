import ./helpers { AssumedBounds, Changes, Picks, assumption, count, library, phone }
import ./meaning { Meaning }
import ./sql { read_back, written }

fn reason(said: Str, also_said: Str, assumed: Str) -> Shortfall? {
  counts = [said, also_said].filter(it => it != "").map(it => count(:property(phone), it))
  var brief = library([Meaning.property(phone, :text)] + counts)
  if assumed != "" { brief.put_assumption(assumption(:property(phone), assumed)) }
  expect shortfall(brief, phone) is none
  brief.set_tick(phone, true)
  shortfall(brief, phone)
}

test reason {
  "one", "", ""            => none
  "", "", "one"            => none
  "one or more", "", ""    => none
  "", "", ""               => :unsaid
  "at most one", "", ""    => :unsaid
  "several", "", ""        => :unsaid
  "must", "may", "one"     => :disputed
  "none or one", "", "one" => :said_optional
  "may", "", "at most one" => :said_optional
  "at most one", "", "may" => :assumed_optional
}

test "a ticked column is NOT NULL UNIQUE, and cites the rule" {
  var brief = library([:property(phone, :text), count(:property(phone), "exactly one")])
  brief.set_tick(phone, true)
  expect written(brief).contains("""
    CREATE TABLE member (
      id SERIAL PRIMARY KEY,       -- Rule: Own id
      phone TEXT NOT NULL UNIQUE   -- “Some” (4), “Some” (5). Rule: Tells them apart
    );
    """)
}

test "a tick makes its own column UNIQUE, and changes no other constraint and no question" (
  picks: Picks,
  changes: Changes,
  bounds: AssumedBounds,
  ticks: u16,
) {
  var plain = helpers.assumed_on(picks, changes, bounds)
  for property in copy plain.ticked { plain.set_tick(property, false) }
  var ticked = copy plain
  var expected = read_back(plain)
  for index, table in design.tables(plain) {
    for position, column in table.columns {
      :value(property) = column.role else continue
      edit stored = expected.tables[index].columns[position]
      expect not stored.is_unique
      if (ticks >> ((index + position) % 16)) & 1 == 0 { continue }
      ticked.set_tick(property, true)
      stored.is_unique = true
      stored.note.add(". Rule: Tells them apart")
    }
  }

  expect read_back(ticked) == expected
}
