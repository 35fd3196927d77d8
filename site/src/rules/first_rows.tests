// Whether the tables of a script can be filled, judged from the script alone.
import ./helpers { Changes, Link, Noun, Picks, count, marked }
import ./meaning { Meaning, Relationship, Topic }
import ./sql { read_back }
import ./sql_reader { Database }

type Place = a | b | c | d | e
type Need = one | also_one | none_or_one | at_most_one

// The key is in the table `holder`, whichever way its relationship reads.
data Pointer { holder: Place, target: Place, need: Need, is_backward: Bool }
type Pointers = List<Pointer> where it.size <= 10

fn pointing(pointers: Pointers) -> Database {
  var meanings = Place.all.map(place => Meaning.thing(place.name))
  for index, it in pointers {
    (from, to) = if it.is_backward { (it.target, it.holder) } else { (it.holder, it.target) }
    link = Relationship { from: from.name, verb: "need {index}", to: to.name }
    topic: Topic = if it.is_backward { :backward(link) } else { :forward(link) }
    meanings.push(:relationship(link))
    meanings.push(count(topic, it.need.name.trim_prefix("also_").replace("_", " ")))
  }

  read_back(marked(meanings))
}

// One insert at a time, in one transaction. A key that's checked at once needs its row to be there.
fn can_be_filled(database: Database) -> Bool {
  var filled = List<Text>()
  for _ in database.tables {
    for table in database.tables {
      is_ready = table.columns.all(
        it => it.is_deferred or not it.is_required or filled.has(it.references else return true)
      )
      if is_ready { filled.push_unique(table.name) }
    }
  }

  filled.size == database.tables.size
}

// A table, and all those that a row of it can't do without.
fn needed_by(database: Database, name: Text) -> List<Text> {
  var needed: List<Text> = [name]
  for _ in database.tables {
    for table in database.tables.filter(it => needed.has(it.name)) {
      for column in table.columns {
        if column.is_required and column.references is some(parent) { needed.push_unique(parent) }
      }
    }
  }

  needed
}

// `unassumed` is the script of the same brief without its assumptions.
fn expect_rings_deferred(database: Database, unassumed: Database) {
  expect can_be_filled(database)
  for table in database.tables {
    for column in table.columns {
      parent = column.references else continue
      is_on_ring = column.is_required and needed_by(database, parent).has(table.name)
      expect column.is_deferred == is_on_ring
      expect column.key_note?.trim_suffix(". The ring rests on an assumption")
        == if is_on_ring { "Rule: Ring of keys" } else { none }
    }
  }

  // An assumption can also break a ring, by moving one of its keys to the other table.
  deferred = keys(database, it => it.is_deferred)
  expect unlabelled_rings(database) == unlabelled_rings(unassumed).filter(key => deferred.has(key))
}

// The deferred keys that don't say that they rest on an assumption.
fn unlabelled_rings(database: Database) -> List<(Text, Text?, Text)> {
  keys(database, it => it.key_note == "Rule: Ring of keys")
}

// A key is known by where it runs from and to, and the first phrase that it cites.
fn keys(database: Database, is_wanted: fn(sql_reader.Column) -> Bool) -> List<(Text, Text?, Text)> {
  var found = List<(Text, Text?, Text)>()
  for table in database.tables {
    for it in table.columns.filter(is_wanted) {
      cited = it.note.trim_prefix("OPEN: ").trim_prefix("ASSUMED: ").cut(',').0
      found.push((table.name, it.references, cited))
    }
  }

  found.sorted_by(key => key.2)
}

test "however keys point, each table takes a first row, and just the rings are deferred" (
  pointers: Pointers,
) {
  database = pointing(pointers)
  expect_rings_deferred(database, database)
}

test "so it is among linking tables and tables of values" (picks: Picks, changes: Changes) {
  brief = helpers.worked_on(picks, changes)
  expect_rings_deferred(read_back(brief), read_back(brief.without_assumptions()))
}

// The first relationship's key is turned round by assuming "exactly one" of its other end.
fn notes_once_turned(other: Noun) -> Text {
  seeing = Link { from: :dog, is_liking: false, to: other }
  brief = helpers.worked_on(
    [:link(seeing, none, :one), :link(Link { ..seeing, is_liking: true }, :one, none)],
    [:assume(0, :one)],
  )
  database = read_back(brief)
  expect_rings_deferred(database, read_back(brief.without_assumptions()))
  database.tables.flat_map(table => table.columns.filter_map(it => it.key_note)).join("; ")
}

test notes_once_turned {
  :dog => "Rule: Ring of keys; Rule: Ring of keys"
  :cat => ""
}
