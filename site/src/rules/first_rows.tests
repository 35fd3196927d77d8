// Whether the tables of a script can be filled, judged from the script alone.
import ./design
import ./helpers { Changes, Picks, count, marked }
import ./meaning { Meaning, Relationship, Topic }
import ./sql
import ./sql_reader { Database }
import ./brief { Brief }

type Place = a | b | c | d | e
type Need = one | also_one | none_or_one | at_most_one

// The key is in the table `holder`, whichever way its relationship reads.
data Pointer { holder: Place, target: Place, need: Need, is_backward: Bool }
type Pointers = List<Pointer> where it.size <= 10

fn pointing(pointers: Pointers) -> Database {
  var meanings = Place.all.map(place => Meaning.thing(place.name))
  for index, it in pointers {
    (from, to) = if it.is_backward { (it.target, it.holder) } else { (it.holder, it.target) }
    link = Relationship { from: from.name, verb: "need {index}", to: to.name }
    topic: Topic = if it.is_backward { :backward(link) } else { :forward(link) }
    meanings.push(:relationship(link))
    meanings.push(count(topic, it.need.name.trim_prefix("also_").replace("_", " ")))
  }

  read_back(marked(meanings))
}

fn read_back(brief: Brief) -> Database { sql_reader.read(sql.script(brief, design.tables(brief))) }

// One insert at a time, in one transaction. A key that's checked at once needs its row to be there.
fn can_be_filled(database: Database) -> Bool {
  var filled = List<Text>()
  for _ in database.tables {
    for table in database.tables {
      is_ready = table.columns.all(
        it => it.is_deferred or not it.is_required or filled.has(it.references else return true)
      )
      if is_ready { filled.push_unique(table.name) }
    }
  }

  filled.size == database.tables.size
}

// A table, and all those that a row of it can't do without.
fn needed_by(database: Database, name: Text) -> List<Text> {
  var needed: List<Text> = [name]
  for _ in database.tables {
    for table in database.tables.filter(it => needed.has(it.name)) {
      for column in table.columns {
        if column.is_required and column.references is some(parent) { needed.push_unique(parent) }
      }
    }
  }

  needed
}

// `unassumed` is the script of the same brief without its assumptions.
fn expect_rings_deferred(database: Database, unassumed: Database) {
  expect can_be_filled(database)
  for table in database.tables {
    for column in table.columns {
      parent = column.references else continue
      is_on_ring = column.is_required and needed_by(database, parent).has(table.name)
      expect column.is_deferred == is_on_ring
      expect column.key_note?.trim_suffix(". The ring rests on an assumption")
        == if is_on_ring { "Rule: Ring of keys" } else { none }
    }
  }

  expect unlabelled_rings(database) == unlabelled_rings(unassumed)
}

// Where each deferred key runs from and to, if it doesn't say that it rests on an assumption.
fn unlabelled_rings(database: Database) -> List<(Text, Text?)> {
  database.tables.flat_map(
    table => table.columns
      .filter(it => it.key_note == "Rule: Ring of keys")
      .map(it => (table.name, it.references))
  )
}

test "however keys point, each table takes a first row, and just the rings are deferred" (
  pointers: Pointers,
) {
  database = pointing(pointers)
  expect_rings_deferred(database, database)
}

test "so it is among linking tables and tables of values" (picks: Picks, changes: Changes) {
  brief = helpers.worked_on(picks, changes)
  expect_rings_deferred(read_back(brief), read_back(brief.without_assumptions()))
}
