// Finds the required keys that lead from a table back to itself. No row on such a ring can be the
// first, unless its key is checked only at the end of the transaction.
import ./meaning { Concept }
import ./schema { Column, Table }

// `home` is what the column's table stands for.
pub fn is_deferred(tables: [Table], home: Concept, column: Column) -> Bool {
  // Every ring of required keys is deferred, and no other key is.
  claim result == is_on_ring(tables, home, column)

  target = column.target() else return false
  column.is_required == true and needed_by(tables, target).has(home)
}

// Each comes with what its table stands for.
pub fn deferred_keys(tables: [Table]) -> List<(Concept, Column)> {
  tables.flat_map(
    table => table.columns
      .filter(it => is_deferred(tables, table.concept, it))
      .map(it => (table.concept, it))
  )
}

// A table, and all those that a row of it can't do without.
fn needed_by(tables: [Table], start: Concept) -> List<Concept> {
  claim every concept: Concept { result.has(concept) == reaches(tables, start, concept) }

  var found: List<Concept> = [start]
  var done: Size = 0
  while done < found.size {
    invariant every concept in found { reaches(tables, start, concept) }
    invariant every concept in found[..done] { has_targets_of(tables, found, concept) }

    targets = required_targets(tables, found[done])
    prove every target in targets { reaches(tables, start, target) } by {
      one_key_further(tables, start, found[done], target)
    }

    found.append(targets.filter(target => not found.has(target)))
    done += 1
  }

  prove every concept: Concept {
    every keys: Keys {
      if leads(tables, start, concept, keys.count) { found.has(concept) }
    }
  } by {
    nothing_is_missed(tables, start, found, concept, keys.count)
  }

  found
}

fn required_targets(tables: [Table], from: Concept) -> List<Concept> {
  claim every target: Concept { result.has(target) == requires(tables, from, target) }

  tables
    .filter(table => table.concept == from)
    .flat_map(table => table.columns.filter_map(required_target))
}

fn required_target(column: Column) -> Concept? {
  if column.is_required == true { column.target() } else { none }
}

// The column is a required key, and required keys lead back from its target to its own table.
pub spec fn is_on_ring(tables: [Table], home: Concept, column: Column) -> Bool {
  column.is_required == true and column.target() is some(target) and reaches(tables, target, home)
}

spec data Keys { count: Int }

spec fn reaches(tables: [Table], from: Concept, to: Concept) -> Bool {
  any keys: Keys { leads(tables, from, to, keys.count) }
}

// Following this many required keys from one table can end at the other.
spec fn leads(tables: [Table], from: Concept, to: Concept, keys: Int) -> Bool {
  if keys <= 0 { return from == to }
  any last in tables {
    leads(tables, from, last.concept, keys - 1) and requires(tables, last.concept, to)
  }
}

spec fn requires(tables: [Table], from: Concept, to: Concept) -> Bool {
  any table in tables {
    table.concept == from
      and any column in table.columns { column.is_required == true and column.target() == to }
  }
}

spec fn has_targets_of(tables: [Table], found: [Concept], from: Concept) -> Bool {
  every target: Concept {
    if requires(tables, from, target) { found.has(target) }
  }
}

proof fn one_key_further(tables: [Table], start: Concept, last: Concept, to: Concept) {
  require reaches(tables, start, last) and requires(tables, last, to)

  claim reaches(tables, start, to)

  prove every keys: Keys {
    if leads(tables, start, last, keys.count) {
      leads(tables, start, to, Keys { count: max(keys.count, 0) + 1 }.count)
    }
  }
}

proof fn nothing_is_missed(
  tables: [Table],
  start: Concept,
  found: [Concept],
  to: Concept,
  keys: Int,
) {
  require found.has(start) and every concept in found { has_targets_of(tables, found, concept) }

  claim if leads(tables, start, to, keys) { found.has(to) }

  if keys > 0 {
    prove every last in tables {
      if leads(tables, start, last.concept, keys - 1) { found.has(last.concept) }
    } by {
      nothing_is_missed(tables, start, found, last.concept, keys - 1)
    }
  }
}
