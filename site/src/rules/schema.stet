// The parts of a table design, and the design rules that account for what no phrase asks for.
import ./meaning { Concept, Property, Relationship }

pub table Rule  | title: Str          | text: Str {
  own_id        | "Own id"            | "A thing's table gets an id, so that its rows can be told apart and pointed at."
  foreign_key   | "Foreign key"       | "Where each row has at most one partner, the row points at it. If that's so both ways, the side that must have one does the pointing."
  linking_table | "Linking table"     | "Where both sides can have several, the pairs go in a table of their own, once each."
  pair_details  | "Details of a pair" | "A relationship that has properties gets a linking table to hold them, with an id. A pair is held to one row if it's said or assumed that it comes only once, or that one side has only one. The table is flagged for as long as that's an open question."
  value_table   | "Several values"    | "A property that can have several values gets a table, with a row for each different value."
  one_column    | "One column"        | "Any other property is one column. It's flagged for as long as its count is an open question."
  tells_apart   | "Tells them apart"  | "A property that's ticked is how one is known from another, so no two may share a value, and its column is unique. It's required once it's said or assumed that each has one. Keys still point at the id."
  ring_of_keys  | "Ring of keys"      | "Where required keys lead from a table back to itself, no row could be the first. So each key on the ring is checked at the end of the transaction, and stays required."
}

// `from_end` and `to_end` point at the things that a relationship runs from and to. `owner` points
// from a table of values at the row that they belong to.
pub type Role =
  | id(Concept)
  | value(Property)
  | owner(Property)
  | from_end(Relationship)
  | to_end(Relationship)

// A constraint is none while the letter leaves it open.
pub data Column { role: Role, rule: Rule, is_required: Bool?, is_unique: Bool? = false }

// A thing's table needs no rule, since its mark accounts for it. `has_unique_pair` is a UNIQUE over
// the two keys of a linking table that has an id.
pub data Table {
  key concept: Concept,
  rule: Rule?,
  columns: List<Column>,
  has_unique_pair: Bool = false,
}

// The concept whose marks this column traces to.
pub fn Column.concept(self) -> Concept {
  match @role {
    :id(concept) => concept
    :value(property) | :owner(property) => :property(property)
    :from_end(link) | :to_end(link) => :relationship(link)
  }
}

// The table that this column points at, if it's a foreign key.
pub fn Column.target(self) -> Concept? {
  match @role {
    :id(_) | :value(_) => none
    :owner(property) => property.owner.concept()
    :from_end(link) => :thing(link.from)
    :to_end(link) => :thing(link.to)
  }
}

// A key can be unique too, but that follows from a count.
pub fn Column.tells_apart(self) -> Bool { @role is :value(_) and @is_unique == true }

pub fn Table.has_id(self) -> Bool {
  claim result == any column in @columns { column.role is :id(_) }

  @columns.any(column => column.role is :id(_))
}

// A table that has no id is keyed by all of its columns.
pub fn Table.is_key(self, column: Column) -> Bool { column.role is :id(_) or not @has_id() }

pub fn position(tables: [Table], concept: Concept) -> Size {
  tables.find_where(table => table.concept == concept) else panic("a link ends at a table")
}
