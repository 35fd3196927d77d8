// Names the tables and columns. No two tables share a name, and nor do two columns of one table.
import unicode
import ./meaning { Concept, Relationship }
import ./schema { Column, Table }

// PostgreSQL cuts a name to this many bytes, and gives every table these columns of its own.
const longest_name = 63
const system_columns: List<Text> = ["tableoid", "xmin", "cmin", "xmax", "cmax", "ctid"]

pub fn of_tables(tables: [Table]) -> List<Text> {
  claim result.size == tables.size and stay_apart(result)

  made_unique(tables.map(table => table_name(table.concept, tables)), [])
}

pub fn of_columns(table: Table) -> List<Text> {
  claim result.size == table.columns.size and stay_apart(result)

  made_unique(table.columns.map(column => column_name(column, table)), system_columns)
}

// The two keys of a linking table.
pub fn of_pair(table: Table) -> List<Text> {
  var found = List<Text>()
  for position, name in of_columns(table) {
    if table.columns[position].target() is not none { found.push(name) }
  }

  found
}

// The names differ, and are short enough that they still do in the database.
pub spec fn stay_apart(names: [Text]) -> Bool {
  names.all_distinct(name => name) and every name in names { name.size <= 63 }
}

// Where two linking tables join the same things, their verbs tell them apart.
fn table_name(concept: Concept, tables: [Table]) -> Text {
  name = short_name(concept)
  if concept is :relationship(link)
      and (link.from == link.to or tables.count(table => short_name(table.concept) == name) > 1) {
    return identifier("{link.from} {action(link)} {link.to}")
  }

  name
}

fn short_name(concept: Concept) -> Text {
  match concept {
    :thing(name) => identifier(name)
    :relationship(link) => identifier("{link.from} {link.to}")
    :property(property) => identifier("{short_name(property.owner.concept())} {property.name}")
  }
}

// A foreign key is named for its table, and for its verb too if that would be ambiguous.
fn column_name(column: Column, table: Table) -> Text {
  is_ambiguous = column.target() == table.concept
    or table.columns.count(other => other.target() == column.target()) > 1

  match column.role {
    :id(_) => "id"
    :value(property) => identifier(property.name)
    :owner(property) => "{short_name(property.owner.concept())}_id"
    :to_end(link) if is_ambiguous => identifier("{action(link)} {link.to} id")
    :to_end(link) => identifier("{link.to} id")
    :from_end(link) if is_ambiguous and table.concept is :thing(_) =>
      identifier("{link.from} that {action(link)} id")
    :from_end(link) => identifier("{link.from} id")
  }
}

fn action(link: Relationship) -> Str { link.verb.trim_prefix("be ") }

pub fn identifier(name: Str) -> Text {
  parts = unicode.split_where(name, c => not unicode.is_word_char(c))
  joined = parts.filter(part => not part.is_empty()).map(part => "{part}").join("_")
  if joined.is_empty() { "unnamed" } else { joined }
}

fn made_unique(wanted: [Text], taken: [Text]) -> List<Text> {
  claim result.size == wanted.size and stay_apart(result)
  claim every name in result { not taken.has(name) }

  var given = List<Text>()
  for name in wanted {
    var candidate: Text = name.first_bytes(longest_name)
    var number = 1
    while given.has(candidate) or taken.has(candidate) {
      number += 1
      suffix = "_{number}"
      candidate = "{name.first_bytes(longest_name - suffix.size)}{suffix}"
    }

    given.push(candidate)
  }

  given
}
