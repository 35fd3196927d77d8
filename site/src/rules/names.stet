// Names the tables and columns. No two tables share a name, and nor do two columns of one table.
import unicode
import ./meaning { Concept, Relationship }
import ./schema { Column, Table }

pub fn of_tables(tables: [Table]) -> List<Text> {
  made_unique(tables.map(table => table_name(table.concept, tables)))
}

pub fn of_columns(table: Table) -> List<Text> {
  made_unique(table.columns.map(column => column_name(column, table)))
}

// Where two linking tables join the same things, their verbs tell them apart.
fn table_name(concept: Concept, tables: [Table]) -> Text {
  name = short_name(concept)
  if concept is :relationship(link)
      and (link.from == link.to or tables.count(table => short_name(table.concept) == name) > 1) {
    return identifier("{link.from} {action(link)} {link.to}")
  }

  name
}

fn short_name(concept: Concept) -> Text {
  match concept {
    :thing(name) => identifier(name)
    :relationship(link) => identifier("{link.from} {link.to}")
    :property(property) => identifier("{short_name(property.owner.concept())} {property.name}")
  }
}

// A foreign key is named for its table, and for its verb too if that would be ambiguous.
fn column_name(column: Column, table: Table) -> Text {
  is_ambiguous = column.target() == table.concept
    or table.columns.count(other => other.target() == column.target()) > 1

  match column.role {
    :id(_) => "id"
    :value(property) => identifier(property.name)
    :owner(property) => "{short_name(property.owner.concept())}_id"
    :to_end(link) if is_ambiguous => identifier("{action(link)} {link.to} id")
    :to_end(link) => identifier("{link.to} id")
    :from_end(link) if is_ambiguous and table.concept is :thing(_) =>
      identifier("{link.from} that {action(link)} id")
    :from_end(link) => identifier("{link.from} id")
  }
}

fn action(link: Relationship) -> Str { link.verb.trim_prefix("be ") }

pub fn identifier(name: Str) -> Text {
  parts = unicode.split_where(name, c => not unicode.is_word_char(c))
  joined = parts.filter(part => not part.is_empty()).map(part => "{part}").join("_")
  if joined.is_empty() { "unnamed" } else { joined }
}

fn made_unique(wanted: [Text]) -> List<Text> {
  claim result.size == wanted.size
  claim every i in 0..result.size {
    every j in 0..i { result[i] != result[j] }
  }

  var given = List<Text>()
  for name in wanted {
    var candidate = name, number = 1
    while given.has(candidate) {
      number += 1
      candidate = "{name}_{number}"
    }

    given.push(candidate)
  }

  given
}
