// Reads a script back as PostgreSQL would, and panics at what PostgreSQL would refuse. It knows
// only the statements that the page writes, and shares no code with what writes them.

pub data Column {
  name: Text,
  type_name: Text,
  is_key: Bool,
  is_required: Bool,
  is_unique: Bool,
  references: Text? = none,
  is_deferred: Bool = false,
  // The comment on its foreign key's statement.
  key_note: Text? = none,
  note: Text,
}

// A UNIQUE over several columns.
pub data Unique { columns: List<Text>, note: Text }

pub data Table { name: Text, note: Text, columns: List<Column> = [], uniques: List<Unique> = [] }

// `to_check`, `to_ask` and `assumed` are the numbered comments at the end.
pub data Database {
  tables: List<Table> = [],
  to_check: List<Text> = [],
  to_ask: List<Text> = [],
  assumed: List<Text> = [],
}

const some_keywords: List<Text> = ["order", "user", "group", "table"]
const system_columns: List<Text> = ["tableoid", "xmin", "cmin", "xmax", "cmax", "ctid"]

pub fn read(script: Str) -> Database {
  var database = Database {}
  for block in script.trim().split_text("\n\n") {
    lines = block.lines()
    match lines.first() else continue {
      "-- The application has to check these itself:" => database.to_check = numbered(lines[1..])
      "-- Still to ask the client:" => database.to_ask = numbered(lines[1..])
      "-- Assumed, for the client to confirm:" => database.assumed = numbered(lines[1..])
      else => if block.starts_with("ALTER") {
        for line in lines { database.add_foreign_key(line) }
      } else {
        database.create_table(lines)
      }
    }
  }

  database
}

// A pair is known by its foreign keys, so the database has to stop those from coming again.
pub fn Table.has_one_row_each(self) -> Bool {
  pair = @columns.filter(it => it.references is not none)
  pair.any(it => it.is_unique)
    or pair.all(it => it.is_key)
    or @uniques.any(unique => unique.columns == pair.map(it => it.name))
}

fn numbered(lines: [Str]) -> List<Text> {
  List.filled_by(lines.size, i => "{between(lines[i], "-- {i + 1}. ", "")}")
}

fn Database.create_table(edit self, lines: [Str]) {
  name = identifier(between(lines[1], "CREATE TABLE ", " ("))
  if @tables.any(table => table.name == name) { panic("the table {name} already exists") }
  if lines.last() != ");" { panic("the table {name} isn't closed") }
  var table = Table { name, note: between(lines[0], "-- ", "") }
  body = lines[2..lines.size - 1]
  for index, line in body {
    (code, note) = line.cut_text(" -- ")
    table.define(
      between(code.trim(), "", if index < body.size - 1 { "," } else { "" }),
      note else "",
    )
  }

  @tables.push(table)
}

fn Table.define(edit self, code: Str, note: Str) {
  if code.contains("PRIMARY KEY") and @columns.any(column => column.is_key) {
    panic("{@name} has two primary keys")
  }

  if code.starts_with("PRIMARY KEY") {
    for name in between(code, "PRIMARY KEY (", ")").split_text(", ") {
      @columns[@position(identifier(name))].is_key = true
    }

    return
  }

  if code.starts_with("UNIQUE") {
    listed = between(code, "UNIQUE (", ")").split_text(", ").list()
    @uniques.push(Unique {
      columns: listed.map(name => @columns[@position(identifier(name))].name),
      note,
    })

    return
  }

  words = code.words().list()
  name = identifier(words[0])
  if system_columns.has(name) or @columns.any(column => column.name == name) {
    panic("{@name} already has the column {name}")
  }

  constraints = words[2..].join(" ")
  if constraints is not "" | "PRIMARY KEY" | "NOT NULL" | "UNIQUE" | "NOT NULL UNIQUE" {
    panic("{code} can't be read")
  }

  @columns.push(Column {
    name,
    type_name: words[1],
    is_key: constraints == "PRIMARY KEY",
    is_required: constraints == "PRIMARY KEY" or constraints.contains("NOT NULL"),
    is_unique: constraints.contains("UNIQUE"),
    note,
  })
}

fn Database.add_foreign_key(edit self, line: Str) {
  (code, note) = line.cut_text(" -- ")
  statement = between(code.trim(), "", ";")
  plain = statement.trim_suffix(" DEFERRABLE INITIALLY DEFERRED")
  ["ALTER", "TABLE", child, "ADD", "FOREIGN", "KEY", key, "REFERENCES", parent, "(id)"] =
    plain.words().list() else panic("{line} can't be read")
  target = copy @tables[@position(identifier(parent))]
  if target.columns.filter(it => it.is_key).map(it => it.name) != ["id"] {
    panic("{parent} isn't keyed by its id")
  }

  edit table = @tables[@position(identifier(child))]
  edit column = table.columns[table.position(identifier(between(key, "(", ")")))]
  if column.type_name != "INTEGER" or column.references is not none {
    panic("{key} can't be this key")
  }

  column.references = target.name
  column.is_deferred = plain != statement
  column.key_note = note.map(text => "{text}")
}

fn Database.position(self, name: Str) -> Size {
  @tables.find_where(table => table.name == name) else panic("there's no table {name}")
}

fn Table.position(self, name: Str) -> Size {
  @columns.find_where(column => column.name == name) else panic("{@name} has no column {name}")
}

// PostgreSQL keeps the first 63 bytes of a name, and folds one that isn't quoted to lower case.
fn identifier(word: Str) -> Text {
  if word.starts_with("\"") { return between(word, "\"", "\"").first_bytes(63) }
  if some_keywords.has(word) or word[0].is_digit() { panic("{word} needs quotes") }
  word.first_bytes(63).lower_ascii()
}

fn between(text: Str, start: Str, end: Str) -> Str {
  text.strip_prefix(start)?.strip_suffix(end) else panic("{text} should run from {start} to {end}")
}
