// Writes a design as PostgreSQL. Each line cites its phrases, what's assumed is labelled, and
// what's still open stays a comment.
import unicode
import ./assumption_spec { column_rests_on_assumption }
import ./assumptions { given, matters_with_assumptions }
import ./brief { Brief }
import ./design
import ./meaning { Concept, Topic }
import ./names
import ./outline
import ./quantity
import ./questions
import ./rings
import ./schema { Column, Role, Rule, Table }
import ./trace
import ./wording

const reserved_words = """
  all analyse analyze and any array as asc asymmetric authorization binary both case cast check
  collate collation column concurrently constraint create cross current_catalog current_date
  current_role current_schema current_time current_timestamp current_user default deferrable desc
  distinct do else end except false fetch for foreign freeze from full grant group having ilike in
  initially inner intersect into is isnull join lateral leading left like limit localtime
  localtimestamp natural not notnull null offset on only or order outer overlaps placing primary
  references returning right select session_user similar some symmetric system_user table
  tablesample then to trailing true union unique user using variadic verbose when where window with
  """

// A line of a table's definition, and the comment that goes after its comma.
data Line { code: Text, note: Text = "" }

pub fn script(brief: Brief, tables: [Table]) -> Text {
  titles = names.of_tables(tables).map(name => quoted(name))
  var blocks = List.filled_by(tables.size, index => create_table(brief, tables, titles, index))
  blocks.push(foreign_keys(brief, tables, titles).join("\n"))
  blocks.push(listing("The application has to check these itself:", unenforced(brief, tables)))
  asked = questions.questions(brief).map(question => wording.question(brief, question))
  blocks.push(listing("Still to ask the client:", asked))
  assumed = assumptions.in_force(brief).map(it => wording.assumption(brief, it))
  blocks.push(listing("Assumed, for the client to confirm:", assumed))
  blocks.filter(block => not block.is_empty()).join("\n\n") + "\n"
}

fn create_table(brief: Brief, tables: [Table], titles: [Text], index: Size) -> Text {
  table = tables[index]
  labels = names.of_columns(table).map(name => quoted(name))
  var lines = List.filled_by(labels.size, i => column_line(brief, table.columns[i], labels[i]))
  if not table.has_id() {
    lines.push(Line { code: "PRIMARY KEY ({labels.join(", ")})" })
  }

  if table.has_unique_pair {
    pair = names.of_pair(table).map(name => quoted(name)).join(", ")
    is_assumed = assumptions.is_assumed_pair(brief, table.concept)
    lines.push(Line {
      code: "UNIQUE ({pair})",
      note: labelled(trace.citations_of_pair(brief, table.concept), is_assumed),
    })
  }

  width = lines.map(line => unicode.display_width(line.code)).max() else 0
  var text = "{comment(source(brief, table.concept, table.rule))}\nCREATE TABLE {titles[index]} (\n"
  for position, line in lines {
    code = if position < lines.size - 1 { "{line.code}," } else { line.code }
    noted = if line.note.is_empty() {
      code
    } else {
      "{unicode.pad_end(code, width + 1)}  {comment(line.note)}"
    }

    text.add("  {noted}\n")
  }

  text + ");"
}

fn column_line(brief: Brief, column: Column, name: Str) -> Line {
  // The column has the design's constraints and no others, and says so if it has an open question
  // or rests on an assumption.
  claim result.code == definition(brief, column, name)
  claim if column.role is not :id(_)
      and (any topic in column.concept().topics() {
        matters_with_assumptions(brief, topic) and questions.is_open(topic, given(brief, topic))
      }) {
    result.note.starts_with("OPEN: ")
  }

  claim if column_rests_on_assumption(brief, column) {
    result.note.starts_with("ASSUMED: ") or result.note.starts_with("OPEN: ASSUMED: ")
  }

  if column.role is :id(_) {
    return Line { code: "{name} SERIAL PRIMARY KEY", note: "Rule: {column.rule.title}" }
  }

  var code =
    "{name} {if column.role is :value(property) { brief.type_of(property).sql } else { "INTEGER" }}"
  if column.is_required == true { code.add(" NOT NULL") }
  if column.is_unique == true { code.add(" UNIQUE") }
  is_open = column.concept()
    .topics()
    .any(
      topic => matters_with_assumptions(brief, topic)
        and not topic.is_settled_by(design.known(brief, topic))
    )
  rule: Rule? = if column.tells_apart() { :tells_apart } else { none }
  cited =
    labelled(source(brief, column.concept(), rule), assumptions.is_assumed_column(brief, column))
  Line { code, note: if is_open { "OPEN: {cited}" } else { cited } }
}

fn labelled(cited: Str, is_assumed: Bool) -> Text {
  if is_assumed { "ASSUMED: {cited}" } else { cited }
}

spec fn definition(brief: Brief, column: Column, name: Str) -> [u8] {
  required = if column.is_required == true { " NOT NULL" } else { "" }
  unique = if column.is_unique == true { " UNIQUE" } else { "" }
  match column.role {
    :id(_) => "{name} SERIAL PRIMARY KEY"
    :value(property) => "{name} {brief.type_of(property).sql}{required}{unique}"
    else => "{name} INTEGER{required}{unique}"
  }
}

fn source(brief: Brief, concept: Concept, rule: Rule?) -> Text {
  cited = trace.citations(brief, concept)
  if rule is some(applied) { "{cited}. Rule: {applied.title}" } else { cited }
}

// These come after all the tables, since two tables may point at each other.
fn foreign_keys(brief: Brief, tables: [Table], titles: [Text]) -> List<Text> {
  assumed = trace.keys_on_assumed_rings(brief, tables)
  var alterations = List<Text>()
  for index, table in tables {
    for position, name in names.of_columns(table) {
      column = table.columns[position]
      is_assumed = assumed.has(column.role)
      alterations.push(foreign_key(tables, titles, index, column, name, is_assumed) else continue)
    }
  }

  alterations
}

// `is_assumed` says that the key would be on no ring without the assumptions.
fn foreign_key(
  tables: [Table],
  titles: [Text],
  child: Size,
  column: Column,
  name: Str,
  is_assumed: Bool,
) -> Text? {
  // A key refers to the table that the design points it at, and is deferred just if it's on a ring.
  spec label = if is_assumed { ". The ring rests on an assumption" } else { "" }
  spec ending = if rings.is_on_ring(tables, tables[child].concept, column) {
    " DEFERRABLE INITIALLY DEFERRED;  -- Rule: {Rule.ring_of_keys.title}{label}"
  } else {
    ";"
  }

  claim (result is none) == (column.target() is none)
  claim result is none or any parent, title in titles {
    tables.get(parent)?.concept == column.target()
      and result
        == "ALTER TABLE {titles[child]} ADD FOREIGN KEY ({quoted(name)}) REFERENCES {title} (id){ending}"
  }

  parent = titles[schema.position(tables, try column.target())]
  code = "ALTER TABLE {titles[child]} ADD FOREIGN KEY ({quoted(name)}) REFERENCES {parent} (id)"
  if not rings.is_deferred(tables, tables[child].concept, column) { return "{code};" }
  note = trace.ring_note("Rule: {Rule.ring_of_keys.title}", is_assumed)
  "{code} DEFERRABLE INITIALLY DEFERRED;  -- {note}"
}

// The counts that no column can express, such as "up to three", or "at least one" in another table.
fn unenforced(brief: Brief, tables: [Table]) -> List<Text> {
  outline.topics(brief).filter_map(topic => {
    count = try quantity.combined(given(brief, topic))
    has_limit = count.most is some(:up_to(limit)) and limit > 1
    needs_rows = count.says_required() and not is_in_owners_row(tables, topic)
    if not has_limit and not needs_rows { return none }
    wording.meaning(brief, :quantity(topic, count)) + assumed_part(brief, topic)
  })
}

// Where the client gave some of a count, only the rest is called assumed.
fn assumed_part(brief: Brief, topic: Topic) -> Text {
  parts = assumptions.in_force_on(brief, topic).map(it => wording.count(topic, it.quantity))
  if parts.is_empty() { return "" }
  if brief.said(topic).is_empty() { " (ASSUMED)" } else { " (ASSUMED: {parts.join("; ")})" }
}

// NOT NULL keeps "at least one" only if the column is in the very row that has to have one. In a
// linking table or a table of values, nothing makes there be a row at all.
fn is_in_owners_row(tables: [Table], topic: Topic) -> Bool {
  (owner, role): (Concept, Role) = match topic {
    :forward(link) => (:thing(link.from), :to_end(link))
    :backward(link) => (:thing(link.to), :from_end(link))
    :property(property) => (property.owner.concept(), :value(property))
    :recurrence(_) => return false
  }

  tables.any(table => table.concept == owner and table.columns.any(it => it.role == role))
}

fn listing(heading: Str, items: [Text]) -> Text {
  if items.is_empty() { return "" }
  var lines = [comment(heading)].list()
  for index, item in items { lines.push(comment("{index + 1}. {item}")) }
  lines.join("\n")
}

// A brief can come from someone else's file, and a line break would end the comment early.
fn comment(text: Str) -> Text {
  claim result.starts_with("-- ") and not result.has('\n') and not result.has('\r')

  "-- {text.replace("\n", " ").replace("\r", " ")}"
}

fn quoted(name: Str) -> Text {
  is_plain = name.bytes.all(c => c is 'a'..='z' | '0'..='9' | '_') and not name[0].is_digit()
  if is_plain and not reserved_words.words().any(word => word == name) {
    name
  } else {
    "\"{name}\""
  }
}
