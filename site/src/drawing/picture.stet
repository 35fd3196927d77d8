// Turns a design into the cards and lines of its diagram.
import unicode
import /site/src/rules/assumptions { given, matters_with_assumptions }
import /site/src/rules/brief { Brief }
import /site/src/rules/design
import /site/src/rules/meaning { Concept, Relationship, Topic }
import /site/src/rules/names
import /site/src/rules/outline
import /site/src/rules/quantity
import /site/src/rules/quantity_words
import /site/src/rules/schema { Column, Table, position }
import ./layout { Extent, Frame, Point }
import ./picture_spec {
  is_flagged_as_asked, is_key_line, is_undecided_line, shows_column, shows_count, shows_links,
  shows_table,
}
import ./placement { Link }

pub const heading_height = 30
pub const row_height = 22
pub const flag_width = 17

// Whether a count has a question. It can be open and assumed at once, since it has two bounds.
pub type Status = settled | open | disputed

pub data Row {
  concept: Concept,
  keys: Text,
  name: Text,
  detail: Text,
  status: Status,
  is_assumed: Bool,
}

// `status` and `is_assumed` are about whether a pair can recur, and `unique` has the two keys of
// one that can't.
pub data Card {
  key concept: Concept,
  name: Text,
  rows: List<Row>,
  status: Status,
  is_assumed: Bool,
  unique: Text?,
}

// How many rows there can be at one end of a line, for each row at the other.
pub data End {
  label: Text,
  is_required: Bool?,
  is_several: Bool?,
  status: Status,
  is_assumed: Bool = false,
}

// A line starts at the table that has the foreign key. An undecided one has no key yet.
pub data Line {
  concept: Concept,
  from: Concept,
  to: Concept,
  start: End,
  end: End,
  verb: Text = "",
  reads_from_start: Bool = true,
  is_undecided: Bool = false,
}

pub data Picture { size: Extent, cards: List<(Card, Frame)>, lines: List<(Line, List<Point>)> }

const end_at_one_row = End { label: "1", is_required: true, is_several: false, status: :settled }

pub fn draw(brief: Brief, tables: [Table]) -> Picture {
  // Each table has a card, under its whole name.
  claim result.cards.size == tables.size
  claim every i in 0..tables.size {
    shows_table(brief, result.cards[i].0, tables[i], names.of_tables(tables)[i])
  }

  // Each key and each undecided relationship has a line, and there are no others.
  claim shows_links(brief, result.lines.map(drawn => drawn.0), tables)

  titles = names.of_tables(tables)
  cards = List.filled_by(tables.size, i => card(brief, tables[i], titles[i]))
  lines = all_lines(brief, tables)
  links =
    lines.map(line => Link { from: position(tables, line.from), to: position(tables, line.to) })
  placed = layout.arrange(cards.map(extent), links)
  Picture {
    size: placed.size,
    cards: List.filled_by(cards.size, i => (cards[i], placed.frames[i])),
    lines: List.filled_by(lines.size, i => (lines[i], placed.routes[i])),
  }
}

fn all_lines(brief: Brief, tables: [Table]) -> List<Line> {
  claim shows_links(brief, result, tables)

  undecided = outline.relationships(brief).filter(link => design.shape(brief, link) == :undecided)
  tables.flat_map(table => key_lines(brief, table))
    + undecided.map(link => undecided_line(brief, link))
}

fn key_lines(brief: Brief, table: Table) -> List<Line> {
  claim every column in table.columns {
    column.target() is none or any line in result { is_key_line(brief, line, table, column) }
  }

  claim every line in result {
    any column in table.columns { is_key_line(brief, line, table, column) }
  }

  table.columns.filter_map(column => key_line(brief, table, column))
}

fn undecided_line(brief: Brief, link: Relationship) -> Line {
  claim is_undecided_line(brief, result, link)

  Line {
    concept: :relationship(link),
    from: :thing(link.from),
    to: :thing(link.to),
    start: end(brief, :backward(link)),
    end: end(brief, :forward(link)),
    verb: verb(link),
    is_undecided: true,
  }
}

fn card(brief: Brief, table: Table, name: Str) -> Card {
  claim shows_table(brief, result, table, name)

  labels = names.of_columns(table)
  rows = List.filled_by(labels.size, i => row(brief, table, table.columns[i], labels[i]))
  unique = if table.has_unique_pair { "({names.of_pair(table).join(", ")})" } else { none }
  is_assumed = assumptions.is_assumed_pair(brief, table.concept)
  Card {
    concept: table.concept,
    name,
    rows,
    status: recurring(brief, table.concept),
    is_assumed,
    unique,
  }
}

fn recurring(brief: Brief, concept: Concept) -> Status {
  :relationship(link) = concept else return :settled
  if matters_with_assumptions(brief, :recurrence(link)) {
    status(brief, :recurrence(link))
  } else {
    :settled
  }
}

// The UNIQUE over a pair is drawn as one more row, under the columns.
pub fn Card.drawn_rows(self) -> List<Row> {
  name = @unique else return @rows
  @rows + [
    Row {
      concept: @concept,
      keys: "",
      name,
      detail: "unique",
      status: :settled,
      is_assumed: @is_assumed,
    },
  ]
}

fn row(brief: Brief, table: Table, column: Column, name: Str) -> Row {
  claim shows_column(brief, result, table, column, name)

  var keys = List<Text>(), details = List<Text>(), state = Status.settled
  if table.is_key(column) { keys.push("PK") }
  if column.target() is not none { keys.push("FK") }
  if column.role is :value(property) {
    details.push(brief.type_of(property).sql.lower_ascii())
    state = status(brief, :property(property))
  }

  if column.is_required == false { details.push("optional") }
  if column.is_unique == true { details.push("unique") }
  Row {
    concept: column.concept(),
    keys: keys.join(" "),
    name,
    detail: details.join(", "),
    status: state,
    is_assumed: assumptions.is_assumed_column(brief, column),
  }
}

// The names are in a monospaced font, so their widths are known without measuring.
fn extent(card: Card) -> Extent {
  rows = card.drawn_rows()
  widths = rows.map(
    row => 72
      + unicode.display_width(row.name) * 15 / 2
      + row.detail.size * 6
      + badge_room(row.is_assumed)
  )
  margins = badge_room(card.is_assumed) + if card.status == :settled { 30 } else { 48 }
  width = max(widths.max() else 0, margins + unicode.display_width(card.name) * 17 / 2)
  Extent { width: max(width, 130), height: heading_height + row_height * rows.size + 8 }
}

pub fn badge_room(is_assumed: Bool) -> Int {
  if is_assumed { flag_width } else { 0 }
}

fn key_line(brief: Brief, table: Table, column: Column) -> Line? {
  claim (result is none) == (column.target() is none)
  claim if result is some(line) { is_key_line(brief, line, table, column) }

  target = try column.target()
  is_linking = table.concept is :relationship(_)
  spoke = Line {
    concept: column.concept(),
    from: table.concept,
    to: target,
    start: end_at_one_row,
    end: end_at_one_row,
  }

  match column.role {
    :id(_) | :value(_) => none
    :owner(property) => Line { ..spoke, start: end(brief, :property(property)) }
    :from_end(link) if is_linking => Line {
      ..spoke,
      start: end(brief, :forward(link)),
      verb: verb(link),
      reads_from_start: false,
    }
    :to_end(link) if is_linking => Line { ..spoke, start: end(brief, :backward(link)) }
    :to_end(link) => Line {
      ..spoke,
      start: end(brief, :backward(link)),
      end: end(brief, :forward(link)),
      verb: verb(link),
    }
    :from_end(link) => Line {
      ..spoke,
      start: end(brief, :forward(link)),
      end: end(brief, :backward(link)),
      verb: verb(link),
      reads_from_start: false,
    }
  }
}

fn verb(link: Relationship) -> Text { unicode.truncate(link.verb.trim_prefix("be "), 14) }

fn end(brief: Brief, topic: Topic) -> End {
  claim shows_count(brief, result, topic)

  known = design.known(brief, topic)
  notation = quantity.combined(given(brief, topic)).map(quantity_words.notation)
  End {
    label: notation else "!",
    is_required: known.is_required,
    is_several: known.is_several,
    status: status(brief, topic),
    is_assumed: assumptions.is_assumed(brief, topic),
  }
}

fn status(brief: Brief, topic: Topic) -> Status {
  claim is_flagged_as_asked(brief, result, topic)

  known = design.known(brief, topic)
  if known.is_disputed { :disputed } else if topic.is_settled_by(known) { :settled } else { :open }
}
