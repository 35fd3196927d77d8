// What a diagram has to show of a design. picture.stet is proved against this.
import /site/src/rules/assumption_spec { column_rests_on_assumption, rests_on_assumption }
import /site/src/rules/assumptions { given, matters_with_assumptions }
import /site/src/rules/brief { Brief }
import /site/src/rules/design
import /site/src/rules/meaning { Relationship, Topic }
import /site/src/rules/names
import /site/src/rules/outline { has_relationship }
import /site/src/rules/quantity {
  are_disputed, are_optional, are_required, are_several, are_single, combined,
}
import /site/src/rules/quantity_words { notation }
import /site/src/rules/questions { is_open }
import /site/src/rules/schema { Column, Table }
import ./picture { Card, End, Line, Row, Status }

pub spec fn shows_table(brief: Brief, card: Card, table: Table, name: Str) -> Bool {
  opaque
  card.concept == table.concept
    and card.name == name
    and (card.unique is not none) == table.has_unique_pair
    and shows_recurring(brief, card)
    and card.is_assumed
      == (table.concept is :relationship(link) and rests_on_assumption(brief, :recurrence(link)))
    and card.rows.size == table.columns.size
    and every i in 0..card.rows.size {
      shows_column(brief, card.rows[i], table, table.columns[i], names.of_columns(table)[i])
    }
}

// A table is flagged just when the client is asked whether its pair can recur.
spec fn shows_recurring(brief: Brief, card: Card) -> Bool {
  if card.concept is :relationship(link) and matters_with_assumptions(brief, :recurrence(link)) {
    is_flagged_as_asked(brief, card.status, :recurrence(link))
  } else {
    card.status == :settled
  }
}

// A key's counts are flagged on its line, and a property's on its row.
pub spec fn shows_column(brief: Brief, row: Row, table: Table, column: Column, name: Str) -> Bool {
  opaque
  row.concept == column.concept()
    and row.name == name
    and row.detail.ends_with("unique") == (column.is_unique == true)
    and row.is_assumed == column_rests_on_assumption(brief, column)
    and row.keys == (match (table.is_key(column), column.target()) {
      (true, some(_)) => "PK FK"
      (true, none) => "PK"
      (false, some(_)) => "FK"
      (false, none) => ""
    })
    and if column.role is :value(property) {
      is_flagged_as_asked(brief, row.status, :property(property))
    } else {
      row.status == :settled
    }
}

pub spec fn shows_links(brief: Brief, lines: [Line], tables: [Table]) -> Bool {
  opaque
  has_each_key = every table in tables {
    every column in table.columns {
      column.target() is none or any line in lines { is_key_line(brief, line, table, column) }
    }
  }

  has_each_undecided = every link: Relationship {
    if is_undecided(brief, link) {
      any line in lines { is_undecided_line(brief, line, link) }
    }
  }

  has_each_key and has_each_undecided and every line in lines {
    (line.concept is :relationship(link)
        and is_undecided(brief, link)
        and is_undecided_line(brief, line, link))
      or any table in tables {
        any column in table.columns { is_key_line(brief, line, table, column) }
      }
  }
}

spec fn is_undecided(brief: Brief, link: Relationship) -> Bool {
  has_relationship(brief, link) and design.shape(brief, link) == :undecided
}

// The count at an end is of the rows there, for one row at the other end.
pub spec fn is_key_line(brief: Brief, line: Line, table: Table, column: Column) -> Bool {
  opaque
  is_linking = table.concept is :relationship(_)
  line.concept == column.concept()
    and line.from == table.concept
    and line.to == column.target()
    and not line.is_undecided
    and match column.role {
      :id(_) | :value(_) => false
      :owner(property) =>
        shows_count(brief, line.start, :property(property)) and shows_one(line.end)
      :to_end(link) => line.reads_from_start
        and shows_count(brief, line.start, :backward(link))
        and if is_linking {
          shows_one(line.end)
        } else {
          shows_count(brief, line.end, :forward(link))
        }
      :from_end(link) => not line.reads_from_start
        and shows_count(brief, line.start, :forward(link))
        and if is_linking {
          shows_one(line.end)
        } else {
          shows_count(brief, line.end, :backward(link))
        }
    }
}

pub spec fn is_undecided_line(brief: Brief, line: Line, link: Relationship) -> Bool {
  line.concept == :relationship(link)
    and line.from == :thing(link.from)
    and line.to == :thing(link.to)
    and line.is_undecided
    and line.reads_from_start
    and shows_count(brief, line.start, :backward(link))
    and shows_count(brief, line.end, :forward(link))
}

// An end has a symbol for a bound just when that bound was given.
pub spec fn shows_count(brief: Brief, end: End, topic: Topic) -> Bool {
  opaque
  known = given(brief, topic)
  (end.is_required == true) == are_required(known)
    and (end.is_required == false) == are_optional(known)
    and (end.is_several == true) == are_several(known)
    and (end.is_several == false) == are_single(known)
    and is_flagged_as_asked(brief, end.status, topic)
    and end.is_assumed == rests_on_assumption(brief, topic)
    and if combined(known) is some(whole) { end.label == notation(whole) } else { end.label == "!" }
}

spec fn shows_one(end: End) -> Bool {
  end == End { label: "1", is_required: true, is_several: false, status: :settled }
}

// There's a flag just when there's a question, and it says whether that's a dispute.
pub spec fn is_flagged_as_asked(brief: Brief, status: Status, topic: Topic) -> Bool {
  (status != :settled) == is_open(topic, given(brief, topic))
    and (status == :disputed) == are_disputed(brief.said(topic))
}
