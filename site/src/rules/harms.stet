// What must never happen to someone who builds from the design, whatever the design rules say.
import ./assumptions { given, matters }
import ./brief { Brief }
import ./design
import ./design_spec { has_column, has_role, is_founded, is_founded_column }
import ./meaning { Concept, Relationship, Topic }
import ./outline { has_own_property, is_counted, is_in_design }
import ./quantity { are_optional, are_required, are_several, are_single }
import ./questions
import ./schema { Column, Table }

spec fn is_asked_about(brief: Brief, concept: Concept) -> Bool {
  any question in questions.questions(brief) { question.topic.concept() == concept }
}

spec fn is_asked(brief: Brief, topic: Topic) -> Bool {
  any question in questions.questions(brief) { question.topic == topic }
}

pub proof fn no_key_points_at_nothing(brief: Brief, table: Table, column: Column) {
  require design.tables(brief).has(table) and table.columns.has(column)

  claim if column.target() is some(target) { has_column(design.tables(brief), target, :id(target)) }

  prove is_founded_column(brief, table.concept, column)

  prove every other in design.tables(brief) {
    if other.concept is :relationship(link) and has_own_property(brief, link) {
      has_role(other, :id(other.concept))
    }
  } by {
    prove is_founded(brief, other)
  }
}

pub proof fn no_relationship_vanishes(brief: Brief, link: Relationship) {
  require is_in_design(brief, :relationship(link))

  claim is_asked_about(brief, :relationship(link)) or any table in design.tables(brief) {
    any column in table.columns { column.concept() == :relationship(link) }
  }

  asked_unless_given(brief, :forward(link))
  asked_unless_given(brief, :backward(link))
}

pub proof fn no_open_constraint_goes_unasked(brief: Brief, table: Table, column: Column) {
  require design.tables(brief).has(table) and table.columns.has(column)

  claim if column.is_required is none or column.is_unique is none {
    is_asked_about(brief, column.concept())
  }

  prove is_founded_column(brief, table.concept, column)

  if column.is_required is none or column.is_unique is none {
    match column.role {
      :value(property) => asked_unless_given(brief, :property(property))
      :from_end(link) | :to_end(link) => {
        asked_unless_given(brief, :forward(link))
        asked_unless_given(brief, :backward(link))
      }
      else => {}
    }
  }
}

// Someone who builds from the design neither turns away a second loan that the client may want, nor
// lets in a second enrolment that nobody has allowed or been asked about.
pub proof fn no_pair_recurs_by_default(brief: Brief, table: Table, link: Relationship) {
  require design.tables(brief).has(table) and table.concept == :relationship(link)
  require has_own_property(brief, link)

  spec times = given(brief, :recurrence(link))
  spec is_held_to_one_row = table.has_unique_pair
    or any column in table.columns { column.is_unique == true }
  claim is_held_to_one_row
    == (are_single(times)
      or are_single(given(brief, :forward(link)))
      or are_single(given(brief, :backward(link))))
  claim is_held_to_one_row or are_several(times) or is_asked(brief, :recurrence(link))

  prove is_founded(brief, table)
  prove every column in table.columns { is_founded_column(brief, table.concept, column) }
  if not is_held_to_one_row { asked_unless_given(brief, :recurrence(link)) }
}

// A bound that's missing or disputed always has its question.
proof fn asked_unless_given(brief: Brief, topic: Topic) {
  require is_counted(brief, topic) and matters(brief, topic)

  spec known = given(brief, topic)
  spec has_fewest = topic is :recurrence(_) or are_required(known) or are_optional(known)
  claim is_asked(brief, topic) or (has_fewest and (are_single(known) or are_several(known)))
}
