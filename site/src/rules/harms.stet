// What must never happen to someone who builds from the design, whatever the design rules say.
import ./brief { Brief }
import ./design
import ./design_spec { has_column, has_role, is_founded, is_founded_column }
import ./meaning { Concept, Relationship, Topic }
import ./outline { has_own_property, has_relationship, is_in_design }
import ./quantity { are_optional, are_required, are_several, are_single }
import ./questions
import ./schema { Column, Table }

spec fn is_asked_about(brief: Brief, concept: Concept) -> Bool {
  any question in questions.questions(brief) { question.topic.concept() == concept }
}

pub proof fn no_key_points_at_nothing(brief: Brief, table: Table, column: Column) {
  require design.tables(brief).has(table) and table.columns.has(column)

  claim if column.target() is some(target) { has_column(design.tables(brief), target, :id(target)) }

  prove is_founded_column(brief, table.concept, column)
  prove if column.target() is some(:relationship(link)) {
    has_relationship(brief, link) and has_own_property(brief, link)
  }

  prove every other in design.tables(brief) {
    if other.concept is :relationship(link) and has_own_property(brief, link) {
      has_role(other, :id(other.concept))
    }
  } by {
    prove is_founded(brief, other)
  }
}

pub proof fn no_relationship_vanishes(brief: Brief, link: Relationship) {
  require is_in_design(brief, :relationship(link))

  claim is_asked_about(brief, :relationship(link)) or any table in design.tables(brief) {
    any column in table.columns { column.concept() == :relationship(link) }
  }
}

pub proof fn no_open_constraint_goes_unasked(brief: Brief, table: Table, column: Column) {
  require design.tables(brief).has(table) and table.columns.has(column)

  claim if column.is_required is none or column.is_unique is none {
    is_asked_about(brief, column.concept())
  }

  prove is_founded_column(brief, table.concept, column)

  if column.is_required is none or column.is_unique is none {
    match column.role {
      :value(property) => asked_unless_given(brief, :property(property))
      :from_end(link) | :to_end(link) => {
        asked_unless_given(brief, :forward(link))
        asked_unless_given(brief, :backward(link))
      }
      else => {}
    }
  }
}

// A bound that's missing or disputed always has its question.
proof fn asked_unless_given(brief: Brief, topic: Topic) {
  require is_in_design(brief, topic.concept()) and topic is not :recurrence(_)

  spec said = brief.said(topic)
  claim is_asked_about(brief, topic.concept())
    or ((are_required(said) or are_optional(said)) and (are_single(said) or are_several(said)))
}
