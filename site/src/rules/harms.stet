// What must never happen to someone who builds from the design, whatever the design rules say.
import ./assumption_spec { is_in_force, rests_on_assumption }
import ./assumptions { given, matters_with_assumptions }
import ./brief { Assumption, Brief }
import ./design
import ./design_spec { has_column, has_role, is_founded, is_founded_column }
import ./email
import ./meaning { Concept, Relationship, Topic }
import ./outline { has_own_property, is_counted, is_in_design }
import ./quantity { are_disputed, are_optional, are_required, are_several, are_single }
import ./questions { is_open }
import ./schema { Column, Table }

spec fn is_asked_about(brief: Brief, concept: Concept) -> Bool {
  any question in questions.questions(brief) { question.topic.concept() == concept }
}

spec fn is_asked(brief: Brief, topic: Topic) -> Bool {
  any question in questions.questions(brief) { question.topic == topic }
}

// The prover can't tell that these lists fit in memory, and the claims are about calls that return.
spec fn can_be_worked_out(brief: Brief, topic: Topic) -> Bool {
  (given(brief, topic) returns _)
    and (matters_with_assumptions(brief, topic) returns _)
    and if topic is :recurrence(link) {
      (given(brief, :forward(link)) returns _) and (given(brief, :backward(link)) returns _)
    }
}

pub proof fn no_key_points_at_nothing(brief: Brief, table: Table, column: Column) {
  require design.tables(brief).has(table) and table.columns.has(column)

  claim if column.target() is some(target) { has_column(design.tables(brief), target, :id(target)) }

  prove is_founded_column(brief, table.concept, column)

  prove every other in design.tables(brief) {
    if other.concept is :relationship(link) and has_own_property(brief, link) {
      has_role(other, :id(other.concept))
    }
  } by {
    prove is_founded(brief, other)
  }
}

pub proof fn no_relationship_vanishes(brief: Brief, link: Relationship) {
  require is_in_design(brief, :relationship(link))

  claim is_asked_about(brief, :relationship(link)) or any table in design.tables(brief) {
    any column in table.columns { column.concept() == :relationship(link) }
  }

  asked_unless_given(brief, :forward(link))
  asked_unless_given(brief, :backward(link))
}

pub proof fn no_open_constraint_goes_unasked(brief: Brief, table: Table, column: Column) {
  require design.tables(brief).has(table) and table.columns.has(column)

  claim if column.is_required is none or column.is_unique is none {
    is_asked_about(brief, column.concept())
  }

  prove is_founded_column(brief, table.concept, column)

  if column.is_required is none or column.is_unique is none {
    match column.role {
      :value(property) => asked_unless_given(brief, :property(property))
      :from_end(link) | :to_end(link) => {
        asked_unless_given(brief, :forward(link))
        asked_unless_given(brief, :backward(link))
      }
      else => {}
    }
  }
}

// Someone who builds from the design neither turns away a second loan that the client may want, nor
// lets in a second enrolment that nobody has allowed or been asked about.
pub proof fn no_pair_recurs_by_default(brief: Brief, table: Table, link: Relationship) {
  require design.tables(brief).has(table) and table.concept == :relationship(link)
  require has_own_property(brief, link) and can_be_worked_out(brief, :recurrence(link))

  spec times = given(brief, :recurrence(link))
  spec is_held_to_one_row = table.has_unique_pair
    or any column in table.columns { is_unique_key(column) }
  claim is_held_to_one_row
    == (are_single(times)
      or are_single(given(brief, :forward(link)))
      or are_single(given(brief, :backward(link))))

  // The words of its properties' counts go by this.
  claim is_held_to_one_row == design.is_held_to_one_row(brief, link)
  claim is_held_to_one_row or are_several(times) or is_asked(brief, :recurrence(link))

  prove is_founded(brief, table)
  prove every column in table.columns { is_founded_column(brief, table.concept, column) }
  prove every column in table.columns {
    if is_unique_key(column) { has_single_end(brief, link) }
  } by {
    unique_only_at_a_single_end(brief, link, column)
  }

  prove matters_with_assumptions(brief, :recurrence(link)) == not has_single_end(brief, link)
  prove table.has_unique_pair == (are_single(times) and not has_single_end(brief, link))
  prove has_role(table, :from_end(link)) and has_role(table, :to_end(link))
  prove if has_single_end(brief, link) {
    any column in table.columns { is_unique_key(column) }
  }

  if not is_held_to_one_row { asked_unless_given(brief, :recurrence(link)) }
}

// A unique property doesn't stop a pair from coming again with another value.
spec fn is_unique_key(column: Column) -> Bool {
  column.role is not :value(_) and column.is_unique == true
}

spec fn has_single_end(brief: Brief, link: Relationship) -> Bool {
  are_single(given(brief, :forward(link))) or are_single(given(brief, :backward(link)))
}

proof fn unique_only_at_a_single_end(brief: Brief, link: Relationship, column: Column) {
  require is_founded_column(brief, :relationship(link), column)

  claim if is_unique_key(column) { has_single_end(brief, link) }
}

// A bound that's missing or disputed always has its question.
proof fn asked_unless_given(brief: Brief, topic: Topic) {
  require is_counted(brief, topic) and matters_with_assumptions(brief, topic)

  spec known = given(brief, topic)
  spec has_least = topic is :recurrence(_) or are_required(known) or are_optional(known)
  claim is_asked(brief, topic) or (has_least and (are_single(known) or are_several(known)))
}

// Whatever is assumed, and by whom, the design goes by each bound that the client gave.
pub proof fn no_assumption_overrules_the_client(brief: Brief, topic: Topic) {
  spec said = brief.said(topic)
  spec known = given(brief, topic)
  claim if are_required(said) { are_required(known) }
  claim if are_optional(said) { are_optional(known) }
  claim if are_single(said) { are_single(known) }
  claim if are_several(said) { are_several(known) }
  claim are_disputed(known) == are_disputed(said)
  claim if are_disputed(said) { known == said }
}

// Nor can an assumption about one of its ends hold a pair to one row, once the client has said that
// it recurs.
pub proof fn no_assumption_stops_a_pair_recurring(brief: Brief, link: Relationship) {
  require is_counted(brief, :recurrence(link))
  require any times in brief.said(:recurrence(link)) { times.says_several() }

  claim matters_with_assumptions(brief, :recurrence(link))
    and not are_single(given(brief, :recurrence(link)))
}

pub proof fn no_assumption_settles_a_dispute(brief: Brief, topic: Topic) {
  require is_counted(brief, topic) and are_disputed(brief.said(topic))
  require can_be_worked_out(brief, topic)

  claim any question in questions.questions(brief) {
    question.topic == topic and question.tally.is_disputed
  }

  no_assumption_overrules_the_client(brief, topic)
  if topic is :recurrence(link) { no_assumption_stops_a_pair_recurring(brief, link) }
}

spec fn is_stated(brief: Brief, assumed: Assumption) -> Bool {
  any notice in email.notices(brief) { email.states(notice, assumed) }
}

// "Only one" at an end tells the client that its pair comes only once, too.
pub proof fn no_missing_quantity_is_kept_from_the_client(brief: Brief, topic: Topic) {
  require is_counted(brief, topic) and is_open(topic, brief.said(topic))
  require can_be_worked_out(brief, topic) and email.notices(brief) returns _

  claim is_asked(brief, topic) or any it in brief.assumptions {
    is_stated(brief, it)
      and (it.topic == topic
        or (topic is :recurrence(link)
          and (it.topic == :forward(link) or it.topic == :backward(link))
          and it.quantity.says_single()))
  }

  prove every it in brief.assumptions {
    if is_in_force(brief, it) { is_stated(brief, it) }
  }

  if matters_with_assumptions(brief, topic) {
    prove rests_on_assumption(brief, topic) or is_asked(brief, topic)
  } else if topic is :recurrence(link) {
    prove any it in brief.assumptions {
      is_in_force(brief, it)
        and (it.topic == :forward(link) or it.topic == :backward(link))
        and it.quantity.says_single()
    }
  }
}

pub proof fn with_none_in_force_only_what_is_said_counts(brief: Brief, topic: Topic) {
  require every it in brief.assumptions { not is_in_force(brief, it) }

  claim given(brief, topic) == brief.said(topic)
  claim matters_with_assumptions(brief, topic) == outline.makes_a_difference(brief, topic)
}

// The database neither lets two rows share what tells them apart, nor turns a row away for sharing
// anything else.
pub proof fn just_the_ticked_properties_are_unique(brief: Brief, table: Table, column: Column) {
  require design.tables(brief).has(table) and table.columns.has(column)

  claim if column.role is :value(property) { column.is_unique == brief.ticked.has(property) }
  claim if column.role is :id(_) | :owner(_) { column.is_unique == false }

  prove is_founded_column(brief, table.concept, column)
}

// Ticked or not, a row is never turned away for lacking a value that nobody said or assumed it has.
pub proof fn no_tick_fills_in_a_quantity(brief: Brief, table: Table, column: Column) {
  require design.tables(brief).has(table) and table.columns.has(column)

  claim if column.role is :value(property) and table.concept is not :property(_) {
    (column.is_required == true) == are_required(given(brief, :property(property)))
  }

  prove is_founded_column(brief, table.concept, column)
}
