// What a design has to be, in terms of the marks, the ticks, the answers and the assumptions in
// force. design.stet is proved against this, and shares none of its decisions with it.
import ./assumptions { given, matters_with_assumptions }
import ./brief { Brief }
import ./meaning { Concept, Property, Relationship, Topic }
import ./outline { has_own_property, is_in_design }
import ./quantity { are_optional, are_required, are_several, are_single }
import ./schema { Column, Role, Table }

pub spec fn is_many_to_many(brief: Brief, link: Relationship) -> Bool {
  are_several(given(brief, :forward(link))) and are_several(given(brief, :backward(link)))
}

// A foreign key has room for one partner, so it's used only where one is given as the most.
pub spec fn is_kept_by_from(brief: Brief, link: Relationship) -> Bool {
  are_single(given(brief, :forward(link)))
    and not has_own_property(brief, link)
    and not is_kept_by_to(brief, link)
}

// If it's one each way, the side that must have a partner does the pointing.
pub spec fn is_kept_by_to(brief: Brief, link: Relationship) -> Bool {
  (forward, backward) = (given(brief, :forward(link)), given(brief, :backward(link)))
  are_single(backward)
    and not has_own_property(brief, link)
    and (not are_single(forward) or (are_required(backward) and not are_required(forward)))
}

// What the table that holds a property's values stands for.
pub spec fn home_of(brief: Brief, property: Property) -> Concept {
  if are_several(given(brief, :property(property))) {
    :property(property)
  } else {
    property.owner.concept()
  }
}

pub spec fn has_role(table: Table, role: Role) -> Bool {
  any column in table.columns { column.role == role }
}

pub spec fn has_column(tables: [Table], home: Concept, role: Role) -> Bool {
  any table in tables { table.concept == home and has_role(table, role) }
}

// The table has a column for each of these properties that belongs in it.
pub spec fn holds_values(brief: Brief, table: Table, properties: [Property]) -> Bool {
  every property in properties {
    if home_of(brief, property) == table.concept { has_role(table, :value(property)) }
  }
}

pub spec fn holds_keys(brief: Brief, table: Table, links: [Relationship]) -> Bool {
  (every link in links {
    if table.concept == :thing(link.from) and is_kept_by_from(brief, link) {
      has_role(table, :to_end(link))
    }
  })
    and every link in links {
      if table.concept == :thing(link.to) and is_kept_by_to(brief, link) {
        has_role(table, :from_end(link))
      }
    }
}

pub spec fn is_linking_table(table: Table, link: Relationship) -> Bool {
  table.concept == :relationship(link)
    and has_role(table, :from_end(link))
    and has_role(table, :to_end(link))
}

// The table and its columns stand for what's marked, keep the rules that they cite, and rest on no
// quantity that nobody said or assumed.
pub spec fn is_founded(brief: Brief, table: Table) -> Bool {
  opaque
  is_in_design(brief, table.concept)
    and keeps_its_rule(brief, table)
    and table.has_unique_pair == is_given_as_once(brief, table.concept)
    and every column in table.columns { is_founded_column(brief, table.concept, column) }
}

spec fn is_given_as_once(brief: Brief, concept: Concept) -> Bool {
  concept is :relationship(link)
    and matters_with_assumptions(brief, :recurrence(link))
    and are_single(given(brief, :recurrence(link)))
}

pub spec fn keeps_its_rule(brief: Brief, table: Table) -> Bool {
  match table.concept {
    :thing(_) => table.rule is none and is_keyed_by_id(table)
    :relationship(link) => if has_own_property(brief, link) {
      table.rule == :pair_details and is_linking_table(table, link) and is_keyed_by_id(table)
    } else {
      table.rule == :linking_table
        and is_many_to_many(brief, link)
        and has_each_once(table, :from_end(link), :to_end(link))
    }
    :property(property) => table.rule == :value_table
      and are_several(given(brief, :property(property)))
      and has_each_once(table, :owner(property), :value(property))
  }
}

// The id comes first, so that no other column can take its name.
spec fn is_keyed_by_id(table: Table) -> Bool {
  table.columns.first()?.role == :id(table.concept)
    and every column in table.columns { table.is_key(column) == (column.role is :id(_)) }
}

// The two columns are the whole of the table and its key, so a pair can't recur.
spec fn has_each_once(table: Table, first: Role, second: Role) -> Bool {
  table.columns is [a, b]
    and a.role == first
    and b.role == second
    and table.is_key(a)
    and table.is_key(b)
}

// `home` is what the column's table stands for.
pub spec fn is_founded_column(brief: Brief, home: Concept, column: Column) -> Bool {
  opaque
  is_in_design(brief, column.concept()) and match column.role {
    :id(concept) => concept == home
      and column.concept() == home
      and column.target() is none
      and column.rule == (if home is :thing(_) { :own_id } else { :pair_details })
      and column.is_required == true
      and column.is_unique == false
    :owner(property) => is_in_value_table(home, column, property)
      and column.target() == property.owner.concept()
      and column.is_unique == false
    :value(property) => column.target() is none
      and column.is_unique == brief.ticked.has(property)
      and if are_several(given(brief, :property(property))) {
        is_in_value_table(home, column, property)
      } else {
        is_one_column(brief, home, column, property)
      }
    :to_end(link) => points(brief, column, link, link.to, :backward(link))
      and (is_in_linking_table(brief, home, column, link)
        or (is_kept_by_from(brief, link)
          and is_foreign_key(brief, home, column, link.from, :forward(link))))
    :from_end(link) => points(brief, column, link, link.from, :forward(link))
      and (is_in_linking_table(brief, home, column, link)
        or (is_kept_by_to(brief, link)
          and is_foreign_key(brief, home, column, link.to, :backward(link))))
  }
}

spec fn is_in_value_table(home: Concept, column: Column, property: Property) -> Bool {
  home == :property(property)
    and column.concept() == home
    and column.rule == :value_table
    and column.is_required == true
}

spec fn is_one_column(brief: Brief, home: Concept, column: Column, property: Property) -> Bool {
  home == property.owner.concept()
    and column.concept() == :property(property)
    and column.rule == :one_column
    and requires_as_given(brief, column, :property(property))
}

// `partners` counts how many rows may point at the same thing.
spec fn points(
  brief: Brief,
  column: Column,
  link: Relationship,
  at: Text,
  partners: Topic,
) -> Bool {
  column.concept() == :relationship(link)
    and column.target() == :thing(at)
    and (column.is_unique == true) == are_single(given(brief, partners))
    and (column.is_unique == false) == are_several(given(brief, partners))
}

// Half a pair would mean nothing, so both keys are required.
spec fn is_in_linking_table(
  brief: Brief,
  home: Concept,
  column: Column,
  link: Relationship,
) -> Bool {
  home == :relationship(link)
    and column.is_required == true
    and column.rule == (if has_own_property(brief, link) { :pair_details } else { :linking_table })
}

spec fn is_foreign_key(
  brief: Brief,
  home: Concept,
  column: Column,
  thing: Text,
  topic: Topic,
) -> Bool {
  home == :thing(thing) and column.rule == :foreign_key and requires_as_given(brief, column, topic)
}

spec fn requires_as_given(brief: Brief, column: Column, topic: Topic) -> Bool {
  (column.is_required == true) == are_required(given(brief, topic))
    and (column.is_required == false) == are_optional(given(brief, topic))
}
