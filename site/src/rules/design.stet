// Derives the tables from a brief's marks.
import ./assumptions { given, matters_with_assumptions }
import ./brief { Brief }
import ./design_spec {
  has_column, has_role, holds_keys, holds_values, home_of, is_founded, is_founded_column,
  is_kept_by_from, is_kept_by_to, is_linking_table, is_many_to_many,
}
import ./meaning { Concept, Owner, Property, Relationship, Topic }
import ./outline { has_details, has_own_property, has_property, has_relationship, has_thing }
import ./quantity { Tally, are_several, tally }
import ./schema { Column, Rule, Table }

pub fn tables(brief: Brief) -> List<Table> {
  // Every table and column traces to a marked phrase, keeps the rule that it cites, and rests on
  // no quantity that nobody said or assumed.
  claim every table in result { is_founded(brief, table) }

  // A many-to-many relationship always gets a linking table, and so does one with properties.
  claim every link: Relationship {
    if has_relationship(brief, link)
        and (is_many_to_many(brief, link) or has_own_property(brief, link)) {
      any table in result { is_linking_table(table, link) }
    }
  }

  // Every marked thing gets a table.
  claim every name: Text {
    if has_thing(brief, name) { has_column(result, :thing(name), :id(:thing(name))) }
  }

  // Any other relationship that's decided gets its foreign key.
  claim every link: Relationship {
    if has_relationship(brief, link) and is_kept_by_from(brief, link) {
      has_column(result, :thing(link.from), :to_end(link))
    }
  }

  claim every link: Relationship {
    if has_relationship(brief, link) and is_kept_by_to(brief, link) {
      has_column(result, :thing(link.to), :from_end(link))
    }
  }

  // Every property gets a column, which is in a table of its own if it has several values.
  claim every property: Property {
    if has_property(brief, property) {
      has_column(result, home_of(brief, property), :value(property))
    }
  }

  // Nothing gets two tables.
  claim result.all_distinct(table => table.concept)

  links = outline.relationships(brief)
  properties = outline.properties(brief)
  for_things = thing_tables(brief, links, properties)
  for_links = linking_tables(brief, links, properties)
  for_values = value_tables(brief, properties)
  prove every property in properties {
    match home_of(brief, property) {
      :thing(name) =>
        has_thing(brief, name) and has_column(for_things, :thing(name), :value(property))
      :relationship(link) => links.has(link)
        and has_own_property(brief, link)
        and has_column(for_links, :relationship(link), :value(property))
      :property(_) => has_column(for_values, :property(property), :value(property))
    }
  }

  for_things + for_links + for_values
}

pub fn known(brief: Brief, topic: Topic) -> Tally { tally(given(brief, topic)) }

// "Only once" holds a pair to one row, and so does "only one" at either end.
pub fn is_held_to_one_row(brief: Brief, link: Relationship) -> Bool {
  is_single(brief, :recurrence(link)) == true
    or is_single(brief, :forward(link)) == true
    or is_single(brief, :backward(link)) == true
}

// How a relationship is stored. While it's undecided, it's given no column at all.
pub type Shape = undecided | linking_table | key_in_from | key_in_to

pub fn shape(brief: Brief, link: Relationship) -> Shape {
  claim (result == :linking_table)
    == (is_many_to_many(brief, link) or has_own_property(brief, link))
  claim (result == :key_in_from) == is_kept_by_from(brief, link)
  claim (result == :key_in_to) == is_kept_by_to(brief, link)

  if has_details(brief, link) { return :linking_table }
  (forward, backward) = (known(brief, :forward(link)), known(brief, :backward(link)))
  only_to_needs_one = backward.is_required == true and forward.is_required != true
  shape_for(forward.is_several, backward.is_several, only_to_needs_one)
}

// One end that's single is enough for a foreign key, whatever the other end turns out to be.
table shape_for(forward_several: Bool?, backward_several: Bool?, only_to_needs_one: Bool) -> Shape {
  some(true)  | some(true)  | _    => :linking_table
  some(false) | some(false) | true => :key_in_to
  some(false) | _           | _    => :key_in_from
  _           | some(false) | _    => :key_in_to
  _           | _           | _    => :undecided
}

fn thing_tables(brief: Brief, links: [Relationship], properties: [Property]) -> List<Table> {
  proved require every link in links { has_relationship(brief, link) }
  proved require every property in properties { has_property(brief, property) }
  claim result.all_distinct(table => table.concept)
  claim every table in result {
    table.concept is :thing(_)
      and is_founded(brief, table)
      and holds_values(brief, table, properties)
      and holds_keys(brief, table, links)
  }

  claim every name: Text {
    if has_thing(brief, name) { has_column(result, :thing(name), :id(:thing(name))) }
  }

  outline.things(brief).map(name => thing_table(brief, name, links, properties))
}

fn thing_table(brief: Brief, name: Str, links: [Relationship], properties: [Property]) -> Table {
  proved require has_thing(brief, name)
  proved require every link in links { has_relationship(brief, link) }
  proved require every property in properties { has_property(brief, property) }
  claim result.concept is :thing(named) and named == name
  claim is_founded(brief, result) and holds_values(brief, result, properties)
  claim has_role(result, :id(:thing(name))) and holds_keys(brief, result, links)

  outward = links.filter(link => link.from == name and shape(brief, link) == :key_in_from)
  inward = links.filter(link => link.to == name and shape(brief, link) == :key_in_to)
  columns = [id_column(:thing(name), :own_id)]
    + value_columns(brief, :thing(name), properties)
    + outward.map(link => to_key(brief, link, :foreign_key, is_needed(brief, :forward(link))))
    + inward.map(link => from_key(brief, link, :foreign_key, is_needed(brief, :backward(link))))

  Table { concept: :thing(name), rule: none, columns }
}

fn linking_tables(brief: Brief, links: [Relationship], properties: [Property]) -> List<Table> {
  proved require every link in links { has_relationship(brief, link) }
  proved require links.all_distinct(link => link)
  proved require every property in properties { has_property(brief, property) }
  claim result.all_distinct(table => table.concept)
  claim every table in result {
    table.concept is :relationship(_)
      and is_founded(brief, table)
      and holds_values(brief, table, properties)
  }

  claim every link in links {
    if is_many_to_many(brief, link) or has_own_property(brief, link) {
      any table in result { is_linking_table(table, link) }
    }
  }

  linked = links.filter(link => shape(brief, link) == :linking_table)
  linked.map(link => linking_table(brief, link, properties))
}

fn linking_table(brief: Brief, link: Relationship, properties: [Property]) -> Table {
  proved require has_relationship(brief, link) and shape(brief, link) == :linking_table
  proved require every property in properties { has_property(brief, property) }
  claim is_linking_table(result, link) and is_founded(brief, result)
  claim holds_values(brief, result, properties)

  if has_details(brief, link) {
    details_table(brief, link, properties)
  } else {
    Table {
      concept: :relationship(link),
      rule: :linking_table,
      columns: pair(brief, link, :linking_table),
    }
  }
}

fn details_table(brief: Brief, link: Relationship, properties: [Property]) -> Table {
  proved require has_relationship(brief, link) and has_own_property(brief, link)
  proved require every property in properties { has_property(brief, property) }
  claim is_linking_table(result, link) and is_founded(brief, result)
  claim holds_values(brief, result, properties)

  columns = [id_column(:relationship(link), :pair_details)]
    + pair(brief, link, :pair_details)
    + value_columns(brief, :relationship(link), properties)

  has_unique_pair = matters_with_assumptions(brief, :recurrence(link))
    and is_single(brief, :recurrence(link)) == true
  Table { concept: :relationship(link), rule: :pair_details, columns, has_unique_pair }
}

fn pair(brief: Brief, link: Relationship, rule: Rule) -> List<Column> {
  proved require has_relationship(brief, link)
  proved require rule == if has_own_property(brief, link) { :pair_details } else { :linking_table }
  claim result is [from, to] and from.role == :from_end(link) and to.role == :to_end(link)
  claim every column in result { is_founded_column(brief, :relationship(link), column) }

  [from_key(brief, link, rule, true), to_key(brief, link, rule, true)]
}

fn value_tables(brief: Brief, properties: [Property]) -> List<Table> {
  proved require every property in properties { has_property(brief, property) }
  proved require properties.all_distinct(property => property)
  claim every table in result { is_founded(brief, table) and table.concept is :property(_) }
  claim result.all_distinct(table => table.concept)
  claim every property in properties {
    if are_several(given(brief, :property(property))) {
      has_column(result, :property(property), :value(property))
    }
  }

  listed = properties.filter(it => known(brief, :property(it)).is_several == true)
  listed.map(property => value_table(brief, property))
}

fn value_table(brief: Brief, property: Property) -> Table {
  proved require has_property(brief, property) and are_several(given(brief, :property(property)))
  claim is_founded(brief, result)
  claim result.concept == :property(property) and has_role(result, :value(property))

  owner = Column { role: :owner(property), rule: :value_table, is_required: true }
  is_unique = brief.ticked.has(property)
  value = Column { role: :value(property), rule: :value_table, is_required: true, is_unique }
  Table { concept: :property(property), rule: :value_table, columns: [owner, value] }
}

fn id_column(concept: Concept, rule: Rule) -> Column {
  Column { role: :id(concept), rule, is_required: true }
}

fn value_columns(brief: Brief, owner: Owner, properties: [Property]) -> List<Column> {
  proved require every property in properties { has_property(brief, property) }
  claim every column in result { is_founded_column(brief, owner.concept(), column) }
  claim every column in result { column.role is :value(_) }
  claim every property in properties {
    if home_of(brief, property) == owner.concept() {
      any column in result { column.role == :value(property) }
    }
  }

  properties
    .filter(it => it.owner == owner and known(brief, :property(it)).is_several != true)
    .map(it => Column {
      role: :value(it),
      rule: :one_column,
      is_required: is_needed(brief, :property(it)),
      is_unique: brief.ticked.has(it),
    })
}

fn to_key(brief: Brief, link: Relationship, rule: Rule, is_required: Bool?) -> Column {
  Column { role: :to_end(link), rule, is_required, is_unique: is_single(brief, :backward(link)) }
}

fn from_key(brief: Brief, link: Relationship, rule: Rule, is_required: Bool?) -> Column {
  Column { role: :from_end(link), rule, is_required, is_unique: is_single(brief, :forward(link)) }
}

fn is_needed(brief: Brief, topic: Topic) -> Bool? { known(brief, topic).is_required }

fn is_single(brief: Brief, topic: Topic) -> Bool? { not try known(brief, topic).is_several }
