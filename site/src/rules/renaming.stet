// Renaming a concept changes every meaning that mentions it. If the new name is already in use,
// that merges the two.
import ./meaning { Meaning, Owner, Property, Relationship, Topic }

pub type OldAndNew =
  | thing(Text, Text)
  | property(Property, Property)
  | relationship(Relationship, Relationship)

// However it's asked for, one relationship only becomes another whose ends can be matched to its
// own.
pub type Renaming = OldAndNew
  where it is not :relationship(before, after) or can_merge(before, after)

// Two relationships that a merge of things would make one.
pub data Join { first: Relationship, second: Relationship }

// Joining these would put each one's counts at the other's wrong end.
pub fn Join.runs_opposite_ways(self) -> Bool {
  @first.from == @second.to and @first.to == @second.from
}

// The renaming that takes one meaning to another, if they're the same concept under two names.
// A relationship that can't be merged with the old one is new, and mustn't inherit its quantities.
pub fn between(before: Meaning, after: Meaning) -> Renaming? {
  match (before, after) {
    (:thing(a), :thing(b)) => :thing(a, b)
    (:property(a, _), :property(b, _)) if a.owner == b.owner => :property(a, b)
    (:relationship(a), :relationship(b)) if can_merge(a, b) => :relationship(a, b)
    else => none
  }
}

// Between a thing and itself, "manages" and "reports to" may run opposite ways, and nothing here
// could tell. Merging those might put each quantity at the wrong end.
pub fn can_merge(a: Relationship, b: Relationship) -> Bool {
  join_same_things(a, b) and a.from != a.to
}

fn join_same_things(a: Relationship, b: Relationship) -> Bool {
  claim result
    == (ends_of(:forward(a)) == ends_of(:forward(b))
      or ends_of(:forward(a)) == ends_of(:backward(b)))

  (a.from == b.from and a.to == b.to) or (a.from == b.to and a.to == b.from)
}

// Each two of these that it would join, in their order.
pub fn Renaming.joins(self, links: [Relationship]) -> List<Join> {
  claim every it in result {
    links.has(it.first) and links.has(it.second) and @would_join(it.first, it.second)
  }

  claim every later, second in links {
    every first in links[..later] {
      if @would_join(first, second) { result.has(Join { first, second }) }
    }
  }

  var found = List<Join>()
  for later, second in links {
    firsts = links[..later].filter(first => @would_join(first, second))
    found.append(firsts.map(first => Join { first, second }))
  }

  found
}

// A merge of relationships joins two as well, but that's just what it was asked for.
pub fn Renaming.would_join(self, a: Relationship, b: Relationship) -> Bool {
  self is :thing(_, _) and a != b and @of_relationship(a) == @of_relationship(b)
}

pub fn Renaming.of_meaning(self, meaning: Meaning) -> Meaning {
  match meaning {
    :thing(name) => :thing(@of_thing(name))
    :property(property, value_type) => :property(@of_property(property), value_type)
    :relationship(relationship) => :relationship(@of_relationship(relationship))
    :quantity(topic, quantity) => :quantity(@of_topic(topic), quantity)
  }
}

pub fn Renaming.of_topic(self, topic: Topic) -> Topic {
  claim (result is :recurrence(_)) == (topic is :recurrence(_))

  // "Books for each member" never turns into "members for each book".
  claim if ends_of(topic) is some((each, counted)) {
    match self {
      :thing(before, after) => ends_of(result)
        == (
          if each == before { after } else { each },
          if counted == before { after } else { counted },
        )
      :relationship(_, _) =>
        ends_of(result) == (each, counted) and (each != counted or result == topic)
      :property(_, _) => result == topic
    }
  }

  match topic {
    :forward(link) if @reverses(link) => :backward(@of_relationship(link))
    :backward(link) if @reverses(link) => :forward(@of_relationship(link))
    :forward(link) => :forward(@of_relationship(link))
    :backward(link) => :backward(@of_relationship(link))
    :property(property) => :property(@of_property(property))
    :recurrence(link) => :recurrence(@of_relationship(link))
  }
}

// A count is never left behind by the property or the relationship that it counts.
pub proof fn a_count_follows_its_concept(change: Renaming, named: Meaning, topic: Topic) {
  require named.concept() == topic.concept()

  claim change.of_meaning(named).concept() == change.of_topic(topic).concept()
}

// The thing that a count is for each of, and the thing that it counts.
spec fn ends_of(topic: Topic) -> (Text, Text)? {
  match topic {
    :forward(link) => (link.from, link.to)
    :backward(link) => (link.to, link.from)
    :property(_) | :recurrence(_) => none
  }
}

// One counts the employees of each manager, say, and the other the managers of each employee.
pub spec fn count_opposite_ends(a: Topic, b: Topic) -> Bool {
  ends_of(a) is some((each, counted)) and each != counted and ends_of(b) == (counted, each)
}

// When "books are lent to members" joins "members borrow books", its two ends change places.
fn Renaming.reverses(self, relationship: Relationship) -> Bool {
  self is :relationship(before, after) and relationship == before and before.from != after.from
}

fn Renaming.of_thing(self, name: Str) -> Text {
  if self is :thing(before, after) and name == before { after } else { name }
}

pub fn Renaming.of_relationship(self, link: Relationship) -> Relationship {
  if self is :relationship(before, after) and link == before { return after }
  Relationship { from: @of_thing(link.from), verb: link.verb, to: @of_thing(link.to) }
}

pub fn Renaming.of_property(self, property: Property) -> Property {
  if self is :property(before, after) and property == before { return after }
  owner: Owner = match property.owner {
    :thing(name) => :thing(@of_thing(name))
    :relationship(link) => :relationship(@of_relationship(link))
  }

  Property { owner, name: property.name }
}
