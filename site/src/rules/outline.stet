// What a brief's marks add up to, with synonyms counted once.
import ./brief { Brief, Mark }
import ./meaning { Concept, Meaning, Owner, Property, Relationship, Topic }

pub spec fn is_marked(brief: Brief, concept: Concept) -> Bool {
  any mark in brief.marks { mark.meaning.concept() == concept }
}

pub fn has_thing(brief: Brief, name: Str) -> Bool {
  claim result == is_marked(brief, :thing(name))

  brief.marks.any(mark => mark.meaning == :thing(name))
}

// A relationship counts while it and the things at both of its ends are marked.
pub fn has_relationship(brief: Brief, link: Relationship) -> Bool {
  claim result
    == (is_marked(brief, :relationship(link))
      and is_marked(brief, :thing(link.from))
      and is_marked(brief, :thing(link.to)))

  brief.marks.any(mark => mark.meaning == :relationship(link))
    and has_thing(brief, link.from)
    and has_thing(brief, link.to)
}

pub fn has_owner(brief: Brief, owner: Owner) -> Bool {
  match owner {
    :thing(name) => has_thing(brief, name)
    :relationship(link) => has_relationship(brief, link)
  }
}

// A property counts while it and its owner are marked.
pub fn has_property(brief: Brief, property: Property) -> Bool {
  brief.marks.any(mark => mark.meaning.concept() == :property(property))
    and has_owner(brief, property.owner)
}

pub fn has_topic(brief: Brief, topic: Topic) -> Bool {
  match topic {
    :forward(link) | :backward(link) => has_relationship(brief, link)
    :property(property) => has_property(brief, property)
  }
}

// A mark is loose if what it hangs from is no longer marked. It then has no part in the design.
pub fn is_loose(brief: Brief, mark: Mark) -> Bool {
  match mark.meaning {
    :thing(_) => false
    :property(property, _) => not has_owner(brief, property.owner)
    :relationship(link) => not has_relationship(brief, link)
    :quantity(topic, _) => not has_topic(brief, topic)
  }
}

pub fn things(brief: Brief) -> List<Text> {
  claim every name in result { has_thing(brief, name) }
  claim every name: Text {
    if has_thing(brief, name) { result.has(name) }
  }

  var found = List<Text>()
  for mark in brief.marks {
    if mark.meaning is :thing(name) { found.push_unique(name) }
  }

  found
}

pub fn relationships(brief: Brief) -> List<Relationship> {
  claim every link in result { has_relationship(brief, link) }
  claim every link: Relationship {
    if has_relationship(brief, link) { result.has(link) }
  }

  var found = List<Relationship>()
  for at, mark in brief.marks {
    invariant every seen in brief.marks[..at] {
      if seen.meaning is :relationship(link) and has_relationship(brief, link) { found.has(link) }
    }

    if mark.meaning is :relationship(link) and has_relationship(brief, link) {
      found.push_unique(link)
    }
  }

  found
}

pub fn properties(brief: Brief) -> List<Property> {
  claim every property in result { has_property(brief, property) }
  claim every property: Property {
    if has_property(brief, property) { result.has(property) }
  }

  var found = List<Property>()
  for at, mark in brief.marks {
    invariant every seen in brief.marks[..at] {
      if seen.meaning is :property(property, _) and has_owner(brief, property.owner) {
        found.has(property)
      }
    }

    if mark.meaning is :property(property, _) and has_owner(brief, property.owner) {
      found.push_unique(property)
    }
  }

  found
}

// Every count that the design depends on: both ends of each relationship, and each property.
pub fn topics(brief: Brief) -> List<Topic> {
  claim every topic in result { has_topic(brief, topic) }
  claim every topic: Topic {
    if has_topic(brief, topic) { result.has(topic) }
  }

  ends = relationships(brief).flat_map(link => [Topic.forward(link), :backward(link)])
  ends + properties(brief).map(property => Topic.property(property))
}
