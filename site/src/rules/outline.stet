// What a brief's marks add up to, with synonyms counted once.
import ./brief { Brief, Mark }
import ./meaning { Concept, Owner, Property, Relationship, Topic }
import ./quantity { Quantity, are_single, tally }

pub spec fn is_marked(brief: Brief, concept: Concept) -> Bool {
  any mark in brief.marks {
    match concept {
      :thing(name) => mark.meaning == :thing(name)
      :property(property) => mark.meaning is :property(marked, _) and marked == property
      :relationship(link) => mark.meaning == :relationship(link)
    }
  }
}

// A concept has a part in the design while it's marked, and so is all that it hangs from.
pub spec fn is_in_design(brief: Brief, concept: Concept) -> Bool {
  is_marked(brief, concept) and match concept {
    :thing(_) => true
    :relationship(link) => are_ends_marked(brief, link)
    :property(property) => match property.owner {
      :thing(name) => is_marked(brief, :thing(name))
      :relationship(link) => is_marked(brief, :relationship(link)) and are_ends_marked(brief, link)
    }
  }
}

spec fn are_ends_marked(brief: Brief, link: Relationship) -> Bool {
  is_marked(brief, :thing(link.from)) and is_marked(brief, :thing(link.to))
}

pub spec fn has_own_property(brief: Brief, link: Relationship) -> Bool {
  any mark in brief.marks {
    mark.meaning is :property(property, _) and property.owner == :relationship(link)
  }
}

// A count has a part in the design while its concept does, and while it makes a difference.
pub spec fn is_counted(brief: Brief, topic: Topic) -> Bool {
  is_in_design(brief, topic.concept()) and makes_a_difference(brief, topic)
}

// A pair that has no properties comes once in any case, and so does one that has a single end.
pub spec fn makes_a_difference(brief: Brief, topic: Topic) -> Bool {
  if topic is :recurrence(link) {
    has_own_property(brief, link)
      and not are_single(brief.said(:forward(link)))
      and not are_single(brief.said(:backward(link)))
  }
}

pub fn has_thing(brief: Brief, name: Str) -> Bool {
  claim result == is_marked(brief, :thing(name))

  brief.marks.any(mark => mark.meaning == :thing(name))
}

// A relationship counts while it and the things at both of its ends are marked.
pub fn has_relationship(brief: Brief, link: Relationship) -> Bool {
  claim result == is_in_design(brief, :relationship(link))

  brief.marks.any(mark => mark.meaning == :relationship(link))
    and has_thing(brief, link.from)
    and has_thing(brief, link.to)
}

pub fn has_owner(brief: Brief, owner: Owner) -> Bool {
  claim result == is_in_design(brief, owner.concept())

  match owner {
    :thing(name) => has_thing(brief, name)
    :relationship(link) => has_relationship(brief, link)
  }
}

// A property counts while it and its owner are marked.
pub fn has_property(brief: Brief, property: Property) -> Bool {
  claim result == is_in_design(brief, :property(property))

  brief.marks.any(mark => mark.meaning.concept() == :property(property))
    and has_owner(brief, property.owner)
}

pub fn has_concept(brief: Brief, concept: Concept) -> Bool {
  claim result == is_in_design(brief, concept)

  match concept {
    :thing(name) => has_thing(brief, name)
    :property(property) => has_property(brief, property)
    :relationship(link) => has_relationship(brief, link)
  }
}

pub fn has_details(brief: Brief, link: Relationship) -> Bool {
  claim result == has_own_property(brief, link)

  brief.marks.any(mark => mark.meaning is :property(it, _) and it.owner == :relationship(link))
}

// Whether a count makes a difference to the design, given that its concept is in it. Only a pair's
// recurring may not, and `known` gives the quantities to judge that by at each end.
pub fn matters_by(brief: Brief, topic: Topic, known: fn(Topic) -> List<Quantity>) -> Bool {
  :recurrence(link) = topic else return true
  has_details(brief, link)
    and tally(known(:forward(link))).is_several != false
    and tally(known(:backward(link))).is_several != false
}

// This decides what can be marked and cited, so that no assumption hides what the client said.
pub fn matters_as_said(brief: Brief, topic: Topic) -> Bool {
  claim result == makes_a_difference(brief, topic)

  matters_by(brief, topic, end => brief.said(end))
}

pub fn has_topic(brief: Brief, topic: Topic) -> Bool {
  claim result == is_counted(brief, topic)

  match topic {
    :forward(link) | :backward(link) => has_relationship(brief, link)
    :recurrence(link) => matters_as_said(brief, topic) and has_relationship(brief, link)
    :property(property) => has_property(brief, property)
  }
}

// A mark is loose if what it hangs from is no longer marked, or if what it counts no longer
// applies. It then has no part in the design.
pub fn is_loose(brief: Brief, mark: Mark) -> Bool {
  claim if mark.meaning is :quantity(topic, _) {
    result == not is_counted(brief, topic)
  } else if brief.marks.has(mark) {
    result == not is_in_design(brief, mark.meaning.subject())
  }

  match mark.meaning {
    :thing(_) => false
    :property(property, _) => not has_owner(brief, property.owner)
    :relationship(link) => not has_relationship(brief, link)
    :quantity(topic, _) => not has_topic(brief, topic)
  }
}

pub fn things(brief: Brief) -> List<Text> {
  claim result.all_distinct(name => name)
  claim every name in result { has_thing(brief, name) }
  claim every name: Text {
    if has_thing(brief, name) { result.has(name) }
  }

  var found = List<Text>()
  for mark in brief.marks {
    if mark.meaning is :thing(name) { found.push_unique(name) }
  }

  found
}

pub fn relationships(brief: Brief) -> List<Relationship> {
  claim result.all_distinct(link => link)
  claim every link in result { has_relationship(brief, link) }
  claim every link: Relationship {
    if has_relationship(brief, link) { result.has(link) }
  }

  var found = List<Relationship>()
  for at, mark in brief.marks {
    invariant every seen in brief.marks[..at] {
      if seen.meaning is :relationship(link) and has_relationship(brief, link) { found.has(link) }
    }

    if mark.meaning is :relationship(link) and has_relationship(brief, link) {
      found.push_unique(link)
    }
  }

  found
}

pub fn properties(brief: Brief) -> List<Property> {
  claim result.all_distinct(property => property)
  claim every property in result { has_property(brief, property) }
  claim every property: Property {
    if has_property(brief, property) { result.has(property) }
  }

  var found = List<Property>()
  for at, mark in brief.marks {
    invariant every seen in brief.marks[..at] {
      if seen.meaning is :property(property, _) and has_owner(brief, property.owner) {
        found.has(property)
      }
    }

    if mark.meaning is :property(property, _) and has_owner(brief, property.owner) {
      found.push_unique(property)
    }
  }

  found
}

// Every count that the design depends on: both ends of each relationship, each property, and
// whether a pair that has properties can recur.
pub fn topics(brief: Brief) -> List<Topic> {
  claim result.all_distinct(topic => topic)
  claim every topic in result { is_counted(brief, topic) }
  claim every topic: Topic {
    if is_counted(brief, topic) { result.has(topic) }
  }

  links = relationships(brief)
  of_ends = ends(links)
  of_properties = properties(brief).map(property => Topic.property(property))
  of_pairs = recurrences(brief, links)
  prove every topic: Topic {
    if is_counted(brief, topic) {
      match topic {
        :forward(link) | :backward(link) => links.has(link) and of_ends.has(topic)
        :property(_) => of_properties.has(topic)
        :recurrence(link) => links.has(link) and of_pairs.has(topic)
      }
    }
  }

  of_ends + of_properties + of_pairs
}

fn recurrences(brief: Brief, links: [Relationship]) -> List<Topic> {
  proved require links.all_distinct(link => link)
  claim result.all_distinct(topic => topic)
  claim every link in links {
    if makes_a_difference(brief, :recurrence(link)) { result.has(:recurrence(link)) }
  }

  claim every topic in result {
    topic is :recurrence(link) and links.has(link) and makes_a_difference(brief, topic)
  }

  links.map(link => Topic.recurrence(link)).filter(topic => matters_as_said(brief, topic))
}

fn ends(links: [Relationship]) -> List<Topic> {
  proved require links.all_distinct(link => link)
  claim result.all_distinct(topic => topic)
  claim every link in links { result.has(:forward(link)) and result.has(:backward(link)) }
  claim every topic in result {
    topic is :forward(link) | :backward(link) and links.has(link)
  }

  var found = List<Topic>()
  for link in links {
    found.push(:forward(link))
    found.push(:backward(link))
  }

  found
}
