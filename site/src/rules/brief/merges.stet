// Renaming a concept all through a brief, which merges it with any that has the new name.
part of brief

// `is_agreed` says that the person has been shown its joins, and wants them.
pub fn Brief.rename(edit self, change: Renaming, is_agreed: Bool = false) {
  claim fails == any it in old @joins(change) { it.runs_opposite_ways() or not is_agreed }
  claim if fails { identical(self, old self) }

  // Merging synonyms never loses a mark, an answer, an assumption, a tick or a comment.
  claim identical(self, Brief {
    ..old self,
    marks: @marks,
    answers: @answers,
    assumptions: @assumptions,
    ticked: @ticked,
  })

  // A property is ticked just if one of those that became it was.
  claim every it: Property {
    fails or @ticked.has(it) == any before in old @ticked { change.of_property(before) == it }
  }

  claim @assumptions.size == old @assumptions.size
  claim @marks.size == old @marks.size and @answers.size == old @answers.size
  claim every i, mark in old @marks {
    fails or (@marks[i].span == mark.span and @marks[i].meaning == change.of_meaning(mark.meaning))
  }

  // Nor does it change a quantity, or bring back a bound that an answer overruled.
  claim every i, mark in old @marks {
    if succeeds and mark.meaning is :quantity(topic, quantity) {
      @marks[i].meaning == :quantity(change.of_topic(topic), quantity)
    }
  }

  claim every i, answer in old @answers {
    if succeeds {
      @answers[i].topic == change.of_topic(answer.topic) and @answers[i].quantity == answer.quantity
    }
  }

  claim every i, it in old @assumptions {
    if succeeds {
      @assumptions[i].topic == change.of_topic(it.topic) and @assumptions[i].quantity == it.quantity
    }
  }

  claim every i, mark in old @marks {
    every bound: Quantity {
      if old @is_bound_overruled(mark, bound) { @is_bound_overruled(@marks[i], bound) }
    }
  }

  // Merging things keeps two relationships apart, unless that's agreed.
  claim every a: Relationship {
    every b: Relationship {
      if change is :thing(_, _) and a != b and tells_of(old self, a) and tells_of(old self, b) {
        fails or is_agreed or change.of_relationship(a) != change.of_relationship(b)
      }
    }
  }

  // No merge takes a count to the other end, where it would be added to its opposite.
  claim every a: Topic {
    every b: Topic {
      if count_opposite_ends(a, b) and has_end(old self, a) and has_end(old self, b) {
        fails or change.of_topic(a) != change.of_topic(b)
      }
    }
  }

  if @joins(change).any(it => it.runs_opposite_ways() or not is_agreed) {
    fail Refusal.joins_relationships
  }

  @marks = @marks.map(mark => renamed(mark, change))
  @answers = @answers.map(answer => Answer {
    topic: change.of_topic(answer.topic),
    quantity: answer.quantity,
    overrules: answer.overrules.map(mark => renamed(mark, change)),
  })

  @assumptions = @assumptions.map(it => Assumption { ..it, topic: change.of_topic(it.topic) })
  @ticked = @ticked.map(property => change.of_property(property))
}

fn renamed(mark: Mark, change: Renaming) -> Mark {
  Mark { span: mark.span, meaning: change.of_meaning(mark.meaning) }
}

pub fn Brief.joins(self, change: Renaming) -> List<Join> {
  claim every it in result {
    tells_of(self, it.first)
      and tells_of(self, it.second)
      and change.would_join(it.first, it.second)
  }

  claim every first: Relationship {
    every second: Relationship {
      if tells_of(self, first) and tells_of(self, second) and change.would_join(first, second) {
        result.has(Join { first, second }) or result.has(Join { first: second, second: first })
      }
    }
  }

  change.joins(@links())
}

fn Brief.links(self) -> List<Relationship> {
  claim every link in result { tells_of(self, link) }
  claim every link: Relationship {
    if tells_of(self, link) { result.has(link) }
  }

  named = @marks.filter_map(mark => mark.meaning.subject().link())
    + @answers.filter_map(answer => answer.topic.concept().link())
    + @assumptions.filter_map(assumed => assumed.topic.concept().link())
  var found = List<Relationship>()
  for at, link in named {
    invariant every seen in named[..at] { found.has(seen) }

    found.push_unique(link)
  }

  found
}

// Even what's out of the design comes along in a merge.
spec fn tells_of(brief: Brief, link: Relationship) -> Bool {
  (any mark in brief.marks { mark.meaning.subject().link() == link })
    or (any answer in brief.answers { answer.topic.concept().link() == link })
    or any assumed in brief.assumptions { assumed.topic.concept().link() == link }
}

spec fn has_end(brief: Brief, end: Topic) -> Bool {
  end is :forward(link) | :backward(link) and tells_of(brief, link)
}
