// The client's answers, what they overrule, and what's still said afterward.
part of brief

// All that the letter and the client's answers say about one count.
pub fn Brief.said(self, topic: Topic) -> List<Quantity> {
  // No marked bound is dropped unless an answer overruled it, and no answer is dropped.
  claim every mark in @marks {
    if @said_by(mark, topic) is some(left) { result.has(left) }
  }

  claim every answer in @answers { answer.topic != topic or result.has(answer.quantity) }

  // Nothing is made up, and what an answer overruled is left out.
  claim every quantity in result { is_said(self, topic, quantity) }

  @marks.filter_map(mark => @said_by(mark, topic))
    + @answers_on(topic).map(answer => answer.quantity)
}

// Whether the client has answered this, or it's what a mark still says.
pub spec fn is_said(brief: Brief, topic: Topic, quantity: Quantity) -> Bool {
  (any answer in brief.answers { answer.topic == topic and answer.quantity == quantity })
    or any mark in brief.marks { brief.said_by(mark, topic) == quantity }
}

// Where the client said something of a count.
pub type Statement = mark(Mark) | answer(Answer)

// Those that give any of these quantities for a count, with the marks first.
pub fn Brief.statements_giving(self, topic: Topic, wanted: [Quantity]) -> List<Statement> {
  marks = @marks.filter(mark => @said_by(mark, topic) is some(left) and wanted.has(left))
  answers = @answers_on(topic).filter(answer => wanted.has(answer.quantity))
  marks.map(mark => Statement.mark(mark)) + answers.map(answer => Statement.answer(answer))
}

pub fn Brief.answers_on(self, topic: Topic) -> List<Answer> {
  @answers.filter(answer => answer.topic == topic)
}

// What a mark still says of this count, if anything.
pub fn Brief.said_by(self, mark: Mark, topic: Topic) -> Quantity? {
  claim if mark.quantity_of(topic) is some(marked) {
    loses_least = @is_bound_overruled(mark, Quantity { least: marked.least })
    result?.least == (if loses_least { none } else { marked.least })
      and result?.most
        == if marked.most is not none {
          if @is_bound_overruled(mark, Quantity { most: marked.most }) { none } else { marked.most }
        } else if loses_least
            and (marked.least else 0) > 1
            and not @is_bound_overruled(mark, Quantity { most: :several }) {
              some(Most.several)
            } else {
              none
            }
  } else {
    result is none
  }

  marked = try mark.quantity_of(topic)
  marked.without(bound => @is_bound_overruled(mark, bound))
}

// A brief can come from someone else's file, whose answers might list any mark at all.
fn Brief.is_bound_overruled(self, mark: Mark, bound: Quantity) -> Bool {
  claim result == any answer in @answers { answer_overrules(answer, mark, bound) }

  @answers.any(
    answer => answer.overrules.has(mark)
      and mark.quantity_of(answer.topic) is not none
      and disagree(bound, answer.quantity)
  )
}

spec fn answer_overrules(answer: Answer, mark: Mark, bound: Quantity) -> Bool {
  answer.overrules.has(mark)
    and mark.meaning is :quantity(counted, _)
    and counted == answer.topic
    and disagree(bound, answer.quantity)
}

// How much of a mark the answers have overruled.
pub type Overruling = not_at_all | partly(left: Quantity) | wholly

pub fn Brief.overruling(self, mark: Mark) -> Overruling {
  claim (result == :wholly)
    == (mark.meaning is :quantity(topic, marked)
      and (any answer in @answers { answer_overrules(answer, mark, marked) })
      and (@said_by(mark, topic) else Quantity {}) == Quantity {})

  :quantity(topic, marked) = mark.meaning else return :not_at_all
  left = @said_by(mark, topic) else return :wholly
  if left == marked { :not_at_all } else { :partly(left) }
}

// The answer wins over each bound that disagrees with it, of a mark or of an earlier answer, and
// replaces an earlier answer that's the same.
pub fn Brief.answer(edit self, topic: Topic, quantity: Quantity) {
  claim identical(self, Brief { ..old self, answers: @answers })
  claim every mark in @marks {
    every bound: Quantity {
      if @is_bound_overruled(mark, bound) and not old @is_bound_overruled(mark, bound) {
        mark.quantity_of(topic) is not none and disagree(bound, quantity)
      }
    }
  }

  // The answer is now among what's said, and nothing that's left disagrees with it.
  claim is_said(self, topic, quantity)
  claim every other: Quantity {
    if is_said(self, topic, other) { not disagree(other, quantity) }
  }

  // It overrules no bound that it doesn't disagree with.
  claim every before in old @said(topic) { keeps_other_bounds(@said(topic), before, quantity) }

  // It's there once, so that withdrawing it is the end of it.
  claim @answers.count(it => it.topic == topic and it.quantity == quantity) == 1

  // No other answer is lost, and none is made up.
  claim every earlier in old @answers {
    @answers.has(earlier)
      or (earlier.topic == topic
        and (earlier.quantity == quantity or disagree(earlier.quantity, quantity)))
  }

  claim every it in @answers {
    (old @answers).has(it)
      or (it.topic == topic and it.quantity == quantity)
      or any earlier in old @answers {
        (it.topic, it.overrules) == (earlier.topic, earlier.overrules)
          and (it.quantity == earlier.quantity.least_alone()
            or it.quantity == earlier.quantity.most_alone())
      }
  }

  overrules =
    @marks.filter(mark => mark.quantity_of(topic) is some(marked) and disagree(marked, quantity))
  spec earlier_brief = self
  @answers = @answers.filter_map(earlier => earlier.cut_down_by(topic, quantity))
  prove @answers.count(it => it.topic == topic and it.quantity == quantity) == 0
  @answers.push(Answer { topic, quantity, overrules })

  prove every earlier in earlier_brief.answers {
    if earlier.topic == topic { keeps_other_bounds(@said(topic), earlier.quantity, quantity) }
  }

  prove every mark in @marks {
    if earlier_brief.said_by(mark, topic) is some(left) {
      keeps_other_bounds(@said(topic), left, quantity)
    }
  } by {
    a_mark_keeps_its_other_bounds(earlier_brief, self, mark, topic, quantity)
  }
}

// What a later answer leaves of this one, if anything.
fn Answer.cut_down_by(self, topic: Topic, later: Quantity) -> Answer? {
  if @topic != topic { return self }
  if @quantity == later { return none }
  Answer { ..self, quantity: try @quantity.without(bound => disagree(bound, later)) }
}

proof fn a_mark_keeps_its_other_bounds(
  before: Brief,
  after: Brief,
  mark: Mark,
  topic: Topic,
  answered: Quantity,
) {
  require after.marks.has(mark) and after.said(topic) returns _
  require every bound: Quantity {
    if after.is_bound_overruled(mark, bound) {
      before.is_bound_overruled(mark, bound) or disagree(bound, answered)
    }
  }

  claim if before.said_by(mark, topic) is some(left) {
    keeps_other_bounds(after.said(topic), left, answered)
  }

  // Only "one" can take "several" away, since any other answer that overrules it says so itself.
  if before.said_by(mark, topic) is some(left)
      and left.says_several()
      and not answered.says_single() {
    prove not before.is_bound_overruled(mark, Quantity { most: :several })
    prove not after.is_bound_overruled(mark, Quantity { most: :several })
    if mark.quantity_of(topic) is some(marked)
        and after.is_bound_overruled(mark, marked.most_alone()) {
      prove any it in after.answers { it.topic == topic and it.quantity.says_several() }
    } else {
      prove after.said_by(mark, topic) is some(still) and still.says_several()
    }
  }
}

// The bounds of marks that it overruled come back, since an answer never changes a mark.
pub fn Brief.withdraw(edit self, answer: Answer) {
  claim identical(self, Brief { ..old self, answers: (old @answers).filter(it => it != answer) })

  @answers.retain(other => other != answer)
}
