// A client's letter, with all that has been marked in it.
import json { Json }
import ./letter { Sentence, Span }
import ./meaning { Concept, Meaning, Property, Relationship, Topic, ValueType }
import ./quantity { Most, Quantity, disagree, keeps_other_bounds }
import ./renaming { Join, Renaming, count_opposite_ends }

pub data Mark { span: Span, meaning: Meaning }
  where meaning is not :quantity(topic, quantity) or topic.admits(quantity)

// What the client said when asked, less any bound that a later answer overruled. It sets aside
// bounds only of the marks that it was chosen over, so a mark that's made or changed later can
// still raise a new question.
pub data Answer { topic: Topic, quantity: Quantity, overrules: List<Mark> }
  where topic.admits(quantity)

// What the developer takes a count to be, until the client says. It's never part of what's said.
pub data Assumption { topic: Topic, quantity: Quantity } where topic.admits(quantity)

// A comment outlasts its mark, since it may be the very reason that the mark was removed.
pub data Comment { span: Span, author: Text, text: Text }

pub type Refusal = outside_letter | overlapping | joins_relationships

pub type Brief {
  pub title: Text,
  pub readonly sentences: List<Sentence>,
  pub readonly marks: List<Mark> = [],
  pub readonly answers: List<Answer> = [],
  pub readonly assumptions: List<Assumption> = [],
  // The properties that tell things apart.
  pub readonly ticked: List<Property> = [],
  pub readonly comments: List<Comment> = [],
  // The ids of the mentor's remarks that have been dismissed.
  pub dismissed: List<Text> = [],
}
  // Every mark is on words that are really in the letter, and ends before the next one starts.
  claim every mark in @marks { mark.span.fits(@sentences) }
  claim every comment in @comments { comment.span.fits(@sentences) }
  claim every i in 1..@marks.size { @marks[i - 1].span.is_before(@marks[i].span) }
  // A tick goes when its property's last mark does.
  // allow(slow-guard): deriving the design already looks through the marks for each property.
  claim every property in @ticked { is_named(@marks, property) }

pub Brief is Json

fn is_named(marks: [Mark], property: Property) -> Bool {
  marks.any(mark => mark.meaning is :property(marked, _) and marked == property)
}

pub fn Brief.new(title: Str, text: Str) -> Brief { Brief { title, sentences: letter.split(text) } }

// Adds a later message from the client. Earlier sentences keep their numbers and their marks.
pub fn Brief.add_text(edit self, text: Str) {
  claim identical(self, Brief { ..old self, sentences: @sentences })
  claim every i, sentence in old @sentences { @sentences.get(i) == sentence }

  @sentences.append(letter.split(text))
}

pub fn Brief.phrase(self, span: Span) -> Text {
  @sentences[span.sentence].phrase(span.first, span.last)
}

pub fn Brief.mark_at(self, span: Span) -> Mark? { @marks.first_where(mark => mark.span == span) }

pub fn Brief.is_free(self, span: Span) -> Bool {
  span.fits(@sentences) and not @marks.any(mark => mark.span.overlaps(span))
}

pub fn Brief.marks_of(self, concept: Concept) -> List<Mark> {
  @marks.filter(mark => mark.meaning.concept() == concept)
}

pub fn Brief.add_mark(edit self, span: Span, meaning: Meaning) {
  claim succeeds == old @is_free(span)
  claim if succeeds { @marks.has(Mark { span, meaning }) }
  claim every mark in old @marks { @marks.has(mark) }
  claim every mark in @marks { (old @marks).has(mark) or mark == Mark { span, meaning } }
  claim identical(self, Brief { ..old self, marks: @marks })

  if not span.fits(@sentences) { fail Refusal.outside_letter }
  if not @is_free(span) { fail Refusal.overlapping }
  later = @marks.find_where(mark => span.is_before(mark.span))
  @marks.insert(later else @marks.size, Mark { span, meaning })
}

// Marks a phrase, or changes the mark that it has.
pub fn Brief.put_mark(edit self, span: Span, meaning: Meaning, is_agreed: Bool = false) {
  if @mark_at(span) is none {
    @add_mark(span, meaning)
  } else {
    @change_mark(span, meaning, is_agreed: is_agreed)
  }

  if meaning is :property(property, value_type) { @set_type(property, value_type) }
}

pub fn Brief.remove_mark(edit self, span: Span) {
  // What hung from the mark stays marked, and so do the answers about it.
  claim identical(self, Brief { ..old self, marks: @marks, ticked: @ticked })
  claim every mark in old @marks { mark.span == span or @marks.has(mark) }
  claim every mark in @marks { (old @marks).has(mark) }
  claim @marks.size == old @marks.size - (if old @mark_at(span) is none { 0 } else { 1 })
  claim every it: Property {
    @ticked.has(it) == ((old @ticked).has(it) and is_named(@marks, it))
  }

  if @marks.find_where(mark => mark.span == span) is some(index) { @marks.remove(index) }
  @ticked = @ticked.filter(property => is_named(@marks, property))
}

pub fn Brief.change_mark(edit self, span: Span, meaning: Meaning, is_agreed: Bool = false) {
  index = @marks.find_where(mark => mark.span == span) else return
  if @renaming_by(span, meaning) is some(change) { @rename(change, is_agreed: is_agreed) }
  @marks[index].meaning = meaning
  @ticked = @ticked.filter(property => is_named(@marks, property))
}

// If this is a concept's only mark, all that was said about the concept follows it to its new name.
pub fn Brief.renaming_by(self, span: Span, meaning: Meaning) -> Renaming? {
  before = try @mark_at(span)?.meaning
  if @marks_of(try before.concept()).size == 1 { renaming.between(before, meaning) } else { none }
}

pub fn Brief.joins(self, change: Renaming) -> List<Join> {
  claim every it in result {
    tells_of(self, it.first)
      and tells_of(self, it.second)
      and change.would_join(it.first, it.second)
  }

  claim every first: Relationship {
    every second: Relationship {
      if tells_of(self, first) and tells_of(self, second) and change.would_join(first, second) {
        result.has(Join { first, second }) or result.has(Join { first: second, second: first })
      }
    }
  }

  change.joins(@links())
}

fn Brief.links(self) -> List<Relationship> {
  claim every link in result { tells_of(self, link) }
  claim every link: Relationship {
    if tells_of(self, link) { result.has(link) }
  }

  named = @marks.filter_map(mark => mark.meaning.subject().link())
    + @answers.filter_map(answer => answer.topic.concept().link())
    + @assumptions.filter_map(assumed => assumed.topic.concept().link())
  var found = List<Relationship>()
  for at, link in named {
    invariant every seen in named[..at] { found.has(seen) }

    found.push_unique(link)
  }

  found
}

// `is_agreed` says that the person has been shown its joins, and wants them.
pub fn Brief.rename(edit self, change: Renaming, is_agreed: Bool = false) {
  claim fails == any it in old @joins(change) { it.runs_opposite_ways() or not is_agreed }
  claim if fails { identical(self, old self) }

  // Merging synonyms never loses a mark, an answer, an assumption, a tick or a comment.
  claim identical(self, Brief {
    ..old self,
    marks: @marks,
    answers: @answers,
    assumptions: @assumptions,
    ticked: @ticked,
  })

  // A property is ticked just if one of those that became it was.
  claim every it: Property {
    fails or @ticked.has(it) == any before in old @ticked { change.of_property(before) == it }
  }

  claim @assumptions.size == old @assumptions.size
  claim @marks.size == old @marks.size and @answers.size == old @answers.size
  claim every i, mark in old @marks {
    fails or (@marks[i].span == mark.span and @marks[i].meaning == change.of_meaning(mark.meaning))
  }

  // Nor does it change a quantity, or bring back a bound that an answer set aside.
  claim every i, mark in old @marks {
    if succeeds and mark.meaning is :quantity(topic, quantity) {
      @marks[i].meaning == :quantity(change.of_topic(topic), quantity)
    }
  }

  claim every i, answer in old @answers {
    if succeeds {
      @answers[i].topic == change.of_topic(answer.topic) and @answers[i].quantity == answer.quantity
    }
  }

  claim every i, it in old @assumptions {
    if succeeds {
      @assumptions[i].topic == change.of_topic(it.topic) and @assumptions[i].quantity == it.quantity
    }
  }

  claim every i, mark in old @marks {
    every bound: Quantity {
      if old @is_set_aside(mark, bound) { @is_set_aside(@marks[i], bound) }
    }
  }

  // Merging things keeps two relationships apart, unless that's agreed.
  claim every a: Relationship {
    every b: Relationship {
      if change is :thing(_, _) and a != b and tells_of(old self, a) and tells_of(old self, b) {
        fails or is_agreed or change.of_relationship(a) != change.of_relationship(b)
      }
    }
  }

  // No merge takes a count to the other end, where it would be added to its opposite.
  claim every a: Topic {
    every b: Topic {
      if count_opposite_ends(a, b) and has_end(old self, a) and has_end(old self, b) {
        fails or change.of_topic(a) != change.of_topic(b)
      }
    }
  }

  if @joins(change).any(it => it.runs_opposite_ways() or not is_agreed) {
    fail Refusal.joins_relationships
  }

  @marks = @marks.map(mark => renamed(mark, change))
  @answers = @answers.map(answer => Answer {
    topic: change.of_topic(answer.topic),
    quantity: answer.quantity,
    overrules: answer.overrules.map(mark => renamed(mark, change)),
  })

  @assumptions = @assumptions.map(it => Assumption { ..it, topic: change.of_topic(it.topic) })
  @ticked = @ticked.map(property => change.of_property(property))
}

// Even what's out of the design comes along in a merge.
spec fn tells_of(brief: Brief, link: Relationship) -> Bool {
  (any mark in brief.marks { mark.meaning.subject().link() == link })
    or (any answer in brief.answers { answer.topic.concept().link() == link })
    or any assumed in brief.assumptions { assumed.topic.concept().link() == link }
}

spec fn has_end(brief: Brief, end: Topic) -> Bool {
  end is :forward(link) | :backward(link) and tells_of(brief, link)
}

fn renamed(mark: Mark, change: Renaming) -> Mark {
  Mark { span: mark.span, meaning: change.of_meaning(mark.meaning) }
}

pub fn Brief.type_of(self, property: Property) -> ValueType {
  for mark in @marks {
    if mark.meaning is :property(marked, value_type) and marked == property { return value_type }
  }

  panic("only a marked property has a column")
}

// An answer or a quantity can outlast its property's marks, and the type goes with those.
pub fn Brief.is_yes_or_no(self, property: Property) -> Bool {
  not @marks_of(:property(property)).is_empty() and @type_of(property) == :flag
}

// A column has one type, so all of a property's marks are given the latest choice.
pub fn Brief.set_type(edit self, property: Property, value_type: ValueType) {
  claim @marks.size == old @marks.size
  claim every i, mark in old @marks {
    if mark.meaning.concept() == :property(property) {
      @marks[i] == Mark { span: mark.span, meaning: :property(property, value_type) }
    } else {
      @marks[i] == mark
    }
  }

  @marks = @marks.map(mark => {
    is_chosen = mark.meaning is :property(marked, _) and marked == property
    Mark { ..mark, meaning: if is_chosen { :property(property, value_type) } else { mark.meaning } }
  })
}

// A merge can list a property twice, and unticking clears both.
pub fn Brief.set_tick(edit self, property: Property, is_ticked: Bool) {
  require is_named(@marks, property)

  claim identical(self, Brief { ..old self, ticked: @ticked })
  claim every it: Property {
    @ticked.has(it) == if it == property { is_ticked } else { (old @ticked).has(it) }
  }

  if is_ticked { @ticked.push_unique(property) } else { @ticked.retain(it => it != property) }
}

// The answer wins over each bound that disagrees with it, of a mark or of an earlier answer, and
// replaces an earlier answer that's the same.
pub fn Brief.answer(edit self, topic: Topic, quantity: Quantity) {
  claim identical(self, Brief { ..old self, answers: @answers })
  claim every mark in @marks {
    every bound: Quantity {
      if @is_set_aside(mark, bound) and not old @is_set_aside(mark, bound) {
        mark.quantity_of(topic) is not none and disagree(bound, quantity)
      }
    }
  }

  // The answer is now among what's said, and nothing that's left disagrees with it.
  claim is_said(self, topic, quantity)
  claim every other: Quantity {
    if is_said(self, topic, other) { not disagree(other, quantity) }
  }

  // It overrules no bound that it doesn't disagree with.
  claim every before in old @said(topic) { keeps_other_bounds(@said(topic), before, quantity) }

  // It's there once, so that withdrawing it is the end of it.
  claim @answers.count(it => it.topic == topic and it.quantity == quantity) == 1

  // No other answer is lost, and none is made up.
  claim every earlier in old @answers {
    @answers.has(earlier)
      or (earlier.topic == topic
        and (earlier.quantity == quantity or disagree(earlier.quantity, quantity)))
  }

  claim every it in @answers {
    (old @answers).has(it)
      or (it.topic == topic and it.quantity == quantity)
      or any earlier in old @answers {
        (it.topic, it.overrules) == (earlier.topic, earlier.overrules)
          and (it.quantity == earlier.quantity.lower() or it.quantity == earlier.quantity.upper())
      }
  }

  overrules =
    @marks.filter(mark => mark.quantity_of(topic) is some(marked) and disagree(marked, quantity))
  spec earlier_brief = self
  @answers = @answers.filter_map(earlier => earlier.left_by(topic, quantity))
  prove @answers.count(it => it.topic == topic and it.quantity == quantity) == 0
  @answers.push(Answer { topic, quantity, overrules })

  prove every earlier in earlier_brief.answers {
    if earlier.topic == topic { keeps_other_bounds(@said(topic), earlier.quantity, quantity) }
  }

  prove every mark in @marks {
    if earlier_brief.left_of(mark, topic) is some(left) {
      keeps_other_bounds(@said(topic), left, quantity)
    }
  } by {
    a_mark_keeps_its_other_bounds(earlier_brief, self, mark, topic, quantity)
  }
}

proof fn a_mark_keeps_its_other_bounds(
  before: Brief,
  after: Brief,
  mark: Mark,
  topic: Topic,
  answered: Quantity,
) {
  require after.marks.has(mark) and after.said(topic) returns _
  require every bound: Quantity {
    if after.is_set_aside(mark, bound) {
      before.is_set_aside(mark, bound) or disagree(bound, answered)
    }
  }

  claim if before.left_of(mark, topic) is some(left) {
    keeps_other_bounds(after.said(topic), left, answered)
  }

  // Only "one" can take "several" away, since any other answer that overrules it says so itself.
  if before.left_of(mark, topic) is some(left)
      and left.says_several()
      and not answered.says_single() {
    prove not before.is_set_aside(mark, Quantity { most: :several })
    prove not after.is_set_aside(mark, Quantity { most: :several })
    if mark.quantity_of(topic) is some(marked) and after.is_set_aside(mark, marked.upper()) {
      prove any it in after.answers { it.topic == topic and it.quantity.says_several() }
    } else {
      prove after.left_of(mark, topic) is some(still) and still.says_several()
    }
  }
}

fn Answer.left_by(self, topic: Topic, later: Quantity) -> Answer? {
  if @topic != topic { return self }
  if @quantity == later { return none }
  left = @quantity.without(disagree(@quantity.lower(), later), disagree(@quantity.upper(), later))
  Answer { ..self, quantity: try left }
}

// The bounds of marks that it overruled come back, since only the answer held them aside.
pub fn Brief.withdraw(edit self, answer: Answer) {
  claim identical(self, Brief { ..old self, answers: (old @answers).filter(it => it != answer) })

  @answers.retain(other => other != answer)
}

// It replaces any on its count that's the same or disagrees.
pub fn Brief.put_assumption(edit self, made: Assumption) {
  claim identical(self, Brief { ..old self, assumptions: @assumptions })
  claim @assumptions.count(it => it == made) == 1
  claim every it: Assumption {
    @assumptions.has(it)
      == (it == made
        or ((old @assumptions).has(it)
          and not (it.topic == made.topic and disagree(it.quantity, made.quantity))))
  }

  @assumptions.retain(it => it != made and not it.rivals(made))
  @assumptions.push(made)
}

pub fn Assumption.rivals(self, other: Assumption) -> Bool {
  @topic == other.topic and disagree(@quantity, other.quantity)
}

pub fn Brief.drop_assumption(edit self, dropped: Assumption) {
  claim identical(self, Brief {
    ..old self,
    assumptions: (old @assumptions).filter(it => it != dropped),
  })

  @assumptions.retain(other => other != dropped)
}

pub fn Brief.turn_into_answer(edit self, assumed: Assumption) {
  claim identical(self, Brief {
    ..old self,
    answers: @answers,
    assumptions: (old @assumptions).filter(it => it != assumed),
  })

  claim is_said(self, assumed.topic, assumed.quantity)

  @drop_assumption(assumed)
  @answer(assumed.topic, assumed.quantity)
}

pub fn Brief.without_assumptions(self) -> Brief { Brief { ..self, assumptions: [] } }

pub fn Brief.add_comment(edit self, comment: Comment) {
  if not comment.span.fits(@sentences) { fail Refusal.outside_letter }
  @comments.push(comment)
}

pub fn Brief.resolve(edit self, comment: Comment) {
  if @comments.find(comment) is some(index) { @comments.remove(index) }
}

pub fn Brief.comments_on(self, span: Span) -> List<Comment> {
  @comments.filter(comment => comment.span.overlaps(span))
}

pub fn Mark.quantity_of(self, topic: Topic) -> Quantity? {
  if @meaning is :quantity(counted, quantity) and counted == topic { quantity } else { none }
}

pub fn Brief.answers_on(self, topic: Topic) -> List<Answer> {
  @answers.filter(answer => answer.topic == topic)
}

// A brief can come from someone else's file, whose answers might list any mark at all.
pub fn Brief.is_set_aside(self, mark: Mark, bound: Quantity) -> Bool {
  claim result == any answer in @answers { sets_aside(answer, mark, bound) }

  @answers.any(
    answer => answer.overrules.has(mark)
      and mark.quantity_of(answer.topic) is not none
      and disagree(bound, answer.quantity)
  )
}

spec fn sets_aside(answer: Answer, mark: Mark, bound: Quantity) -> Bool {
  answer.overrules.has(mark)
    and mark.meaning is :quantity(counted, _)
    and counted == answer.topic
    and disagree(bound, answer.quantity)
}

// What a mark still says of this count, if anything.
pub fn Brief.left_of(self, mark: Mark, topic: Topic) -> Quantity? {
  claim if mark.quantity_of(topic) is some(marked) {
    loses_fewest = @is_set_aside(mark, Quantity { least: marked.least })
    result?.least == (if loses_fewest { none } else { marked.least })
      and result?.most
        == if marked.most is not none {
          if @is_set_aside(mark, Quantity { most: marked.most }) { none } else { marked.most }
        } else if loses_fewest
            and (marked.least else 0) > 1
            and not @is_set_aside(mark, Quantity { most: :several }) {
              some(Most.several)
            } else {
              none
            }
  } else {
    result is none
  }

  marked = try mark.quantity_of(topic)
  marked.without(@is_set_aside(mark, marked.lower()), @is_set_aside(mark, marked.upper()))
}

// Whether answers have left nothing of a marked quantity.
pub fn Brief.is_overruled(self, mark: Mark) -> Bool {
  claim result
    == (mark.meaning is :quantity(topic, marked)
      and (any answer in @answers { sets_aside(answer, mark, marked) })
      and (@left_of(mark, topic) else Quantity {}) == Quantity {})

  mark.meaning is :quantity(topic, _) and @left_of(mark, topic) is none
}

// What's left of a mark, if answers have overruled just a part of it.
pub fn Brief.remnant(self, mark: Mark) -> Quantity? {
  :quantity(topic, marked) = mark.meaning else return none
  left = try @left_of(mark, topic)
  if left == marked { none } else { left }
}

// Whether the client has answered this, or it's what a mark still says.
pub spec fn is_said(brief: Brief, topic: Topic, quantity: Quantity) -> Bool {
  (any answer in brief.answers { answer.topic == topic and answer.quantity == quantity })
    or any mark in brief.marks { brief.left_of(mark, topic) == quantity }
}

// All that the letter and the client's answers say about one count.
pub fn Brief.said(self, topic: Topic) -> List<Quantity> {
  // No marked bound is dropped unless an answer overruled it, and no answer is dropped.
  claim every mark in @marks {
    if @left_of(mark, topic) is some(left) { result.has(left) }
  }

  claim every answer in @answers { answer.topic != topic or result.has(answer.quantity) }

  // Nothing is made up, and what an answer overruled is left out.
  claim every quantity in result { is_said(self, topic, quantity) }

  @marks.filter_map(mark => @left_of(mark, topic))
    + @answers_on(topic).map(answer => answer.quantity)
}
