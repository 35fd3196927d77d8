// A client's letter, with all that has been marked in it. This file has what's saved, and each of
// its parts has one way of working on that.
import json { Json }
import ./letter { Sentence, Span }
import ./meaning { Concept, Meaning, Property, Relationship, Topic, ValueType }
import ./quantity { Most, Quantity, disagree, keeps_other_bounds }
import ./renaming { Join, Renaming, count_opposite_ends }

part brief/marks, brief/merges, brief/properties, brief/answers, brief/assumed, brief/comments

pub data Mark { span: Span, meaning: Meaning }
  where meaning is not :quantity(topic, quantity) or topic.admits(quantity)

// What the client said when asked, less any bound that a later answer overruled. It overrules
// bounds only of the marks that it was chosen over, so a mark that's made or changed later can
// still raise a new question.
pub data Answer { topic: Topic, quantity: Quantity, overrules: List<Mark> }
  where topic.admits(quantity)

// What the developer takes a count to be, until the client says. It's never part of what's said.
pub data Assumption { topic: Topic, quantity: Quantity } where topic.admits(quantity)

// A comment outlasts its mark, since it may be the very reason that the mark was removed.
pub data Comment { span: Span, author: Text, text: Text }

pub type Refusal = outside_letter | overlapping | joins_relationships

pub type Brief {
  pub title: Text,
  pub readonly sentences: List<Sentence>,
  pub readonly marks: List<Mark> = [],
  pub readonly answers: List<Answer> = [],
  pub readonly assumptions: List<Assumption> = [],
  // The properties that tell things apart.
  pub readonly ticked: List<Property> = [],
  pub readonly comments: List<Comment> = [],
  // The ids of the mentor's remarks that have been dismissed.
  pub dismissed: List<Text> = [],
}
  // Every mark is on words that are really in the letter, and ends before the next one starts.
  claim every mark in @marks { mark.span.fits(@sentences) }
  claim every comment in @comments { comment.span.fits(@sentences) }
  claim every i in 1..@marks.size { @marks[i - 1].span.is_before(@marks[i].span) }
  // A tick goes when its property's last mark does.
  // allow(slow-guard): deriving the design already looks through the marks for each property.
  claim every property in @ticked { is_named(@marks, property) }

pub Brief is Json

fn is_named(marks: [Mark], property: Property) -> Bool {
  marks.any(mark => mark.meaning is :property(marked, _) and marked == property)
}

pub fn Brief.new(title: Str, text: Str) -> Brief { Brief { title, sentences: letter.split(text) } }

// Adds a later message from the client. Earlier sentences keep their numbers and their marks.
pub fn Brief.add_text(edit self, text: Str) {
  claim identical(self, Brief { ..old self, sentences: @sentences })
  claim every i, sentence in old @sentences { @sentences.get(i) == sentence }

  @sentences.append(letter.split(text))
}

pub fn Brief.phrase(self, span: Span) -> Text {
  @sentences[span.sentence].phrase(span.first, span.last)
}
