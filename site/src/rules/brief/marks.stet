// Marking phrases, and changing or removing their marks.
part of brief

pub fn Brief.mark_at(self, span: Span) -> Mark? { @marks.first_where(mark => mark.span == span) }

pub fn Brief.is_free(self, span: Span) -> Bool {
  span.fits(@sentences) and not @marks.any(mark => mark.span.overlaps(span))
}

pub fn Brief.marks_of(self, concept: Concept) -> List<Mark> {
  @marks.filter(mark => mark.meaning.concept() == concept)
}

pub fn Mark.quantity_of(self, topic: Topic) -> Quantity? {
  if @meaning is :quantity(counted, quantity) and counted == topic { quantity } else { none }
}

pub fn Brief.add_mark(edit self, span: Span, meaning: Meaning) {
  claim succeeds == old @is_free(span)
  claim if succeeds { @marks.has(Mark { span, meaning }) }
  claim every mark in old @marks { @marks.has(mark) }
  claim every mark in @marks { (old @marks).has(mark) or mark == Mark { span, meaning } }
  claim identical(self, Brief { ..old self, marks: @marks })

  if not span.fits(@sentences) { fail Refusal.outside_letter }
  if not @is_free(span) { fail Refusal.overlapping }
  later = @marks.find_where(mark => span.is_before(mark.span))
  @marks.insert(later else @marks.size, Mark { span, meaning })
}

// Marks a phrase, or changes the mark that it has.
pub fn Brief.put_mark(edit self, span: Span, meaning: Meaning, is_agreed: Bool = false) {
  if @mark_at(span) is none {
    @add_mark(span, meaning)
  } else {
    @change_mark(span, meaning, is_agreed: is_agreed)
  }

  if meaning is :property(property, value_type) { @set_type(property, value_type) }
}

pub fn Brief.remove_mark(edit self, span: Span) {
  // What hung from the mark stays marked, and so do the answers about it.
  claim identical(self, Brief { ..old self, marks: @marks, ticked: @ticked })
  claim every mark in old @marks { mark.span == span or @marks.has(mark) }
  claim every mark in @marks { (old @marks).has(mark) }
  claim @marks.size == old @marks.size - (if old @mark_at(span) is none { 0 } else { 1 })
  claim every it: Property {
    @ticked.has(it) == ((old @ticked).has(it) and is_named(@marks, it))
  }

  if @marks.find_where(mark => mark.span == span) is some(index) { @marks.remove(index) }
  @ticked = @ticked.filter(property => is_named(@marks, property))
}

pub fn Brief.change_mark(edit self, span: Span, meaning: Meaning, is_agreed: Bool = false) {
  index = @marks.find_where(mark => mark.span == span) else return
  if @renaming_by(span, meaning) is some(change) { @rename(change, is_agreed: is_agreed) }
  @marks[index].meaning = meaning
  @ticked = @ticked.filter(property => is_named(@marks, property))
}

// If this is a concept's only mark, all that was said about the concept follows it to its new name.
pub fn Brief.renaming_by(self, span: Span, meaning: Meaning) -> Renaming? {
  before = try @mark_at(span)?.meaning
  if @marks_of(try before.concept()).size == 1 { renaming.between(before, meaning) } else { none }
}
