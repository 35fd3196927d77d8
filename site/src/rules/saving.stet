// What saving the form does to a brief.
import ./brief { Brief }
import ./draft { Draft, Field }
import ./letter { Span }
import ./meaning { Meaning }
import ./suggest
import ./ticks { Shortfall }

// What to save from the form. A mark that's left as it was isn't checked again, so that even a
// loose one can be commented on, ticked or unticked.
pub fn accepted(brief: Brief, span: Span, filled: Draft) -> Meaning {
  mark = brief.mark_at(span) else return filled.meaning(brief)
  unclicked = Draft { ..filled, tick: Field { initial: filled.tick.initial } }
  if unclicked != suggest.draft(brief, span) { return filled.meaning(brief) }
  if mark.meaning is :property(it, _) { :property(it, brief.type_of(it)) } else { mark.meaning }
}

pub fn save(edit brief: Brief, span: Span, filled: Draft, is_agreed: Bool = false) {
  // The box is saved as it's shown.
  claim if succeeds and accepted(old brief, span, filled) is :property(property, _) {
    brief.ticked.has(property) == filled.shown_tick(old brief)
  }

  (meant, is_ticked) = (accepted(brief, span, filled), filled.shown_tick(brief))
  brief.put_mark(span, meant, is_agreed: is_agreed)
  if meant is :property(property, _) { brief.set_tick(property, is_ticked) }
}

// A count can follow the mark to a new name, so this goes by the brief as it would be saved.
pub fn shortfall(brief: Brief, span: Span, filled: Draft) -> Shortfall? {
  if not filled.shown_tick(brief) { return none }
  var after = copy brief
  save(edit after, span, filled) catch _ { return none }
  :property(property, _) = try after.mark_at(span)?.meaning else return none
  ticks.shortfall(after, property)
}
