// The words that are selected in the letter, and whether the form that marks them is open.
import /site/src/rules/letter { Span }
import /site/src/rules/pieces { Step }
import ./work

pub type Stage = resting | dragging | marking

// While the stage is `resting`, this is the keyboard's cursor.
pub var span: Span? = none
pub var stage = Stage.resting

// The word that a drag, or a run of Shift and arrow keys, began on.
var anchor: Span? = none

// The button can be let go anywhere, even outside the window.
task finish_drag {
  run while @stage == :dragging

  await Window.wait_for(["pointerup", "pointercancel", "blur"])
  @stage = :marking
}

// The id of the element that a phrase ends in.
pub fn element_id(of: Span) -> HtmlName { "word-{of.sentence}-{of.last}" }

fn select(chosen: Span?) { (@span, @anchor) = (chosen, chosen) }

pub fn start_drag(word: Span, extends: Bool) {
  if extends and @anchor is some(start) and work.brief.is_free(start) {
    extend_to(word.sentence, word.first)
  } else {
    select(word)
  }

  @stage = :dragging
}

pub fn drag_over(word: Span) {
  if @stage == :dragging { extend_to(word.sentence, word.first) }
}

fn extend_to(sentence: Int, word: Int) {
  @span = pieces.reach(work.brief, @anchor else return, sentence, word)
}

// Moves the end of the selection that isn't its anchor by one word.
pub fn extend_by(words: Int) {
  (some(current), some(start)) = (@span, @anchor) else return
  moving_end = if current.first < start.first { current.first } else { current.last }
  extend_to(current.sentence, moving_end + words)
}

pub fn step(direction: Step) {
  select(pieces.step(work.brief, @span, direction))
  @stage = :resting
  if @span is some(cursor) { Window.scroll_into_view(element_id(cursor)) }
}

pub fn open_form(chosen: Span) {
  phrase = snapped(chosen) else return
  select(phrase)
  @stage = :marking
  Window.scroll_into_view(element_id(phrase))
}

pub fn close_form() {
  @stage = :resting
  select(snapped(@span else return))
}

// A selection is either free words or one whole mark. The marks may have changed since these words
// were chosen, and Undo may even have taken their sentence away.
fn snapped(words: Span) -> Span? {
  if not words.fits(work.brief.sentences) { return none }
  work.brief.marks.first_where(mark => mark.span.overlaps(words))?.span else words
}

pub fn clear() {
  select(none)
  @stage = :resting
}
