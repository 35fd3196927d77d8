// The briefs, which are saved in the browser, and all that's derived from the open one.
import storage
import extra/undo
import /site/src/rules/assumptions
import /site/src/rules/brief { Brief }
import /site/src/drawing/picture
import /site/src/rules/design
import /site/src/rules/mentions
import /site/src/rules/mentor
import /site/src/rules/outline
import /site/src/rules/questions
import /site/src/rules/samples
import /site/src/rules/shelf { Shelf }
import /site/src/rules/trace
import ./selection
import ./spotlight

const example = samples.worked_example()

live store = storage.slot("briefs", Shelf(), on.outside_change: forget_past())
pub var history = undo.History<Brief>.new(200)

pub live shelf = @store.value
pub live brief = @shelf.briefs[@shelf.open]
pub live is_storage_unreadable = @store.is_unreadable
pub live is_untouched_example = @brief == example
pub live things = outline.things(@brief)
pub live relationships = outline.relationships(@brief)
pub live topics = outline.topics(@brief)
pub live tables = design.tables(@brief)
pub live open_questions = questions.questions(@brief)
pub live assumed = assumptions.in_force(@brief)
pub live origins = trace.origins(@brief, @tables)
pub live advice = mentor.advice(@brief)
pub live diagram = picture.draw(@brief, @tables)
pub live vocabulary = mentions.vocabulary(@brief)

// Every change to the open brief goes through here, so that it's saved and can be undone.
pub fn change<E>(make_change: fn(edit Brief) fails E) fails E {
  var changed = copy @brief
  @history.change(edit changed, make_change)
  save(changed)
}

pub fn undo_change() {
  var earlier = copy @brief
  if @history.undo(edit earlier) { save(earlier) }
}

pub fn redo_change() {
  var later = copy @brief
  if @history.redo(edit later) { save(later) }
}

fn save(changed: Brief) {
  @store.change(saved => saved.replace_open(changed))
  selection.close_form()

  // What the pointer was on may have gone, and then it never hears the pointer leave.
  spotlight.hover(none)
}

pub fn add_brief(added: Brief) {
  @store.change(saved => saved.add(added))
  forget_past()
}

pub fn turn_to(index: Size) {
  if index == @shelf.open { return }
  @store.change(saved => saved.turn_to(index))
  forget_past()
}

pub fn delete_brief() {
  @store.change(saved => saved.remove_open())
  forget_past()
}

// Undo would otherwise erase what another tab has done, or bring back a different brief.
fn forget_past() {
  @history.clear()
  selection.clear()
  spotlight.stop_following()
}
