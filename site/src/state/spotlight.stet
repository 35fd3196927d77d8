// The concept that's lit up in both the letter and the diagram, and the tab that's open under them.
import /site/src/rules/meaning { Concept }
import /site/src/rules/outline
import /site/src/rules/trace
import ./selection
import ./work

pub table Tab | label: Str {
  questions   | "Questions"
  mentor      | "Mentor"
  trace       | "Trace"
  glossary    | "Glossary"
  sql         | "SQL"
}

pub var tab = Tab.questions
var hovered: Concept? = none
var chosen: Concept? = none

// The concept that the Trace tab explains, for as long as it's in the design.
pub live traced = if @tab == :trace { still_in_design(@chosen) } else { none }

live being_marked: Concept? = if selection.stage == :marking and selection.span is some(span) {
  work.brief.mark_at(span).map(mark => mark.meaning.subject())
} else {
  none
}

pub live lit = @hovered else @being_marked else @traced

fn still_in_design(concept: Concept?) -> Concept? {
  claim if concept is some(it) { (result == it) == outline.is_in_design(work.brief, it) }

  if outline.has_concept(work.brief, try concept) { concept } else { none }
}

pub fn show_tab(wanted: Tab) { @tab = wanted }

pub fn hover(concept: Concept?) { @hovered = concept }

pub fn follow(concept: Concept) {
  (@chosen, @tab) = (concept, :trace)
  selection.close_form()
  first = trace.marks_about(work.brief, concept).first() else return
  Window.scroll_into_view(selection.element_id(first.span))
}

pub fn stop_following() { @chosen = none }
