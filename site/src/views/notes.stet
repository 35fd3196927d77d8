// The tabs under the diagram.
import widgets/tabs
import /site/src/state/work
import ./question_list { QuestionList }

table Tab   | label: Str {
  questions | "Questions"
}

var selected = Tab.questions

pub view Notes() {
  <section class="notes" aria-label="Notes">
    <tabs.Tabs
      id="notes"
      aria-label="Notes"
      items={Tab.all}
      selected={@selected}
      on.select={@selected = value}
    >
      view label(tab) {
        {tab.label}
        if count(tab) > 0 { " " <span class="badge">{count(tab)}</span> }
      }
    </tabs.Tabs>
    <tabs.Panel id="notes" key={@selected.name}>
      match @selected {
        :questions => <QuestionList/>
      }
    </tabs.Panel>
  </section>
}

fn count(tab: Tab) -> Int {
  match tab {
    :questions => work.open_questions.size
  }
}
