// The tabs under the diagram.
import widgets/tabs
import /site/src/state/spotlight { Tab }
import /site/src/state/work
import ./glossary { Glossary }
import ./mentor_panel { MentorPanel }
import ./question_list { QuestionList }
import ./sql_panel { SqlPanel }
import ./trace_panel { TracePanel }

pub view Notes() {
  <section class="notes" aria-label="Notes">
    <tabs.Tabs
      id="notes"
      aria-label="Notes"
      items={Tab.all}
      selected={spotlight.tab}
      on.select={spotlight.show_tab(value)}
    >
      view label(tab) {
        {tab.label}
        if count(tab) > 0 { " " <span class="badge">{count(tab)}</span> }
      }
    </tabs.Tabs>
    <tabs.Panel id="notes" key={spotlight.tab.name}>
      match spotlight.tab {
        :questions => <QuestionList/>
        :mentor => <MentorPanel/>
        :trace => <TracePanel/>
        :glossary => <Glossary/>
        :sql => <SqlPanel/>
      }
    </tabs.Panel>
  </section>
}

fn count(tab: Tab) -> Int {
  match tab {
    :questions => work.open_questions.size
    :mentor => work.brief.comments.size + work.advice.size
    :trace | :glossary | :sql => 0
  }
}
