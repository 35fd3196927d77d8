// What the developer has assumed, which is listed under the questions and apart from the answers.
import /site/src/rules/assumptions
import /site/src/rules/brief { Assumption }
import /site/src/rules/quantity { Quantity }
import /site/src/rules/questions
import /site/src/rules/wording
import /site/src/state/spotlight
import /site/src/state/work
import ./count_choices { CountButtons, CountForm }

pub view AssumptionList() {
  if work.brief.assumptions.is_empty() { return }
  <section class="assumptions" aria-label="Your assumptions">
    <header>
      <h2>"Your assumptions"</h2>
      <button
        class="small"
        disabled={work.assumed.is_empty()}
        on.click={work.change(brief => assumptions.confirm_all(edit brief))}
      >
        "Confirm all"
      </button>
    </header>
    <ul class="notes-list" tabindex="-1">
      // Those in force come first.
      for assumed in assumptions.once_each(work.assumed + work.brief.assumptions) key assumed {
        <AssumptionCard assumed={assumed}/>
      }
    </ul>
  </section>
}

view AssumptionCard(assumed: Assumption) {
  is_in_force = work.assumed.has(assumed)

  <li
    class="assumption"
    class.aside={not is_in_force}
    on.pointerenter={if not event.touch { spotlight.hover(assumed.topic.concept()) }}
    on.pointerleave={spotlight.hover(none)}
  >
    <span class="letter" aria-hidden="true">"A"</span>
    <div>
      <h3>{wording.assumption(work.brief, assumed)}</h3>
      if is_in_force { <Alternatives assumed={assumed}/> } else { <WhySetAside assumed={assumed}/> }
    </div>
    if is_in_force {
      <button
        class="small"
        on.click={work.change(brief => assumptions.confirm(edit brief, assumed))}
      >
        "Confirm"
      </button>
    }
    <button class="small ghost" on.click={work.change(brief => brief.drop_assumption(assumed))}>
      "Drop"
    </button>
  </li>
}

view Alternatives(assumed: Assumption) {
  var is_writing = false

  fn record(quantity: Quantity) {
    topic = copy assumed.topic
    @is_writing = false
    work.change(brief => brief.answer(topic, quantity))
  }

  if @is_writing {
    <CountForm source={:answer} on.choose={record(value)} on.cancel={@is_writing = false}/>
  } else {
    <CountButtons
      source={:answer}
      topic={assumed.topic}
      offered={questions.alternatives(work.brief, assumed)}
      on.choose={record(value)}
      on.other={@is_writing = true}
    />
  }
}

pub view WhySetAside(assumed: Assumption) {
  reason = assumptions.objection(work.brief, assumed) else return

  <p class="evidence">
    <strong>"Set aside. "</strong>{wording.objection(work.brief, assumed, reason)}
  </p>
}
