// What the developer has assumed, which is listed under the questions and apart from the answers.
import /site/src/rules/assumptions
import /site/src/rules/brief { Assumption }
import /site/src/rules/wording
import /site/src/state/spotlight
import /site/src/state/work

pub view AssumptionList() {
  if work.brief.assumptions.is_empty() { return }
  <section class="assumptions" aria-label="Your assumptions">
    <header>
      <h2>"Your assumptions"</h2>
    </header>
    <ul class="notes-list" tabindex="-1">
      // Those in force come first.
      for assumed in assumptions.once_each(work.assumed + work.brief.assumptions) key assumed {
        <AssumptionCard assumed={assumed}/>
      }
    </ul>
  </section>
}

view AssumptionCard(assumed: Assumption) {
  is_in_force = work.assumed.has(assumed)

  <li
    class="assumption"
    class.aside={not is_in_force}
    on.pointerenter={if not event.touch { spotlight.hover(assumed.topic.concept()) }}
    on.pointerleave={spotlight.hover(none)}
  >
    <span class="letter" aria-hidden="true">"A"</span>
    <div>
      <h3>{wording.assumption(work.brief, assumed)}</h3>
      if not is_in_force { <WhySetAside assumed={assumed}/> }
    </div>
    <button class="small ghost" on.click={work.change(brief => brief.drop_assumption(assumed))}>"Drop"</button>
  </li>
}

pub view WhySetAside(assumed: Assumption) {
  reason = assumptions.objection(work.brief, assumed) else return

  <p class="evidence"><strong>"Set aside. "</strong>{wording.objection(work.brief, assumed, reason)}</p>
}
