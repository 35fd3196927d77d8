// The buttons and the form that give a count, as the client's answer or as an assumption.
import /site/src/rules/draft { Bounds }
import /site/src/rules/meaning { Topic }
import /site/src/rules/quantity { Quantity }
import /site/src/rules/wording
import ./fields { BoundsFields }

pub table Source | lead: Str     | label: Str            | css_class: Literal {
  answer         | "Client says" | "The client's answer" | "answers"
  assumption     | "Or assume"   | "Your assumption"     | "assumption-choices"
}

pub view CountButtons(
  source: Source,
  topic: Topic,
  offered: [Quantity],
  on.choose: Quantity,
  on.other,
) {
  // The two rows have the same words, and a screen reader may reach a button without its row.
  fn spoken(words: Str) -> Text? {
    if source == :assumption { "Assume {words}" } else { none }
  }

  <div class={source.css_class} role="group" aria-label={source.label}>
    {source.lead}
    for choice in offered key choice {
      words = wording.count(topic, choice)
      <button class="small" aria-label={spoken(words)} on.click={on.choose(choice)}>{words}</button>
    }
    if topic is not :recurrence(_) {
      <button class="small ghost" aria-label={spoken("other…")} on.click={on.other()}>
        "Other…"
      </button>
    }
  </div>
}

pub view CountForm(source: Source, on.choose: Quantity, on.cancel) {
  var bounds = Bounds {}
  var problem = ""

  fn submit() {
    quantity = @bounds.quantity() catch refusal {
      @problem = refusal.text
      return
    }

    @problem = ""
    on.choose(quantity)
  }

  <form on.submit={submit()} on.keydown.escape={on.cancel()}>
    <BoundsFields bounds={edit @bounds}/>
    <button class="primary">"Record {source.name}"</button>
    <button type="button" class="ghost" on.click={on.cancel()}>"Cancel"</button>
    if not @problem.is_empty() { <p class="danger" role="alert">{@problem}</p> }
  </form>
}
