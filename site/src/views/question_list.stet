// The questions for the client, each with buttons that record the answer or an assumption.
import icons { Icon }
import widgets/toasts
import /site/src/rules/assumptions
import /site/src/rules/brief { Assumption }
import /site/src/rules/quantity { Quantity }
import /site/src/rules/questions { Question }
import /site/src/rules/wording
import /site/src/state/spotlight
import /site/src/state/work
import ./assumption_list { AssumptionList }
import ./count_choices { CountButtons, CountForm, Source }
import ./list_button { ListButton }

pub view QuestionList() {
  if work.topics.is_empty() {
    <p class="nothing">"Questions appear here once you've marked a property or a relationship."</p>
  } else if work.open_questions.is_empty() and work.assumed.is_empty() {
    <p class="nothing success">
      <Icon name={icons.circle_check}/>"Every quantity in what you've marked is settled."
    </p>
  } else if work.open_questions.is_empty() {
    <p class="nothing">
      "No questions are left, but the client has yet to confirm what's assumed."
    </p>
  }
  if work.open_questions.any(question => question.topic is :property(_)) {
    <div class="shortcut">
      <ListButton class="small" on.click={assume_for_properties()}>
        "Assume “exactly one” for the properties"
      </ListButton>
    </div>
  }
  <ol class="notes-list" tabindex="-1">
    for index, question in work.open_questions {
      <QuestionCard number={index + 1} question={question}/>
    }
  </ol>
  <AssumptionList/>
}

fn assume_for_properties() {
  made = assumptions.for_properties(work.brief)
  if made.is_empty() {
    return toasts.show(
      "Nothing was assumed. Each property that's asked about has an assumption already, or can't be “exactly one”."
    )
  }

  work.change(brief => {
    for it in made { brief.put_assumption(it) }
  })

  toasts.show("Assumed “exactly one” for {made.size.with_noun("property", "properties")}.")
}

view QuestionCard(number: Int, question: Question) {
  var writing: Source? = none
  var refused: Assumption? = none

  fn start_over() { (@writing, @refused) = (none, none) }

  fn record(source: Source, quantity: Quantity) {
    topic = copy question.topic
    match source {
      :answer => work.change(brief => brief.answer(topic, quantity))
      :assumption => {
        made = Assumption { topic, quantity }
        work.change(brief => assumptions.assume(edit brief, made)) catch _ {
          @refused = made
          return
        }
      }
    }

    start_over()
  }

  is_disputed = question.tally.is_disputed
  is_about_recurring = question.topic is :recurrence(_)
  evidence = wording.evidence(work.brief, question.topic)

  <li
    class="question"
    class.disputed={is_disputed}
    on.pointerenter={if not event.touch { spotlight.hover(question.topic.concept()) }}
    on.pointerleave={spotlight.hover(none)}
  >
    <span class="counter" aria-hidden="true">{number}</span>
    <div>
      <h3>{wording.question(work.brief, question)}</h3>
      <p class="evidence">
        if is_disputed { <strong>"These disagree. "</strong> }
        if evidence.is_empty() {
          "Nothing that's marked says how {if is_about_recurring { "often" } else { "many" }}."
        } else {
          {evidence.join(" ")}
        }
        for assumed in work.assumed.filter(it => it.topic == question.topic) key assumed {
          " You've assumed “{wording.count(assumed.topic, assumed.quantity)}”."
        }
      </p>
      if @writing is some(source) {
        <CountForm source={source} on.choose={record(source, value)} on.cancel={start_over()}/>
      } else {
        for source in Source.all {
          if is_disputed and source == :assumption { continue }
          <CountButtons
            source={source}
            topic={question.topic}
            offered={questions.choices(work.brief, question)}
            on.choose={record(source, value)}
            on.other={(@writing, @refused) = (source, none)}
          />
        }
      }
      if @refused is some(made) and assumptions.refusal(work.brief, made) is some(reason) {
        <p class="refusal danger" role="alert">
          "That can't be assumed. {wording.objection(work.brief, made, reason)}"
        </p>
      }
    </div>
  </li>
}
