// The questions for the client, each with buttons that record the answer.
import icons { Icon }
import /site/src/rules/draft { Bounds }
import /site/src/rules/quantity { Quantity }
import /site/src/rules/questions { Question }
import /site/src/rules/wording
import /site/src/state/spotlight
import /site/src/state/work
import ./fields { BoundsFields }

pub view QuestionList() {
  if work.topics.is_empty() {
    <p class="nothing">"Questions appear here once you've marked a property or a relationship."</p>
  } else if work.open_questions.is_empty() {
    <p class="nothing success">
      <Icon name={icons.circle_check}/>"Every quantity in what you've marked is settled."
    </p>
  }
  <ol class="notes-list" tabindex="-1">
    for index, question in work.open_questions {
      <QuestionCard number={index + 1} question={question}/>
    }
  </ol>
}

view QuestionCard(number: Int, question: Question) {
  var is_writing = false

  fn record(quantity: Quantity) {
    topic = copy question.topic
    @is_writing = false
    work.change(brief => brief.answer(topic, quantity))
  }

  is_disputed = question.tally.is_disputed
  is_about_recurring = question.topic is :recurrence(_)
  evidence = wording.evidence(work.brief, question.topic)

  <li
    class="question"
    class.disputed={is_disputed}
    on.pointerenter={if not event.touch { spotlight.hover(question.topic.concept()) }}
    on.pointerleave={spotlight.hover(none)}
  >
    <span class="counter" aria-hidden="true">{number}</span>
    <div>
      <h3>{wording.question(work.brief, question)}</h3>
      <p class="evidence">
        if is_disputed { <strong>"These disagree. "</strong> }
        if evidence.is_empty() {
          "Nothing that's marked says how {if is_about_recurring { "often" } else { "many" }}."
        } else {
          {evidence.join(" ")}
        }
      </p>
      if @is_writing {
        <OtherAnswer on.answer={record(value)} on.cancel={@is_writing = false}/>
      } else {
        <div class="answers" role="group" aria-label="The client's answer">
          "Client says"
          for choice in questions.choices(work.brief, question) key choice {
            <button class="small" on.click={record(choice)}>
              {wording.count(question.topic, choice)}
            </button>
          }
          if not is_about_recurring {
            <button class="small ghost" on.click={@is_writing = true}>"Other…"</button>
          }
        </div>
      }
    </div>
  </li>
}

view OtherAnswer(on.answer: Quantity, on.cancel) {
  var bounds = Bounds {}
  var problem = ""

  fn submit() {
    quantity = @bounds.quantity() catch refusal {
      @problem = refusal.text
      return
    }

    on.answer(quantity)
  }

  <form on.submit={submit()} on.keydown.escape={on.cancel()}>
    <BoundsFields bounds={edit @bounds}/>
    <button class="primary">"Record answer"</button>
    <button type="button" class="ghost" on.click={on.cancel()}>"Cancel"</button>
    if not @problem.is_empty() { <p class="danger" role="alert">{@problem}</p> }
  </form>
}
