// What the client has answered so far, which is shown as a slip under the letter.
import /site/src/rules/brief { Answer }
import /site/src/rules/outline
import /site/src/rules/wording
import /site/src/state/work
import ./list_button { ListButton }

pub view AnswerList() {
  if work.brief.answers.is_empty() { return }
  <section class="slip" aria-label="The client's answers" tabindex="-1">
    <h2>"The client's answers"</h2>
    <ul>
      for index, answer in work.brief.answers key index {
        <li>
          <span><AnswerText answer={answer}/></span>
          <ListButton class="small ghost" on.click={work.change(brief => brief.withdraw(answer))}>
            "Withdraw"
          </ListButton>
        </li>
      }
    </ul>
  </section>
}

pub view AnswerText(answer: Answer) {
  {wording.meaning(work.brief, :quantity(answer.topic, answer.quantity))}
  if not outline.has_topic(work.brief, answer.topic) {
    <small>" This is no longer in the design."</small>
  }
}
