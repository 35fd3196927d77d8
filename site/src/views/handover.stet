// The result on one sheet: the diagram, and the questions to send to the client.
import icons { Icon }
import widgets/dialog
import widgets/toasts
import /site/src/rules/email
import /site/src/rules/wording
import /site/src/state/work
import ./board { Key }
import ./diagram { Diagram }

pub view Handover(on.close) {
  <dialog.Dialog aria-label="Result" class="handover" on.close={on.close()}>
    <header>
      <hgroup>
        <h2>{work.brief.title}</h2>
        <p>
          "{work.tables.size.with_noun("table", "tables")} · {work.open_questions.size.with_noun("open question", "open questions")}"
        </p>
      </hgroup>
      <div class="actions">
        <button class="primary" disabled={work.open_questions.is_empty()} on.click={copy_email()}>
          <Icon name={icons.mail}/>"Copy as an email"
        </button>
        <button on.click={Window.print()}><Icon name={icons.printer}/>"Print"</button>
        <button class="ghost icon" aria-label="Close" on.click={on.close()}>
          <Icon name={icons.x}/>
        </button>
      </div>
    </header>
    <figure>
      <Diagram/>
      <figcaption><Key/></figcaption>
    </figure>
    <h3>"Questions for the client"</h3>
    if work.open_questions.is_empty() {
      <p>"There are none. Every quantity in what's been marked is settled."</p>
    }
    <ol>
      for question in work.open_questions {
        <li>
          {wording.question(work.brief, question)}
          if email.background(work.brief, question) is some(reason) {
            <p class="muted">{reason}</p>
          }
        </li>
      }
    </ol>
  </dialog.Dialog>
}

action copy_email() {
  skip if running

  if await Clipboard.write(email.text(work.brief, work.open_questions)) {
    toasts.show("The questions are ready to paste into an email.", kind: :success)
  } else {
    toasts.show("This browser wouldn't copy them. Select them and copy by hand.", kind: :error)
  }
}
