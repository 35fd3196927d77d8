// The result on one sheet: the diagram, and the questions and assumptions to send to the client.
import icons { Icon }
import widgets/dialog
import widgets/toasts
import /site/src/rules/email
import /site/src/rules/wording
import /site/src/state/work
import ./board { Key }
import ./diagram { Diagram }

pub view Handover(on.close) {
  is_settled = work.open_questions.is_empty() and work.assumed.is_empty()

  <dialog.Dialog aria-label="Result" class="handover" on.close={on.close()}>
    <header>
      <hgroup>
        <h2>{work.brief.title}</h2>
        <p>{summary()}</p>
      </hgroup>
      <div class="actions">
        <button class="primary" disabled={is_settled} on.click={copy_email()}>
          <Icon name={icons.mail}/>"Copy as an email"
        </button>
        <button on.click={Window.print()}><Icon name={icons.printer}/>"Print"</button>
        <button class="ghost icon" aria-label="Close" on.click={on.close()}>
          <Icon name={icons.x}/>
        </button>
      </div>
    </header>
    <figure>
      <Diagram/>
      <figcaption><Key/></figcaption>
    </figure>
    <h3>"Questions for the client"</h3>
    if is_settled {
      <p>"There are none. Every quantity in what's been marked is settled."</p>
    } else if work.open_questions.is_empty() {
      <p>"There are none, apart from the assumptions below."</p>
    }
    <ol>
      for question in work.open_questions {
        <li>
          {wording.question(work.brief, question)}
          if email.background(work.brief, question) is some(reason) {
            <p class="muted">{reason}</p>
          }
        </li>
      }
    </ol>
    if not work.assumed.is_empty() {
      <h3>{email.assumptions_heading}</h3>
      <ol class="stated" start={work.open_questions.size + 1}>
        for index, notice in email.notices(work.brief) key index {
          <li>{notice.text(work.brief)}</li>
        }
      </ol>
    }
  </dialog.Dialog>
}

fn summary() -> Text {
  tables = work.tables.size.with_noun("table", "tables")
  counts = "{tables} · {work.open_questions.size.with_noun("open question", "open questions")}"
  if work.assumed.is_empty() { return counts }
  "{counts} · {work.assumed.size.with_noun("assumption", "assumptions")}"
}

action copy_email() {
  skip if running

  if await Clipboard.write(email.text(work.brief, work.open_questions)) {
    copied = if work.open_questions.is_empty() { "assumptions" } else { "questions" }
    toasts.show("The {copied} are ready to paste into an email.", kind: :success)
  } else {
    toasts.show("This browser wouldn't copy them. Select them and copy by hand.", kind: :error)
  }
}
