// What people and the built-in mentor have to say about the marks.
import avatar { Avatar }
import icons { Icon }
import /site/src/rules/brief { Comment }
import /site/src/rules/letter { Span }
import /site/src/rules/mentor { Advice }
import /site/src/state/merging
import /site/src/state/selection
import /site/src/state/work
import ./list_button { ListButton }

pub view MentorPanel() {
  <ul class="notes-list" tabindex="-1">
    for index, comment in work.brief.comments key index { <CommentEntry comment={comment}/> }
    for advice in work.advice key advice.id() { <AdviceEntry advice={advice}/> }
  </ul>
  if work.brief.marks.is_empty() {
    <p class="nothing">
      "Read the whole letter once. Then mark its things, their properties, the relationships, and last the quantities."
    </p>
  } else if work.advice.is_empty() {
    <p class="nothing">"The built-in mentor has nothing to add."</p>
  }
  if not work.brief.dismissed.is_empty() {
    <button class="small ghost" on.click={work.change(brief => brief.dismissed.clear())}>
      "Bring back dismissed advice"
    </button>
  }
}

view CommentEntry(comment: Comment) {
  <li class="comment">
    <Avatar name={comment.author}/>
    <div>
      <Subject span={comment.span}/>
      <p><b>{comment.author}</b>" {comment.text}"</p>
    </div>
    <ListButton class="small ghost" on.click={work.change(brief => brief.resolve(comment))}>
      "Resolve"
    </ListButton>
  </li>
}

view AdviceEntry(advice: Advice) {
  <li class="advice">
    <span class="speaker" role="img" aria-label="Built-in mentor">
      <Icon name={icons.graduation_cap}/>
    </span>
    <div>
      <Subject span={advice.span}/>
      <p>{advice.text}</p>
    </div>
    <span class="buttons">
      if advice.merge is some(merge) {
        <button class="small" on.click={merging.rename(merge)}>
          <Icon name={icons.merge}/>"Merge"
        </button>
      }
      <button
        class="small ghost"
        on.click={work.change(brief => brief.dismissed.push_unique(advice.id()))}
      >
        if advice.merge is none { "Dismiss" } else { "Keep apart" }
      </button>
    </span>
  </li>
}

// The phrase that a remark is about, as a button that goes to it.
view Subject(span: Span) {
  if not span.fits(work.brief.sentences) { return }
  <h3>
    <button class="link" on.click={selection.open_form(span)}>"“{work.brief.phrase(span)}”"</button>
    <small>" in sentence {span.number()}"</small>
  </h3>
}
