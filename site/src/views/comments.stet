// A person's comments on a mark, and the fields for adding one.
import icons { Icon }
import storage
import /site/src/rules/brief { Comment }
import /site/src/rules/letter { Span }
import /site/src/state/work

live author = storage.slot("author", "")

// The comment that's been typed, or none if it's blank.
pub fn written(span: Span, text: Str) -> Comment? {
  if text.is_blank() { return none }
  name = @author.value.trim()
  Comment { span, author: if name.is_empty() { "Anonymous" } else { name }, text: text.trim() }
}

pub view Thread(span: Span, edit text: Text) {
  var is_writing = false

  for index, comment in work.brief.comments_on(span) key index {
    <p class="remark"><b>{comment.author}</b>" {comment.text}"</p>
  }
  if @is_writing {
    <label>"Comment" <textarea autofocus value={edit @text}></textarea></label>
    <label>"Your name" <input value={@author.value} on.input={@author.set(value)}/></label>
  } else {
    <button type="button" class="ghost small" on.click={@is_writing = true}>
      <Icon name={icons.message_square_plus}/>
      "Add a comment"
    </button>
  }
}
