// A person's comments on a mark, and the fields for adding one.
import icons { Icon }
import storage
import /site/src/rules/brief { Comment }
import /site/src/rules/letter { Sentence, Span }
import /site/src/state/work

live author = storage.slot("author", "")

// A comment that's been typed and not yet saved. The title and the sentence say which brief it's
// in.
data Unsent { title: Text, sentence: Sentence, span: Span, text: Text }

// These outlast the form, which a stray click or another tab can close.
var unsent: List<Unsent> = []

fn position(span: Span) -> Size? {
  @unsent.find_where(
    it => it.title == work.brief.title
      and it.span.overlaps(span)
      and work.brief.sentences.get(span.sentence) == it.sentence
  )
}

fn typed(span: Span) -> Text { @unsent[position(span) else return ""].text }

fn set_typed(span: Span, text: Str) {
  sentence = work.brief.sentences[span.sentence]
  latest = Unsent { title: work.brief.title, sentence, span, text }
  if position(span) is some(index) { @unsent[index] = latest } else { @unsent.push(latest) }
}

// Hands over the comment that's been typed on these words, or none if it's blank.
pub fn take_written(span: Span) -> Comment? {
  text = @unsent.remove(try position(span)).text
  if text.is_blank() { return none }
  name = @author.value.trim()
  Comment { span, author: if name.is_empty() { "Anonymous" } else { name }, text: text.trim() }
}

pub view Thread(span: Span) {
  var is_writing = not typed(span).is_empty()

  for index, comment in work.brief.comments_on(span) key index {
    <p class="remark"><b>{comment.author}</b>" {comment.text}"</p>
  }
  if @is_writing {
    <label>
      "Comment"
      <textarea autofocus value={typed(span)} on.input={set_typed(span, value)}></textarea>
    </label>
    <label>"Your name" <input value={@author.value} on.input={@author.set(value)}/></label>
  } else {
    <button type="button" class="ghost small" on.click={@is_writing = true}>
      <Icon name={icons.message_square_plus}/>
      "Add a comment"
    </button>
  }
}
