// The dialogs that start a brief, add to its letter and rename it.
import icons { Icon }
import uploads
import widgets/dialog
import /site/src/rules/brief { Brief }
import /site/src/rules/letter
import /site/src/rules/samples { Practice }
import /site/src/state/files
import /site/src/state/work

// These outlast their dialogs, so that a stray click outside one doesn't lose what was pasted.
var title = ""
var pasted = ""
var reply = ""

fn has_words(text: Str) -> Bool {
  letter.split(text).any(sentence => not sentence.words.is_empty())
}

fn title_or_default(typed: Str) -> Text {
  if typed.is_blank() { "Untitled brief" } else { typed.trim() }
}

pub view NewBrief(on.close) {
  var problem = ""

  fn start() {
    if not has_words(@pasted) {
      @problem = "Paste the client's letter first."
      return
    }

    work.add_brief(Brief(title_or_default(@title), @pasted))
    (@title, @pasted) = ("", "")
    on.close()
  }

  fn practice(sample: Practice) {
    work.add_brief(Brief(sample.title, sample.text))
    on.close()
  }

  action open_file(file: File) {
    skip if running

    if await files.open_brief(file) {
      on.close()
    } else {
      @problem = "That file isn't a brief that this page saved."
    }
  }

  <dialog.Dialog aria-label="New brief" class="letter-dialog" on.close={on.close()}>
    <h2>"New brief"</h2>
    <form on.submit={start()}>
      <label>
        "The client's letter"
        <textarea
          autofocus
          placeholder="Paste it here. It stays in this browser."
          value={edit @pasted}
          on.input={@problem = ""}
        ></textarea>
      </label>
      <label>"Title" <input placeholder="Untitled brief" value={edit @title}/></label>
      if not @problem.is_empty() { <p class="danger" role="alert">{@problem}</p> }
      <div class="row">
        <span class="muted">"Or practice on"</span>
        for sample in Practice.all {
          <button type="button" class="small" on.click={practice(sample)}>{sample.title}</button>
        }
      </div>
      <footer>
        <uploads.FileButton
          class="ghost"
          accept=".json"
          multiple={false}
          on.files={for file in value { open_file(file) }}
        >
          <Icon name={icons.folder_open}/>"Open a saved brief"
        </uploads.FileButton>
        <button type="button" class="end" on.click={on.close()}>"Cancel"</button>
        <button class="primary">"Start marking"</button>
      </footer>
    </form>
  </dialog.Dialog>
}

pub view AddReply(on.close) {
  fn add() {
    work.change(brief => brief.add_text(@reply))
    @reply = ""
    on.close()
    Window.scroll_into_view("sentence-{work.brief.sentences.size - 1}")
  }

  <dialog.Dialog aria-label="Add a later message" class="letter-dialog" on.close={on.close()}>
    <h2>"Add a later message"</h2>
    <form on.submit={add()}>
      <label>
        "What else the client wrote"
        <textarea autofocus value={edit @reply}></textarea>
      </label>
      <p class="muted">
        "It goes at the end of “{work.brief.title}”, where you can mark it like the rest."
      </p>
      <footer>
        <button type="button" on.click={on.close()}>"Cancel"</button>
        <button class="primary" disabled={not has_words(@reply)}>"Add to the letter"</button>
      </footer>
    </form>
  </dialog.Dialog>
}

pub view Rename(on.close) {
  var typed = copy work.brief.title

  fn rename() {
    work.change(brief => brief.title = title_or_default(@typed))
    on.close()
  }

  <dialog.Dialog aria-label="Rename this brief" on.close={on.close()}>
    <h2>"Rename this brief"</h2>
    <form on.submit={rename()}>
      <label>"Title" <input autofocus value={edit @typed}/></label>
      <footer>
        <button type="button" on.click={on.close()}>"Cancel"</button>
        <button class="primary">"Rename"</button>
      </footer>
    </form>
  </dialog.Dialog>
}
