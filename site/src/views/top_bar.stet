import icons { Icon }
import widgets/dialog
import widgets/menus
import /site/src/state/files
import /site/src/state/selection
import /site/src/state/spotlight
import /site/src/state/work
import ./brief_dialogs { AddReply, NewBrief, Rename }
import ./handover { Handover }

type Overlay = new_brief | add_reply | rename | handover

var overlay: Overlay? = none

fn show(wanted: Overlay) {
  selection.close_form()
  spotlight.stop_following()
  @overlay = wanted
}

pub view TopBar() {
  <header class="top-bar">
    <h1><Icon name={icons.highlighter}/><span>"From Brief to Data Model"</span></h1>
    <BriefMenu/>
    <button aria-label="New brief" on.click={show(:new_brief)}>
      <Icon name={icons.clipboard_paste}/><span class="wide-only">"New brief"</span>
    </button>
    <UndoButtons/>
    <button
      class="primary"
      aria-label="Result"
      disabled={work.tables.is_empty()}
      on.click={show(:handover)}
    >
      <Icon name={icons.send}/><span class="wide-only">"Result"</span>
    </button>
  </header>
  match @overlay {
    some(:new_brief) => <NewBrief on.close={@overlay = none}/>
    some(:add_reply) => <AddReply on.close={@overlay = none}/>
    some(:rename) => <Rename key={work.shelf.open} on.close={@overlay = none}/>
    some(:handover) => <Handover on.close={@overlay = none}/>
    none => {}
  }
}

view BriefMenu() {
  <menus.Menu class="ghost brief-title" id="brief-menu" popup_label="Briefs">
    view label() {
      <span>{work.brief.title}</span><Icon name={icons.chevron_down}/>
    }
    for index, brief in work.shelf.briefs key index {
      <menus.RadioItem checked={index == work.shelf.open} on.click={work.turn_to(index)}>
        {brief.title}
      </menus.RadioItem>
    }
    <hr/>
    <menus.MenuItem on.click={show(:add_reply)}>"Add a later message…"</menus.MenuItem>
    <menus.MenuItem on.click={files.download_brief()}>"Save as a file for a mentor"</menus.MenuItem>
    <menus.MenuItem on.click={show(:rename)}>"Rename…"</menus.MenuItem>
    <menus.MenuItem class="danger" on.click={ask_to_delete()}>"Delete…"</menus.MenuItem>
  </menus.Menu>
}

action ask_to_delete() {
  skip if running

  asked_about = copy work.brief
  detail = "Its letter, marks and comments will be gone for good."
  is_sure = await dialog.confirm(
    "Delete “{asked_about.title}”?",
    detail: detail,
    accept: "Delete",
    is_destructive: true,
  )

  // Another tab may have opened a different brief while the question was showing.
  if is_sure and work.brief == asked_about { work.delete_brief() }
}

view UndoButtons() {
  <button
    class="ghost icon end"
    aria-label="Undo"
    data-tip="Undo"
    disabled={not work.history.can_undo()}
    on.click={work.undo_change()}
  >
    <Icon name={icons.undo_2}/>
  </button>
  <button
    class="ghost icon"
    aria-label="Redo"
    data-tip="Redo"
    disabled={not work.history.can_redo()}
    on.click={work.redo_change()}
  >
    <Icon name={icons.redo_2}/>
  </button>
}
