import widgets/dialog
import widgets/shortcuts
import widgets/toasts
import widgets/tooltips
import ./rules/brief { Brief }
import ./state/work
import ./views/merge_refusal { MergeRefusal }
import ./views/workbench { Workbench }
import ./views/top_bar { TopBar }

// Deleting a brief can't be undone.
claim before work.delete_brief() { dialog.confirm returned true }

// However a merge is asked for, only the person can agree to its joining two relationships.
claim before Brief.rename(is_agreed: is_agreed) { not is_agreed or dialog.confirm returned true }

type Command = undo | redo

const commands = [
  shortcuts.Command { id: Command.undo, label: "Undo", keys: "mod+z" },
  shortcuts.Command { id: Command.redo, label: "Redo", keys: "mod+shift+z" },
]

view Page() {
  var listener = shortcuts.Listener()

  fn press_key(event: KeyEvent) {
    command = @listener.press(event, commands) else return
    match command {
      :undo => work.undo_change()
      :redo => work.redo_change()
    }
  }

  <div class="app" on.keydown={press_key(event)}>
    <TopBar/>
    // Each brief starts with its own scroll and zoom.
    <main><Workbench key={work.shelf.open}/></main>
    <dialog.ConfirmDialog/>
    <MergeRefusal/>
    <toasts.ToastList/>
    <tooltips.Tooltips/>
  </div>
}
