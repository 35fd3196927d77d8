// Says why two things can't be merged.
import widgets/dialog
import /site/src/state/merging

pub view MergeRefusal() {
  reason = merging.refusal else return

  <dialog.AlertDialog
    aria-label="These things can't be merged yet"
    on.close={merging.close_refusal()}
  >
    <h2>"These things can't be merged yet"</h2>
    <p>{reason}</p>
    <footer><button class="primary" on.click={merging.close_refusal()}>"Close"</button></footer>
  </dialog.AlertDialog>
}
