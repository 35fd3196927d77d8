// Asks before a merge of things joins two relationships, or says why it can't be done.
import widgets/dialog
import /site/src/rules/renaming { Join, Renaming }
import /site/src/rules/wording
import ./work

// Why the last merge was refused, until that has been read.
pub var refusal: Text? = none

pub fn close_refusal() { @refusal = none }

pub action rename(change: Renaming) {
  skip if running

  await ask_first(change, is_agreed => {
    work.change(brief => brief.rename(change, is_agreed: is_agreed)) catch _ {
      panic("its joins have been agreed to")
    }
  })
}

// Calls `go_ahead` at once if the change joins no relationships, and otherwise only after a yes.
// It's told which, and has to pass that on to the brief.
pub fn ask_first(change: Renaming?, go_ahead: fn(Bool)) {
  joins = change.map(it => work.brief.joins(it)) else []
  if joins.is_empty() { go_ahead(false) } else if await agree_to(joins) { go_ahead(true) }
}

// Returns true if the merge that has these joins may go ahead.
fn agree_to(joins: [Join]) -> Bool {
  asked_about = copy work.brief
  opposed = joins.filter(it => it.runs_opposite_ways())
  if not opposed.is_empty() {
    @refusal = "{wording.joining(asked_about, opposed)} They run opposite ways, so their counts would be mixed up. Merge the relationships first, or change a verb."
    return false
  }

  is_sure = await dialog.confirm(
    "Merge these things, and join their relationships?",
    detail: "{wording.joining(asked_about, joins)} Giving one of them another verb keeps them apart.",
    accept: "Merge and join",
  )

  // Another tab may have changed the brief while the question was showing.
  is_sure and work.brief == asked_about
}
