// Arranges the letter beside the design, or shows one at a time where there isn't room for both.
import extra/panes { Pane, Panes }
import /site/src/state/selection
import /site/src/state/work
import ./board { Board }
import ./letter_sheet { LetterSheet }
import ./notes { Notes }

const columns = [
  Pane { label: "Letter", size: 540, least: 320 },
  Pane { label: "Design", least: 420 },
]

// The notes start with about a third of the window, and the diagram has the rest.
var rows = [
  Pane { label: "Diagram", least: 160 },
  Pane { label: "Notes", size: (Window.size().1 * 35 / 100).clamp(200, 440), least: 120 },
]

const narrow = "(max-width: 800px)"

var is_narrow = Window.matches_media(narrow)

task follow_width {
  loop {
    await Window.wait_for(["resize"])
    @is_narrow = Window.matches_media(narrow)
  }
}

pub view Workbench() {
  if @is_narrow { <OneAtATime/> } else { <SideBySide/> }
}

view OneAtATime() {
  var wants_letter = true

  // A mentor's remark can open a mark's form, which has to be beside its words.
  live shows_letter = @wants_letter or selection.stage == :marking

  fn show_design() {
    selection.close_form()
    @wants_letter = false
  }

  <div class="stacked">
    <div class="segmented">
      <button aria-pressed={@shows_letter} on.click={@wants_letter = true}>"Letter"</button>
      <button aria-pressed={not @shows_letter} on.click={show_design()}>
        "Design · {work.tables.size.with_noun("table", "tables")}"
      </button>
    </div>
    <div hidden={not @shows_letter}><LetterSheet/></div>
    <div hidden={@shows_letter}><Design/></div>
  </div>
}

view SideBySide() {
  <Panes panes={columns}>
    view pane(index) {
      if index == 0 { <LetterSheet/> } else { <Design/> }
    }
  </Panes>
}

view Design() {
  <Panes panes={@rows} is_stacked={true}>
    view pane(index) {
      if index == 0 { <Board/> } else { <Notes/> }
    }
  </Panes>
}
