// Arranges the letter beside the design.
import extra/panes { Pane, Panes }
import ./board { Board }
import ./letter_sheet { LetterSheet }

const columns = [
  Pane { label: "Letter", size: 540, least: 320 },
  Pane { label: "Design", least: 420 },
]

pub view Workbench() {
  <Panes panes={columns}>
    view pane(index) {
      if index == 0 { <LetterSheet/> } else { <Board/> }
    }
  </Panes>
}
