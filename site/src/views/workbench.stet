// Arranges the letter beside the design.
import extra/panes { Pane, Panes }
import ./board { Board }
import ./letter_sheet { LetterSheet }
import ./notes { Notes }

const columns = [
  Pane { label: "Letter", size: 540, least: 320 },
  Pane { label: "Design", least: 420 },
]

const rows = [Pane { label: "Diagram", least: 160 }, Pane { label: "Notes", size: 310, least: 120 }]

pub view Workbench() {
  <Panes panes={columns}>
    view pane(index) {
      if index == 0 { <LetterSheet/> } else { <Design/> }
    }
  </Panes>
}

view Design() {
  <Panes panes={rows} is_stacked={true}>
    view pane(index) {
      if index == 0 { <Board/> } else { <Notes/> }
    }
  </Panes>
}
