import icons { Icon }
import ./views/letter_sheet { LetterSheet }

view Page() {
  <div class="app">
    <header class="top-bar">
      <h1><Icon name={icons.highlighter}/><span>"From Brief to Data Model"</span></h1>
    </header>
    <main><LetterSheet/></main>
  </div>
}
