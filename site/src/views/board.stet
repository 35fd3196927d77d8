// The pane that holds the diagram.
import icons { Icon }
import extra/zoomable { Zoomable }
import /site/src/state/work
import ./diagram { Diagram }

pub view Board() {
  <section class="board" aria-label="Table design">
    if work.tables.is_empty() {
      <div class="empty">
        <Icon name={icons.table_2}/>
        <h2>"No tables yet"</h2>
        <p>
          "Click a noun in the letter that the client would keep a list of, and mark it as a thing."
        </p>
      </div>
    } else {
      <div class="canvas">
        <Zoomable label="Diagram" fills={true} most={4.0}><Diagram/></Zoomable>
      </div>
      <Key/>
    }
  </section>
}

pub view Key() {
  <ul class="key" aria-label="How to read the diagram">
    <li><b>"0..3"</b>" fewest and most"</li>
    <li><b>"*"</b>" several"</li>
    <li><b class="open">"?"</b>" not said"</li>
    <li><b class="assumed">"A"</b>" assumed, not confirmed"</li>
    <li><b class="disputed">"!"</b>" sentences disagree"</li>
    <li><b class="open">"╌╌"</b>" no column until the client answers"</li>
  </ul>
}
