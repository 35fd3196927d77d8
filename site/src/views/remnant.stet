// What's left of a mark that's partly overruled, which is written after it like a correction.
import /site/src/rules/brief { Mark }
import /site/src/rules/quantity_words
import /site/src/state/work

pub view Remnant(mark: Mark) {
  :partly(left) = work.brief.overruling(mark) else return

  <small class="remnant">"still “{quantity_words.describe(left)}”"</small>
}
