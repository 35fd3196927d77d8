import /site/src/drawing/picture
import ./design
import ./email
import ./helpers { Changes, Picks }
import ./mentor
import ./questions
import ./sql
import ./sql_reader

// A brief that couldn't be read back would take every other brief on the shelf with it.
test "a brief with any words and names is saved, read back and drawn" (
  picks: Picks,
  changes: Changes,
  message: Text,
  name: Text,
) {
  var brief = helpers.worked_on(picks, changes), shelf = Shelf()
  brief.add_text(message)
  if not brief.joins(:thing("cat", name)).any(it => it.runs_opposite_ways()) {
    brief.rename(:thing("cat", name), is_agreed: true)
  }

  shelf.add(brief)
  expect json.try_decode<Shelf>(json.encode(shelf)) == shelf

  tables = design.tables(brief)
  expect sql_reader.read(sql.script(brief, tables)).tables.size == tables.size
  expect picture.draw(brief, tables).cards.size == tables.size
  expect email.text(brief, questions.questions(brief)).ends_with("Many thanks!")
  expect mentor.advice(brief).all(advice => advice.span.fits(brief.sentences))
}
