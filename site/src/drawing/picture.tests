import /site/src/rules/helpers { Changes, Picks, marked }
import /site/src/rules/sql
import /site/src/rules/sql_reader

// What a card's row says in words, such as "integer, optional".
fn details(row: Row) -> List<Text> { row.detail.split_text(", ").list().map(word => "{word}") }

test "the diagram and the SQL have the same tables, columns and keys" (
  picks: Picks,
  changes: Changes,
) {
  brief = helpers.worked_on(picks, changes)
  tables = design.tables(brief)
  drawn = draw(brief, tables)
  database = sql_reader.read(sql.script(brief, tables))
  expect drawn.cards.map(it => it.0.name) == database.tables.map(table => table.name)
  for index, (card, _) in drawn.cards {
    stored = database.tables[index].columns
    expect card.rows.map(row => row.name) == stored.map(column => column.name)
    expect card.drawn_rows()[stored.size..].map(row => "{row.detail} {row.name}")
      == database.tables[index].uniques.map(it => "unique ({it.columns.join(", ")})")
    for at, row in card.rows {
      column = tables[index].columns[at]
      expect row.keys.contains("PK") == stored[at].is_key
      expect row.keys.contains("FK") == (stored[at].references is not none)
      expect row.is_assumed == stored[at].note.contains("ASSUMED")
      expect details(row).has("unique") == stored[at].is_unique
      expect details(row).has("optional") == (column.is_required == false)
      expect details(row).has(stored[at].type_name.lower_ascii()) == (column.role is :value(_))
    }
  }
}

test "each line is drawn between the cards that it names" (picks: Picks, changes: Changes) {
  brief = helpers.worked_on(picks, changes)
  drawn = draw(brief, design.tables(brief))
  for (line, route) in drawn.lines {
    expect cards_at(drawn, route[0]) == [line.from]
    expect cards_at(drawn, route[route.size - 1]) == [line.to]
  }
}

fn cards_at(drawn: Picture, point: Point) -> List<Concept> {
  drawn.cards
    .filter(((_, it)) => it.x <= point.x <= it.x + it.width and it.y <= point.y <= it.y + it.height)
    .map(((card, _)) => card.concept)
}

test "long names are drawn whole, so that they can be told apart" {
  brief = marked([
    :thing("emergency contact telephone at home"),
    :thing("emergency contact telephone at work"),
  ])
  expect draw(brief, design.tables(brief)).cards.map(it => it.0.name)
    == ["emergency_contact_telephone_at_home", "emergency_contact_telephone_at_work"]
}
