import ./helpers { Changes, Picks }
import ./quantity
import ./sql { read_back }

test "each table and column cites the sentences that name it, and its own rule" (
  picks: Picks,
  changes: Changes,
) {
  brief = helpers.worked_on(picks, changes)
  tables = design.tables(brief)
  database = read_back(brief)
  var parts = List<Origin>()
  for index, table in tables {
    stored = database.tables[index]
    expect cites(stored.note, brief, table.concept)
    expect stored.note.cut_text(". Rule: ").1 == table.rule?.title
    parts.push(Origin { part: stored.name, kind: :table, concept: table.concept, rule: table.rule })
    for position, column in table.columns {
      found = stored.columns[position]
      expect if column.role is :id(_) {
        found.note == "Rule: {column.rule.title}"
      } else {
        cites(found.note, brief, column.concept())
      }

      parts.push(Origin {
        part: "{stored.name}.{found.name}",
        kind: :column,
        concept: column.concept(),
        rule: column.rule,
      })

      is_ticked = column.role is :value(property) and brief.ticked.has(property)
      expect found.note.ends_with(". Rule: Tells them apart") == is_ticked
      if is_ticked {
        part = "{stored.name}.{found.name} UNIQUE"
        parts.push(Origin {
          part,
          kind: :unique_column,
          concept: column.concept(),
          rule: :tells_apart,
        })
      }

      if found.is_deferred {
        part = "{stored.name}.{found.name} DEFERRED"
        kind = PartKind.deferred_key((found.key_note else "").ends_with("assumption"))
        parts.push(Origin { part, kind, concept: column.concept(), rule: :ring_of_keys })
      }
    }

    for unique in stored.uniques {
      part = "{stored.name} UNIQUE ({unique.columns.join(", ")})"
      origin = Origin { part, kind: :unique_pair, concept: table.concept, rule: :pair_details }

      expect unique.note.trim_prefix("ASSUMED: ") == origin.phrases(brief)
        and cites_only_once(unique.note, brief, table.concept)
      parts.push(origin)
    }
  }

  // The Trace tab lists the same parts.
  expect origins(brief, tables) == parts
}

fn cites_only_once(note: Str, brief: Brief, concept: Concept) -> Bool {
  :relationship(link) = concept else return false
  if assumptions.is_assumed(brief, :recurrence(link)) { return note == "ASSUMED: an assumption" }
  saying = brief.marks.filter(
    mark => mark.meaning == :quantity(:recurrence(link), quantity.only_once)
      and brief.overruling(mark) != :wholly
  )
  cited = saying.map(mark => "“Some” ({mark.span.sentence + 1})")
    + brief.answers_on(:recurrence(link)).map(_ => "the client's answer")
  not cited.is_empty() and note == cited.join(", ")
}

fn cites(note: Str, brief: Brief, concept: Concept) -> Bool {
  naming = brief.marks_of(concept)
  counting = brief.marks.filter(
    mark => concept.topics().any(topic => mark.quantity_of(topic) is not none)
      and brief.overruling(mark) != :wholly
      and not outline.is_loose(brief, mark)
  )
  not naming.is_empty()
    and note.count("“") == naming.size + counting.size
    and (naming + counting).all(mark => note.contains("“Some” ({mark.span.sentence + 1})"))
}
