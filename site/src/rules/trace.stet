// Says where each table and column came from.
import ./assumptions
import ./brief { Brief, Mark }
import ./design
import ./meaning { Concept, Topic }
import ./names
import ./outline
import ./rings
import ./schema { Role, Rule, Table }

// A constraint that has a reason of its own is a part of the design, as a table or a column is.
pub type PartKind = table | column | unique_column | unique_pair | deferred_key(is_assumed: Bool)

// `part` is a name such as "pupil", "pupil.name" or "team.coach_id DEFERRED".
pub data Origin { key part: Text, kind: PartKind, concept: Concept, rule: Rule? }

pub fn origins(brief: Brief, tables: [Table]) -> List<Origin> {
  assumed = keys_on_assumed_rings(brief, tables)
  var found = List<Origin>()
  for index, title in names.of_tables(tables) {
    table = tables[index]
    found.push(Origin { part: title, kind: :table, concept: table.concept, rule: table.rule })
    for position, name in names.of_columns(table) {
      column = table.columns[position]
      (part, concept) = ("{title}.{name}", column.concept())
      found.push(Origin { part, kind: :column, concept, rule: column.rule })
      if column.tells_apart() {
        found.push(Origin {
          part: "{part} UNIQUE",
          kind: :unique_column,
          concept,
          rule: :tells_apart,
        })
      }

      if rings.is_deferred(tables, table.concept, column) {
        kind = PartKind.deferred_key(assumed.has(column.role))
        found.push(Origin { part: "{part} DEFERRED", kind, concept, rule: :ring_of_keys })
      }
    }

    if table.has_unique_pair {
      part = "{title} UNIQUE ({names.of_pair(table).join(", ")})"
      found.push(Origin { part, kind: :unique_pair, concept: table.concept, rule: table.rule })
    }
  }

  found
}

pub fn Origin.phrases(self, brief: Brief) -> Text {
  match @kind {
    :table | :column | :unique_column => citations(brief, @concept)
    :unique_pair => citations_of_pair(brief, @concept)
    :deferred_key(is_assumed) => ring_note(citations(brief, @concept), is_assumed)
  }
}

// What the Trace tab or the SQL says of a deferred key.
pub fn ring_note(cited: Str, is_assumed: Bool) -> Text {
  if is_assumed { "{cited}. The ring rests on an assumption" } else { cited }
}

// The keys that are deferred only because of an assumption, which may be about another key.
pub fn keys_on_assumed_rings(brief: Brief, tables: [Table]) -> List<Role> {
  if brief.assumptions.is_empty() { return [] }

  // A key to its own table is still the same ring if an assumption turns it round.
  in_any_case = rings.deferred_keys(design.tables(brief.without_assumptions()))
    .map(((home, column)) => (home, column.concept()))
  rings.deferred_keys(tables)
    .filter(((home, column)) => not in_any_case.has((home, column.concept())))
    .map(((_, column)) => column.role)
}

// The marks that name a concept or count it.
pub fn marks_about(brief: Brief, concept: Concept) -> List<Mark> {
  brief.marks.filter(mark => mark.meaning.subject() == concept)
}

pub fn citation(brief: Brief, mark: Mark) -> Text {
  "“{brief.phrase(mark.span)}” ({mark.span.number()})"
}

// The phrases that a concept rests on, as in "“attend” (4), “at least four” (5)".
pub fn citations(brief: Brief, concept: Concept) -> Text {
  topics = concept.topics().filter(topic => outline.matters_as_said(brief, topic))
  marks = marks_about(brief, concept)
    .filter(mark => mark.meaning is not :quantity(topic, _) or topics.has(topic))
  cite(brief, marks, topics)
}

// The phrases that the UNIQUE over a linking table's two keys rests on.
pub fn citations_of_pair(brief: Brief, concept: Concept) -> Text {
  :relationship(link) = concept else panic("only a linking table has pairs")
  topic = Topic.recurrence(link)
  cite(brief, brief.marks.filter(mark => mark.quantity_of(topic) is not none), [topic])
}

fn cite(brief: Brief, marks: [Mark], topics: [Topic]) -> Text {
  var cited =
    marks.filter(mark => brief.overruling(mark) != :wholly).map(mark => citation(brief, mark))
  if brief.answers.any(answer => topics.has(answer.topic)) { cited.push("the client's answer") }
  if topics.any(topic => assumptions.is_assumed(brief, topic)) { cited.push("an assumption") }
  cited.join(", ")
}
