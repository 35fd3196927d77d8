import ./email
import ./design
import ./helpers { Bound, borrowing, library }
import ./meaning { Property, ValueType }
import ./sql

table Word   | text: Str  | needs_value: Bool {
  for_word   | "for"      | true
  in_word    | "in"       | true
  on_word    | "on"       | true
  at_word    | "at"       | true
  to_word    | "to"       | true
  by_word    | "by"       | true
  per_word   | "per"      | true
  from_word  | "from"     | true
  with_word  | "with"     | true
  of_word    | "of"       | false
  longer     | "format"   | false
  inside     | "person"   | false
  hyphened   | "check-in" | false
  noun       | "reason"   | false
  participle | "paid"     | false
}

type Name = List<Word> where 1 <= it.size <= 3
type Bounds = List<Bound> where it.size <= 2

test "the email and the SQL count a property in values just when its type or its name needs it" (
  words: Name,
  value_type: ValueType,
  is_of_a_pair: Bool,
  bounds: Bounds,
) {
  name = words.map(word => word.text).join(" ")
  holder: Owner = if is_of_a_pair { :relationship(borrowing) } else { :thing("member") }
  property = Property { owner: holder, name }
  brief = library(
    [Meaning.property(property, value_type)]
      + bounds.map(bound => :quantity(:property(property), bound.quantity()))
  )

  (one, many) = if value_type == :flag or words.any(word => word.needs_value) {
    ("value of “{name}”", "values of “{name}”")
  } else {
    (name, plural(name))
  }

  ending = if is_of_a_pair { " each time, where members borrow books?" } else { "?" }
  written = email.text(brief, questions.questions(brief)) + sql.script(brief, design.tables(brief))
  counts = written.lines().filter(line => line.contains(" have") and line.contains("?"))
  expect not bounds.is_empty() or counts.size == 2
  for line in counts {
    expect line.contains(" How many {many} can one ") or line.ends_with(" one {one}{ending}")
  }
}
