import ./helpers { Changes, Picks, at, borrowing, count, library, marked, phone }
import ./meaning { Meaning }
import ./names

// After a column's name, "!" is required, "?" is not known yet, and "=" is unique.
fn sketch(brief: Brief) -> List<Text> {
  designed = tables(brief)
  var lines = List<Text>()
  for index, title in names.of_tables(designed) {
    table = designed[index]
    labels = names.of_columns(table)
    columns = List.filled_by(labels.size, i => "{labels[i]}{flags(table.columns[i])}")
    lines.push("{title}({columns.join(" ")})")
  }

  lines
}

fn flags(column: Column) -> Text {
  required = match column.is_required {
    some(true) => "!"
    some(false) => ""
    none => "?"
  }

  "{required}{if column.is_unique == true { "=" } else { "" }}"
}

fn lending(books_each: Str, members_each: Str) -> Text {
  var counts = List<Meaning>()
  if books_each != "" { counts.push(count(:forward(borrowing), books_each)) }
  if members_each != "" { counts.push(count(:backward(borrowing), members_each)) }
  sketch(library(counts)).join(" ")
}

test lending {
  "several", "up to 3"     => "member(id!) book(id!) member_book(member_id! book_id!)"
  "several", "one"         => "member(id!) book(id! member_id!)"
  "none or one", "several" => "member(id! book_id) book(id!)"
  "at most one", ""        => "member(id! book_id?) book(id!)"
  "one", "none or one"     => "member(id! book_id!=) book(id!)"
  "none or one", "one"     => "member(id!) book(id! member_id!=)"
  "several", ""            => "member(id!) book(id!)"
  "", ""                   => "member(id!) book(id!)"
}

test "a dispute over one or several leaves the relationship without a column" {
  books = Topic.forward(borrowing)
  brief = library([count(books, "one"), count(books, "many"), count(:backward(borrowing), "many")])
  expect sketch(brief) == ["member(id!)", "book(id!)"]
}

test "a dispute over the limit doesn't hold up the linking table" {
  books = Topic.forward(borrowing)
  brief =
    library([count(books, "up to 3"), count(books, "up to 5"), count(:backward(borrowing), "many")])
  expect sketch(brief).last() == "member_book(member_id! book_id!)"
}

test "a property is a column until it's said to have several values" {
  expect sketch(library([:property(phone, :text)])) == ["member(id! phone?)", "book(id!)"]
  expect sketch(library([:property(phone, :text), count(:property(phone), "up to two")]))
    == ["member(id!)", "book(id!)", "member_phone(member_id! phone!)"]
}

test "a relationship's own property goes in its linking table" {
  due = Property { owner: :relationship(borrowing), name: "due date" }
  brief = library([:property(due, :date), count(:backward(borrowing), "at most one")])
  expect sketch(brief).last() == "member_book(id! member_id! book_id!= due_date?)"
}

test "a thing can be related to itself" {
  link = Relationship { from: "member", verb: "follow", to: "member" }
  counts = [count(:forward(link), "many"), count(:backward(link), "many")]
  expect sketch(library([:relationship(link), counts[0], counts[1]])).last()
    == "member_follow_member(member_id! follow_member_id!)"
  expect sketch(library([:relationship(link), count(:forward(link), "one")]))[0]
    == "member(id! follow_member_id!)"
}

test "names that would collide are numbered" {
  brief = marked([
    :thing("e-mail"),
    :thing("e mail"),
    :property(Property { owner: :thing("e-mail"), name: "id" }, :text),
  ])

  expect sketch(brief) == ["e_mail(id! id_2?)", "e_mail_2(id!)"]
}

test "names that would collide only in PostgreSQL are numbered too" {
  long = "a".repeat(63)
  brief = marked([
    :thing("{long} home"),
    :thing("{long} work"),
    :property(Property { owner: :thing("{long} home"), name: "xmin" }, :number),
  ])

  expect sketch(brief) == ["{long}(id! xmin_2?)", "{"a".repeat(61)}_2(id!)"]
}

test "unmarking a thing takes away all that hung from it" {
  var brief = library([:property(phone, :text), count(:backward(borrowing), "one")])
  brief.remove_mark(at(0))
  expect sketch(brief) == ["book(id!)"]
}

test "every property and decided link is stored, and every key points at a table" (
  picks: Picks,
  changes: Changes,
) {
  brief = helpers.worked_on(picks, changes)
  designed = tables(brief)
  columns = designed.flat_map(table => table.columns)
  for property in outline.properties(brief) {
    expect columns.count(column => column.role == :value(property)) == 1
  }

  for link in outline.relationships(brief) {
    keys = columns.count(column => column.role == :from_end(link) or column.role == :to_end(link))
    expect keys == match shape(brief, link) {
      :undecided => 0
      :linking_table => 2
      else => 1
    }
  }

  for target in columns.filter_map(column => column.target()) {
    expect designed.count(table => table.concept == target and table.columns[0].role is :id(_)) == 1
  }
}

// A tick fills in no quantity, so the column is required only as was said.
fn ticked_phone(said: Str, also_said: Str) -> Text {
  counts = [said, also_said].filter(it => it != "").map(it => count(:property(phone), it))
  var brief = marked([Meaning.thing("member"), :property(phone, :text)] + counts)
  brief.set_tick(phone, true)
  sketch(brief).join(" ")
}

test ticked_phone {
  "one", ""         => "member(id! phone!=)"
  "must", ""        => "member(id! phone!=)"
  "one", "many"     => "member(id! phone!=)"
  "", ""            => "member(id! phone?=)"
  "at most one", "" => "member(id! phone?=)"
  "must", "may"     => "member(id! phone?=)"
  "none or one", "" => "member(id! phone=)"
  "one or more", "" => "member(id!) member_phone(member_id! phone!=)"
}
