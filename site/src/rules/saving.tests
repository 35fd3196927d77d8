import ./draft { Problem }
import ./english
import ./helpers { Changes, Picks }
import ./meaning { Kind, Property, Relationship, ValueType }
import ./outline
import ./wording

// Words that the guesses at a name or a verb drop or change, or that are turned into such words.
type Word = embeds | shed | wills | can | to | is_ | be | has | owned | kept | biases | the | lenses
type Phrase = List<Word> where 1 <= it.size <= 3

fn spelled(phrase: Phrase) -> Text { phrase.map(word => word.name.replace("_", "")).join(" ") }

// The library, and then a sentence that's just this phrase.
fn library_with(phrase: Phrase) -> (Brief, Span) {
  var brief = helpers.library([])
  brief.add_text(spelled(phrase))
  (brief, Span { sentence: 3, first: 0, last: phrase.size - 1 })
}

// Picks a kind and what the mark hangs from, types nothing, and saves.
fn expect_saved_as_shown(edit brief: Brief, span: Span, kind: Kind, thing: Text) {
  shown = Draft {
    ..suggest.draft(brief, span),
    kind,
    owner: :thing(thing),
    from: "member",
    to: thing,
  }

  brief.put_mark(span, accepted(brief, span, shown))
  match brief.mark_at(span)?.meaning else panic("it has just been marked") {
    :thing(name) => expect name == shown.name
    :property(property, _) => expect property.name == shown.name
    :relationship(link) => expect english.present(link.verb) == shown.shown_verb()
    :quantity(_, _) => panic("a quantity has no words of its own")
  }
}

test "whatever name or verb the form shows for a new mark is what's saved" (phrase: Phrase) {
  kind = each(Kind.thing, Kind.property, Kind.relationship)
  var (brief, span) = library_with(phrase)
  expect_saved_as_shown(edit brief, span, kind, "book")
}

test "whatever verb an old mark has is kept while its ends are changed" (
  phrase: Phrase,
  verb: Phrase,
) {
  var (brief, span) = library_with(phrase)
  brief.put_mark(span, :relationship(Relationship { ..helpers.borrowing, verb: spelled(verb) }))
  expect_saved_as_shown(edit brief, span, :relationship, "member")
  expect brief.mark_at(span)?.meaning
    == :relationship(Relationship { from: "member", verb: spelled(verb), to: "member" })
}

test "a verb that's typed in place of the one shown is still put in the form that follows can" {
  (brief, span) = library_with([:embeds])
  var filled = Draft {
    ..suggest.draft(brief, span),
    kind: :relationship,
    from: "book",
    to: "member",
  }

  filled.type_verb("Owned by")
  expect accepted(brief, span, filled)
    == :relationship(Relationship { from: "book", verb: "be owned by", to: "member" })
}

test "a loose verb that's typed over and then typed back can still be saved" {
  var brief = helpers.library([])
  brief.remove_mark(helpers.at(0))
  span = helpers.at(2)
  var filled = suggest.draft(brief, span)
  filled.type_verb("borro")
  expect accepted(brief, span, filled) fails Problem { text: "Choose the things at both ends." }
  filled.type_verb("borrow")
  expect accepted(brief, span, filled) == :relationship(helpers.borrowing)
}

test "whichever phrase is saved as a property, its column keeps its type if none is picked" (
  picks: Picks,
  changes: Changes,
  n: u8,
  is_free: Bool,
) {
  brief = helpers.worked_on(picks, changes)
  word = if is_free { 1 } else { 0 }
  span = Span { sentence: Int(n) % brief.sentences.size, first: word, last: word }
  for property in outline.properties(brief) {
    filled = Draft {
      ..suggest.draft(brief, span),
      kind: :property,
      name: property.name,
      owner: property.owner,
    }

    expect accepted(brief, span, filled) == :property(property, brief.type_of(property))
  }
}

// Merging can leave one property's marks with different types.
test "saving any mark's form as it opened changes no column's type" (types: List<ValueType>) {
  before = helpers.library(types.first_items(4).map(it => :property(helpers.phone, it)))
  for mark in before.marks {
    var after = copy before
    after.put_mark(mark.span, accepted(before, mark.span, suggest.draft(before, mark.span)))
    expect outline.properties(before).all(it => after.type_of(it) == before.type_of(it))
  }
}

test "a form that's saved as it opened changes no tick, and a new property starts with none" (
  picks: Picks,
  changes: Changes,
) {
  before = helpers.worked_on(picks, changes)
  for mark in before.marks {
    var after = copy before
    save(edit after, mark.span, suggest.draft(before, mark.span))
    expect after.ticked == before.ticked
    expect not suggest.draft(before, Span { ..mark.span, first: 1, last: 1 }).shown_tick(before)
  }
}

test "a property whose name isn't tidy, as in a file, keeps its tick when its form is saved" {
  untidy = Property { ..helpers.phone, name: "Home  Phone" }
  var brief = helpers.library(List.filled(2, Meaning.property(untidy, :text)))
  brief.set_tick(untidy, true)
  save(edit brief, helpers.at(3), suggest.draft(brief, helpers.at(3)))
  expect brief.ticked == [untidy]
}

// The phone is ticked and the fax isn't. This changes the first mark of one, and leaves the box.
fn ticks_after(marks_each: Int, changed: Str, owner: Str, name: Str) -> Text {
  var brief = helpers.library(
    ["phone", "fax"].flat_map(
      it => List.filled(marks_each, Meaning.property(Property { ..helpers.phone, name: it }, :text))
    )
  )
  brief.set_tick(helpers.phone, true)
  span = brief.marks_of(:property(Property { ..helpers.phone, name: changed }))[0].span
  save(edit brief, span, Draft { ..suggest.draft(brief, span), owner: :thing(owner), name })
  brief.ticked.map(it => wording.concept(:property(it))).join(", ")
}

test ticks_after {
  1, "phone", "member", "mobile" => "member’s mobile"
  1, "phone", "member", "fax"    => "member’s fax"
  1, "phone", "book", "phone"    => "book’s phone"
  1, "fax", "member", " Phone"   => "member’s phone"
  2, "phone", "member", "mobile" => "member’s phone"
  2, "phone", "member", "fax"    => "member’s phone"
  2, "phone", "book", "phone"    => "member’s phone"
  2, "fax", "member", "phone"    => "member’s phone"
}
