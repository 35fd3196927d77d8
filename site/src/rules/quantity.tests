import ./quantity_words { describe, read }

fn said(phrases: [Str]) -> List<Quantity> {
  phrases.map(phrase => read(phrase) else panic("the test uses a phrase that can't be read"))
}

fn clash(a: Str, b: Str) -> Bool { tally(said([a, b])).is_disputed }

test clash {
  "exactly one", "several"        => true
  "up to three", "up to five"     => true
  "up to three", "any number of"  => true
  "at least three", "at most two" => true
  "optional", "must"              => true
  "at least two", "at most one"   => true
  "exactly one", "at most one"    => false
  "several", "up to five"         => false
  "at least one", "at most one"   => false
  "one or more", "no limit"       => false
  "may", "at most one"            => false
  "must", "up to five"            => false
  "must", "at least four"         => true
}

test "silence settles nothing" {
  expect tally([]) == Tally { is_required: none, is_several: none, is_disputed: false }
}

test "'at most one' doesn't say whether there can be none" {
  expect tally(said(["at most one"]))
    == Tally { is_required: none, is_several: false, is_disputed: false }
}

test "two limits are disputed, though both mean several" {
  expect tally(said(["up to three", "up to five"]))
    == Tally { is_required: none, is_several: true, is_disputed: true }
}

test "a majority doesn't settle a dispute" {
  expect tally(said(["one", "one", "several"])).is_several is none
}

test "a dispute's sides come once each, and leave out what agrees with them all" {
  sides = sides_of_dispute(said(["up to five", "may", "up to three", "up to five"]))
  expect sides.map(describe) == ["at most five", "at most three"]
  expect sides_of_dispute(said(["may", "up to five"])).is_empty()
}

test "phrases that agree are combined, and a limit is kept over 'several'" {
  expect combined(said(["several", "must", "up to five"])).map(describe) == "from one to five"
  expect combined(said(["one", "several"])) is none
}

test "combining adds nothing to what was said, and loses nothing" (all: List<Quantity>) {
  if combined(all) is some(one) { expect tally([one]) == tally(all) }
}
