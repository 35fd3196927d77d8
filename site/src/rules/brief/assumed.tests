import ../helpers { borrowing, library }
import ../quantity_words { describe }

test "an assumption replaces any on its count that's the same or disagrees, and is never said" {
  (forward, backward) = (Topic.forward(borrowing), Topic.backward(borrowing))
  var brief = library([])
  brief.put_assumption(helpers.assumption(backward, "one"))
  for phrase in ["must", "at most one", "several", "must"] {
    brief.put_assumption(helpers.assumption(forward, phrase))
  }

  expect brief.assumptions.map(it => describe(it.quantity))
    == ["exactly one", "possibly several", "at least one"]
  expect said(brief, forward).is_empty()
  brief.drop_assumption(helpers.assumption(forward, "several"))
  expect brief.assumptions.map(it => describe(it.quantity)) == ["exactly one", "at least one"]
}
