test "any quantity comes back from the form as it went in" (quantity: Quantity) {
  if quantity != Quantity {} { expect Bounds.of(quantity).quantity() == quantity }
}

test "bounds that are blank or out of order are refused" {
  expect Bounds { most: :number }.quantity() fails Problem { .. }
  expect Bounds { least: :number, least_number: -1 }.quantity() fails Problem { .. }
  expect Bounds { least: :number, least_number: 2, most: :one }.quantity() fails Problem { .. }
}
