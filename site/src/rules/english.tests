test noun {
  "Members"              => "member"
  "a member's"           => "member"
  "their  Phone Numbers" => "phone number"
  "copies"               => "copy"
  "branches"             => "branch"
  "addresses"            => "address"
  "address"              => "address"
  "status"               => "status"
  "courses"              => "course"
  "people"               => "person"
  "dates of birth"       => "date of birth"
  "Cafés"                => "café"
  "’s"                   => "’s"
  "The"                  => "the"
  " "                    => ""
}

test plural {
  "copy"            => "copies"
  "day"             => "days"
  "class"           => "classes"
  "person"          => "people"
  "member of staff" => "members of staff"
}

test verb {
  "can borrow"     => "borrow"
  "teaches"        => "teach"
  "belongs to"     => "belong to"
  "has"            => "have"
  "are written by" => "be written by"
  "owned by"       => "be owned by"
  "kept at"        => "be kept at"
  "needs"          => "need"
  "to"             => "to"
}

test "a verb comes back unchanged from the form that shows it" {
  base = each("borrow", "be owned by", "have", "be", "pass", "belong to")
  expect verb(present(base)) == base
}

test listed {
  []              => ""
  ["2"]           => "2"
  ["2", "5", "9"] => "2, 5 and 9"
}

test "any phrase at all can be given a name" (phrase: Text) {
  expect noun(phrase).is_empty() == tidy(phrase).is_empty()
  expect plural(phrase).is_empty() == tidy(phrase).is_empty()
  expect verb(phrase).is_empty() == tidy(phrase).is_empty()
}
