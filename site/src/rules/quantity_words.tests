fn reading(phrase: Str) -> Text {
  read(phrase).map(quantity => "{describe(quantity)} ({notation(quantity)})") else "unknown"
}

test reading {
  "At most one"        => "at most one (?..1)"
  "exactly one"        => "exactly one (1)"
  "one and only one"   => "exactly one (1)"
  "up to 25"           => "at most 25 (?..25)"
  "fewer than four"    => "at most three (?..3)"
  "at least one"       => "at least one (1..?)"
  "at least two"       => "at least two (2..*)"
  "one or more"        => "one or more (1..*)"
  "more than one"      => "possibly several (?..*)"
  "any number of"      => "any number (0..*)"
  "between 2 and four" => "from two to four (2..4)"
  "none or one"        => "none or one (0..1)"
  "optional"           => "possibly none (0..?)"
  "five to two"        => "unknown"
  "up to zero"         => "unknown"
  "fewer than 0"       => "unknown"
  "-3"                 => "unknown"
  "a"                  => "unknown"
  "plenty"             => "unknown"
}
