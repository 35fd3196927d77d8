import ./helpers { assumption, count, library, phone }
import ./meaning { Meaning }

fn reason(said: Str, also_said: Str, assumed: Str) -> Shortfall? {
  counts = [said, also_said].filter(it => it != "").map(it => count(:property(phone), it))
  var brief = library([Meaning.property(phone, :text)] + counts)
  if assumed != "" { brief.put_assumption(assumption(:property(phone), assumed)) }
  expect shortfall(brief, phone) is none
  brief.set_tick(phone, true)
  shortfall(brief, phone)
}

test reason {
  "one", "", ""            => none
  "", "", "one"            => none
  "one or more", "", ""    => none
  "", "", ""               => :unsaid
  "at most one", "", ""    => :unsaid
  "several", "", ""        => :unsaid
  "must", "may", "one"     => :disputed
  "none or one", "", "one" => :said_optional
  "may", "", "at most one" => :said_optional
  "at most one", "", "may" => :assumed_optional
}
