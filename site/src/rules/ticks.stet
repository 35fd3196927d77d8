// Why a tick does less than it asks for. It's no quantity, so it can't make a property required.
import ./assumptions { given }
import ./brief { Brief }
import ./design
import ./meaning { Property }
import ./outline { is_in_design }
import ./quantity { are_disputed, are_optional, are_required, tally }

pub table Shortfall | text: Str {
  out_of_design     | "This property is out of the design. Its tick is kept, and does nothing for now."
  unsaid            | "It's unique, but isn't required until that's said or assumed. Whether there can be none is still a question."
  disputed          | "It's unique, but isn't required. Its count is disputed, and only the client can settle that."
  said_optional     | "It's unique, but isn't required, since the client said that there can be none."
  assumed_optional  | "It's unique, but isn't required, since you assumed that there can be none."
}

// This is none if there's no tick, or it has its whole effect.
pub fn shortfall(brief: Brief, property: Property) -> Shortfall? {
  spec known = given(brief, :property(property))
  claim (result is none)
    == (not brief.ticked.has(property)
      or (is_in_design(brief, :property(property)) and are_required(known)))

  // The reason that's given is true.
  claim if result is some(reason) {
    (reason == :out_of_design) == not is_in_design(brief, :property(property)) and match reason {
      :out_of_design => true
      :unsaid => every it in known { it.least is none }
      :disputed => are_disputed(brief.said(:property(property)))
      :said_optional => are_optional(brief.said(:property(property)))
      :assumed_optional => are_optional(known) and not are_optional(brief.said(:property(property)))
    }
  }

  if not brief.ticked.has(property) { return none }
  if not outline.has_property(brief, property) { return :out_of_design }
  said = tally(brief.said(:property(property)))
  prove if given(brief, :property(property)) returns all {
    said.is_disputed or not are_disputed(all)
  }

  match design.known(brief, :property(property)).is_required {
    some(true) => none
    some(false) => if said.is_required == false { :said_optional } else { :assumed_optional }
    none => if said.is_disputed { :disputed } else { :unsaid }
  }
}
