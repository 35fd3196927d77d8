// What a phrase such as "at most one" says, and what several such phrases add up to.

pub type Limit = Int where it >= 1

// `several` means more than one, and leaves open whether there's a limit.
pub type Most = up_to(Limit) | several | unlimited

// A count's two bounds, which the page labels Fewest and Most. A phrase often gives only one. The
// other is then none, and is never assumed.
pub data Quantity { least: Size? = none, most: Most? = none } where are_in_order(least, most)

pub const exactly_one = Quantity { least: 1, most: :up_to(1) }
pub const only_once = Quantity { most: :up_to(1) }
pub const more_than_once = Quantity { most: :several }

pub fn are_in_order(least: Size?, most: Most?) -> Bool {
  not (least is some(fewest) and most is some(:up_to(limit)) and fewest > limit)
}

pub fn Quantity.says_required(self) -> Bool {
  claim result == not allows(self, 0)

  @least is some(least) and least >= 1
}

pub fn Quantity.says_optional(self) -> Bool {
  claim result == (@least is not none and allows(self, 0))

  @least == 0
}

pub fn Quantity.says_single(self) -> Bool {
  claim result == not allows(self, max(2, @least else 0))

  @most == :up_to(1)
}

pub fn Quantity.says_several(self) -> Bool {
  // Leaving out the most isn't a way of saying that there can be several.
  claim result == (not @says_single() and (@most is not none or not allows(self, 1)))

  (@least is some(least) and least >= 2) or (@most is some(most) and most != :up_to(1))
}

// The most, if the phrase commits itself to one. "Several" doesn't.
pub fn Quantity.ceiling(self) -> Most? {
  if @most == :several { none } else { @most }
}

// The two bounds, each as a phrase of its own. A least above one says "several" too.
pub fn Quantity.least_alone(self) -> Quantity { Quantity { least: @least } }

pub fn Quantity.most_alone(self) -> Quantity {
  Quantity { most: if @most is none and @says_several() { :several } else { @most } }
}

// What's left without the bounds that are overruled, or none if nothing is.
pub fn Quantity.without(self, is_overruled: fn(Quantity) -> Bool) -> Quantity? {
  match (is_overruled(@least_alone()), is_overruled(@most_alone())) {
    (false, false) => self
    (false, true) if @least is not none => @least_alone()
    (true, false) if @most_alone().most is not none => @most_alone()
    else => none
  }
}

pub spec fn allows(quantity: Quantity, count: Int) -> Bool {
  is_enough = count >= (quantity.least else 0)
  is_enough and not (quantity.most is some(:up_to(limit)) and count > limit)
}

pub fn disagree(a: Quantity, b: Quantity) -> Bool {
  // Two phrases that are let through point to the same design.
  claim result or not (a.says_optional() and b.says_required())
  claim result or not (a.most is some(:up_to(x)) and b.most is some(:up_to(y)) and x != y)
  claim if a == b { not result }

  // These are the only ways to disagree. The first is that no number fits both.
  spec least = max(a.least else 0, b.least else 0)
  claim result
    == (not (allows(a, least) and allows(b, least))
      or give_different_bounds(a, b)
      or (a.says_single() and b.says_several())
      or (a.says_several() and b.says_single()))

  // Nobody is troubled over "may" and "at most one", or over a phrase that repeats part of another.
  claim if a.most is none and b.least is none and allows(b, least) { not result }
  claim if (a.least is none or a.least == b.least) and (a.most is none or a.most == b.most) {
    not result
  }

  rules_out(a, b) or rules_out(b, a)
}

// "No limit" gives a most, but "several" doesn't.
spec fn give_different_bounds(a: Quantity, b: Quantity) -> Bool {
  (a.least is not none and b.least is not none and a.least != b.least)
    or (a.most is some(:up_to(_) | :unlimited)
      and b.most is some(:up_to(_) | :unlimited)
      and a.most != b.most)
}

fn rules_out(a: Quantity, b: Quantity) -> Bool {
  if a.least is some(mine) and b.least is some(theirs) and mine != theirs { return true }
  if a.ceiling() is some(mine) and b.ceiling() is some(theirs) and mine != theirs { return true }
  (a.says_single() and b.says_several()) or not are_in_order(a.least, b.most)
}

// A statement is a side of a dispute if another that's said of the same count disagrees with it.
pub fn Quantity.is_side_in(self, said: [Quantity]) -> Bool {
  said.any(other => disagree(self, other))
}

// Each comes once, in the order that it was first said. There are none if there's no dispute.
pub fn sides_of_dispute(said: [Quantity]) -> List<Quantity> {
  var sides = List<Quantity>()
  for quantity in said {
    if quantity.is_side_in(said) { sides.push_unique(quantity) }
  }

  sides
}

// Each bound that was said before an answer is still said after it, unless the answer disagrees
// with that very bound.
pub spec fn keeps_other_bounds(after: [Quantity], before: Quantity, answer: Quantity) -> Bool {
  (before.least is none
      or disagree(Quantity { least: before.least }, answer)
      or any q in after { q.least == before.least })
    and (before.ceiling() is none
      or disagree(Quantity { most: before.most }, answer)
      or any q in after { q.most == before.most })
    and (not before.says_several() or answer.says_single() or any q in after { q.says_several() })
}

// All that's known about one count. An answer is none if nothing gives it, or if it's disputed.
pub data Tally { is_required: Bool?, is_several: Bool?, is_disputed: Bool }

pub fn tally(said: [Quantity]) -> Tally {
  claim (result.is_several == true) == are_several(said)
  claim (result.is_several == false) == are_single(said)
  claim (result.is_required == true) == are_required(said)
  claim (result.is_required == false) == are_optional(said)
  claim result.is_disputed == are_disputed(said)

  Tally {
    is_required: verdict(said.any(q => q.says_required()), said.any(q => q.says_optional())),
    is_several: verdict(said.any(q => q.says_several()), said.any(q => q.says_single())),
    is_disputed: said.any(q => q.is_side_in(said)),
  }
}

fn verdict(is_affirmed: Bool, is_denied: Bool) -> Bool? {
  if is_affirmed == is_denied { none } else { is_affirmed }
}

// Each of these holds when some phrase says so and none says the opposite.
pub spec fn are_several(said: [Quantity]) -> Bool {
  (any q in said { q.says_several() }) and (every q in said { not q.says_single() })
}

pub spec fn are_single(said: [Quantity]) -> Bool {
  (any q in said { q.says_single() }) and (every q in said { not q.says_several() })
}

pub spec fn are_required(said: [Quantity]) -> Bool {
  (any q in said { q.says_required() }) and (every q in said { not q.says_optional() })
}

pub spec fn are_optional(said: [Quantity]) -> Bool {
  (any q in said { q.says_optional() }) and (every q in said { not q.says_required() })
}

pub spec fn are_disputed(said: [Quantity]) -> Bool {
  any a in said {
    any b in said { disagree(a, b) }
  }
}

// The one quantity that says all that these do, or none if they disagree.
pub fn combined(said: [Quantity]) -> Quantity? {
  claim (result is none) == are_disputed(said)
  claim if result is some(whole) { is_sum_of(whole, said) }

  if tally(said).is_disputed { return none }
  least = said.filter_map(q => q.least).first()
  most = said.filter_map(q => q.ceiling()).first() else said.filter_map(q => q.most).first()
  Quantity { least, most }
}

// No bound is made up, and none is lost, except that "several" gives way to a limit.
pub spec fn is_sum_of(whole: Quantity, said: [Quantity]) -> Bool {
  (whole.least is none or any q in said { q.least == whole.least })
    and (whole.most is none or any q in said { q.most == whole.most })
    and (every q in said { q.least is none or q.least == whole.least })
    and every q in said {
      q.most is none or q.most == whole.most or (q.most == :several and whole.says_several())
    }
}
