// When an assumption is in force. assumptions.stet is proved against this.
import ./brief { Assumption, Brief }
import ./meaning { Topic }
import ./outline { is_counted }
import ./quantity { Quantity, are_disputed, disagree }
import ./schema { Column }

// An end that's assumed to be single takes its pair's recurring out of the design, as that answer
// would.
pub spec fn is_in_force(brief: Brief, assumed: Assumption) -> Bool {
  is_unopposed(brief, assumed)
    and if assumed.topic is :recurrence(link) {
      not is_assumed_single(brief, :forward(link)) and not is_assumed_single(brief, :backward(link))
    }
}

pub spec fn rests_on_assumption(brief: Brief, topic: Topic) -> Bool {
  any it in brief.assumptions { it.topic == topic and is_in_force(brief, it) }
}

pub spec fn column_rests_on_assumption(brief: Brief, column: Column) -> Bool {
  column.role is not :id(_) and any it in brief.assumptions {
    it.topic.concept() == column.concept() and is_in_force(brief, it)
  }
}

pub spec fn is_assumed_single(brief: Brief, end: Topic) -> Bool {
  any it in brief.assumptions {
    it.topic == end and it.quantity.says_single() and is_unopposed(brief, it)
  }
}

pub spec fn is_unopposed(brief: Brief, assumed: Assumption) -> Bool {
  opaque
  said = brief.said(assumed.topic)
  is_counted(brief, assumed.topic)
    and not are_disputed(said)
    and not goes_against_client(brief, assumed)
    and (gives_missing_bound(assumed.quantity, said) or gives_first_limit(assumed.quantity, said))
    and every other in brief.assumptions {
      other.topic != assumed.topic or not disagree(other.quantity, assumed.quantity)
    }
}

pub spec fn goes_against_client(brief: Brief, assumed: Assumption) -> Bool {
  (any said in brief.said(assumed.topic) { disagree(said, assumed.quantity) })
    or (assumed.topic is :forward(link) | :backward(link)
      and assumed.quantity.says_single()
      and any times in brief.said(:recurrence(link)) { times.says_several() })
}

// The client is asked for the fewest, and whether there can be more than one.
pub spec fn gives_missing_bound(quantity: Quantity, said: [Quantity]) -> Bool {
  (quantity.least is not none and every q in said { q.least is none })
    or ((quantity.says_single() or quantity.says_several())
      and every q in said { not q.says_single() and not q.says_several() })
}

// "No limit" gives a most, but "several" doesn't.
pub spec fn gives_first_limit(quantity: Quantity, said: [Quantity]) -> Bool {
  quantity.most is some(:up_to(_) | :unlimited)
    and every q in said { q.most is none or q.most == :several }
}
