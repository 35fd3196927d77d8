// Keeping the list of assumptions. Which of them are in force is up to ../assumptions.stet.
part of brief

// It replaces any on its count that's the same or disagrees.
pub fn Brief.put_assumption(edit self, made: Assumption) {
  claim identical(self, Brief { ..old self, assumptions: @assumptions })
  claim @assumptions.count(it => it == made) == 1
  claim every it: Assumption {
    @assumptions.has(it)
      == (it == made
        or ((old @assumptions).has(it)
          and not (it.topic == made.topic and disagree(it.quantity, made.quantity))))
  }

  @assumptions.retain(it => it != made and not it.rivals(made))
  @assumptions.push(made)
}

pub fn Assumption.rivals(self, other: Assumption) -> Bool {
  @topic == other.topic and disagree(@quantity, other.quantity)
}

pub fn Brief.drop_assumption(edit self, dropped: Assumption) {
  claim identical(self, Brief {
    ..old self,
    assumptions: (old @assumptions).filter(it => it != dropped),
  })

  @assumptions.retain(other => other != dropped)
}

pub fn Brief.turn_into_answer(edit self, assumed: Assumption) {
  claim identical(self, Brief {
    ..old self,
    answers: @answers,
    assumptions: (old @assumptions).filter(it => it != assumed),
  })

  claim is_said(self, assumed.topic, assumed.quantity)

  @drop_assumption(assumed)
  @answer(assumed.topic, assumed.quantity)
}

pub fn Brief.without_assumptions(self) -> Brief { Brief { ..self, assumptions: [] } }
