// The only ways in which the plan on the controls changes.
import ./plan { Cue, Grip, Move, Plan }
import ./pole { Section, Stiffness }

// A new value for one of the ten sliders.
pub type Adjustment = stiffness(Section, Stiffness) | grip(Grip) | cue(Move, Cue)

pub fn Adjustment.apply(self, edit chosen: Plan) {
  match self {
    :stiffness(section, stiffness) => chosen.pole.sections[section] = stiffness
    :grip(grip) => chosen.grip = grip
    :cue(move, cue) => chosen.timing = chosen.timing.moved(move, cue)
  }
}

pub type Revision = adjust(Adjustment) | go_back(Plan) | come_back

// Going back to the record's plan or an entry's sets the draft aside, until it's returned to or a
// setting changes. This is given what was set aside, and returns what's set aside now.
pub fn Revision.apply(self, edit draft: Plan, set_aside: Plan?) -> Plan? {
  claim match self {
    :go_back(earlier) => draft == earlier and result == some(set_aside else old draft)
    :come_back => draft == (set_aside else old draft) and result is none
    else => result == if draft == old draft { set_aside } else { none }
  }

  before = copy draft
  match self {
    :adjust(adjustment) => adjustment.apply(edit draft)
    :go_back(earlier) => {
      draft = earlier
      return set_aside else before
    }
    :come_back => {
      draft = set_aside else before
      return none
    }
  }

  if draft == before { set_aside } else { none }
}

spec fn after_going_back_and_returning(had: Plan, earlier: [Plan]) -> Plan {
  var draft = had, set_aside: Plan? = none
  for chosen in earlier {
    invariant (set_aside else draft) == had

    set_aside = Revision.go_back(chosen).apply(edit draft, set_aside)
  }

  _ = Revision.come_back.apply(edit draft, set_aside)
  draft
}

pub proof fn going_back_loses_nothing(had: Plan, earlier: [Plan]) {
  claim after_going_back_and_returning(had, earlier) == had
}
