// The terms that the members of a set have to meet for it to count as matched.
import ./amounts { WeightLimit }
import ./stones { Name, Stone }

pub data Terms {
  max_spread: WeightLimit,  // How far apart the heaviest and the lightest member may be.
  min_weight: WeightLimit = 0,
  treatment: Name? = none,
  same_treatment: Bool = true,
}

pub table Breach   | message: Str {
  lab_verdict      | "the laboratory says that a member doesn't match"
  wrong_treatment  | "a member doesn't have the required treatment"
  mixed_treatments | "the members' treatments differ"
  too_light        | "a member is too light"
  too_far_apart    | "the members' weights are too far apart"
}

pub spec fn Terms.are_met_by(self, members: [Stone]) -> Bool {
  every member in members {
    member.weight >= @min_weight
      and (@treatment is none or @treatment == member.treatment)
      and every other in members {
        member.weight - other.weight <= @max_spread
          and (not @same_treatment or member.treatment == other.treatment)
      }
  }
}

// True if the members really do break the terms in this way.
pub spec fn Terms.are_broken_by(self, members: [Stone], breach: Breach) -> Bool {
  any member in members {
    match breach {
      :lab_verdict => false
      :wrong_treatment => @treatment is not none and @treatment != member.treatment
      :mixed_treatments => @same_treatment
        and any other in members { other.treatment != member.treatment }
      :too_light => member.weight < @min_weight
      :too_far_apart => any other in members { member.weight - other.weight > @max_spread }
    }
  }
}

// Returns the first term that the members break. The laboratory's verdict is the caller's to add.
pub fn Terms.breach(self, members: [Stone]) -> Breach? {
  claim (result is none) == @are_met_by(members)
  claim if result is some(breach) { @are_broken_by(members, breach) }

  lightest = try members.min_by(member => member.weight)
  heaviest = try members.max_by(member => member.weight)

  if @treatment is some(required) and members.any(member => member.treatment != required) {
    return :wrong_treatment
  }

  if @same_treatment and members.any(member => member.treatment != lightest.treatment) {
    return :mixed_treatments
  }

  if lightest.weight < @min_weight { return :too_light }
  if heaviest.weight - lightest.weight > @max_spread { return :too_far_apart }
  none
}
