// What the seller says of a stone, what the laboratory finds, and which of the two counts.
import json { Json }
import ./amounts { Weight, WeightLimit }

pub type Name = Text where not it.is_blank(), "can't be blank"

pub data Stone { id: Name, weight: Weight, treatment: Name }

// Whatever a report leaves out stands as the seller described it.
pub data Finding {
  weight: Weight? = none,
  treatment: Name? = none,
  matches_set: Bool = true,  // The laboratory's verdict on color, cut and the like.
}

Finding is Json

// The laboratory's reports, by stone id. A stone that wasn't tested has none.
pub type Findings = Map<Text, Finding>

// Returns the stone as it's priced and matched from here on. Nothing else reads a finding's weight,
// so a difference within the tolerance can't cross a price jump or break a set.
pub fn Stone.regraded(self, finding: Finding, tolerance: WeightLimit) -> Stone {
  claim result.is_regrading_of(self, finding, tolerance)

  found = finding.weight else @weight
  Stone {
    id: @id,
    weight: if (found - @weight).abs() <= tolerance { @weight } else { found },
    treatment: finding.treatment else @treatment,
  }
}

pub spec fn Stone.is_regrading_of(
  self,
  described: Stone,
  finding: Finding,
  tolerance: WeightLimit,
) -> Bool {
  found = finding.weight else described.weight
  is_tolerated = described.weight - tolerance <= found <= described.weight + tolerance
  @id == described.id
    and @treatment == (finding.treatment else described.treatment)
    and @weight == if is_tolerated { described.weight } else { found }
}

// True if the stone has no report, or one that differs only in weight, and within the tolerance.
pub spec fn Stone.is_as_described(self, findings: Findings, tolerance: WeightLimit) -> Bool {
  finding = findings.get(@id) else return true
  finding.matches_set
    and (finding.treatment is none or finding.treatment == @treatment)
    and @weight - tolerance <= (finding.weight else @weight) <= @weight + tolerance
}
