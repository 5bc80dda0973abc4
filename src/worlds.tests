// Coarse parcels that Stet generates, and can shrink to a small example. They are in whole cents,
// points (hundredths of a carat) and percents. The ranges are small, so that weights often land on
// a price jump, on the tolerance or on a matching term.
import ./amounts { Carats, Money, Percentage }
import ./deal { Deal, MatchedSet }
import ./grid { Band }
import ./matching { Terms }
import ./samples { Parcel }
import ./stones { Finding, Findings, Stone }

type Points = Int where 1 <= it <= 8
type Margin = Int where 0 <= it <= 2
type WholePercent = Int where 0 <= it <= 100
type Rate = Int where 1 <= it <= 12
type Treatment = unheated | heated

const jump_points = 5

data Rates { light: Rate, heavy: Rate }
data Grade { points: Points, treatment: Treatment }
data Gem { sold: Grade, found: Grade? }

// A set's terms are its description plus a margin, so that it always matches as it was sold.
data Suite {
  first: Gem,
  second: Gem,
  third: Gem?,
  premium: WholePercent,
  spread_margin: Margin,
  weight_margin: Margin,
  names_treatment: Bool,
  is_rejected: Bool,
}

pub data World {
  cents: u32,
  tolerance: Margin,
  max_loss: WholePercent,
  rates: [Rates; 2],
  singles: List<Gem>,
  suites: List<Suite>,
}

fn Suite.gems(self) -> List<Gem> {
  if @third is some(third) { [@first, @second, third] } else { [@first, @second] }
}

fn Suite.sold_points(self) -> List<Points> { @gems().map(gem => gem.sold.points).sorted() }
fn Suite.min_points(self) -> Int { max(@sold_points()[0] - @weight_margin, 0) }

fn Suite.max_spread(self) -> Int {
  @sold_points().reversed()[0] - @sold_points()[0] + @spread_margin
}

fn Suite.is_uniform(self) -> Bool {
  @gems().all(gem => gem.sold.treatment == @first.sold.treatment)
}

fn Suite.required_treatment(self) -> Treatment? {
  if @names_treatment and @is_uniform() { @first.sold.treatment } else { none }
}

fn carats(points: Int) -> Carats { Carats.units(points * 10) }

fn Gem.submit(self, id: Str, edit findings: Findings) -> Stone {
  if @found is some(found) {
    findings[id] = Finding { weight: carats(found.points), treatment: "{found.treatment.name}" }
  }

  Stone { id, weight: carats(@sold.points), treatment: @sold.treatment.name }
}

fn Suite.submit(self, name: Str, edit findings: Findings) -> MatchedSet {
  var members = List<Stone>()
  for i, gem in @gems() { members.push(gem.submit("{name} member {i}", edit findings)) }
  if @is_rejected {
    findings.get_or_insert(members[1].id, Finding {}).matches_set = false
  }

  terms = Terms {
    max_spread: carats(@max_spread()),
    min_weight: carats(@min_points()),
    treatment: if @required_treatment() is some(required) { "{required.name}" } else { none },
    same_treatment: @is_uniform(),
  }

  MatchedSet { name, premium_percent: Percentage(@premium), terms, stones: members }
}

pub fn World.parcel(self) -> Parcel {
  var findings: Findings = Map()
  var agreed = Deal {
    price: Money.units(@cents),
    weight_tolerance: carats(@tolerance),
    max_loss_percent: Percentage(@max_loss),
    grid: Map(),
  }

  for i, rates in @rates {
    agreed.grid[Treatment.all[i].name] = [
      Band { from: 0, per_carat: Money.units(rates.light) },
      Band { from: carats(jump_points), per_carat: Money.units(rates.heavy) },
    ]
  }

  for i, gem in @singles { agreed.singles.push(gem.submit("single {i}", edit findings)) }
  for i, suite in @suites { agreed.sets.push(suite.submit("set {i}", edit findings)) }
  Parcel { deal: agreed, findings }
}
