// Compares `settle` with a slow model, which works in whole cents, points (hundredths of a carat)
// and percents, and calls nothing of the library's. The ranges are small, so that weights often
// land on a price jump, on the tolerance or on a matching term.
import ./amounts { Carats, Money, Percentage }
import ./deal { Deal, MatchedSet }
import ./grid { Band }
import ./matching { Terms }
import ./settlement { Settlement, settle }
import ./stones { Finding, Findings, Stone }

type Points = Int where 1 <= it <= 8
type Margin = Int where 0 <= it <= 2
type WholePercent = Int where 0 <= it <= 100
type Rate = Int where 1 <= it <= 12
type Treatment = unheated | heated

const jump_points = 5

data Rates { light: Rate, heavy: Rate }
data Grade { points: Points, treatment: Treatment }
data Gem { sold: Grade, found: Grade? }

// A set's terms are its description plus a margin, so that it always matches as it was sold.
data Suite {
  first: Gem,
  second: Gem,
  third: Gem?,
  premium: WholePercent,
  spread_margin: Margin,
  weight_margin: Margin,
  names_treatment: Bool,
  is_rejected: Bool,
}

data World {
  cents: u32,
  tolerance: Margin,
  max_loss: WholePercent,
  rates: [Rates; 2],
  singles: List<Gem>,
  suites: List<Suite>,
}

data Row { share: Int, revised_share: Int, is_returnable: Bool }
data Outcome { rows: List<Row>, refund: Int }

fn Suite.gems(self) -> List<Gem> {
  if @third is some(third) { [@first, @second, third] } else { [@first, @second] }
}

fn Suite.sold_points(self) -> List<Points> { @gems().map(gem => gem.sold.points).sorted() }
fn Suite.min_points(self) -> Int { max(@sold_points()[0] - @weight_margin, 0) }

fn Suite.max_spread(self) -> Int {
  @sold_points().reversed()[0] - @sold_points()[0] + @spread_margin
}

fn Suite.is_uniform(self) -> Bool {
  @gems().all(gem => gem.sold.treatment == @first.sold.treatment)
}

fn Suite.required_treatment(self) -> Treatment? {
  if @names_treatment and @is_uniform() { @first.sold.treatment } else { none }
}

fn World.counted(self, gem: Gem) -> Grade {
  found = gem.found else return gem.sold
  if (found.points - gem.sold.points).abs() > @tolerance { return found }
  Grade { points: gem.sold.points, treatment: found.treatment }
}

fn World.value(self, grade: Grade, premium: Int) -> Int {
  rates = @rates[Int(grade.treatment)]
  rate = if grade.points < jump_points { rates.light } else { rates.heavy }
  grade.points * rate * (100 + premium)
}

fn World.still_matches(self, suite: Suite) -> Bool {
  grades = suite.gems().map(gem => @counted(gem))
  for a in grades {
    if a.points < suite.min_points() { return false }
    if suite.required_treatment() is some(required) and a.treatment != required { return false }
    for b in grades {
      if a.points - b.points > suite.max_spread() { return false }
      if suite.is_uniform() and a.treatment != b.treatment { return false }
    }
  }

  not suite.is_rejected
}

// Rounds each share down, and then hands out the odd cents one at a time to whoever is owed most.
fn deal_out(cents: Int, values: [Int]) -> List<Int> {
  total = values.sum()
  var shares = values.map(value => cents * value / total)
  while shares.sum() < cents {
    owed = List.filled_by(values.size, i => cents * values[i] - shares[i] * total)
    var neediest = 0
    for i, amount in owed {
      if amount > owed[neediest] { neediest = i }
    }

    shares[neediest] += 1
  }

  shares
}

data Group { gems: List<Gem>, premium: Int = 0, kept_premium: Int = 0 }

fn World.expected(self) -> Outcome {
  var groups = @singles.map(gem => Group { gems: [gem] })
  for suite in @suites {
    kept_premium = if @still_matches(suite) { suite.premium } else { 0 }
    groups.push(Group { gems: suite.gems(), premium: suite.premium, kept_premium })
  }

  values = groups.map(group => group.gems.sum(gem => @value(gem.sold, group.premium)))
  var rows = List<Row>()
  for i, cents in deal_out(@cents, values) { rows.append(@rows_of(groups[i], cents)) }
  Outcome { rows, refund: max(rows.sum(row => row.share - row.revised_share), 0) }
}

fn World.rows_of(self, group: Group, cents: Int) -> List<Row> {
  before = group.gems.map(gem => @value(gem.sold, group.premium))
  after = group.gems.map(gem => @value(@counted(gem), group.kept_premium))
  var is_returnable = false
  for i, gem in group.gems {
    promised = Grade { ..@counted(gem), treatment: gem.sold.treatment }
    if @value(@counted(gem), 0) < @value(promised, 0) { is_returnable = true }
    if (before[i] - after[i]) * 100 > before[i] * @max_loss { is_returnable = true }
  }

  shares = deal_out(cents, before)
  List.filled_by(shares.size, i => {
    revised_share = shares[i].mul_div(after[i], before[i], :half_even) else panic("it's small")
    Row { share: shares[i], revised_share, is_returnable }
  })
}

// The rest puts a World to the library, and reads its answer back.

fn carats(points: Int) -> Carats { Carats.units(points * 10) }

fn Gem.submit(self, id: Str, edit findings: Findings) -> Stone {
  if @found is some(found) {
    findings[id] = Finding { weight: carats(found.points), treatment: "{found.treatment.name}" }
  }

  Stone { id, weight: carats(@sold.points), treatment: @sold.treatment.name }
}

fn Suite.submit(self, name: Str, edit findings: Findings) -> MatchedSet {
  var members = List<Stone>()
  for i, gem in @gems() { members.push(gem.submit("{name} member {i}", edit findings)) }
  if @is_rejected {
    findings.get_or_insert(members[1].id, Finding {}).matches_set = false
  }

  terms = Terms {
    max_spread: carats(@max_spread()),
    min_weight: carats(@min_points()),
    treatment: if @required_treatment() is some(required) { "{required.name}" } else { none },
    same_treatment: @is_uniform(),
  }

  MatchedSet { name, premium_percent: Percentage(@premium), terms, stones: members }
}

fn World.settled(self) -> Settlement {
  var findings: Findings = Map()
  var agreed = Deal {
    price: Money.units(@cents),
    weight_tolerance: carats(@tolerance),
    max_loss_percent: Percentage(@max_loss),
    grid: Map(),
  }

  for i, rates in @rates {
    agreed.grid[Treatment.all[i].name] = [
      Band { from: 0, per_carat: Money.units(rates.light) },
      Band { from: carats(jump_points), per_carat: Money.units(rates.heavy) },
    ]
  }

  for i, gem in @singles { agreed.singles.push(gem.submit("single {i}", edit findings)) }
  for i, suite in @suites { agreed.sets.push(suite.submit("set {i}", edit findings)) }
  settle(agreed, findings)
}

fn outcome_of(settled: Settlement) -> Outcome {
  returnable_ids = settled.returnable.flat_map(lot => lot.stones.map(stone => stone.id))
  rows = settled.lots.flat_map(lot => lot.stones).map(stone => Row {
    share: stone.share.units,
    revised_share: stone.revised_share.units,
    is_returnable: returnable_ids.has(stone.described.id),
  })

  Outcome { rows, refund: settled.refund.units }
}

test "every share, the refund and the returnable stones match the model" (world: World) {
  if world.singles.is_empty() and world.suites.is_empty() {
    expect world.settled() fails :no_stones
  } else {
    expect outcome_of(world.settled()) == world.expected()
  }
}
