// Draws varied parcels that `settle` has to accept: up to four treatments with their own price
// jumps, rates of 0, weights in thousandths and percentages in hundredths. A parcel's weights are
// a few multiples of one step, so that they often land on a jump, the tolerance or a matching term.
import random { Rng }
import ./amounts { Carats, Money, Percentage }
import ./deal { Deal, MatchedSet }
import ./grid { Band, Grid }
import ./matching { Terms }
import ./replacements { Offer, Offers }
import ./samples { Parcel }
import ./stones { Finding, Findings, Stone }

const most_steps = 9

// In cents. A stone's value can grow 4.5 million times, and its revised share still has to fit.
const largest_price = 2_000_000_000_000

type Draw { rng: Rng, step: Int = 1, grid: Grid = Map(), findings: Findings = Map() }

pub fn drawn_parcels(seed: u32, count: Size, with_offers: Bool = false) -> List<Parcel> {
  var seeds = random.new(seed)
  List.filled_by(count, _ => {
    var draw = Draw { rng: random.new(seeds.next()) }
    var parcel = draw.parcel()
    if with_offers { parcel.offers = draw.offers(parcel.deal) }
    parcel.deal.lab_fee = Money.units(draw.number([0, 0, 0, 1, 85_00], most: 1_000_000))
    parcel
  })
}

fn Draw.parcel(edit self) -> Parcel {
  @step = @number([1, 1, 10], most: 700)
  treatments: List<Text> = ["unheated", "heated", "glass filled", "synthetic"]
  for treatment in treatments[..@rng.between(1, 4)] { @grid[treatment] = @bands() }

  var deal = Deal {
    price: Money.units(@number([0, 1, 7, 50, 1001, largest_price], most: 100_000_000)),
    weight_tolerance: @steps(0, 2),
    // A stone can lose exactly 10% or 50%, and a third falls between two hundredths.
    max_loss_percent: Percentage.units(
      @number([0, 9_99, 10_00, 33_33, 33_34, 49_99, 50_00, 99_99, 100_00], most: 100_00)
    ),
    grid: @grid,
  }

  for i in 0..@rng.between(0, 3) { deal.sets.push(@set("set {i}")) }
  for i in 0..@rng.between(Int(deal.sets.is_empty()), 4) {
    deal.singles.push(@stone("S{i}", @treatment()))
  }

  Parcel { deal, findings: @findings }
}

// Offers are mostly for stones with something against them, and close to what was described, so
// that many are accepted. They aren't in the parcel's order.
fn Draw.offers(edit self, deal: Deal) -> Offers {
  var stones = deal.singles + deal.sets.flat_map(set => set.stones)
  @rng.shuffle(edit stones)

  var offers: Offers = Map()
  for stone in stones {
    is_doubtful = (@findings.get(stone.id) else Finding {}) != Finding {}
    if not @rng.chance(if is_doubtful { 0.8 } else { 0.05 }) { continue }
    offers[stone.id] = Offer {
      id: "new {stone.id}",
      weight: if @rng.chance(0.5) { stone.weight } else { @steps(1, most_steps) },
      treatment: if @rng.chance(0.8) { stone.treatment } else { @treatment() },
      matches_set: deal.singles.has(stone) or @rng.chance(0.95),
    }
  }

  offers
}

// Usually one of the notable numbers, and otherwise any from 1 to `most`.
fn Draw.number(edit self, notable: [Int], most: Int) -> Int {
  if @rng.chance(0.6) { notable[@rng.below(notable.size)] } else { @rng.between(1, most) }
}

fn Draw.steps(edit self, least: Int, most: Int) -> Carats {
  Carats.units(@step * @rng.between(least, most))
}

fn Draw.treatment(edit self) -> Text { @grid.keys()[@rng.below(@grid.size)] }

// Rates may fall as well as rise. One weight always has a price, so that some stone can be sold.
fn Draw.bands(edit self) -> List<Band> {
  var bands = List<Band>()
  for steps in 0..=most_steps {
    if steps > 0 and @rng.chance(0.7) { continue }
    rate = Money.units(@number([0, 0, 1, 2, 3, 10], most: 500_000))
    bands.push(Band { from: Carats.units(@step * steps), per_carat: rate })
  }

  sellable = @steps(1, most_steps)
  edit band = bands[bands.count(each => each.from <= sellable) - 1]
  band.per_carat = max(band.per_carat, 0.01)
  bands
}

// Describes a stone that has some value, and usually files a report on it.
fn Draw.stone(edit self, id: Str, treatment: Str) -> Stone {
  var finding = Finding {}
  if @rng.chance(0.5) { finding.weight = @steps(1, most_steps) }
  if @rng.chance(0.3) { finding.treatment = @treatment() }
  if @rng.chance(0.7) { @findings[id] = finding }

  loop {
    weight = @steps(1, most_steps)
    band = @grid[treatment].last_where(each => each.from <= weight)
    if band?.per_carat != 0 { return Stone { id, weight, treatment } }
  }
}

// The terms are the description plus a margin, so that the set matches as it was sold.
fn Draw.set(edit self, name: Str) -> MatchedSet {
  usual = @treatment()
  var members = List<Stone>()
  for i in 0..@rng.between(2, 5) {
    treatment = if @rng.chance(0.15) { @treatment() } else { usual }
    member = @stone("{name} member {i}", treatment)
    if @rng.chance(0.05) {
      @findings.get_or_insert(member.id, Finding {}).matches_set = false
    }

    members.push(member)
  }

  weights = members.map(member => member.weight).sorted()
  is_uniform = members.all(member => member.treatment == usual)
  terms = Terms {
    max_spread: weights[weights.size - 1] - weights[0] + @steps(0, 1),
    min_weight: max(weights[0] - @steps(0, 3), 0),
    treatment: if is_uniform and @rng.chance(0.4) { usual } else { none },
    same_treatment: is_uniform and @rng.chance(0.7),
  }

  premium = Percentage.units(@number([0, 1, 25_00, 50_00, 100_00], most: 300_00))
  MatchedSet { name, premium_percent: premium, terms, stones: members }
}
