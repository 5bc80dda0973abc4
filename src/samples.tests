// Samples that the tests of several modules share, and the way to settle them.
import regrade { Settlement, settle_with_offers }
import ./amounts { Price, Weight }
import ./deal { Deal, MatchedSet }
import ./grid { Band, Grid }
import ./matching { Terms }
import ./replacements { Offer, Offers }
import ./stones { Finding, Findings, Name, Stone }

pub data Parcel { deal: Deal, findings: Findings, offers: Offers = Map() }

pub fn Parcel.settled(self) -> Settlement { settle_with_offers(@deal, @findings, @offers) }

pub fn Parcel.with_fee(self, lab_fee: Price) -> Parcel {
  Parcel { ..self, deal: Deal { ..@deal, lab_fee } }
}

// Settles findings and offers that are written out by stone id.
pub fn settled(
  findings: [(Text, Finding)],
  offers: [(Text, Offer)] = [],
  deal: Deal = sample_deal(),
) -> Settlement {
  Parcel { deal, findings: Map.of_pairs(findings), offers: Map.of_pairs(offers) }.settled()
}

pub fn sample_grid() -> Grid {
  var prices: Grid = Map()
  prices["unheated"] = [
    Band { from: 0, per_carat: 500 },
    Band { from: 1, per_carat: 1000 },
    Band { from: 2, per_carat: 2000 },
  ]
  prices["heated"] = [Band { from: 0, per_carat: 300 }, Band { from: 1, per_carat: 600 }]
  prices["synthetic"] = [Band { from: 0, per_carat: 0 }]
  prices
}

pub fn stone(id: Name, weight: Weight, treatment: Name = "unheated") -> Stone {
  Stone { id, weight, treatment }
}

pub fn offer(id: Name, weight: Weight, treatment: Name = "unheated") -> Offer {
  Offer { id, weight, treatment }
}

pub fn heated() -> Finding { Finding { treatment: "heated" } }

// The grid values A at 4,000, B at 900, C at 2,700, and L and R at 1,200 each, or 10,000 in all.
// So at a price of 8,000 the shares are 3,200 for A, 720 for B, 2,160 for C, and 960 each for L and
// R.
pub fn sample_deal(price: Price = 8000) -> Deal {
  Deal {
    price,
    weight_tolerance: 0.02,
    max_loss_percent: 10,
    grid: sample_grid(),
    singles: [stone("A", 2), stone("B", 1.5, "heated"), stone("C", 4.5, "heated")],
    sets: [
      MatchedSet {
        name: "pair",
        premium_percent: 20,
        terms: Terms { max_spread: 0.03, min_weight: 1 },
        stones: [stone("L", 1), stone("R", 1)],
      },
    ],
  }
}

// Unheated is 2,000 a carat and heated 1,000, at any weight.
pub fn flat_rate_deal(take singles: List<Stone>, price: Price = 3000) -> Deal {
  var grid: Grid = Map()
  grid["unheated"] = [Band { from: 0, per_carat: 2000 }]
  grid["heated"] = [Band { from: 0, per_carat: 1000 }]
  Deal { price, weight_tolerance: 0.02, max_loss_percent: 20, grid, singles }
}
