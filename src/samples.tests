// Samples that the tests of several modules share.
import ./amounts { Weight }
import ./grid { Band, Grid }
import ./stones { Name, Stone }

pub fn sample_grid() -> Grid {
  var prices: Grid = Map()
  prices["unheated"] = [
    Band { from: 0, per_carat: 500 },
    Band { from: 1, per_carat: 1000 },
    Band { from: 2, per_carat: 2000 },
  ]
  prices["heated"] = [Band { from: 0, per_carat: 300 }, Band { from: 1, per_carat: 600 }]
  prices["synthetic"] = [Band { from: 0, per_carat: 0 }]
  prices
}

pub fn stone(id: Name, weight: Weight, treatment: Name = "unheated") -> Stone {
  Stone { id, weight, treatment }
}
