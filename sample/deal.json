{
  "price": 15000.00,
  "weight_tolerance": 0.02,
  "max_loss_percent": 20,
  "grid": {
    "unheated": [
      {"from": 0, "per_carat": 900},
      {"from": 1, "per_carat": 1500},
      {"from": 2, "per_carat": 2600}
    ],
    "heated": [
      {"from": 0, "per_carat": 450},
      {"from": 1, "per_carat": 800},
      {"from": 2, "per_carat": 1300}
    ]
  },
  "singles": [
    {"id": "S1", "weight": 2.03, "treatment": "unheated"},
    {"id": "S2", "weight": 2.00, "treatment": "heated"},
    {"id": "S3", "weight": 1.40, "treatment": "heated"}
  ],
  "sets": [
    {
      "name": "ovals",
      "premium_percent": 15,
      "terms": {"max_spread": 0.05, "treatment": "unheated"},
      "stones": [
        {"id": "O1", "weight": 1.21, "treatment": "unheated"},
        {"id": "O2", "weight": 1.24, "treatment": "unheated"}
      ]
    },
    {
      "name": "rounds",
      "premium_percent": 10,
      "terms": {"max_spread": 0.05, "min_weight": 0.75},
      "stones": [
        {"id": "R1", "weight": 0.80, "treatment": "heated"},
        {"id": "R2", "weight": 0.82, "treatment": "heated"}
      ]
    }
  ]
}
