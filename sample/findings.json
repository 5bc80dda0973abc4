{
  "S1": {"weight": 1.96, "treatment": "unheated"},
  "S2": {"weight": 1.99},
  "O1": {"weight": 1.21, "treatment": "unheated"},
  "O2": {"weight": 1.24, "treatment": "heated"},
  "R1": {"weight": 0.80, "matches_set": true},
  "R2": {"weight": 0.85, "matches_set": true}
}
