{
  "O2": {"id": "N1", "weight": 1.23, "treatment": "unheated"},
  "S1": {"id": "N2", "weight": 1.99, "treatment": "unheated"}
}
