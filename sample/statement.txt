Stone  Set     Described          Counted                Share    Revised
  S1           2.030 ct unheated  1.960 ct unheated   5,644.46   3,144.13
  S2           2.000 ct heated    as described        2,780.52   2,780.52
  S3           1.400 ct heated    not tested          1,197.76   1,197.76
  O1   ovals   1.210 ct unheated  as described        2,232.17   1,941.02
  O2   ovals   1.240 ct unheated  1.240 ct heated     2,287.51   1,060.87
  R1   rounds  0.800 ct heated    as described          423.50     423.50
  R2   rounds  0.820 ct heated    0.850 ct heated       434.08     449.96
Total                                                15,000.00  10,997.76

Sets:
  ovals   loses its premium: a member doesn't have the required treatment
  rounds  keeps its premium

Returnable:
  S1  lost more of its value than agreed
  O1  goes back with its set
  O2  has a worse treatment than described

Refund if every stone is kept: 4,002.24
