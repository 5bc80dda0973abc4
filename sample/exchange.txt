Stone  Set     Described          Counted                Share    Revised
  S1           2.030 ct unheated  1.960 ct unheated   5,644.46   3,144.13
  S2           2.000 ct heated    as described        2,780.52   2,780.52
  S3           1.400 ct heated    not tested          1,197.76   1,197.76
  O1   ovals   1.210 ct unheated  as described        2,232.17   2,232.17
  O2   ovals   1.240 ct unheated  replaced by N1      2,287.51   2,287.51
  R1   rounds  0.800 ct heated    as described          423.50     423.50
  R2   rounds  0.820 ct heated    0.850 ct heated       434.08     449.96
Total                                                15,000.00  12,515.55

Sets:
  ovals   keeps its premium
  rounds  keeps its premium

Replacements:
  S1  N2  1.990 ct unheated  declined: would be returnable
  O2  N1  1.230 ct unheated  accepted

Returnable:
  S1  lost more of its value than agreed

Refund without the replacements: 4,002.24
Refund if every stone is kept: 2,484.45
