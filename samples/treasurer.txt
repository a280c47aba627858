title: Treasurer, 2027
candidate A: Ada
candidate B: Bo
candidate C: Cy
tie rule: backwards
lot: CAB
ballots: 6
ABC
A
BA
BC
CB
-
