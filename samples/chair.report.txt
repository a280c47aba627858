Allotment Society chair, 2027
Ballots cast: 16
Invalid: 1 blank, 1 with a repeated candidate, 1 with an unknown mark
Tie rule: earlier rounds from the latest backwards, then the lot B, D, A, C

Round 1
  Ada Okafor (A)     5
  Bo Lindqvist (B)   4
  Chloé Marin (C)    3
  Dev Rao (D)        1
  Active            13
  Exhausted          0
  Invalid            3
  Cast              16
Nobody has the 7 needed for a majority.
Dev Rao (D) is eliminated, with 1 ballot to transfer:
  to Chloé Marin (C)  1

Round 2
  Ada Okafor (A)     5
  Bo Lindqvist (B)   4
  Chloé Marin (C)    4
  Active            13
  Exhausted          0
  Invalid            3
  Cast              16
Nobody has the 7 needed for a majority.
Tie for last place: Bo Lindqvist (B), Chloé Marin (C).
  Of those, fewest votes in round 1: Chloé Marin (C).
Chloé Marin (C) is eliminated, with 4 ballots to transfer:
  to Bo Lindqvist (B)  3
  exhausted            1

Round 3
  Ada Okafor (A)     5
  Bo Lindqvist (B)   7
  Active            12
  Exhausted          1
  Invalid            3
  Cast              16
Bo Lindqvist (B) is elected, with a majority of the active ballots.

Rounds with a tie: 2
