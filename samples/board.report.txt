Board, 2027
Ballots cast: 24
Invalid: 1 blank, 0 with a repeated candidate, 0 with an unknown mark
Tie rule: earlier rounds from the latest backwards, then the lot A, B, C, D, E
Seats: 3
Quota: 6

Round 1
  Ada (A)    11.00000
  Bo (B)      4.00000
  Cy (C)      1.00000
  Dev (D)     3.00000
  Eve (E)     4.00000
  Active     23.00000
  Exhausted   0.00000
  Invalid     1.00000
  Cast       24.00000
Ada (A) is elected, having reached the quota.
Ada (A) has a surplus, with 11 ballots to transfer, worth 5.00000:
  to Bo (B)         4.09086
  to Eve (E)        0.45454
  exhausted         0.45454
  lost to rounding  0.00006

Round 2
  Ada (A)     6.00000
  Bo (B)      8.09086
  Cy (C)      1.00000
  Dev (D)     3.00000
  Eve (E)     4.45454
  Active     22.54540
  Exhausted   0.45460
  Invalid     1.00000
  Cast       24.00000
Bo (B) is elected, having reached the quota.
Bo (B) has a surplus, with 13 ballots to transfer, worth 2.09086:
  to Cy (C)         0.82222
  to Dev (D)        1.01018
  exhausted         0.25842
  lost to rounding  0.00004

Round 3
  Ada (A)     6.00000
  Bo (B)      6.00000
  Cy (C)      1.82222
  Dev (D)     4.01018
  Eve (E)     4.45454
  Active     22.28694
  Exhausted   0.71306
  Invalid     1.00000
  Cast       24.00000
Cy (C) is eliminated, with 8 ballots to transfer, worth 1.82222:
  to Dev (D)  1.00000
  exhausted   0.82222

Round 4
  Ada (A)     6.00000
  Bo (B)      6.00000
  Dev (D)     5.01018
  Eve (E)     4.45454
  Active     21.46472
  Exhausted   1.53528
  Invalid     1.00000
  Cast       24.00000
Eve (E) is eliminated, with 5 ballots to transfer, worth 4.45454:
  exhausted  4.45454

Round 5
  Ada (A)     6.00000
  Bo (B)      6.00000
  Dev (D)     5.01018
  Active     17.01018
  Exhausted   5.98982
  Invalid     1.00000
  Cast       24.00000
Dev (D) is elected without the quota, since there's a seat for everyone left.

Elected: Ada (A), Bo (B), Dev (D)
Rounds with a tie: none
