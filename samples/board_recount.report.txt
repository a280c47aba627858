Ballots cast: 40
Invalid: 0 blank, 0 with a repeated candidate, 0 with an unknown mark
Tie rule: earlier rounds from the latest backwards, then the lot B, C, A, D, E, F
Seats: 3
Quota: 10

Fay (F) is withdrawn, with 5 ballots to transfer, worth 5.00000:
  to Ada (A)  1.00000
  exhausted   4.00000

Round 1
  Ada (A)     9.00000
  Bo (B)      8.00000
  Cy (C)      7.00000
  Dev (D)     7.00000
  Eve (E)     5.00000
  Active     36.00000
  Exhausted   4.00000
  Invalid     0.00000
  Cast       40.00000
Eve (E) is eliminated, with 5 ballots to transfer, worth 5.00000:
  to Ada (A)  2.00000
  to Bo (B)   3.00000

Round 2
  Ada (A)    11.00000
  Bo (B)     11.00000
  Cy (C)      7.00000
  Dev (D)     7.00000
  Active     36.00000
  Exhausted   4.00000
  Invalid     0.00000
  Cast       40.00000
Ada (A) is elected, having reached the quota.
Bo (B) is elected, having reached the quota.
Tie for the largest surplus: Ada (A), Bo (B).
  Of those, most votes in round 1: Ada (A).
Ada (A) has a surplus, with 11 ballots to transfer, worth 1.00000:
  to Cy (C)         0.81810
  exhausted         0.18180
  lost to rounding  0.00010

Round 3
  Ada (A)    10.00000
  Bo (B)     11.00000
  Cy (C)      7.81810
  Dev (D)     7.00000
  Active     35.81810
  Exhausted   4.18190
  Invalid     0.00000
  Cast       40.00000
Bo (B) has a surplus, with 11 ballots to transfer, worth 1.00000:
  to Dev (D)        0.81810
  exhausted         0.18180
  lost to rounding  0.00010

Round 4
  Ada (A)    10.00000
  Bo (B)     10.00000
  Cy (C)      7.81810
  Dev (D)     7.81810
  Active     35.63620
  Exhausted   4.36380
  Invalid     0.00000
  Cast       40.00000
Tie for last place: Cy (C), Dev (D).
  Of those, fewest votes in round 3: Dev (D).
Dev (D) is eliminated, with 16 ballots to transfer, worth 7.81810:
  exhausted  7.81810

Round 5
  Ada (A)    10.00000
  Bo (B)     10.00000
  Cy (C)      7.81810
  Active     27.81810
  Exhausted  12.18190
  Invalid     0.00000
  Cast       40.00000
Cy (C) is elected without the quota, since there's a seat for everyone left.

Elected: Ada (A), Bo (B), Cy (C)
Rounds with a tie: 2, 4
