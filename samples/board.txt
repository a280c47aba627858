title: Board, 2027
candidate A: Ada
candidate B: Bo
candidate C: Cy
candidate D: Dev
candidate E: Eve
tie rule: backwards
lot: ABCDE
seats: 3
ballots: 24
ABC
ABC
ABC
ABC
ABC
ABC
ABC
ABD
ABD
AE
A
BAD
BAD
BAD
B
CD
D
D
D
EC
EC
EC
EC
-
