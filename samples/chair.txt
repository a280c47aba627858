# The lot was drawn at the meeting, before the ballots were opened.
title: Allotment Society chair, 2027
candidate A: Ada Okafor
candidate B: Bo Lindqvist
candidate C: Chloé Marin
candidate D: Dev Rao
tie rule: backwards
lot: BDAC
ballots: 16
ABCD
AC
A
ADB
AB
BCA
BC
B
B, A, C
CBA
CB
C
DCB
-
ABA
A=B
