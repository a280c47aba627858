candidate A: Ada
candidate B: Bo
candidate C: Cy
candidate D: Dev
candidate E: Eve
candidate F: Fay
tie rule: backwards
lot: BCADEF
seats: 3
ballots: 40
AC
AC
AC
AC
AC
AC
AC
AC
FAC
BD
BD
BD
BD
BD
BD
BD
BD
C
C
C
C
C
C
C
D
D
D
D
D
D
D
EA
EA
EB
EB
EBD
F
F
F
F
