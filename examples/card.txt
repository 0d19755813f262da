Junctions: 45 - 12 - 07 - 83 - GAP - 21 - 45

From   To     km  Via
45     12   1.20  Kanaaldijk Zuid
12     07   0.64  Ophaalbrug, Molenweg
                  ? km 1.37 to 1.71: no points were recorded
07     83   0.50  Dorpsstraat
83     gap  0.30  Veerweg
GAP               no match for about 0.31 km, from 52.00630,5.00589 to 52.00652,5.00146
gap    21   0.30  Overzijde
21     45   0.77  Polderweg, Sluisbrug
Total       3.71  not counting gaps

Match         Points on a path  Mean offset  Gaps    km   Cost
nearest path          82 of 86        5.1 m     3  3.47  247.5
most likely           80 of 86        4.5 m     1  3.71   82.9
