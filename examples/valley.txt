# The board's terms
term: 10 years
exit notice: 90 days
minimum size: 40 acres
land per house site: 40 acres
farming report every: 12 months

# Its history
2010-01-01 add 101: 200 acres owned by Ada Reyes
2010-01-01 enroll 101 as A1
2014-07-01 add 205: 65.5 acres owned by Bo Lind
2014-07-01 enroll 205 as A2: 60 acres
2019-05-20 permit 205 on A2
2021-03-15 notice 101: 80 acres
2023-09-01 divide 101: 102 gets 90 acres of A1, 103 gets 80 acres of A1/2031, 104 gets 30 acres of A1
2024-02-01 sell 103 to Bo Lind
2024-03-01 merge 103 205 into 206
2026-04-01 report 102 farmed
2026-04-01 report 206 farmed
