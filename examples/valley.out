Standing on 2027-01-07

Parcel 102 (Ada Reyes): 90 acres, 90 protected, 2 house sites left
  A1  90 acres  2 sites  renews yearly; notice now would end it on 2037-01-01
  Next farming report due by 2027-04-01

Parcel 104 (Ada Reyes): 30 acres, 30 protected, 1 house site left
  A1  30 acres  1 site  renews yearly; notice now would end it on 2037-01-01
  OVERDUE: a farming report was due by 2011-01-01
  BREACH (division): a division on 2023-09-01 left 104 with less than 40 acres protected

Parcel 206 (Bo Lind): 145.5 acres, 140 protected, 2 house sites left
  A1/2031   80 acres  2 sites  protection ends on 2031-01-01
  A2        60 acres  0 sites  renews yearly; notice now would end it on 2036-07-01
  open     5.5 acres  0 sites  not enrolled
  Next farming report due by 2027-04-01

3 parcels: 265.5 acres, 260 protected, 5 house sites left
Needing attention: 1
