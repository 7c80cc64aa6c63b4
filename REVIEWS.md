# Reviews

## 2027-01-08, at 424f352

**No bug found.** Four behaviors of `move` are listed below for the owner to decide.

### What was tried
- 3,000 random histories of every kind of entry, against a separate model written for this review. They had leap days, ties, amendments, names such as `to` and `into`, and dates written out of order. Every standing and every agreement's listed acres matched, and 9,000 bad entries were each refused on the right line.
- Odd numbers, dates, names and control characters, CR LF, the same terms or move twice, the example cut short at every byte, a link, a folder, a full disk, several time zones, and the output piped back in.
- 40 billion acres at 0.001 acres a site, a deed with 100,000 pieces, 200,000 moves, and 5,000 agreements in one parcel. None took over 3 seconds.
- The library from another project, with empty names, line breaks in names and empty lists. It can't change a register except by `record`.

### For the owner to decide
Each case has the five terms of examples/valley.txt, and is run with `--on 2024-06-01`. All four follow README.md and NOTES.md.

**1. A move can add a breach, though the ticket says that it adds none.** This is NOTES.md's first open question. It happens even when no protected land moves:

    2024-01-01 add 101: 100 acres owned by Ada
    2024-01-01 enroll 101 as A1: 30 acres
    2024-01-01 add 205: 100 acres owned by Bo
    2024-05-01 move 101 to 205: 1 acre of open

101 has the same 30 protected acres as before, but gets "BREACH (division): a division on 2024-05-01 left 101 with less than 40 acres protected".

An even swap is flagged too, depending on which line comes first:

    2024-01-01 add 101: 41 acres owned by Ada
    2024-01-01 enroll 101 as A1
    2024-01-01 add 205: 100 acres owned by Bo
    2024-01-01 enroll 205 as A2
    2024-05-01 move 101 to 205: 3 acres of A1
    2024-05-01 move 205 to 101: 3 acres of A2

101 ends the day with 41 protected acres and that same breach. With the last two lines exchanged, it has none. SPEC.md's rule on divisions supports flagging a move of 199 of 200 acres, but these two look like the routine changes that the ticket meant to spare. Should they be flagged?

**2. A move can make a small house lot with no breach.** This is NOTES.md's second open question, and it doesn't take a neighbor:

    2024-01-01 add 101: 200.001 acres owned by Ada
    2024-01-01 enroll 101 as A1: 200 acres
    2024-05-01 divide 101: 101 gets 200 acres of A1, 102 gets 0.001 acres of open
    2024-05-01 move 101 to 102: 3 acres with 1 site
    2024-05-02 sell 102 to Cy
    2024-05-03 permit 102 on A1

Cy has a house on a lot with 3 protected acres, and the standing says "Needing attention: 0". Dividing off the same lot is flagged. Should a move be flagged if it gives a parcel its first protected land, and less than the minimum?

**3. A move can take all the protected land away from its breach.**

    2024-01-01 add 101: 201 acres owned by Ada
    2024-01-01 enroll 101 as A1: 200 acres
    2024-01-01 add 205: 1 acre owned by Ada
    2024-04-01 report 101 idle
    2024-05-01 move 101 to 205: 200 acres of A1

The farming breach stays on 101, now one acre that was never enrolled. The 200 idle acres are in 205, which has no breach and isn't listed by `--attention`. The ticket says that breaches don't pass to the neighbor. Should that hold when the strip is all of the protected land?

**4. A sliver can make a neighbor overdue for a report that was filed.**

    2020-01-01 add 101: 200 acres owned by Ada
    2020-01-01 enroll 101 as A1
    2020-02-01 divide 101: 102 gets 120 acres, 103 gets 80 acres
    2024-04-01 report 103 farmed
    2024-05-01 move 102 to 103: 0.1 acres

103 reported a month before, and now shows "OVERDUE: a farming report was due by 2021-01-01", with nothing to say that only 0.1 acres owe it. The ticket asks for the older date, and another report clears it. Is that enough?
