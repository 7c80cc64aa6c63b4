# Reviews

The owner has since decided all nine questions below, which describe the program as it was. Cases 2, 3, 7 and 8 are fixed, and the breach in 6 now names its portion. The rest stay as they were. README.md and NOTES.md have today's rules.

## 2027-01-08, at 424f352

**No bug found.** Four behaviors of `move` are listed below for the owner to decide.

### What was tried
- 3,000 random histories of every kind of entry, against a separate model written for this review. They had leap days, ties, amendments, names such as `to` and `into`, and dates written out of order. Every standing and every agreement's listed acres matched, and 9,000 bad entries were each refused on the right line.
- Odd numbers, dates, names and control characters, CR LF, the same terms or move twice, the example cut short at every byte, a link, a folder, a full disk, several time zones, and the output piped back in.
- 40 billion acres at 0.001 acres a site, a deed with 100,000 pieces, 200,000 moves, and 5,000 agreements in one parcel. None took over 3 seconds.
- The library from another project, with empty names, line breaks in names and empty lists. It can't change a register except by `record`.

### For the owner to decide
Each case has the five terms of examples/valley.txt, and is run with `--on 2024-06-01`. All four follow README.md and NOTES.md.

**1. A move can add a breach, though the ticket says that it adds none.** This is NOTES.md's first open question. It happens even when no protected land moves:

    2024-01-01 add 101: 100 acres owned by Ada
    2024-01-01 enroll 101 as A1: 30 acres
    2024-01-01 add 205: 100 acres owned by Bo
    2024-05-01 move 101 to 205: 1 acre of open

101 has the same 30 protected acres as before, but gets "BREACH (division): a division on 2024-05-01 left 101 with less than 40 acres protected".

An even swap is flagged too, depending on which line comes first:

    2024-01-01 add 101: 41 acres owned by Ada
    2024-01-01 enroll 101 as A1
    2024-01-01 add 205: 100 acres owned by Bo
    2024-01-01 enroll 205 as A2
    2024-05-01 move 101 to 205: 3 acres of A1
    2024-05-01 move 205 to 101: 3 acres of A2

101 ends the day with 41 protected acres and that same breach. With the last two lines exchanged, it has none. SPEC.md's rule on divisions supports flagging a move of 199 of 200 acres, but these two look like the routine changes that the ticket meant to spare. Should they be flagged?

**2. A move can make a small house lot with no breach.** This is NOTES.md's second open question, and it doesn't take a neighbor:

    2024-01-01 add 101: 200.001 acres owned by Ada
    2024-01-01 enroll 101 as A1: 200 acres
    2024-05-01 divide 101: 101 gets 200 acres of A1, 102 gets 0.001 acres of open
    2024-05-01 move 101 to 102: 3 acres with 1 site
    2024-05-02 sell 102 to Cy
    2024-05-03 permit 102 on A1

Cy has a house on a lot with 3 protected acres, and the standing says "Needing attention: 0". Dividing off the same lot is flagged. Should a move be flagged if it gives a parcel its first protected land, and less than the minimum?

**3. A move can take all the protected land away from its breach.**

    2024-01-01 add 101: 201 acres owned by Ada
    2024-01-01 enroll 101 as A1: 200 acres
    2024-01-01 add 205: 1 acre owned by Ada
    2024-04-01 report 101 idle
    2024-05-01 move 101 to 205: 200 acres of A1

The farming breach stays on 101, now one acre that was never enrolled. The 200 idle acres are in 205, which has no breach and isn't listed by `--attention`. The ticket says that breaches don't pass to the neighbor. Should that hold when the strip is all of the protected land?

**4. A sliver can make a neighbor overdue for a report that was filed.**

    2020-01-01 add 101: 200 acres owned by Ada
    2020-01-01 enroll 101 as A1
    2020-02-01 divide 101: 102 gets 120 acres, 103 gets 80 acres
    2024-04-01 report 103 farmed
    2024-05-01 move 102 to 103: 0.1 acres

103 reported a month before, and now shows "OVERDUE: a farming report was due by 2021-01-01", with nothing to say that only 0.1 acres owe it. The ticket asks for the older date, and another report clears it. Is that enough?

## 2027-01-08, second review, at e4fe6a7

**No bug found.** Five more behaviors are listed below for the owner to decide.

### What was tried
- 7,446 random moves, each against the same history with `divide`, `sell` and `merge` in its place. The two were accepted or refused alike, and gave the same standing apart from breaches.
- 600 random histories with no `move`, against the program as it was before moves. The 300 with no `amend` were also run against the one before amendments. The output was identical.
- On 600 histories with moves, dropping the entries after the day reported on changed nothing, and `--attention` listed just the parcels with a breach or an overdue report.
- 24,000 histories with words dropped, added or replaced, including huge numbers. None caused a panic, and every refusal named a line and printed no standing.
- A clerk's likely slips, no-break spaces and invisible marks in names, the years 0000 and 9999, and a history with no entries.
- Repeated and malformed options, a slow pipe, UTF-16, a file name that isn't UTF-8, and closed input and output.
- 2 million reports, a chain of 10,000 mergers, and 1,000 lots divided off one at a time. None took over 2 seconds.
- The library from another project: carrying on after a refusal, a copied register, and the longest periods and largest count of sites.

### For the owner to decide
Each case has the five terms of examples/valley.txt, and is run with `--on 2024-06-01`. All follow README.md and NOTES.md. They're numbered on from the first review.

**5. A sale of a part still sells the whole parcel, if it's written without a colon.**

    2024-01-01 add 101: 200 acres owned by Ada
    2024-01-01 enroll 101 as A1
    2024-05-01 sell 101 to Bo, 40 acres

This prints "Parcel 101 (Bo, 40 acres): 200 acres", and exits with 0. An earlier ticket had the colon refused and commas allowed. In the same way, `sell 101 to Bo # deed 12` puts the comment in the owner's name. Should a name that has "N acres" in it be refused too?

**6. A partial notice can take a farm's only house site, so that its first house is a breach.**

    2024-01-01 add 101: 60 acres owned by Ada
    2024-01-01 enroll 101 as A1
    2024-02-01 notice 101: 30 acres
    2024-05-01 permit 101 on A1

The parcel shows both "1 house site left" and "BREACH (house): a house was permitted on 101 on 2024-05-01 with no site left". The tie gave the site to the land under notice, where it lapses in 2034. There's no breach without the notice, or if it says `with 0 sites`. SPEC.md says that a notice affects only the land it names. Should a tie stay with the land that still renews, and should the breach name its portion?

**7. One `resolve` closes unrelated breaches.**

    2024-01-01 add 101: 30 acres owned by Ada
    2024-01-01 enroll 101 as A1
    2024-01-01 add 205: 30 acres owned by Ada
    2024-01-01 enroll 205 as A2
    2024-02-01 permit 101
    2024-03-01 permit 205
    2024-04-01 merge 101 205 into 206
    2024-05-01 resolve 206 house

Both houses' breaches are gone, and the standing says "Needing attention: 0". Before the merger, the board could have settled one and kept the other open. After it, no entry does that. Should `resolve` be able to name one breach?

**8. A resolved breach comes back with land that was never enrolled.**

    2024-01-01 add 101: 101 acres owned by Ada
    2024-01-01 enroll 101 as A1: 100 acres
    2024-02-01 report 101 idle
    2024-03-01 divide 101: 101 gets 100 acres of A1, 102 gets 1 acre of open
    2024-04-01 resolve 101 farming
    2024-05-01 merge 101 102 into 101

The board resolved the breach on all the protected land, but the open acre kept a copy. So 101 again shows "BREACH (farming): a report on 2024-02-01 said that 101 wasn't being farmed". Should a piece that was never enrolled inherit breaches?

**9. House sites don't follow land that leaves in small strips.**

    2024-01-01 add 101: 200 acres owned by Ada
    2024-01-01 enroll 101 as A1
    2024-01-01 add 205: 10 acres owned by Bo
    2024-05-01 move 101 to 205: 10 acres

With the last line written ten times, each parcel has 100 protected acres, but 101 has all 5 sites and 205 has none. One move of 100 acres gives 205 three. Each strip's share is rounded on its own, and no site is made or lost. Is it enough that the clerk can state a count?
