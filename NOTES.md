# Notes

## Open questions
1. Should the report date of `open` land count when parcels are compared? It does, since every portion has one that the library's users can read. It starts as the day the parcel was added, though no report is owed. So open parcels added on different days are unequal, and moving older open land into a parcel that has some, and out again, leaves it changed.
2. Are two breaches the same if they differ only in `entry`, the number of the entry that caused them? They aren't, since that's what tells two on one day apart. So parcels in two registers are unequal if a like breach came at a different place in each history.

## Rules that must always hold
1. Dividing or merging parcels never creates or loses acreage, and every acre keeps its agreement and its end date.
2. Dividing or merging parcels never creates a house site, and a house with no site left is flagged.
3. A sale never shortens an agreement.
4. An exit notice affects only the land it names, and never cuts short the years already promised.
5. A division is flagged whenever it leaves a protected piece below the largest minimum size among the agreements that protect any of that piece on that day. What a move leaves of its first parcel is such a piece, whatever the strip.
6. No sale, division, merger or move hides a breach or an overdue farming report, or takes all the protected land away from a breach.
7. An entry that's refused changes nothing.
8. No entry is refused because of house sites that have lapsed, and no division or move brings one back.
9. No report is asked for by a day on which that land is no longer protected.
10. Protected land that has missed a report is overdue, however soon its protection ends.
11. An agreement keeps the five terms in force at its enrollment. An amendment never changes the end date, house sites or report date of land enrolled before it, or a breach already recorded.
12. No sale, division, merger or notice puts any acre under different terms.
13. The protected acres in the list of terms add up to those in the same day's standing.
14. A move never creates or loses an acre or a house site.
15. Every acre that moves keeps its agreement, its terms and its end date.
16. A move changes no parcel but the two that it names.
17. A move of protected land flags each of its two parcels that it leaves with some protected land, but less than the minimum size.
18. Until it's resolved, a breach shows on some parcel that has land that was ever enrolled, and never on a parcel that has only `open` land.
19. A `resolve` with a date closes no breach of another date or kind, and changes no other parcel.
20. Two parcels are equal if, and only if, they have the same owner, portions and open breaches.

## Other rules
- The five undated terms hold from the start of a history, wherever they're written, so editing them changes past answers. An `amend` entry changes one term for the enrollments that come after it.
- An end date is the first day without protection. An agreement from February 29 renews and ends on February 28 in a common year.
- With a notice period of 0 days, a notice on an anniversary stops that day's renewal. So under a one-year term, protection ends that same day.
- An exit notice can't be withdrawn. The land can be enrolled again once its protection has ended.
- An enrollment grants one house site for each whole multiple of its own land per site. Houses built before it don't count against them.
- Land that's enrolled again gets new house sites, whatever other land has kept, since it had become free to build on.
- House sites that a deed doesn't place are shared by largest remainder, and a piece's tracts of one portion count together. A tie goes to the piece whose tract is written first, to the land under notice, or to the strip that's moved. Each strip's share is rounded alone, so many small moves may carry no site.
- A division has to place every house site of protected land, and can give none to land that was never enrolled. A count that it states for land whose protection has ended, on that day or before, is ignored, however large. A move's count is treated the same way.
- The minimum size counts all of a piece's protected acres together, and a breach keeps the minimum that was applied. Only a division or a move is flagged for it, never an enrollment or a notice.
- A division that's too small, or a house with no site, is recorded and flagged, not refused, since it has already happened.
- A breach stays open until it's resolved, even after a merger, a later report or the end of protection. Each parcel that has it is resolved on its own, so a merger or a move can bring it back from one that wasn't.
- A breach that has passed to another parcel keeps its date, and the name of the parcel where it happened. A `resolve` goes by that date.
- A farming report covers the whole parcel, and a portion's first is due its own agreement's report period after enrollment. Land that's merged into one portion goes by its oldest report, however small that part is. An overdue report clears when one is filed, or when that land's protection ends.
- A portion needs a report only if it falls due before the portion's end date. A parcel's date is the earliest among its protected portions that need one. If none does, no report line is printed, and the library's standing says `not_needed`.
- Names and owners are compared exactly as spelled. Only a history forbids a colon in an owner's name, and `Register.record` takes any. In a history, a parcel's name is one word with no comma or colon. A parcel's name is free again once the parcel is divided or merged. An agreement's name is used only once, has no slash, and isn't `open`.
- Acreage has at most three decimals and is never rounded. The parcels can total at most 40 billion acres, and no agreement can end after 9999. A report that would fall due after 9999 isn't asked for.
- A history's lines end with LF or CR LF. Any other line break inside a line, even a comment, is a mistake.
- Entries after the day reported on don't count, but a mistake in one is still refused. Only the first mistake is reported.
- Breaches don't change the command's exit code.
