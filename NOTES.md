# Notes

## Rules that must always hold
1. No sale, division, merger, move or exit notice creates or loses an acre or a house site, or puts any acre under another agreement or other terms. Of these, only a notice changes when protection ends, so a sale never shortens an agreement.
2. An exit notice affects only the land it names, and never cuts short the years already promised.
3. An agreement keeps the five terms in force at its enrollment. An amendment never changes the end date, house sites or report date of land enrolled before it, or a breach already recorded.
4. A division or a move flags each parcel that it leaves with some protected land, but less than the largest minimum size among the agreements that protect any of that parcel that day. The one exception is a parcel that receives an unprotected strip.
5. A house on protected land with no site left is flagged.
6. Until it's resolved, a breach shows on some parcel with land that was ever enrolled, and never on one with only `open` land. No sale, division, merger or move takes all the protected land away from a breach, or hides an overdue farming report.
7. A `resolve` closes no breach of another kind, or of another date if it gives one.
8. Protected land that has missed a report is overdue, however soon its protection ends. No report is asked for by a day on which that land is no longer protected.
9. No entry is refused because of house sites that have lapsed, and no division or move brings one back.
10. An entry changes no parcel that it doesn't name, and one that's refused changes nothing.
11. The protected acres in the list of terms add up to those in the same day's standing.
12. Two parcels are equal if, and only if, they have the same owner, portions and unresolved breaches.

## Other rules

### Agreements
- The five undated terms hold from the start of a history, wherever they're written, so editing them changes past answers.
- An end date is the first day without protection. An agreement from February 29 renews and ends on February 28 in a common year.
- With a notice period of 0 days, a notice on an anniversary stops that day's renewal. So under a one-year term, protection ends that same day.
- An exit notice can't be withdrawn. The land can be enrolled again once its protection has ended.

### House sites
- Houses built before an enrollment don't count against its house sites. Land that's enrolled again gets new sites, whatever other land has kept, since it had become free to build on.
- House sites that a deed doesn't place are shared by largest remainder, and a piece's tracts of one portion count together. A tie goes to the piece whose tract is written first, to the land under notice, or to the strip that's moved. Each strip's share is rounded alone, so many small moves may carry no site.
- A division has to place every house site of protected land, and can give none to land that was never enrolled. No entry can take more sites than a protected portion has, or leave one behind with no land.

### Breaches
- The minimum size counts all of a parcel's protected acres together. An enrollment or a notice is never flagged for it.
- A division that's too small, or a house with no site, is recorded and flagged, not refused, since it has already happened.
- Each parcel that has a breach is resolved on its own, so a merger or a move can bring the breach back from one that wasn't.
- A breach that has passed to another parcel keeps its date, and the name of the parcel where it happened. A `resolve` goes by that date.

### Farming reports
- A portion's next report is due its own agreement's report period after its enrollment or its last report, and is overdue from the next day. A notice doesn't change that date. Land that's joined into one portion, by a merger or a notice, goes by its oldest report, however small that part is. An overdue report clears when one is filed, or when that land's protection ends.
- A portion needs a report only if it falls due before the portion's end date. A parcel's date is the earliest among its protected portions that need one. If none does, no report line is printed, and the library's standing says `not_needed`.

### Histories and limits
- Names and owners are compared exactly as spelled. Only a history forbids a colon in an owner's name, and `Register.record` takes any. In a history, a parcel's name is one word with no comma or colon. A parcel's name is free again once the parcel is divided or merged. An agreement's name is used only once, has no slash, and isn't `open`.
- Acreage has at most three decimals and is never rounded. The parcels can total at most 40 billion acres, and no agreement can end after 9999. A report that would fall due after 9999 isn't asked for.
- A history's lines end with LF or CR LF. Any other line break inside a line, even a comment, is a mistake.
- Entries after the day reported on don't count, but a mistake in one is still refused. Only the first mistake is reported.
- Breaches don't change the command's exit code.
