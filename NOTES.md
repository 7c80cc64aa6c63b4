# Notes

## Open questions
SPEC.md is a short brief. These are the readings that the board should confirm.
- **Which acres count toward the minimum size?** We count a piece's protected acres, so a large piece with only a sliver of protected land is flagged too. Counting all its acres would flag fewer divisions.
- **Do the terms ever change?** We take one set of terms for the whole history, so editing them changes past answers.
- **Does land that's enrolled again get new house sites?** We say yes, since it's a new agreement. Sites left under the old one lapse when it ends. So an owner can keep all 4 sites of 160 acres on one acre, give notice on the other 159, enroll those again and have 7. Counting the kept sites against the new agreement would stop that.
- **Is enrolling less than the minimum size a breach?** We say no, since SPEC.md flags only divisions.
- **Is a notice that leaves less than the minimum size a breach?** We say no, for the same reason, so notice on 159 of 160 acres ends with one protected acre and no flag. It could be flagged as a division is.
- **Should a report be asked for if protection ends before it's due?** We print its date, though it can never become overdue. We could leave it out, or ask for a last report by the end date.
- **With a notice period of 0 days, does a notice on an anniversary stop that day's renewal?** We say yes, so under a one-year term, protection ends that same day. Letting that renewal stand would add a year.

## Rules that must always hold
1. Dividing or merging parcels never creates or loses acreage, and every acre keeps its agreement and its end date.
2. Dividing or merging parcels never creates a house site, and a house with no site left is flagged.
3. A sale never shortens an agreement.
4. An exit notice affects only the land it names, and never cuts short the years already promised.
5. A division is flagged whenever it leaves a protected piece below the minimum size.
6. No sale, division or merger hides a breach or an overdue farming report.
7. An entry that's refused changes nothing.
8. No entry is refused because of house sites that have lapsed, and no division brings one back.
9. No report is asked for by a day on which that land is no longer protected.
10. Protected land that has missed a report is overdue, however soon its protection ends.

## Other rules
- An end date is the first day without protection. An agreement from February 29 renews and ends on February 28 in a common year.
- An exit notice can't be withdrawn. The land can be enrolled again once its protection has ended.
- An enrollment grants one house site for each whole multiple of the land per site. Houses built before it don't count against them.
- House sites that a deed doesn't place are shared by largest remainder, and a piece's tracts of one portion count together. A tie goes to the piece whose tract is written first, or to the land under notice.
- A division has to place every house site of protected land, and can give none to land that was never enrolled. A count that it states for land whose protection has ended, on that day or before, is ignored, however large.
- A division that's too small, or a house with no site, is recorded and flagged, not refused, since it has already happened.
- A breach stays open until it's resolved, even after a merger, a later report or the end of protection. Each piece of a division inherits it, and is resolved on its own.
- A farming report covers the whole parcel, and the first is due a report period after enrollment. Merged land goes by its oldest report. An overdue report clears when one is filed, or when that land's protection ends.
- A portion needs a report only if it falls due before the portion's end date. A parcel's date is the earliest among its protected portions that need one. If none does, no report line is printed, and the library's standing says `not_needed`.
- Names and owners are compared exactly as spelled. Only a history forbids a colon in an owner's name, and `Register.record` takes any. In a history, a parcel's name is one word with no comma or colon. A parcel's name is free again once the parcel is divided or merged. An agreement's name is used only once, has no slash, and isn't `open`.
- Acreage has at most three decimals and is never rounded. The parcels can total at most 40 billion acres, and no agreement can end after 9999. A report that would fall due after 9999 isn't asked for.
- A history's lines end with LF or CR LF. Any other line break inside a line, even a comment, is a mistake.
- Entries after the day reported on don't count, but a mistake in one is still refused. Only the first mistake is reported.
- Breaches don't change the command's exit code.
