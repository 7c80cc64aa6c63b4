# Notes

## Open questions
SPEC.md is a short brief. These are the readings that the board should confirm.
- **Which acres count toward the minimum size?** We count a piece's protected acres, so a large piece with only a sliver of protected land is flagged too. Counting all its acres would flag fewer divisions.
- **Do the terms ever change?** We take one set of terms for the whole history, so editing them changes past answers.
- **Does land that's enrolled again get new house sites?** We say yes, since it's a new agreement. Sites left under the old one lapse when it ends.
- **Is enrolling less than the minimum size a breach?** We say no, since SPEC.md flags only divisions.

## Rules that must always hold
1. Dividing or merging parcels never creates or loses acreage, and every acre keeps its agreement and its end date.
2. Dividing or merging parcels never creates a house site, and a house with no site left is flagged.
3. A sale never shortens an agreement.
4. An exit notice affects only the land it names, and never cuts short the years already promised.
5. A division is flagged whenever it leaves a protected piece below the minimum size.
6. No sale, division or merger hides a breach or an overdue farming report.
7. An entry that's refused changes nothing.
