# Farmland Covenant Standing

A library, and a small command, that follow self-renewing farmland agreements through divisions, mergers, sales and exit notices. Given the board's terms and history, it prints each parcel's protected acreage, when that protection ends, its remaining house sites and any breach.

## Running it

    stet build
    tmp/main examples/valley.txt --on 2027-01-07

For [examples/valley.txt](examples/valley.txt), that prints:

    Standing on 2027-01-07

    Parcel 102 (Ada Reyes): 90 acres, 90 protected, 2 house sites left
      A1  90 acres  2 sites  renews yearly; notice now would end it on 2037-01-01
      Next farming report due by 2027-04-01

    Parcel 104 (Ada Reyes): 30 acres, 30 protected, 1 house site left
      A1  30 acres  1 site  renews yearly; notice now would end it on 2037-01-01
      OVERDUE: a farming report was due by 2011-01-01
      BREACH (division): a division on 2023-09-01 left 104 with less than 40 acres protected

    Parcel 206 (Bo Lind): 145.5 acres, 140 protected, 2 house sites left
      A1/2031   80 acres  2 sites  protection ends on 2031-01-01
      A2        60 acres  0 sites  renews yearly; notice now would end it on 2036-07-01
      open     5.5 acres  0 sites  not enrolled
      Next farming report due by 2027-04-01

    3 parcels: 265.5 acres, 260 protected, 5 house sites left
    Needing attention: 1

Without `--on` it reports on today, and without a file it reads standard input. `--attention` lists only the parcels with a breach or an overdue report. It exits with 0 if it printed a standing, 1 for a mistake in the history, 2 for a bad option or unreadable input, and 3 if its output was lost.

## Writing a history

Blank lines and lines that start with `#` are skipped. All five terms are needed:

    term: 10 years
    exit notice: 90 days
    minimum size: 40 acres
    land per house site: 40 acres
    farming report every: 12 months

An agreement first runs for the term, and each anniversary adds a year. An exit notice stops every renewal that's at least the notice period away, and the years that are left then run out.

Every other line is a date such as `2024-03-01`, and then one of these entries. They're applied in date order, and within a day in the order written.

| Entry | What it does |
|-|-|
| `add 101: 200 acres owned by Ada Reyes` | Brings an unprotected parcel into the register. |
| `enroll 101 as A1` | Puts all its unprotected land under a new agreement. |
| `enroll 101 as A1: 60 acres` | Enrolls just that much. |
| `sell 101 to Bo Lind` | Changes the owner. |
| `notice 101` | Gives exit notice on all of its land that still renews. |
| `notice 101: 80 acres` | Gives notice on just that much. |
| `divide 101: 102 gets 150 acres, 103 gets 50 acres` | Replaces it with pieces, which must add up exactly. |
| `merge 102 103 into 104` | Replaces parcels of one owner with a single one. |
| `permit 101` | Uses up a house site, or is a breach if none is left. |
| `report 101 farmed` | Files a farming report. `report 101 idle` is a breach. |
| `resolve 101 division` | Closes its open breaches of one kind: `division`, `house` or `farming`. |

**Portions.** A parcel's land is held in portions: `open` was never enrolled, `A1` still renews under agreement A1, and `A1/2031` is A1's land that ends in 2031. When a parcel has several, say which is meant, as in `80 acres of A1` or `permit 205 on A2`. To give one piece land from two portions, name that piece twice in the division.

**House sites** belong to a portion. In a division or a partial notice they follow the acreage, unless you add `with 2 sites` after the acres.

## Using the library

[examples/library.stet](examples/library.stet) is a whole program that does. `Register.record` in src/register.stet takes one entry, or fails with a `Refusal`. `standing.of_register` returns each parcel's standing as data. `history.parse`, `standing.of_history` and `printout.text` are what the command calls.

## What's proved

- A division or a merger leaves the county with exactly the same acres and house sites under each agreement and end date.
- A sale changes one owner's name and nothing else.
- An exit notice touches no other parcel. In its own parcel, land that has an end date keeps it, a renewing portion that isn't named keeps its acres and sites, and the named portion loses no more than the named acres.
- The end date that a notice gives is an anniversary of the agreement. It's never inside the first term, and at least a term less one year after the notice.
- Every piece of a division with some protected land, but less than the minimum, is flagged.
- Every successor of a division or a merger has its parents' open breaches, and none of its land counts as reported later than it was.
- A house on a protected portion either uses one of its sites or is flagged.
- A refused entry changes nothing.

## What's only tested

That valid entries are accepted, exactly which anniversary a notice gives, the day that protection stops, which piece gets which acres and sites, how many sites an enrollment grants, when a report is overdue or idle land is flagged, and that the register hands each notice and permit to the rules above as it was entered. So are reading the history, and working out and printing the standing. The tests include random histories that are compared with a field-by-field model, and a county of 50,000 parcels. Overflow and indexes are checked at run time.
