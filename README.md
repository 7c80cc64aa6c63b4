# Farmland Covenant Standing

A rural county gives farmers tax relief for keeping land in farming, under agreements that extend themselves every year. This program is for the county's preservation board, which has to know what those agreements still bind after the land has been divided, merged, moved across a boundary or sold.

The board writes its terms and its history in a text file. The command reads that, and prints each parcel's protected acreage, when that protection ends, how many house sites are left and any breach that needs attention. Programmers can get the same answers as data from the library.

## Running it

Build the command, and ask it where the parcels in [examples/valley.txt](examples/valley.txt) stand on a given day:

    stet build
    tmp/main examples/valley.txt --on 2027-01-07

That prints:

    Standing on 2027-01-07

    Parcel 102 (Ada Reyes): 90 acres, 90 protected, 2 house sites left
      A1  90 acres  2 sites  renews yearly; notice now would end it on 2037-01-01
      Next farming report due by 2027-04-01

    Parcel 104 (Ada Reyes): 30 acres, 30 protected, 1 house site left
      A1  30 acres  1 site  renews yearly; notice now would end it on 2037-01-01
      OVERDUE: a farming report was due by 2011-01-01
      BREACH (division): a division on 2023-09-01 left 104 with less than 40 acres protected

    Parcel 206 (Bo Lind): 145.5 acres, 140 protected, 2 house sites left
      A1/2031   80 acres  2 sites  protection ends on 2031-01-01
      A2        60 acres  0 sites  renews yearly; notice now would end it on 2036-07-01
      open     5.5 acres  0 sites  not enrolled
      Next farming report due by 2027-04-01

    3 parcels: 265.5 acres, 260 protected, 5 house sites left
    Needing attention: 1

Without `--on` it reports on today, and without a file it reads standard input. `--attention` lists only the parcels with a breach or an overdue report. It exits with 0 if it printed its answer, 1 for a mistake in the history, 2 for a bad option or unreadable input, and 3 if its output was lost, or 141 if that went to a closed pipe.

`--terms` prints which terms bind the land, in place of the standing, and can't be used with `--attention`. This runs it on the same history, with one amendment added:

    echo '2020-01-01 amend land per house site: 80 acres' |
      cat examples/valley.txt - | tmp/main --on 2027-01-07 --terms

That prints:

    Terms on 2027-01-07

    New agreements: term 10 years, exit notice 90 days, minimum size 40 acres, land per house site 80 acres, farming report every 12 months
    A1 (enrolled 2010-01-01, 200 acres protected): term 10 years, exit notice 90 days, minimum size 40 acres, land per house site 40 acres, farming report every 12 months
    A2 (enrolled 2014-07-01, 60 acres protected): term 10 years, exit notice 90 days, minimum size 40 acres, land per house site 40 acres, farming report every 12 months

There's a line for each agreement that protects any land that day, by date of enrollment and then by name. Its acres are all that it protects, across every parcel.

## Writing a history

Blank lines and lines that start with `#` are skipped. All five terms are needed, and hold until they're amended:

    term: 10 years
    exit notice: 90 days
    minimum size: 40 acres
    land per house site: 40 acres
    farming report every: 12 months

An agreement first runs for the term, and each anniversary adds a year. An exit notice stops every renewal that's at least the notice period away, and the years that are left then run out.

Every other line is a date such as `2024-03-01`, and then one of these entries. They're applied in date order, and within a day in the order written.

| Entry | What it does |
|-|-|
| `add 101: 200 acres owned by Ada Reyes` | Brings an unprotected parcel into the register. |
| `enroll 101 as A1` | Puts all its unprotected land under a new agreement. |
| `enroll 101 as A1: 60 acres` | Enrolls just that much. |
| `sell 101 to Bo Lind` | Changes the owner of the whole parcel. To sell a part, divide it first. |
| `notice 101` | Gives exit notice on all of its land that still renews. |
| `notice 101: 80 acres` | Gives notice on just that much. |
| `divide 101: 102 gets 150 acres, 103 gets 50 acres` | Replaces it with pieces, which must add up exactly. They keep its owner and report dates. |
| `merge 102 103 into 104` | Replaces parcels of one owner with a single one. |
| `move 101 to 205: 3 acres` | Moves a strip from one parcel to another. Both keep their names and owners. |
| `permit 101` | On protected land, uses up a house site, or is a breach if its portion has none left. The breach names the portion as it was called then. |
| `report 101 farmed` | Files a farming report for the whole parcel. `report 101 idle` is a breach if any of it is protected. |
| `resolve 101 division` | Closes its breaches of one kind: `division`, `house` or `farming`. It's a mistake if there are none. |
| `resolve 101 house of 2024-02-01` | Closes just those of that kind and date. It's a mistake if there are none. Breaches of one kind from one day can only be closed together. |
| `amend minimum size: 60 acres` | Changes any one of the five terms, for the enrollments that come after it. |

**Terms.** An agreement keeps the five terms in force at its enrollment, through every renewal, and land that's enrolled again gets those of its new enrollment. Each portion's house sites, end date and report date go by its own agreement's terms. A piece of a division is held to the largest minimum size among the agreements that protect any of it that day.

**Owners.** An owner's name is the rest of the line. It can have commas and `#`, but not a colon, so write `Trust #2: Lind` another way, such as `Trust #2, Lind`.

**Portions.** A parcel's land is held in portions: `open` was never enrolled, `A1` still renews under agreement A1, and `A1/2031` is A1's land that ends in 2031. When a parcel has several, say which is meant, as in `80 acres of A1` or `permit 205 on A2`. To give one piece land from two portions, name that piece twice in the division.

**House sites** belong to a portion. An enrollment grants one for each whole multiple of its land per house site. In a division, a move or a partial notice they follow the acreage, unless you add `with 2 sites` after the acres. They lapse when the portion's protection ends, and from that day a division's or a move's count of them is ignored.

**Breaches** stay until they're resolved, even after a later report or the end of protection. A merged parcel inherits them. So does each piece of a division, even if its protection has ended, unless it has only `open` land.

**Moves.** A strip comes from one portion, as in `move 101 to 205: 2.5 acres of A1/2034 with 1 site`. It can be all of that portion, but not the whole parcel. It keeps its agreement, end date and report date, and if the second parcel already has that portion, the two go by the older report.

When the strip is the last of the first parcel's protected land, or the last of its land that was ever enrolled, the second parcel takes on its breaches, each shown once. The first keeps them too, unless it has only `open` land left. Other moves pass none on.

The first parcel gets a `division` breach if it's left with some protected land and less than the minimum size, as any piece of a division would. If the strip is protected that day, the same goes for the second parcel, with the strip in it. Either is flagged even if it was too small already. Each move is judged alone, in the order written.

## Using the library

In your own project, run `stet add DIR county/covenant`, where DIR is this folder, and then write `import county/covenant`. [covenant.stet](covenant.stet) lists what that gives you, and [examples/library.stet](examples/library.stet) is a whole program.

`Register.record` is the only way to change a register. It takes one entry at a time, in date order, or fails with a `Refusal`. A `resolve` is `:resolve(parcel, kind, date)`, with `none` to close that kind of any date. `standing_of_register` returns each parcel's standing as data. In it, a division's breach has the `minimum` that was applied, and a house's has its `portion`. `terms_of_register` returns the list of terms as data. `parse_history`, `standing_of_history`, `standing_text`, `terms_of_history` and `terms_text` are what the command calls.

To find the parcels that have changed, keep a copy of the register, and later compare its parcels, or their `land`, with `==`. How the land came by its portions doesn't count, in one register or two. Every portion's report date counts, even an `open` one's, and so does each breach's `entry` number.

## What's proved

The compiler proves that these promises hold for every history:

- **No land or house site comes from nowhere.** A division, a merger or a move never makes or loses an acre or a house site, and every acre keeps its agreement, its terms and its end date.
- **No agreement is cut short.** A sale changes only the owner's name, an amendment changes no parcel, and land that has an end date keeps it until that day.
- **An exit notice affects only the land that it names.** It stops just the renewals that are at least the notice period away, and the first term is always served in full.
- **Breaches are flagged.** A division or a move is flagged whenever it leaves a parcel with some protected land but less than the minimum size, unless that parcel only received an unprotected strip. A house on protected land with no site left is flagged, and so is a report that protected land is idle. Nothing else is.
- **A breach can't be shed.** Until the board resolves it, it shows on some parcel with land that was enrolled, and no division, merger or move takes all the protected land away from it.
- **The standing is true to the register.** It counts every entry up to its day, and lists each parcel once, with its protected acres, house sites, end dates and breaches. Protected land that has missed a report is always overdue, and the list of terms accounts for the same protected acres.

The proofs start once a history has been read and sorted, and stop before the answer is put into words. They don't rule out a panic, since overflow, indexes and the rule that a name such as `A1/2031` fits only one portion are checked as the program runs.

More is proved than this, including the rule for each kind of entry, that a refused entry changes nothing, and when two parcels are equal. To read the exact rules, start at `is_recorded` in [src/rules.stet](src/rules.stet), and then read the claims on `Register.record` in [src/register.stet](src/register.stet).

## What's only tested

- Reading a history is only tested, and so is keeping each day's entries in the order written.
- Accepting a valid enrollment, notice or division is only tested. So are the reason given for each refusal, and refusing a mistake that comes after the day reported on.
- A share of house sites is proved to be less than one site away from the exact share by acreage, but which way it's rounded is only tested.
- The names of portions are only tested, since the claims use the same names as the code.
- The printed words, the county's totals, and the command's options and exit codes are only tested.

The tests compare random histories, with every kind of entry and with mistakes in them, against a slow model that follows each field on its own. One script runs the built program on a county of 50,000 parcels, and another uses the library from a separate project. To check everything, run `stet prove --thorough` and then `stet test --thorough --scripts`.

[NOTES.md](NOTES.md) has the rules that must always hold, and the finer points that this page leaves out.
