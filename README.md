# Farmland Covenant Standing

A library, and a small command, that follow self-renewing farmland agreements through divisions, mergers, boundary moves, sales and exit notices. Given the board's terms and history, it prints each parcel's protected acreage, when that protection ends, its remaining house sites and any breach.

## Running it

    stet build
    tmp/main examples/valley.txt --on 2027-01-07

For [examples/valley.txt](examples/valley.txt), that prints:

    Standing on 2027-01-07

    Parcel 102 (Ada Reyes): 90 acres, 90 protected, 2 house sites left
      A1  90 acres  2 sites  renews yearly; notice now would end it on 2037-01-01
      Next farming report due by 2027-04-01

    Parcel 104 (Ada Reyes): 30 acres, 30 protected, 1 house site left
      A1  30 acres  1 site  renews yearly; notice now would end it on 2037-01-01
      OVERDUE: a farming report was due by 2011-01-01
      BREACH (division): a division on 2023-09-01 left 104 with less than 40 acres protected

    Parcel 206 (Bo Lind): 145.5 acres, 140 protected, 2 house sites left
      A1/2031   80 acres  2 sites  protection ends on 2031-01-01
      A2        60 acres  0 sites  renews yearly; notice now would end it on 2036-07-01
      open     5.5 acres  0 sites  not enrolled
      Next farming report due by 2027-04-01

    3 parcels: 265.5 acres, 260 protected, 5 house sites left
    Needing attention: 1

Without `--on` it reports on today, and without a file it reads standard input. `--attention` lists only the parcels with a breach or an overdue report. It exits with 0 if it printed its answer, 1 for a mistake in the history, 2 for a bad option or unreadable input, and 3 if its output was lost, or 141 if that went to a closed pipe.

`--terms` prints which terms bind the land, in place of the standing, and can't be used with `--attention`. With `2020-01-01 amend land per house site: 80 acres` added to the example, that's:

    Terms on 2027-01-07

    New agreements: term 10 years, exit notice 90 days, minimum size 40 acres, land per house site 80 acres, farming report every 12 months
    A1 (enrolled 2010-01-01, 200 acres protected): term 10 years, exit notice 90 days, minimum size 40 acres, land per house site 40 acres, farming report every 12 months
    A2 (enrolled 2014-07-01, 60 acres protected): term 10 years, exit notice 90 days, minimum size 40 acres, land per house site 40 acres, farming report every 12 months

There's a line for each agreement that protects any land that day, by date of enrollment and then by name. Its acres are all that it protects, across every parcel.

## Writing a history

Blank lines and lines that start with `#` are skipped. All five terms are needed, and hold until they're amended:

    term: 10 years
    exit notice: 90 days
    minimum size: 40 acres
    land per house site: 40 acres
    farming report every: 12 months

An agreement first runs for the term, and each anniversary adds a year. An exit notice stops every renewal that's at least the notice period away, and the years that are left then run out.

Every other line is a date such as `2024-03-01`, and then one of these entries. They're applied in date order, and within a day in the order written.

| Entry | What it does |
|-|-|
| `add 101: 200 acres owned by Ada Reyes` | Brings an unprotected parcel into the register. |
| `enroll 101 as A1` | Puts all its unprotected land under a new agreement. |
| `enroll 101 as A1: 60 acres` | Enrolls just that much. |
| `sell 101 to Bo Lind` | Changes the owner of the whole parcel. To sell a part, divide it first. |
| `notice 101` | Gives exit notice on all of its land that still renews. |
| `notice 101: 80 acres` | Gives notice on just that much. |
| `divide 101: 102 gets 150 acres, 103 gets 50 acres` | Replaces it with pieces, which must add up exactly. |
| `merge 102 103 into 104` | Replaces parcels of one owner with a single one. |
| `move 101 to 205: 3 acres` | Moves a strip from one parcel to another. Both keep their names and owners. |
| `permit 101` | Uses up a house site, or is a breach if its portion has none left. The breach names the portion as it was called then. |
| `report 101 farmed` | Files a farming report. `report 101 idle` is a breach. |
| `resolve 101 division` | Closes its open breaches of one kind: `division`, `house` or `farming`. |
| `resolve 101 house of 2024-02-01` | Closes just those of that kind and date. It's a mistake if there are none. Breaches of one kind from one day can only be closed together. |
| `amend minimum size: 60 acres` | Changes any one of the five terms, for the enrollments that come after it. |

**Terms.** An agreement keeps the five terms in force at its enrollment, through every renewal, and land that's enrolled again gets those of its new enrollment. Each portion's house sites, end date and report date go by its own agreement's terms. A piece of a division is held to the largest minimum size among the agreements that protect any of it that day.

**Owners.** An owner's name is the rest of the line. It can have commas and `#`, but not a colon, so write `Trust #2: Lind` another way, such as `Trust #2, Lind`.

**Portions.** A parcel's land is held in portions: `open` was never enrolled, `A1` still renews under agreement A1, and `A1/2031` is A1's land that ends in 2031. When a parcel has several, say which is meant, as in `80 acres of A1` or `permit 205 on A2`. To give one piece land from two portions, name that piece twice in the division.

**House sites** belong to a portion. In a division, a move or a partial notice they follow the acreage, unless you add `with 2 sites` after the acres. They lapse when the portion's protection ends, and from that day a division's or a move's count of them is ignored.

**Breaches** stay open until they're resolved. Each piece of a division inherits them, even if its protection has ended, unless it has only `open` land.

**Moves.** A strip comes from one portion, as in `move 101 to 205: 2.5 acres of A1/2034 with 1 site`. It can be all of that portion, but not the whole parcel. It keeps its agreement, end date and report date, and if the second parcel already has that portion, the two go by the older report.

When the strip is the last of the first parcel's protected land, or the last of its land that was ever enrolled, the second parcel takes on its open breaches, each shown once. The first keeps them too, unless it has only `open` land left. Other moves pass none on.

The first parcel gets a `division` breach if it's left with some protected land and less than the minimum size, as any piece of a division would. If the strip is protected that day, the same goes for the second parcel, with the strip in it. Either is flagged even if it was too small already. Each move is judged alone, in the order written.

## Using the library

In your own project, run `stet add DIR county/covenant`, where DIR is this folder, and then write `import county/covenant`. [covenant.stet](covenant.stet) lists what that gives you, and [examples/library.stet](examples/library.stet) is a whole program.

`Register.record` takes one entry, or fails with a `Refusal`. A `resolve` is `:resolve(parcel, kind, date)`, with `none` to close that kind of any date. `standing_of_register` returns each parcel's standing as data. In it, a division's breach has the `minimum` that was applied, and a house's has its `portion`. `terms_of_register` returns the list of terms as data. `parse_history`, `standing_of_history`, `standing_text`, `terms_of_history` and `terms_text` are what the command calls.

To find the parcels that have changed, keep a copy of the register, and later compare its parcels, or their `land`, with `==`. How the land came by its portions doesn't count, in one register or two. Every portion's report date counts, even an `open` one's, and so does each breach's `entry` number.

## What's proved

The proofs start once a history has been read and sorted, and stop before the answer is put into words. They don't rule out a panic: overflow, indexes, and that a name such as `A1/2031` fits only one portion are checked at run time.

### Recording an entry

These hold for every call of `Register.record`, which is the only way to change a register. Its claims and src/rules.stet have the exact rules. A *fair share* of house sites is the exact share by acreage, rounded either up or down.

- **Any entry** leaves alone the parcels that it doesn't name, and changes nothing if it's refused. Land that has an end date keeps it until that day.
- **A breach** shows on some parcel with land that was ever enrolled, until a `resolve` names it. It never shows on a parcel with only `open` land.
- **An enrollment** takes only unprotected land, and keeps the parcel's acreage. The agreement gets the terms then in force, and a house site for each whole multiple of its land per site. Its name is used only once.
- **An amendment** sets the one term that it names for new agreements, and leaves every parcel exactly as it was. No other entry changes those terms.
- **A sale** changes one owner's name and nothing else.
- **A division, a merger or a move** never makes or loses an acre or a house site. Each keeps its agreement, terms and end date, so no site that has lapsed comes back. A breach that showed on some parcel with protected land still does.
- **The parcels that come of a division or a merger** have their parents' owner and open breaches, but a piece with only `open` land has none. None of their land counts as reported later than it was.
- **Each piece of a division** has exactly the acres of each portion that the deed gives it. On protected land it has the house sites that the deed states. The other sites go in fair shares to the tracts that state none.
- **A piece gets a new breach** if, and only if, it has some protected land but less than the minimum size. That's the largest minimum among the agreements that protect any of it, and the breach records it.
- **A move** passes exactly the acres that it names from one portion to the second parcel. They take the house sites that it states, or a fair share if it states none or they've lapsed. No other portion or owner changes.
- **After a move,** both parcels keep their breaches, unless the first has only `open` land left. The second takes on the first's if, and only if, the strip was the last of the first's protected land, or the last that was ever enrolled. The first is flagged just as a piece of a division is, and so is the second if the strip is protected. An unprotected strip never flags the second.
- **An exit notice** stops exactly the acres that it names from renewing, under the same agreement and terms. They take the house sites that it states, or else a fair share. No acre or site is made or lost, and the owner and breaches don't change.
- **The end date** that a notice gives comes of stopping just the renewals that are at least that agreement's notice period away. It's never inside the first term.
- **Land that's moved or put under notice** keeps its report date. If it joins a portion that's already there, the two go by the older date.
- **A house** on a protected portion uses one of that portion's sites, or is flagged with that portion's name if it has none. Nothing else changes.
- **A farming report** covers the whole parcel and changes no acres or sites. It's flagged if, and only if, protected land is idle.
- **A `resolve`** closes just that parcel's breaches of the kind that it names, and of the date, if it gives one. Nothing else changes.

These entries are always accepted, if they're in date order:

- An amendment, or a sale, report or permit that names land in the register.
- A new parcel that has a free name and fits the limit on acreage.
- A merger of one owner's parcels that takes no other parcel's name.
- A `resolve` that names one of the parcel's open breaches. Any other is refused.
- A move between two different parcels, if the first has the acres and house sites that it names, keeps some land, and is left with no site that has no land. A count of lapsed sites is ignored. Every other move is refused.

Accepting a valid enrollment, notice or division is only tested. But it's proved that no refusal gives lapsed house sites as its reason.

### Comparing parcels

- Two parcels' lands are equal if, and only if, they have the same portions: the same agreements, terms, end dates, acres, house sites and report dates.
- Two parcels are equal if, and only if, they have the same owner, equal land and the same open breaches.

### The standing, as data

- It lists each parcel in the register once, with its owner, acres, portions, end dates and open breaches.
- Its protected acres and house sites are those of land that still renews, or whose end date is after that day.
- A protected portion's next report is due its own agreement's report period after its last. None is needed if that's on or after its end date, or after 9999.
- A parcel's report date is the earliest that any of its portions needs, and it's overdue from the next day. So protected land that has missed a report is always overdue.
- A parcel needs attention if, and only if, it has a breach or an overdue report.
- A history's standing counts every entry that was read for that day or before, in date order, and no later one.

### The list of terms, as data

- It has the register's terms for new agreements.
- It lists just the agreements that protect some land that day, by date of enrollment and then by name. Each is there once, with all the acres that it protects.
- Its protected acres add up to those in the same day's standing.
- A history's list comes from the same entries as its standing.

## What's only tested

- Reading the history, and sorting it so that each day's entries stay in the order written.
- That a valid history is accepted, and that a mistake after the day reported on is still refused.
- The reason given for each refusal.
- Which way a fair share of house sites is rounded.
- How portions are named, since the claims use the same names as the code.
- Printing the standing with its county totals, printing the list of terms, and the command's options and exit codes.

Random histories are compared with a field-by-field model, down to the words that are printed. They vary and amend the terms, enroll parts of parcels, give a piece several tracts, move strips, resolve breaches by date, leave house sites unstated, state any count of those that have lapsed, and include entries that have to be refused. A script runs the built program on a county of 50,000 parcels, and another uses the library from a separate project.
