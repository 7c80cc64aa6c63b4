#!/bin/sh
# Runs the built program on far more parcels than a county has, and on one very wide parcel.
set -eu

terms() { sed -n '1,6p' "$(dirname "$0")/../examples/valley.txt"; }

expect_totals() {
  "$PROGRAM" "$1" --on 2027-01-07 > out
  printf '%s\nNeeding attention: %s\n' "$2" "$3" > expected
  tail -n 2 out | diff expected -
}

# Compares the number of agreements in the list of terms, and their protected acres.
expect_agreements() {
  "$PROGRAM" "$1" --on 2027-01-07 --terms > out
  echo "$2 $3" > expected
  awk '$2 == "(enrolled" { count++; acres += $4 } END { print count, acres }' out | diff expected -
}

# Each farm has eight entries, and ends as one parcel that inherits a flagged division.
terms > county
awk 'BEGIN {
  for (i = 0; i < 50000; i++) {
    print "2000-01-01 add p" i ": 160 acres owned by Ada"
    print "2000-01-01 enroll p" i " as A" i
    print "2005-01-01 divide p" i ": a" i " gets 130 acres, b" i " gets 30 acres"
    print "2006-01-01 notice b" i
    print "2007-01-01 permit a" i
    print "2008-01-01 merge a" i " b" i " into c" i
    print "2009-01-01 sell c" i " to Bo"
    print "2026-06-01 report c" i " farmed"
  }
}' >> county
expect_totals county '50,000 parcels: 8000000 acres, 6500000 protected, 100,000 house sites left' 50000
expect_agreements county 50000 6500000

# Merges 2,000 agreements into one parcel, gives notice on each in turn, and divides it again.
terms > wide
awk 'BEGIN {
  n = 2000
  for (i = 0; i < n; i++) {
    print "2026-06-01 add p" i ": 40 acres owned by Ada"
    print "2026-06-01 enroll p" i " as A" i
  }
  printf "2026-06-02 merge"
  for (i = 0; i < n; i++) printf " p%d", i
  print " into all"
  for (i = 0; i < n; i++) print "2026-06-03 notice all: 40 acres of A" i
  printf "2026-06-04 divide all:"
  for (i = 0; i < n; i++) printf "%s q%d gets 40 acres of A%d/2036", (i ? "," : ""), i, i
  print ""
}' >> wide
expect_totals wide '2,000 parcels: 80000 acres, 80000 protected, 2,000 house sites left' 0
expect_agreements wide 2000 80000

# Each farm is enrolled under a larger minimum than the last. All but the first 30 are then flagged.
terms > amended
awk 'BEGIN {
  for (i = 1; i <= 50000; i++) {
    printf "2026-06-01 amend minimum size: %.3f acres\n", 29.97 + i / 1000
    print "2026-06-01 add p" i ": 160 acres owned by Ada"
    print "2026-06-01 enroll p" i " as A" i
    print "2026-06-02 divide p" i ": a" i " gets 130 acres, b" i " gets 30 acres"
  }
}' >> amended
expect_totals amended '100,000 parcels: 8000000 acres, 8000000 protected, 200,000 house sites left' 49970
expect_agreements amended 50000 8000000

# Each farm gives a strip to the same neighbor, and every tenth is left too small.
terms > moved
awk 'BEGIN {
  print "2026-06-01 add hub: 10 acres owned by Bo"
  for (i = 0; i < 50000; i++) {
    print "2026-06-01 add p" i ": 160 acres owned by Ada"
    print "2026-06-01 enroll p" i " as A" i
    print "2026-06-02 move p" i " to hub: " (i % 10 ? 20 : 130) " acres"
  }
}' >> moved
expect_totals moved '50,001 parcels: 8000010 acres, 8000000 protected, 200,000 house sites left' 5000
expect_agreements moved 50000 8000000

# Each farm lies idle, and gives all its protected land to the same neighbor, which is too small
# after the first. The board then resolves one day's reports, which are nine in ten of them.
terms > idle
awk 'BEGIN {
  print "2026-06-01 add hub: 10 acres owned by Bo"
  for (i = 0; i < 50000; i++) {
    print "2026-06-01 add p" i ": 21 acres owned by Ada"
    print "2026-06-01 enroll p" i " as A" i ": 20 acres"
    print (i % 10 ? "2026-06-02" : "2026-06-03") " report p" i " idle"
    print "2026-06-04 move p" i " to hub: 20 acres of A" i
  }
  print "2026-06-05 resolve hub farming of 2026-06-02"
}' >> idle
expect_totals idle '50,001 parcels: 1050010 acres, 1000000 protected, 0 house sites left' 1
printf '%s\n' '5000 (farming): 2026-06-03' '1 (division): 2026-06-04' > expected
awk '$1 == "BREACH" { print $2, $6 }' out | uniq -c | sed 's/^ *//' | diff expected -
