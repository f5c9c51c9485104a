#!/bin/sh
# Builds the site of a large county, twice. Set PARISHES to try another size.
set -eu
parishes=${PARISHES:-1000}

awk -v count="$parishes" 'BEGIN {
  print "site | County | 1538-1950"
  print "archive | RO | Record Office"
  for (p = 0; p < count; p++) {
    printf "parish | P%d | A%d; B%d; C%d; D%d\n", p, p, p, p, p
    printf "alias | B%d | Be%d; Bee%d\n", p, p, p
    printf "transfer | 1640-1660 | P%d -> P%d | Be%d\n", p, (p + 1) % count, p
    printf "duplicate | P%d | baptisms, marriages, burials 1600-1837 | RO | BT/%d\n", p, p
    for (year = 1550; year < 1950; year += 25) {
      printf "register | P%d | baptisms, marriages, burials %d-%d | RO | P%d/%d\n", p, year, year + 22, p, year
    }
    printf "chapel | St %d | C%d; B%d | baptisms 1600-1900; marriages 1600-1753, 1837-1900\n", p, p, p
    printf "register | St %d | baptisms 1620-1900 | RO | St%d/1\n", p, p
    if (p % 4 == 3) printf "merge | 1650 | P%d -> P%d\n", p, p - 1
    if (p % 4 == 1) printf "merge | 1920 | P%d -> P%d\n", p, p - 1
  }
}' > history

"$PROGRAM" history site 2> warnings
"$PROGRAM" history site 2> warnings
test "$(ls site/villages | wc -l)" -eq $((parishes * 4))
test "$(ls site/parishes | wc -l)" -eq $((parishes * 2))
grep -qF 'P7/1650' site/villages/b7.html
grep -qF 'P8/1650' site/villages/b7.html
grep -qF 'P6/1650' site/villages/b7.html
grep -qF 'St7/1' site/villages/b7.html
grep -qF 'Baptisms 1600–1660; Marriages 1600–1660' site/parishes/st-7.html
grep -qF 'Also written Be7; Bee7' site/villages/b7.html
test "$(grep -c ', see <a' site/index.html)" -eq $((parishes * 2))
