#!/bin/sh
# Runs the built program on a large help center: 2,000 articles, and 5 devices of 1,110 items each.
set -e

awk 'BEGIN {
  print "plan Basic\nplan Standard\nplan Premium"
  split("TV Phone Web Tablet Console", devices)
  for (d = 1; d <= 5; d++) {
    print "device " devices[d]
    for (i = 0; i < 1000; i++) {
      if (i % 100 == 0) print "  Area " i / 100
      if (i % 10 == 0) print "    Group " i / 10
      # On the TV, the first and last items have changed places.
      print "      Item " (d == 1 && i % 999 == 0 ? 999 - i : i)
    }
  }
}' > menus.txt

mkdir help
awk 'BEGIN {
  for (n = 0; n < 2000; n++) {
    i = n % 1000
    file = "help/" n ".md"
    printf "1. Open Area %d.\n2. Choose Group %d.\n3. Turn off Item %d.\n", i / 100, i / 10, i > file
    close(file)
  }
}'

status=0
"$PROGRAM" menus.txt help > report.txt || status=$?
test "$status" = 1
test "$(tail -n 1 report.txt)" = "1996 passed, 4 failed"

grep -A 3 '^help/0.md' report.txt > finding.txt
diff finding.txt - <<'END'
help/0.md: FAILS
  help/0.md:3: stuck at "Item 0" in: Turn off Item 0.
    TV (all plans): not found in Area 0 > Group 0
      probably moved to: Area 9 > Group 99 > Item 0
END

"$PROGRAM" menus.txt help/1.md > /dev/null

# Only the TV's readers are stuck, so its report is the full one, and the phone's finds no fault.
status=0
"$PROGRAM" --device TV menus.txt help > tv.txt || status=$?
test "$status" = 1
diff report.txt tv.txt

printf '# TV\nOpen **Area 10**.\n' > tv.md
"$PROGRAM" --device phone menus.txt help tv.md > phone.txt
test "$(tail -n 1 phone.txt)" = "1996 passed, 0 failed, 4 failed elsewhere, 1 for other devices"

# A release that renames one group is told apart from the four articles that failed already.
sed 's/Group 50$/Extras/' menus.txt > next.txt
status=0
timeout 60 "$PROGRAM" --since menus.txt next.txt help > report.txt || status=$?
test "$status" = 1
test "$(tail -n 1 report.txt)" = "20 broken, 0 mended, 4 already failing, 1976 unaffected"
test "$(grep -c '^  [A-Za-z]*, "Group 50": probably renamed to: Area 5 > Extras$' report.txt)" = 5
test "$(grep -c '^    20 articles: help/1500.md, ' report.txt)" = 5

# A sentence of many clauses doesn't take a time that grows out of hand.
awk 'BEGIN { for (n = 0; n < 500; n++) printf "you\047ll find **Area 0** and "; print "wait." }' > long.md
timeout 60 "$PROGRAM" menus.txt long.md > /dev/null

# Nor does an article of many summaries, even if one of them sums up nothing.
awk 'BEGIN {
  print "Turn on Area 1.\n"
  for (n = 0; n < 2000; n++) print "Turn off Item 1.\n1. Go to Area 0 > Group 0 > Item 1.\n"
}' > summaries.md
timeout 60 "$PROGRAM" menus.txt summaries.md > report.txt
test "$(grep -c 'not checked' report.txt)" = 2000

# Articles behind a link aren't silently passed over.
mkdir linked
cp help/1.md linked
ln -s ../help linked/more
status=0
"$PROGRAM" menus.txt linked > /dev/null 2>&1 || status=$?
test "$status" = 2
