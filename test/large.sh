#!/bin/sh
# Takes 200,000 records of the largest size through each command, from a table of two pages.
set -eu

awk 'BEGIN { for (n = 0; n < 200000; n++) printf "%048d %016d %016d\n", n, n % 40, n % 9 }' > records
cut -d ' ' -f 1 records > barcodes

"$PROGRAM" db create --pages 2
"$PROGRAM" db load < records
"$PROGRAM" db scan < barcodes > scanned
cmp records scanned

# The records need 96% of 4,096 pages, so the table mustn't have grown beyond that.
"$PROGRAM" db check > counts
grep -qx 'pages: 4096 of 51 slots' counts

"$PROGRAM" db grow
"$PROGRAM" db put extra 1 1
"$PROGRAM" db delete extra
"$PROGRAM" db list > listed
cmp records listed

# A plan of 100,000 lines moves every record, apart from those that it replaces with new ones.
awk 'BEGIN {
  for (n = 0; n < 40; n++) printf "move %016d %016d\n", n, (n + 1) % 40
  for (n = 0; n < 49980; n++) printf "delete %048d\nput %048d new top\n", n, 200000 + n
  print "end"
}' > plan
awk 'BEGIN {
  for (n = 49980; n < 200000; n++) printf "%048d %016d %016d\n", n, (n + 1) % 40, n % 9
  for (n = 200000; n < 249980; n++) printf "%048d new top\n", n
}' > expected

"$PROGRAM" db reset --preview < plan > previewed
"$PROGRAM" db reset < plan > work
cmp previewed work
"$PROGRAM" db list > listed
cmp expected listed

# The work list is the difference between the two listings.
export LC_ALL=C
join -a 1 records listed | sort -k 2,3 -k 1,1 | awk '
  NF == 5 { print "move", $1, "from", $2, $3, "to", $4, $5 }
  NF == 3 { print "remove", $1, "from", $2, $3 }' > difference
join -v 2 records listed | awk '{ print "add", $1, "to", $2, $3 }' >> difference
cmp difference work

# A wide search covers the whole of a full table before it turns to the reserve.
"$PROGRAM" wide create --seed 1 --pages 16384 --max-moves 4
seq -f '%012.0f 7 B' 1 835584 | "$PROGRAM" wide load
test "$("$PROGRAM" wide put new 1 A --explain)" = 'reserve: add new'
