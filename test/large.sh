#!/bin/sh
# Takes 200,000 records of the largest size through each command, from a table of two pages.
set -eu

awk 'BEGIN { for (n = 0; n < 200000; n++) printf "%048d %016d %016d\n", n, n % 40, n % 9 }' > records
cut -d ' ' -f 1 records > barcodes

"$PROGRAM" db create --pages 2
"$PROGRAM" db load < records
"$PROGRAM" db scan < barcodes > scanned
cmp records scanned

# The records need 96% of 4,096 pages, so the table mustn't have grown beyond that.
"$PROGRAM" db check > counts
grep -qx 'pages: 4096 of 51 slots' counts

"$PROGRAM" db grow
"$PROGRAM" db put extra 1 1
"$PROGRAM" db delete extra
"$PROGRAM" db list > listed
cmp records listed
