# Two Possible Pages per Barcode

A cuckoo hash file that keeps the aisle and shelf of each barcode, and a command that drives it.

Each record may live on either of two pages. When both are full, the engine finds a shortest chain
of records that can shift to their other pages, and writes it last move first, so a kill can only
leave a harmless duplicate. A record with no chain waits in a small reserve, and when that's full
too, the table doubles.

## Running it

Build it with `stet build -o cuckoo`. A table lives in a folder, which every command names first.

    $ ./cuckoo shop create
    $ ./cuckoo shop put 0012345678905 7 B
    $ ./cuckoo shop get 0012345678905
    0012345678905 7 B
    $ printf '4006381333931 12 top\n96385074 3 A\n' | ./cuckoo shop load
    $ printf '96385074\n555\n' | ./cuckoo shop scan
    96385074 3 A
    555 ?

| Command | What it does |
|-|-|
| `create` | Makes an empty table. `create --help` lists its sizes and the search limit |
| `put BARCODE AISLE SHELF` | Adds or replaces a record. `--explain` prints the page writes |
| `get BARCODE` | Prints a record |
| `scan` | Answers each line of input at once: the record, `BARCODE ?` if there's none, or `!` after an error |
| `delete BARCODE` | Removes a record |
| `load` | Puts each `BARCODE AISLE SHELF` line of input, all or nothing, by way of a copy of the table |
| `grow` | Doubles the table now |
| `list` | Prints every record that isn't damaged, in the form that `load` reads |
| `check` | Looks for damage, and prints counts |

A change is durable when its command exits with 0. The other codes are 1 for a barcode that isn't
there, 2 for bad input, 3 for a file error and 4 for a damaged table. Commands may run at the same
time, and lookups carry on during a `load` or growth.

A table with one slot to a page shows a chain, the reserve and growth:

    $ ./cuckoo tiny create --pages 4 --slots 1 --reserve 1 --seed 20
    $ printf 'a 1 A\nb 2 B\nc 3 C\n' | ./cuckoo tiny load
    $ ./cuckoo tiny put d 4 D --explain
    page 3: add a
    page 1: erase a, add c
    page 4: erase c, add d
    $ ./cuckoo tiny put e 5 E --explain
    reserve: add e
    $ ./cuckoo tiny put f 6 F --explain
    grew to 8 pages
    page 5: add f

With five million records in the system's cache, a scan took 8 µs, a `load` of them all 33 s, and
doubling their 512 MB file 2 s. Only `list` and `check` hold the records in memory, at about 170
bytes each.

## How it's built

The file is a row of 4,096-byte blocks with checksums: a header, a spare, the reserve and the bucket
pages. A page is synced to the spare before it's written in place. Besides its three pages, a lookup
reads the header as it opens the file, and the spare if one of those pages is torn.

- src/cuckoo.stet looks barcodes up and plans changes, and src/chain.stet searches for chains.
  src/model.stet defines the terms of their claims, and src/proofs/ has the lemmas.
- src/table_file.stet writes a plan one protected page at a time, and src/draft.stet builds whole
  new tables. src/store.stet holds the locks.

## What's proved

These are about the engine's lookups and plans, for any sound table that stays still while it's
read. In a sound table, each record is on its own pages or in the reserve, no page is overfull, and
copies agree. An empty table is sound.

- A lookup asks for at most two bucket pages and the reserve. It gives the barcode's record if the
  table has one, and otherwise none.
- Stop a put or a delete after any page write, and the table is still sound. Until the last write,
  it has exactly the records that it began with.
- After the last write, no copy of the old shelf or the deleted barcode is left, and no other
  barcode's record has changed.
- A chain is within the search limit, and no chain has fewer moves. A new record only goes to the
  reserve if no chain is within the limit, and only finds no room if the reserve is full too.
- Splitting a page for growth keeps each of its records, on a page where a lookup will search.

## What's only tested

- That plans reach the disk in order and each page write is whole, through kills, power cuts, torn
  writes and failed syncs. Those are simulated, and test/kills.py also kills the real program.
- That the locks keep the table still for a lookup or a plan.
- The rest of growth, and `create`, `load`, `list`, `check` and the command line.
- The file's format, and that damage is reported. Checksums are checked on every read.
