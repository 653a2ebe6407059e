# Reviews

## 2027-01-09, at 57903b1

Two bugs: a hang, and a search that's far too slow. I saw no lost data or wrong answer beyond the
gaps that NOTES.md names. Below, `old` is the program built at 3f43800, which makes older tables.

### Bugs

**1. A `scan` of an older table whose standard error isn't being read stops every writer, and can
deadlock a pipeline.** This scans a delivery and adds the items that are new:

    old shop create
    seq -f '%012.0f 7 B' 1 50000 | old shop load
    seq -f '%012.0f' 45001 51000 > delivery
    cuckoo shop scan < delivery 2>&1 |
      while read b a s; do [ "$a" = '?' ] && cuckoo shop put $b 1 A; done

- Right: it ends with 1,000 items added, as it did with `old` three times out of three. README.md
  says that commands may run at the same time, and NOTES.md only lets readers keep a writer out
  while they overlap. This `scan` has already read its pages.
- Seen: two runs of three hung until they were killed after 15 s, with nothing added. The first `put`
  said `waiting for the lock on …/table`.
- It happens every time with a program that starts `scan` with three pipes, sends it 12-digit
  barcodes that aren't stocked, and reads each answer but not standard error. The 513th got no
  answer. From then on a `put` from another process hung too, and so did the empty `load` that would
  convert the table. `old` answered all 2,000. A stalled reader of `scan … 2>&1`, as a pager would
  be, also keeps writers out. A converted table doesn't have the problem.

**2. With a search limit of 4, a large `load` takes minutes and gigabytes.**

    cuckoo shop create --seed 1 --max-moves 4
    seq -f '%012.0f 7 B' 1 5000000 > items
    cuckoo shop load < items

- Right: about the 26 s and 13 MB that it takes with the default limit of 2. `create` accepts limits
  up to 255 with no warning, and README.md says that only `list`, `check` and `reset` hold the
  records in memory. A wider search may cost more, but it needn't read a page over and over.
- Seen: 184 s and 2,175 MB, four times the size of the table. A million records took 5 s and 13 MB
  at a limit of 2, 18 s and 149 MB at 3, and 37 s and 536 MB at 5.
- One `put` shows it too. Create with `--seed 1 --pages 16384 --max-moves 4`, and load the first
  835,584 of those items, which fills it. A `put` of a new barcode then made 851,976 reads of the
  16,384 pages, and took 539 MB for a file of 67 MB.

### For the owner to decide

The first three use an older table with `012345678905 1 A`, `0012345678905 7 B` and
`036000291452 3 C`.

- **Until it's converted, two scanners still send people to different shelves, with no warning.**
  `get 012345678905` gives `1 A` and `get 0012345678905` gives `7 B`, each with exit code 0 and nothing
  on standard error. And `get 0036000291452` misses, though that's the barcode that `list` prints. A
  store that only scans stays so until someone runs the empty `load`.
- **A place is dropped for good by any write, and only standard error tells.** After
  `put abc 4 D 2>/dev/null`, which exits with 0, `1 A` is gone, though it may have been the newer.
  `check` exits with 0 beforehand. Should a conversion that drops a place have to be asked for?
- **Rescuing a damaged older table can swap the winner.** With the page of `0012345678905` damaged,
  `list` prints `0012345678905 1 A`, a line that nobody saved. It exits with 4 and names the page, but
  nothing marks that line as doubtful.
- **On an older table, a full disk or an unreadable block stops changes to any barcode.** With a read
  error on a page that isn't its own, `put xyz 1 A` fails with 3, though a bad checksum there would
  be passed over. With no room for a second table, `delete abc` fails with 3.
- **While an older table is damaged, each change to a barcode with one form tries the conversion
  again.** With a million records and the last page damaged, a `put` took 100 ms, and `old`'s 1.4 ms.

### Also tried, with nothing found

- 360 tiny older tables made by `old`, each then given 12 random puts, deletes, loads, resets or
  doublings, against an independent model. The barcodes had both forms, and lookalikes of 11 to 14
  characters. Lists, scans, previews, work lists, exit codes and the count of clashes all agreed.
- Forty kills of a `put` that converts, eight writers and a scanner racing to convert, and a backup
  moved into place during a conversion.
- A file cut short, a folder reached by a link, the file's mode after a conversion, `list | load`,
  the table as its own input, and closed standard streams.
- CR LF, byte-order marks, bad UTF-8, barcodes such as `end`, `?` and `-1`, and aisles such as `010`,
  `+2` and sixteen nines.

## 2027-01-09, second review, at 2d23e1f

The code is the same as above, so those two bugs stand. This review looked at converted tables, at
input that changes, and at faults in the built program. It found two more bugs.

### Bugs

**1. If its input file is rewritten before a `load` begins to read, it saves only the start of the
new list, with a shelf cut short, and exits with 0.**

    cuckoo shop create
    printf '111 7 top\n222 7 top\n' > items
    sleep 2 | cuckoo shop load &                # any writer that has the turn
    sleep 0.5; cuckoo shop load < items &
    sleep 0.5; printf '111 12 top\n222 12 top\n333 12 top\n' > items
    wait; cuckoo shop list

- Right: all three new lines, as `cat` would read them, or else a refusal. A `load` is all or nothing,
  and the file was whole and still before its first byte was read. If the new file is the shorter
  one, the `load` does refuse, with 3. The gap in NOTES.md is only about a pipe whose writer dies.
- Seen, three times out of three: `111 12 top` and `222 12 to`, and no `333`. Neither list had a shelf
  `to`. The `load` printed nothing and exited with 0, and `check` passes.
- It needs no other writer. With a table of 537 MB, rewriting the file 0.2 s after the `load` started
  did the same. Lines that are only appended while it waits are left out too, with exit code 0.

**2. If one block is missing from the middle of the file, `list` rescues nothing that comes after
it.** `dd bs=4096 conv=noerror` makes just such a copy from a disk with one bad block.

    cuckoo shop create --seed 1
    seq -f '%.0f 7 B' 1 700 | cuckoo shop load
    mkdir copy; { head -c 16384 shop/table; tail -c +20481 shop/table; } > copy/table
    cuckoo copy list

- Right: the 656 records of the other pages, which are all whole, and exit code 4. Rule 7 says that
  damage to one part of the file never keeps `list` from the records of the rest. It does print those
  656 if the block is zeroed instead.
- Seen: 43 records, with pages 2 to 15 called damaged, and exit code 4. If the missing block is the
  blank spare, it prints none of the 700.

### For the owner to decide

NOTES.md names all but the first, but they could still hurt.

- **The spare doesn't stand in for a page that the disk can't read,** which is how a half-written
  sector may show. With a read error injected on the page that was written last, `list` gave 656 of
  700 records, though the spare had the other 44. `put` and `delete` of other barcodes and `grow` all
  failed with 3, so nothing repairs it. With a bad checksum there, `list` gave 700 and `put` worked.
  A read error on the spare itself stops `put` too, and `check` then prints no counts.
- **A backup by plain `cp` loses records that nobody was changing.** Ten copies of a nearly full table
  of 835,000, taken during a run of puts, each lacked from 4 to 35 old records, and each passed
  `check`. README.md doesn't say how to take a backup. Only NOTES.md has the `flock` that's needed.
- **A long work list that's piped into a writer deadlocks.** With 5,000 moves,
  `cuckoo shop reset < plan | while read …; do cuckoo shop put …; done` hung until it was killed.
- **`reset < plan | head -3` moved 1,000 items and exited with 0.** The other 997 lines are gone, and
  so are the old places.
- **Three loops of `list` on a million records kept a `put` waiting for 24 s,** until they ended.
  Three busy scans didn't delay one by more than 20 ms.
- **A cut or padded line is saved without a word.** A piped `123 7 to` with no newline is kept, and a
  UPC-A with a zero-width space after it is a different item that no scanner finds.

### Also tried, with nothing found

- 2,508 runs of the built program with an error or a kill injected at each file call in turn, for
  `put` with a chain or growth, `delete`, `load`, `reset`, `grow`, `get`, `scan` and `list`. Each left
  the old table or the new, no failed sync gave exit code 0, and the next writer worked.
- About 21,000 random commands on 300 tiny tables against a plain map, with 7,689 kills and 5,518 torn
  pages. Duplicates were often present, and about half of the tables began as older ones.
- Every Unicode character in a `scan`, and each allowed one in all three fields through `load` and
  `list`. Odd folder names, `link/../shop`, words such as `--` and `help`, and aisles such as `1_0`.
- A `load` given SIGINT, SIGTERM or SIGHUP, a terminal that hangs up, a reset socket, UTF-16, or a file
  that's partly read. Non-blocking pipes, and lines that reach `scan` in pieces.
- Writers in two folders that share a table by a hard link, and the file's owner after growth.
- Plans of a million lines, a reset of a nearly full table, a conversion with 250,000 clashes, a line
  of 300 MB, and three million scans in one process. Only the last took over 8 s, at 25 s and 13 MB.
