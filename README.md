# Two Possible Pages per Barcode

`cuckoo` tells a shop's shelf stockers where an item belongs. A stocker scans a barcode, and gets
its aisle and shelf at once, however many items the shop has. Whoever runs the shop loads the list
of items, corrects it, and moves whole aisles when the shop is rearranged. It's a command that keeps
its data in one file, and is built to lose nothing if it's killed or the power fails.

It's proved that a lookup reads only a few blocks of that file. Given a file that's in good order,
it's also proved that a lookup's answer is right, and that the steps planned to make room for one
item never lose another, wherever they stop. It's only tested that the file survives a kill or a
power cut, that commands can safely run at the same time, and that they print the right words.
[What's proved](#whats-proved) and the section after it give the details.

## Finding where an item belongs

Build the program with `stet build -o cuckoo`. The examples on this page can then be run in order.

The items are kept in a table, which lives in a folder that every command names first. Make one
called shop, and load a line for each item, with its barcode, its aisle and its shelf:

    $ ./cuckoo shop create
    $ printf '0012345678905 7 B\n4006381333931 12 top\n96385074 3 A\n' | ./cuckoo shop load

`scan` reads barcodes, one to a line as a scanner types them, and answers each as it comes. It
prints `?` after a barcode that isn't in the table, and a line with just `!` after an error.

    $ printf '96385074\n555\n' | ./cuckoo shop scan
    96385074 3 A
    555 ?

You can also save, look up and remove one item at a time:

    $ ./cuckoo shop put 555 9 C
    $ ./cuckoo shop get 555
    555 9 C
    $ ./cuckoo shop delete 555

A barcode can have 1 to 48 bytes of UTF-8 text, and an aisle and a shelf 1 to 16 bytes each. None of
them may have a space or a control character.

A barcode of exactly 12 digits (UPC-A) and the same digits after one more `0` (EAN-13) are two forms
of one item, in every command. No other barcodes are joined. `get` and `scan` print the form that
was asked for. `list`, a reset's work list and `--explain` print the long one, of 13 digits.

    $ ./cuckoo shop get 012345678905
    012345678905 7 B

## The commands

A barcode with its aisle and shelf is called a record.

| Command | What it does |
|-|-|
| `create` | Makes an empty table. `create --help` lists its sizes and the search limit |
| `load` | Puts each `BARCODE AISLE SHELF` line of input, all or nothing, by way of a copy of the table |
| `scan` | Answers each barcode in its input at once |
| `get BARCODE` | Prints a record |
| `put BARCODE AISLE SHELF` | Adds or replaces a record. `--explain` prints the page writes |
| `delete BARCODE` | Removes a record |
| `list` | Prints every record that isn't damaged, in the form that `load` reads |
| `list AISLE [SHELF]` | Prints only the records in that place, and exits with 1 if there are none |
| `reset` | Carries out a plan from its input as one change, and prints a work list. `--preview` changes nothing |
| `check` | Looks for damage, even if the table can make up for it, and prints counts |
| `grow` | Doubles the table now. It also grows by itself when it needs to |

A change is safely on the disk when its command exits with 0. The other codes are 1 for a barcode
that isn't there or an empty place, 2 for bad input, 3 for a file error, 4 for a damaged table and
101 if the output couldn't be written. Commands may run at the same time, and lookups carry on
during a `load`, a `reset`, growth or the conversion of an older table.

A word that begins with a dash may be taken for an option, and `-h` exits with 0 having only printed
help. So in a script, write `put -- "$barcode" "$aisle" "$shelf"`, and likewise for `get`, `delete`
and `list`.

## Resetting aisles

`reset` rearranges many items as one change, and prints a work list for the stockers. It reads a
plan, which has these lines in any order, and then `end`. They all speak of the table as it was
before, and each item follows its barcode's line, or else its shelf's, or else its aisle's.

    move AISLE NEW_AISLE                    each item keeps its shelf
    move AISLE SHELF NEW_AISLE NEW_SHELF
    clear AISLE [SHELF]                     removes its items
    put BARCODE AISLE SHELF
    delete BARCODE

The work list has a line for each item whose place changes. Moves and removals come by their old
place and then additions by their new one, with numbered aisles and shelves first, by value.

    $ printf 'move 7 12\nmove 12 7\nclear 3\nput 555 3 A\nend\n' > plan
    $ ./cuckoo shop reset < plan > work && cat work
    remove 96385074 from 3 A
    move 0012345678905 from 7 B to 12 B
    move 4006381333931 from 12 top to 7 top
    add 555 to 3 A

**Send the work list to a file first,** as above. If a long one is piped into a loop of `put`, they
deadlock: each `put` waits for the reset to end, and the reset waits for its list to be read. And
`| head` can lose the rest of the list while the reset still exits with 0, and by then the table no
longer has the old places.

The list is written before the change takes effect, so only hand it out after exit code 0. After a
kill or a file error, see by `list` whether the reset was made, since a second swap undoes the
first.

A plan is refused with 2 for a bad or repeated line or a missing `end`, or else with 4 for any
damage or 3 for a file error, or else with 1 if a line names an empty place or deletes an absent
barcode.

## Backups and damage

Commands that change a table take turns by a lock on its folder. Take a backup under that lock:

    $ flock shop cp shop/table backup

Don't use a plain `cp`. A copy that's made during puts can lose records, even ones that nobody was
changing, and still pass `check`.

To restore a backup, copy it into the folder under another name, and then move it into place under
the same lock. A scanner that's running then never sees half of a table.

    $ cp backup shop/restored && sync shop/restored
    $ flock shop mv shop/restored shop/table && sync shop

To rescue a damaged table, `list` it and `load` that into a new one. If there's damage, `list` names
it and exits with 4, but it still prints the records of every whole page.

    $ ./cuckoo shop list > records
    $ ./cuckoo rescued create
    $ ./cuckoo rescued load < records

That works even if blocks of 4,096 bytes are missing from the file, as after
`dd bs=4096 conv=noerror`. If the missing bytes aren't whole blocks, it finds nothing after them, so
copy from a bad disk in blocks of that size.

## How it makes room

The table is a cuckoo hash file. It's divided into bucket pages, and each record may live on either
of two of them, so a lookup knows where to look. When both are full, the program finds a shortest
chain of records that can shift to their other pages. It writes the chain last move first, so a kill
can only leave a harmless duplicate. A record with no chain waits on a small page called the
reserve, and when that's full too, the table doubles.

A table with one slot to a page shows a chain, the reserve and growth:

    $ ./cuckoo tiny create --pages 4 --slots 1 --reserve 1 --seed 20
    $ printf 'a 1 A\nb 2 B\nc 3 C\n' | ./cuckoo tiny load
    $ ./cuckoo tiny put d 4 D --explain
    page 3: add a
    page 1: erase a, add c
    page 4: erase c, add d
    $ ./cuckoo tiny put e 5 E --explain
    reserve: add e
    $ ./cuckoo tiny put f 6 F --explain
    grew to 8 pages
    page 5: add f

The file is a row of 4,096-byte blocks with checksums: a header, a spare, the reserve and the bucket
pages. A page is synced to the spare before it's written in place, so a half-written page always has
a whole copy. Each writer first settles what the last one left, so that the spare is blank or the
same as its page.

## What's proved

The compiler proves the rules in this section for every input. The next section lists what's only
tested, and that includes getting the changes safely onto the disk.

In a sound table, each record is on its own pages or in the reserve, no page is overfull, and copies
agree. The pages that `create` makes are a sound table, and the plans and growth below keep it so.

**Lookups in the file**

- For each barcode, `get` and `scan` read the header, its two bucket pages and the reserve, each at
  most once. The only other block that they read is the spare, just after a page that isn't whole
  or can't be read.
- If the file holds a sound table and stays still, a lookup that answers gives the barcode's record,
  or none if the table has none. That holds even if blocks fail their checksums. It doesn't report
  damage if the file has its header, its size and a whole copy of each page. A whole spare is taken
  to be the right copy of a page that isn't whole or can't be read: NOTES.md says what that allows.
- A lookup never fails on a page of which the spare has a whole copy, unless the spare can't be read
  or the file is cut short.
- A lookup searches for the barcode's long form. In an unconverted table, it searches only for the
  form that was asked for, so there "none" doesn't mean that the item isn't stocked.
- A header or a page decodes to exactly what was encoded.

**Plans,** for any sound table that stays still while it's read

- Stop a put or a delete after any page write, and the table is still sound. Until the last write,
  it has exactly the records that it began with.
- After the last write, no copy of the old shelf or the deleted barcode is left, and no other
  barcode's record has changed.
- A chain is within the search limit, and no chain has fewer moves. A new record only goes to the
  reserve if no chain is within the limit, and only finds no room if the reserve is full too.
- Planning only fails if a page can't be read.

**Building a new table.** Growth, `load`, conversion and `reset` each build a draft, which is a new
table beside the old one. These rules are about the draft's pages, and not the bytes of its file.
They suppose that the old table is sound and stays still, and that each new page reads back as it
was made. Where a draft has to double on the way, they take the first rule as given.

- The doubled table is sound, and has exactly the old one's records, the reserve's included. Its
  other settings are unchanged. Growth never runs out of room for those records, and never carries
  on past a page that it can't read.
- A copy of a table is exact.
- Putting a record into a draft leaves it sound, with that record and no change to any other
  barcode.
- Applying a work list to a draft leaves it sound, with each listed item where the list says and no
  other changed.
- Converting an older table makes a sound one with the same items, and no short forms. Each item
  keeps its place, unless it was saved in both forms. Then the long form's place is kept, and if the
  short form's differs, it goes on the list of dropped places.

**A barcode's two forms**

- Two barcodes have the same long form just if they're the same, or one is exactly 12 digits and the
  other is those after a `0`.
- `put` plans its change for the long form. If the barcode has two forms, it only does so in a table
  that's marked as converted.
- `delete` plans for the long form, and in an unconverted table for the short one too, but never for
  another item. It only goes ahead with a plan that leaves no other form to erase.
- A `load` never saves a short form, and a reset never looks for one. That they use the right long
  form in its place is only tested.

**Resets,** given the plan's lines and the table's records, each once

- The work list has just the changes that the plan calls for, and no item twice. An item follows its
  barcode's line, else its shelf's, else its aisle's, and isn't listed if it stays where it is.
- No item is removed unless a line deletes it or clears its place.
- The plan is refused for a typo just if a `move`, `clear` or `delete` names something that's
  absent.
- Once it has settled what the last writer left, a reset writes only to drafts, and renames at most
  once. It only renames after the call that writes the applied work list has succeeded, and that
  call ignores no failed write.
- A preview only reads and locks files.

**The order of file operations**

- A plan only overwrites a page once the same block has been written to the spare and synced. Each
  write is synced before the next, and before the plan counts as done.
- A lookup takes a lock before it reads. Outside a draft, a block is only written under the file's
  exclusive lock.
- The code that `get`, `scan`, `list`, `check` and a preview run under their lock prints nothing.
- A `load` only replaces the table once its reader of lines has reported the end, with no failure.

## What's only tested

- That those writes are the plan's steps, that recovery settles the spare, and that a finished draft
  takes the table's place. So it's tests that show nothing is lost to a kill, a power cut, a torn
  write or a failed sync, or comes back through damage after one. The faults are simulated, and
  test/kills.py also kills the real program.
- That `create`, growth, conversion, `load` and `reset` write their settings and pages to the new
  file correctly, and that a `load` or a `reset` starts from the table's copy or its conversion.
- That a change through one form is seen through both from end to end, that each dropped place is
  printed before a conversion takes effect, and that `list` and a reset see an unconverted table's
  items as its conversion will have them. src/two_forms.tests has a slow model, and test/older.py
  converts a large table in the earlier format.
- That a lookup holds its lock on the table while it reads, and that the locks are enough to keep
  the table still for a lookup, a plan, growth or a reset.
- That a reader has let go of its lock before it waits on its output. test/stalled_readers.py stalls
  each one.
- That the reader of lines gets to the real end of its input, and refuses a file that changes.
  test/input.py changes one under the real program.
- That `check` reports a page that can't be read, and that the next writer repairs it from the
  spare.
- How often a search reads a page, and which of the shortest chains it takes. Its memory was only
  measured.
- That a writer leaves alone a table that's moved into place while it runs.
- How `put` and `load` string plans and growth together, which is compared with a plain map.
- A reset's reading of its plan and of all the table's records, the lines that a refusal names, and
  the work list's order and text. So it's tests that show that the printed list is the difference
  between the two tables, and that a reset is all or nothing. src/reset.tests has a slow model.
- `list` and its rescues, `check`, the command line and what it prints, and that the file's format
  stays the same. test/readme.py runs the examples on this page.

## What's checked at run time

- Each block's checksum, and each page's number and count of records, on every read. Damage that
  leaves a valid CRC-32C isn't noticed there.
- `list`, `check` and `reset` test that each record is well formed and on its own pages, that a
  converted table has no short form, and that copies agree. Lookups and other writers rely on that.
  If the header is lost, `list` can't test which pages are a record's own.

## Tables from an earlier version

An earlier version of the program took a barcode's two forms for different items, so a table that it
made has to be converted once. The table's next `put`, `delete`, `load`, `reset` or `grow` does
that, all or nothing. Until then, `get` and `scan` find a barcode only in the form that was saved,
and say so on standard error after a miss, as `check` does. A `scan` says it only once. To convert a
table now, load nothing into it, which is harmless if it needs no converting:

    $ ./cuckoo shop load < /dev/null

If an item was saved in both forms with different places, the table doesn't say which is the newer.
The long form's is kept, and the other is dropped and named on standard error, in a line such as
`cuckoo: one item, two places: 0012345678905 7 B wins over 012345678905 1 A`. Look at those shelves,
and `put` any that are wrong. `check` and `list` print the same lines beforehand, and change
nothing.

A conversion needs disk space for a second table, and a table with no damage. Earlier versions of
the program refuse a converted or a new table as damaged, so restart any `scan` that's running one.

## Speed and memory

With five million records in the system's cache, a scan took 8 µs, a `load` of them all 33 s, and
doubling their 512 MB file 2 s. Converting five million short forms took 23 s and 13 MB, as loading
them did.

Only `list`, `check` and `reset` hold the records in memory, at about 170 bytes each. A `reset`
holds its plan and its work list too. A plan of 100,000 lines that moved nearly all of a million
records took 6 s, about as long as loading them, and 340 MB.

A wide search, from `create --max-moves 3` or more, costs most when the table is nearly full, since
one `put` may then cover all of it. It reads each page that it reaches at most twice, and keeps
about 1 KB for each, or more if chains are long. At a limit of 4, a `put` into a full table of 67 MB
took 0.2 s and 17 MB. A `load` makes many such searches before each doubling, so five million
records took twice as long as at the default limit of 2, and 73 MB instead of 13.

## Finding your way in the code

- src/options.stet declares the command line, src/commands.stet has a function for each command, and
  src/messages.stet has the wording of errors and the exit codes.
- src/store.stet holds the locks, and takes each change from its plan to the disk.
- src/cuckoo.stet looks barcodes up and plans changes, and src/chain.stet searches for chains.
- src/table_file.stet writes a plan one protected page at a time. src/table_file/ has the ways that
  `check` and `list` read.
- src/draft.stet puts a whole new table in the old one's place, and src/draft/ fills it.
- src/input.stet reads the lines of a `load` or a `reset`, and refuses an input file that changes.
- src/reset_plan.stet reads a reset's plan, and src/work_list.stet works out what it changes.
- src/forms.stet gives a barcode's long form. A table of version 2 has no short ones, so one item
  still has just two pages. src/draft/conversion.stet converts a table of version 1.
- src/model.stet and the files that end in _model.stet define the terms of the claims, and
  src/proofs/ has the lemmas.
- The tests share the helpers in src/fixtures.tests and src/scenes.tests, and the scripts share
  test/program.py.

`stet prove --thorough` proves the claims, and `stet test --thorough --scripts` runs all the tests.
