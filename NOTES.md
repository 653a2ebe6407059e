# Notes

## Open questions about the spec

None.

## Rules that must always hold

1. A scan gives the aisle and shelf that were last saved for that barcode, or says that there are
   none. Making room for one item never loses or changes another.
2. A scan reads at most two bucket pages and the reserve.
3. A kill, a power cut or a half-written page loses nothing that was reported as saved. The change
   that was under way is either made or not made.
4. A duplicate left by a kill never brings back an old shelf or a deleted barcode.
5. The chain that makes room is a shortest one within the search limit, and a record only goes to
   the reserve if there's no such chain.
6. A damaged page is reported. It never passes for a shelf, or for "not found".
7. Damage to one part of the file never keeps `list` from the records of the rest.
8. The work list of a reset that succeeds is exactly the difference between the table before and
   after it, with each changed item once. All of it is written before the change takes effect.
9. Whenever a reset is killed or fails, all of it is made or none, and no scan sees part of one.
10. A preview changes no file.
11. A barcode of exactly 12 digits and the same digits after one more `0` are two forms of one item.
    A change made through either is seen through both.
12. No other two barcodes are ever taken for the same item.
13. A `load` that exits with 0 has read its input to the end.
14. Nobody's unread `scan` output keeps a change from being saved.

## Other rules

- The search limit is the most moves that a chain may have, and is chosen when the table is created.
  If any chain of that many moves or fewer exists, one is found.
- The table doubles when a record has no chain and the reserve is full, or when someone asks. It
  never shrinks.
- A kill includes a power cut. The disk has to keep what it has synced, and not harm one page while
  it writes another.
- If a killed change got as far as a page's spare copy, and that page is damaged before the next
  writer, the change counts as made, though an earlier scan didn't show it. `check` reports the
  page.
- A waiting writer doesn't hold new readers back, so no scan queues behind a long `list`. Readers
  that keep overlapping keep a writer out for as long as they last.
- A page that's whole but out of date isn't noticed. If the disk drops a write, or `cp` copies a
  table while it's being changed, an old shelf can come back or a record go missing, and `check`
  passes.
- The last line of a `load` may lack its newline. So if a pipe's writer dies in the middle of
  `123 7 top`, the shelf is saved as `to`, with exit code 0.
- If the file that's the input of a `load` or a `reset` changes between the command's start and the
  end of its reading, the command fails with 3 and changes nothing. That's judged by the file's size
  and time. A file that's partly read already, or open for writing too, is read like a pipe, so a
  change to it isn't noticed.
- Control characters are refused in a barcode, and that includes the GS that scanners send between
  the fields of some GS1-128 codes. Other invisible characters, such as a zero-width space, are
  kept, and make a different barcode that looks the same.
- A barcode has at most 48 bytes, and an aisle and a shelf at most 16 each.
- Apart from rule 11, barcodes are compared byte for byte, so leading zeros and case matter, and
  `list` sorts them as bytes. Check digits aren't verified. No field may have a space or a control
  character.
- `get`, `scan` and `delete` name a barcode in the form that was asked for. `list`, the work list,
  `--explain` and the refusal of a plan's `delete` use the 13-digit form, and lists are sorted by
  it.
- A plan with a line for each form of a barcode has a repeated line.
- Until a writer converts an older table, `get` and `scan` find only the form that was saved. Each
  form has its own pages there, so a search for both would break rule 2.
- If an older table has an item in both forms, in different places, the 13-digit form's place
  counts. The other is named on standard error, and the conversion drops it.
- An older table is converted, all or nothing, by the first `put`, `delete` or `grow`, or the first
  `load` or `reset` that succeeds, even one that changes no item. `list`, `check` and a preview show
  its items as they will be then, so a dropped place isn't on a reset's work list.
- A conversion names each place that it drops before it takes effect. If standard error can't be
  written, it changes nothing, and its command exits with 101.
- A damaged older table can't be converted, so a `put` of a barcode with two forms fails with 4,
  wherever the damage is. A `delete` of one, by either form, only fails so if the reserve or a page
  of either form is damaged, or both forms are saved. Other changes by `put` and `delete` are made
  in place, and leave the table unconverted.
- A byte-order mark is dropped from the start of the input. A barcode that still begins with one, as
  where two files were joined, is refused. One that's already in a table is listed, and can be
  deleted.
- A change whose command was killed or failed may have been made. The next `put`, `delete`, `load`,
  `reset` or `grow` settles that for good, even if it changes nothing itself. Until then, a power
  cut can still undo the change, and damage to its page can still complete it.
- A duplicate keeps its slot until its barcode is put or deleted, a reset changes its place, or a
  chain needs the room. Erasing it then counts as one move.
- A record stays in the reserve even if a delete frees a slot for it. Growth places it afresh, and
  it only waits again if it has no chain in the larger table either.
- In a `load`, a later line replaces an earlier one with the same barcode, in either form. `load`
  and `scan` skip blank lines. `scan` exits with the highest code that a `get` of one of its
  barcodes would have.
- Writers wait their turn with no time limit, even behind a `load` that's waiting for its input.
- A writer stays with the folder that it began in, even if that's moved. It refuses a `table` that's
  a symbolic link, though the folder may be one.
- If another program replaces or changes `table` during growth, conversion, a `load` or a `reset`,
  the command fails with 3 and leaves that file alone. It can't see a change in the instant before
  its own rename, so restore or copy a table under the writers' lock, as in
  `flock DIR mv backup DIR/table`.
- Growth, conversion, `load` and a `reset` that changes something need disk space for the new table
  beside the old one. After a kill, the next writer removes their unfinished file, table.draft.
- Only the page that was written last can be repaired, which the next writer does. Meanwhile `get`,
  `scan`, `list` and a preview answer from its spare copy, and `check` reports it with exit code 4,
  even if it was a power cut that tore it. A read error on that page counts as damage to it. A
  repair that the disk accepts is taken to have worked.
- A read error on the spare itself fails `check` and every writer with 3.
- Other damage fails the commands that read that page, including growth and `load`. To rescue the
  rest, `list` it into a new table.
- A damaged header or a file of the wrong size fails every command, and only `list` gets any records
  from it. After a block that the disk can't read, and that the spare doesn't hold, `list` exits
  with 3, or 4 if it found damage too.
- If a file's header or last page isn't whole in its place, `list` looks for each page in every
  block, and takes the copy that's nearest to the page's own place. Otherwise a page that's out of
  its place is a stray, and isn't listed.
- A reset is refused for any damage that `list` would report, even if its plan is only `end`.
- Aisles and shelves are matched byte for byte, so `07` isn't `7`.
- A reset prints its work list once the new table is on the disk, and keeps its turn until the list
  is written. It can still be killed or fail after that, so only exit code 0 vouches for the list.
- A work list that can't be written gives exit code 101, as for any lost output, even if the reader
  only closed its pipe.
- A work list is handed whole to standard output before the change, but a file behind that isn't
  synced, and a pipe's reader may never read what it was sent.
- A reset's turn begins once its whole plan has been read. So a plan that arrives slowly holds up no
  writer, and it speaks of the table as it is by then.
- `list AISLE` reports a bad label before damage, as `get` does a bad barcode.
- A preview reads as `list` does. It doesn't wait for a `load` or a `reset` that's under way, and it
  can't foresee a failure to write, such as a full disk.
- A `scan` that's left running answers each barcode from the table as it is then, so its answers
  turn from the old places to the new ones when a reset takes effect.
