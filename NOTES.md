# Notes

## Open questions about the spec

None.

## Rules that must always hold

1. A scan gives the aisle and shelf that were last saved for that barcode, or says that there are
   none. Making room for one item never loses or changes another.
2. A scan reads at most two bucket pages and the reserve.
3. A kill, a power cut or a half-written page loses nothing that was reported as saved. The change
   that was under way is either made or not made.
4. A duplicate left by a kill never brings back an old shelf or a deleted barcode.
5. The chain that makes room is a shortest one within the search limit, and a record only goes to
   the reserve if there's no such chain.
6. A damaged page is reported. It never passes for a shelf, or for "not found".
7. Damage to one part of the file never keeps `list` from the records of the rest.
8. The work list of a reset that succeeds is exactly the difference between the table before and
   after it, with each changed item once. All of it is written before the change takes effect.
9. Whenever a reset is killed or fails, all of it is made or none, and no scan sees part of one.
10. A preview changes no file.
11. A barcode of exactly 12 digits and the same digits after one more `0` are two forms of one item.
    A change made through either is seen through both.
12. No other two barcodes are ever taken for the same item.
13. A `load` that exits with 0 has read its input to the end.
14. Nobody's unread `scan` output keeps a change from being saved.

## Other rules

### Barcodes, aisles and shelves

- The GS that scanners send between the fields of some GS1-128 codes is a control character, so it's
  refused. Other invisible characters, such as a zero-width space, are kept, and make a different
  barcode that looks the same.
- Apart from rule 11, barcodes, aisles and shelves are compared byte for byte, so case and leading
  zeros matter, and aisle `07` isn't `7`. Check digits aren't verified.
- `delete` names a barcode in the form that was asked for. A plan and every list go by the 13-digit
  form: a line for each form is a repeated line, a refusal names that form, and barcodes are sorted
  by its bytes.
- A byte-order mark is dropped from the start of the input. A barcode that still begins with one, as
  where two files were joined, is refused. One that's already in a table is listed, and can be
  deleted.
- `get` reports a bad barcode before damage, and `list AISLE` a bad label.

### Input

- `load` and `scan` skip blank lines. In a `load`, a later line replaces an earlier one with the
  same barcode, in either form.
- The last line of a `load` may lack its newline. So if a pipe's writer dies in the middle of
  `123 7 top`, the shelf is saved as `to`, with exit code 0.
- If the file that's the input of a `load` or a `reset` changes between the command's start and the
  end of its reading, the command fails with 3 and changes nothing. That's judged by the file's size
  and time. A file that's partly read already, or open for writing too, is read like a pipe, so a
  change to it isn't noticed.
- A `scan` answers each barcode from the table as it is then, even just after a reset. It exits with
  the highest code that a `get` of one of its barcodes would have.

### Room in the table

- The search limit is the most moves that a chain may have, and is fixed when the table is created.
- A duplicate keeps its slot until its barcode is put or deleted, a reset changes its place, or a
  chain needs the room. Erasing it then counts as one move.
- A record stays in the reserve even if a delete frees a slot for it. Growth places it afresh, and
  it only waits again if it has no chain in the larger table either. The table never shrinks.
- Growth, conversion, `load` and a `reset` that changes something need disk space for the new table
  beside the old one. After a kill, the next writer removes their unfinished file, table.draft.

### Taking turns

- Writers wait their turn with no time limit, even behind a `load` that's waiting for its input.
- A waiting writer doesn't hold new readers back, so no scan queues behind a long `list`. Readers
  that keep overlapping keep a writer out for as long as they last.
- A reset's turn begins once its whole plan has been read. So a plan that arrives slowly holds up no
  writer, and it speaks of the table as it is by then.
- A writer stays with the folder that it began in, even if that's moved. It refuses a `table` that's
  a symbolic link, though the folder may be one.
- If another program replaces or changes `table` during growth, conversion, a `load` or a `reset`,
  the command fails with 3 and leaves that file alone. It can't see a change in the instant before
  its own rename.

### Kills and damage

- A kill includes a power cut. The disk has to keep what it has synced, and not harm one page while
  it writes another. A page that's whole but out of date isn't noticed. So if the disk drops a
  write, an old shelf can come back or a record go missing, and `check` passes.
- A change whose command was killed or failed may have been made. The next `put`, `delete`, `load`,
  `reset` or `grow` settles that for good, even if it changes nothing itself. Until then, a power
  cut can still undo the change. And if it got as far as the spare, damage to its page completes it,
  though an earlier scan didn't show it.
- The spare stands in for the page that was written last, and no other, if that's torn, damaged or
  can't be read. `get`, `scan`, `list` and a preview answer from it, and `check` reports the page
  with exit code 4, until the next writer repairs it. A repair that the disk accepts is taken to
  have worked. A read error on the spare itself fails `check` and every writer with 3.
- Any other damaged page fails the commands that read it, including growth and `load`. A damaged
  header or a file of the wrong size fails every command, and only `list` gets any records from it.
  After a block that the disk can't read, and that the spare doesn't hold, `list` exits with 3, or 4
  if it found damage too.
- If a file's header or last page isn't whole in its place, `list` looks for each page in every
  block, and takes the copy that's nearest to the page's own place. Otherwise a page that's out of
  its place is a stray, and isn't listed.

### Resets

- A reset is refused for any damage that `list` would report, even if its plan is only `end`.
- A reset prints its work list once the new table is on the disk, and keeps its turn until all of
  the list has been handed to standard output. If it can't be, even because the reader closed its
  pipe, the exit code is 101. A file behind standard output isn't synced.
- A preview reads as `list` does. It doesn't wait for a `load` or a `reset` that's under way, and it
  can't foresee a failure to write, such as a full disk.

### Older tables

- An older table is converted even by a writer that changes no item, but not by a `load` or a
  `reset` that's refused. The conversion names each place that it drops before it takes effect, and
  if standard error can't be written, it changes nothing and its command exits with 101. `list`,
  `check` and a preview show the items as they will be afterward, so a dropped place isn't on a
  reset's work list.
- An older table that's too damaged to convert is changed in place, and stays unconverted, unless
  the change may involve both forms of an item. Then it fails with 4. For a `put`, that's any
  barcode with two forms, wherever the damage is. For a `delete`, by either form, it's only if both
  forms are saved, or the reserve or a page of either form is damaged.
