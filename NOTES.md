# Notes

## Open questions about the spec

- **What is "the search limit"?** It's taken to be the most moves that a chain may have, chosen
  when the table is created. If any chain of that many moves or fewer exists, one is found.
- **When does the table grow?** It doubles when a record has no chain and the reserve is full, or
  when someone asks. It never shrinks.
- **Does "a kill" include a power cut?** It's taken to, since protecting a page write is mostly for
  that. The disk has to keep what it has synced, and not harm one page while it writes another.
- **What if a page is damaged after a kill, and before the next writer?** If the killed change had
  got as far as that page's spare copy, the file looks just as it does after a half-written page. So
  the change then counts as made, as rule 3 allows, though an earlier scan didn't show it. `check`
  reports the page. Refusing the scan instead would make every half-written page an outage.
- **Should a waiting writer hold new readers back?** It doesn't, so that no scan queues behind a
  long `list`. But readers that keep overlapping then keep a writer out for as long as they last.
  Three `check` loops did that on four cores, and so did 32 scanners that were never idle.
- **Must a page that's whole, but out of date, be noticed?** It isn't. If the disk drops a write, or
  `cp` copies a table while it's being changed, an old shelf can come back or a record go missing,
  and `check` passes. Noticing would take a list of each page's version, and so a new file format.
- **May the last line of a `load` lack its newline?** It may, as in many hand-made files. So if a
  pipe's writer dies in the middle of `123 7 top`, the shelf is saved as `to`, with exit code 0.
- **Which invisible characters belong in a barcode?** Control characters are refused, and that
  includes the GS that scanners send between the fields of some GS1-128 codes. Others, such as a
  pasted zero-width space, are kept, and make a different barcode that looks the same.
- **How long are barcodes, aisles and shelves?** The spec doesn't say, but one record can only take
  another's place if all slots are one size. A barcode gets 48 bytes, as the longest GS1-128 needs,
  and an aisle and a shelf get 16 each.

## Rules that must always hold

1. A scan gives the aisle and shelf that were last saved for that barcode, or says that there are
   none. Making room for one item never loses or changes another.
2. A scan reads at most two bucket pages and the reserve.
3. A kill, a power cut or a half-written page loses nothing that was reported as saved. The change
   that was under way is either made or not made.
4. A duplicate left by a kill never brings back an old shelf or a deleted barcode.
5. The chain that makes room is a shortest one within the search limit, and a record only goes to
   the reserve if there's no such chain.
6. A damaged page is reported. It never passes for a shelf, or for "not found".
7. Damage to one part of the file never keeps `list` from the records of the rest.

## Other rules

- Barcodes are compared byte for byte, so leading zeros and case matter, and `list` sorts them as
  bytes. Check digits aren't verified. No field may have a space or a control character.
- A byte-order mark is dropped from the start of the input. A barcode that still begins with one, as
  where two files were joined, is refused. One that's already in a table is listed, and can be
  deleted.
- A change whose command was killed or failed may have been made. The next `put`, `delete`, `load`
  or `grow` settles that for good, even if it changes nothing itself. Until then, a power cut can
  still undo the change, and damage to its page can still complete it.
- A duplicate keeps its slot until its barcode is put or deleted, or a chain needs the room. Erasing
  it then counts as one move.
- A record stays in the reserve even if a delete frees a slot for it. Growth places it afresh, and
  it only waits again if it has no chain in the larger table either.
- In a `load`, a later line replaces an earlier one with the same barcode. `load` and `scan` skip
  blank lines. `scan` exits with the highest code that a `get` of one of its barcodes would have.
- Writers wait their turn with no time limit, even behind a `load` that's waiting for its input.
- A writer stays with the folder that it began in, even if that's moved. It refuses a `table` that's
  a symbolic link, though the folder may be one.
- If another program replaces or changes `table` during growth or a `load`, the command fails with 3
  and leaves that file alone. It can't see a change in the instant before its own rename, so restore
  or copy a table under the writers' lock, as in `flock DIR mv backup DIR/table`.
- Growth and `load` need disk space for the new table beside the old one. After a kill, the next
  writer removes their unfinished file, table.draft.
- Only the page that was written last can be repaired, which the next writer does. Meanwhile `get`,
  `scan` and `list` answer from its spare copy, and `check` reports it with exit code 4, even if it
  was a power cut that tore it.
- Other damage fails the commands that read that page, including growth and `load`. To rescue the
  rest, `list` it into a new table.
- A damaged header or a file of the wrong size fails every command, and only `list` gets any records
  from it. After a block that the disk can't read, `list` exits with 3, or 4 if it found damage too.
