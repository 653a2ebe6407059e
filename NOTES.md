# Notes

## Open questions about the spec

- **What is "the search limit"?** It's taken to be the most moves that a chain may have, chosen
  when the table is created. If any chain of that many moves or fewer exists, one is found.
- **When does the table grow?** It doubles when a record has no chain and the reserve is full, or
  when someone asks. It never shrinks.
- **Does "a kill" include a power cut?** It's taken to, since protecting a page write is mostly for
  that. The disk has to keep what it has synced, and not harm one page while it writes another.
- **How long are barcodes, aisles and shelves?** The spec doesn't say, but one record can only take
  another's place if all slots are one size. A barcode gets 48 bytes, as the longest GS1-128 needs,
  and an aisle and a shelf get 16 each.

## Rules that must always hold

1. A scan gives the aisle and shelf that were last saved for that barcode, or says that there are
   none. Making room for one item never loses or changes another.
2. A scan reads at most two bucket pages and the reserve.
3. A kill, a power cut or a half-written page loses nothing that was reported as saved. The change
   that was under way is either made or not made.
4. A duplicate left by a kill never brings back an old shelf or a deleted barcode.
5. The chain that makes room is a shortest one within the search limit, and a record only goes to
   the reserve if there's no such chain.
6. A damaged page is reported. It never passes for a shelf, or for "not found".
