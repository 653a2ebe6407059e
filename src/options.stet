// The command line. The comments on these types are the text of --help.
import cli
import ./layout { Layout, Slots, max_half, max_slots }

// Keeps the aisle and shelf of each barcode, in a cuckoo hash file in the folder DIR.
pub data Options { folder: cli.File, command: Command }

pub type Command =
  | create(Create)  // make an empty table
  | put(barcode: Text, aisle: Text, shelf: Text, Put)  // save where a barcode belongs
  | get(barcode: Text)  // print where a barcode belongs
  | scan  // answer each barcode on standard input as it comes
  | delete(barcode: Text)  // forget a barcode
  | load  // put each line of standard input, all or nothing
  | reset(Reset)  // carry out the plan on standard input, all or nothing, and print a work list
  | grow  // double the table, to empty the reserve
  | list(aisle: Text?, shelf: Text?)  // print every record, or those in one place, by barcode
  | check  // look for damage, and count the records

pub type PageCount = Int
  where 2 <= it <= 2 * max_half and it % 2 == 0, "must be an even number from 2 to 2147483648"

pub data Create {
  pages: PageCount = 16,     // bucket pages to start with
  slots: Slots = max_slots,  // records on a bucket page
  reserve: Slots = 16,       // records in the reserve
  max_moves: u8 = 2,         // the longest chain to search for
  seed: u64?,                // the hash's key, which is otherwise random
}

pub data Put {
  explain: Bool,  // print the page writes, in order
}

pub data Reset {
  preview: Bool,  // print the work list, but change nothing
}

pub Options is cli.Cli { folder as "DIR", command as "COMMAND" }
pub Create is cli.Cli { pages as "--pages N" }
pub Put is cli.Cli { explain as "-e --explain" }
pub Reset is cli.Cli

pub fn Create.layout(self) -> Layout {
  Layout {
    half: @pages / 2,
    slots: @slots,
    reserve_slots: @reserve,
    max_moves: @max_moves,
    seed: @seed else Random.bytes(8).load_le64(0),
  }
}
