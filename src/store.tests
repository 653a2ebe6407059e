import system { FakeDisk }
import ./fixtures { item, small_layout }

with Fs, Disk, FileInfo, FileControl = FakeDisk.new()

// Looks item `n` up, and returns the numbers of the blocks that the disk was asked for.
fn blocks_read(n: Int, expected: Record?) -> List<Int> {
  earlier = Disk.read_at.calls.size
  expect get("db", item(n).barcode) == expected
  reads = Disk.read_at.calls[earlier..]
  expect reads.all(call => call.args.at % 4096 == 0 and call.result is some(:ok(4096)))
  reads.map(call => call.args.at / 4096)
}

test "a lookup reads the header and three pages of the disk, and the spare for one that's torn" {
  layout = small_layout(50, 1, 2, 0)
  create("db", layout)
  (first, second) = layout.homes(item(1).barcode)
  expect blocks_read(1, none) == [0, 2 + first, 2 + second, 2]

  _ = put("db", item(1))
  expect blocks_read(1, item(1)) == [0, 2 + first]

  io.open_to_write("db/table").write_at((2 + first) * 4096, "torn")
  expect blocks_read(1, item(1)) == [0, 2 + first, 1]
}
