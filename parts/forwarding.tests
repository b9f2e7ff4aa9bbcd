test "a table sends live words to consecutive addresses" (marks: [u64; 4], destination: u32) {
  var forwarding = Forwarding(3, 256), next = Int(destination)
  forwarding.add_table(1, marks, destination)
  for offset in 0..256 {
    if ((marks[offset / 64] >> (offset % 64)) & 1) == 0 { continue }
    expect forwarding.new_address(256 + offset) == next
    next += 1
  }
}

test "the words after a jump go on from another address" (
  marks: [u64; 4],
  first: u32,
  cut: u8,
  second: u32,
) {
  live = List.filled_by(256, offset => offset).filter(offset => bitmap.has(marks, offset))
  (before, after) = (live.filter(offset => offset < cut), live.filter(offset => offset >= cut))
  var forwarding = Forwarding(3, 256)
  jump = Jump { from: 256 + Int(cut), distance: Int(second) - first - before.size }
  forwarding.add_table(1, marks, first, jump)
  for rank, offset in before { expect forwarding.new_address(256 + offset) == first + rank }
  for rank, offset in after { expect forwarding.new_address(256 + offset) == second + rank }
}

test "a page's next table doesn't keep its last one's jump" {
  var forwarding = Forwarding(3, 64)
  forwarding.add_table(1, [3], 10, Jump { from: 65, distance: 100 })
  expect forwarding.new_address(65) == 111 and forwarding.release_table()
  forwarding.add_table(1, [3], 10)
  expect forwarding.new_address(65) == 11
}

test "a page forwards only while it has a table" {
  var forwarding = Forwarding(3, 64)
  forwarding.add_table(1, [u64.max_value()], 1000)
  expect forwarding.new_address(63) is none and forwarding.new_address(128) is none
  expect forwarding.new_address(64) == 1000 and forwarding.new_address(127) == 1063

  expect forwarding.release_table()
  expect forwarding.new_address(64) is none and forwarding.held.is_empty()
  expect not forwarding.release_table()
}

test "a table keeps its answers while later ones come and go" {
  var forwarding = Forwarding(3, 128)
  forwarding.add_table(2, [1, 1], 10)
  forwarding.add_table(0, [3, 1], 20)
  expect forwarding.release_table()
  forwarding.add_table(1, [7, 1], 30)
  expect forwarding.new_address(64) is none
  expect forwarding.new_address(128 + 64) == 33 and forwarding.new_address(256 + 64) == 11
}
