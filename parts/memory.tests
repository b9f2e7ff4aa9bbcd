import sim

test "a list that has room allocates nothing as it grows" {
  var items = room_for(1000, 0)
  expect items.is_empty()
  expect sim.bytes_allocated(() => {
    for item in 0..1000 { items.push(item) }
  }) == 0
}
