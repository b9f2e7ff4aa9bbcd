test "a run changes just its own bits, wherever it starts and ends" {
  start = each(0, 1, 63, 64, 65)
  size = each(1, 2, 62, 63, 64, 65, 127)
  var ones = [u64(0); 3], zeros = [u64.max_value(); 3]
  set_run(edit ones, start, size)
  clear_run(edit zeros, start, size)
  expect count(ones) == size and first_gap(zeros) == start
  for index in 0..192 {
    is_in_run = start <= index < start + size
    expect has(ones, index) == is_in_run and has(zeros, index) != is_in_run
  }
}

test "setting a bit leaves the others alone" {
  var blocks = [u64(0); 2]
  for index in [0, 63, 64, 64] { set(edit blocks, index) }
  expect blocks == [0x8000_0000_0000_0001, 1]
}

test "a full bitmap's first gap is at its end" { expect first_gap([u64.max_value(); 2]) == 128 }

test "the next set bit is found from anywhere before it" {
  var blocks = [u64(0); 4]
  indexes = [0, 5, 63, 64, 255]
  for index in indexes { set(edit blocks, index) }
  for start in 0..256 {
    expect next_set(blocks, start) == indexes.first_where(at => at >= start)
  }
}
