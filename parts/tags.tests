test "the first and last addresses survive tagging, and neither looks empty" {
  address = each(0, (1 << 56) - 1)
  word = tagged(address, each(Color.all))
  expect address_of(word) == address and word != null
}

test "only a reference of the good color passes the bit test" {
  bad_mask = bad_mask_for(:marked_odd)
  expect not needs_repair(tagged(40, :marked_odd), bad_mask)
  expect needs_repair(tagged(40, each(Color.marked_even, :remapped)), bad_mask)
}
