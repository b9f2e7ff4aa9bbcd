test "a pacer that's never given what it asks for goes on asking" (
  last_cycle_work: Size,
  words_to_allocate: Size,
  share: Share,
) {
  var pacer = Pacer(), asked = 0
  pacer.count_work(last_cycle_work)
  pacer.end_cycle()
  for _ in 0..300 {
    budget = pacer.next_budget(words_to_allocate, share)
    expect budget >= asked
    asked = budget
  }
}
