test "each incident has as many notes as it counts, after a short day" {
  set_time_limit(120s)
  var center = Center(incident_count: 1000)
  _ = center.run(operations: 40_000)
  expect center.heap.report().totals.cycles >= 3
  for number in 0..1000 {
    incident = center.incident(number)
    var notes = 0, next = center.heap.load(incident, notes_field)
    while next is some(note) {
      notes += 1
      next = center.heap.load(note, 0)
    }

    expect notes == center.heap.value(incident, note_count_field)
  }
}
