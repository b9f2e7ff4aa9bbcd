test "each incident has as many notes as it counts, after a short day" {
  set_time_limit(120s)
  (page_count, is_paced) = each((usual_page_count(1000), false), (40, true))
  day = Day { operations: 40_000, incident_count: 1000, page_count, is_paced }
  var center = Center(day)
  _ = center.run(day.operations)
  expect center.heap.report().totals.cycles >= 3
  for number in 0..1000 {
    incident = center.incident(number)
    var notes = 0, next = center.heap.load(incident, notes_field)
    while next is some(note) {
      notes += 1
      next = center.heap.load(note, 0)
    }

    expect notes == center.heap.value(incident, note_count_field)
  }
}
