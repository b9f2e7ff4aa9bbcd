// Returns the addresses that the scout is waiting for after each of three rounds.
fn leads_by_round(words: [Int], unscanned: [Int], forwarding: Forwarding) -> List<List<Int>> {
  terrain = Terrain {
    words,
    marks: [0, 0],
    unscanned,
    forwarding,
    good_color: :marked_even,
    stale_color: :marked_odd,
    bad_mask: tags.bad_mask_for(:marked_even),
  }

  var scout = Scout()
  scout.start_from_top(unscanned)
  List.filled_by(3, _ => {
    for _ in 0..scans_per_round { scout.keep_ahead(terrain) }
    List.filled_by(scout.lead_count, at => {
      tags.address_of(scout.leads[(scout.first_lead + at) % max_leads])
    })
  })
}

test "each round goes one object further along each chain, or through a stale reference's table" {
  var words = List.filled(128, 0), forwarding = Forwarding(2, 64)
  forwarding.add_table(1, [0b11], destination: 40)
  words[0..2].copy_from([header.pack(1, 2), tags.tagged(10, :remapped)])
  words[2..4].copy_from([header.pack(1, 2), tags.tagged(64, :marked_odd)])
  words[10..12].copy_from([header.pack(1, 2), tags.tagged(20, :remapped)])
  expect leads_by_round(words, [0, 2], forwarding) == [[2, 0], [64, 10], [40, 20]]
}

test "what lies outside the heap is skipped" {
  var words = List.filled(128, tags.tagged(128, :marked_odd))
  words[126] = header.pack(8, 9)
  expect leads_by_round(words, [-1, 126, 128], Forwarding(2, 64)) == [[126], [], []]
}
