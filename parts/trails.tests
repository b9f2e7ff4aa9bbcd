// A heap of 20-word objects, as far as their headers go, with room for two groups of trails.
type Walker { words: List<Int>, trails: Trails }

fn Walker.new() -> Walker {
  Walker { words: List.filled(1 << 16, header.pack(1, 20)), trails: Trails(1 << 16) }
}

// Returns the lines that entering the record prefetched, and then passes the given objects.
fn Walker.visit(edit self, position: Int, record: Int, addresses: [Int]) -> List<Int> {
  @trails.enter(@words, position, record)
  trail = @trails.trails[@trails.current]
  remembered = if @trails.stops_passed == 0 { trail.size } else { 0 }
  lines = trail.stops[..remembered].map(stop => first_word(stop))
  for address in addresses { @trails.pass(@words, address) }
  lines
}

fn walker_who_knows(addresses: [Int]) -> Walker {
  var walker = Walker()
  for _ in 0..2 {
    expect walker.visit(position: 5, record: 800, addresses).is_empty()
  }

  walker
}

test "an entry remembers where it led, even after a shorter visit" {
  var walker = walker_who_knows([80, 1603, 240])
  expect walker.visit(5, 800, [80]) == [80, 1600, 240]
  expect walker.visit(6, 900, [8]).is_empty()
  expect walker.visit(5, 800, []) == [80, 1600, 240]
}

test "an entry's new record starts a new trail" {
  var walker = walker_who_knows([80, 160])
  expect walker.visit(5, 808, [16]).is_empty()
  expect walker.visit(5, 808, []) == [16]
}

test "a long chain leaves its first objects" {
  chain = List.filled_by(40, index => 24 * index)
  var walker = walker_who_knows(chain)
  walker.trails.link(walker.words, 8)
  expect walker.visit(5, 800, []) == chain[..max_stops]
}

test "a new head joins the trail, and the old one isn't repeated" {
  var walker = walker_who_knows([80, 160])
  _ = walker.visit(5, 800, [80])
  for address in [80, 400] { walker.trails.link(walker.words, address) }
  expect walker.visit(5, 800, []) == [400, 80, 160]
}

test "what's reached from a root isn't added to the last trail" {
  var walker = walker_who_knows([80])
  walker.trails.leave()
  walker.trails.pass(walker.words, 160)
  expect walker.visit(5, 800, []) == [80]
}

test "an index whose records lead nowhere takes no trails" {
  var walker = Walker()
  for position in 0..1000 { _ = walker.visit(position, 800, []) }
  expect walker.trails.groups.all(group => group.stretch == -1)
}

test "a busy index takes its trails from one that's gone quiet" {
  var walker = Walker()
  for stretch in 0..20 {
    for _ in 0..2 {
      _ = walker.visit(stretch * stretch_words, 800, [8 * stretch])
    }

    expect walker.visit(stretch * stretch_words, 800, []) == [8 * stretch]
  }
}

test "a stop counts the lines that its object touches" {
  (address, size, more_lines) = each((8, 1, 0), (8, 8, 0), (15, 2, 1), (9, 32, 4), (8, 4096, 7))
  expect stop_at(List.filled(16, header.pack(0, size)), address) == 8 + more_lines
}
