// Gets memory from the system, and into the cache, in ways that keep nobody waiting long.

// The words in a line of the processor's cache.
pub const line_words = 8

// `List.filled` would leave a list of zeros to be mapped as it's first used, and in small pages.
// One that's grown is written at once, and gets huge pages if it's large, which are quicker to
// read.
pub fn mapped<T: Copy>(size: Size, item: T) -> List<T> {
  var items = List<T>()
  items.reserve(size)
  items.grow_by(size, item)
  items
}

// Returns an empty list that can grow to `size` without being copied, and that takes memory only as
// it does. `reserve` would ask for huge pages, and a step would wait for each one to be cleared.
pub fn room_for<T: Copy>(size: Size, zero: T) -> List<T> {
  var items = List.filled(size, zero)
  items.clear()
  items
}

pub inline fn prefetch_run(words: [Int], start: Int, size: Size) {
  for offset in 0..size by line_words { words.prefetch(start + offset) }
}
