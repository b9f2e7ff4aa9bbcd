// Remembers where each entry of an index led last time, so that it can all be prefetched at once.
//
// A dispatcher loads a record from an index, and then follows its references, and each of those
// waits for memory before the next is known. A trail lists the objects that were reached. It's only
// ever used to prefetch, so one that's wrong or out of date costs time, and can't change an answer.
//
// To keep it so, the fields are private, and no public method returns or edits anything else. Nor
// may one panic, so a position or an address that's outside the heap is passed over.

import ./header
import ./memory { line_words }

// An object with at least this many references counts as an index.
pub const index_width = 32

// With this many stops, a trail fills one line of the processor's cache.
const max_stops = 15

// Trails are handed out in groups, one group to each stretch of this many words that needs them.
const stretch_words = 128
const heap_words_per_trail = 256

// An object's first cache line, as an address, plus up to 7 for the lines that follow. It only
// keeps an address's low 32 bits, so in a heap of over 32 GiB some prefetches are wasted.
type Stop = u32
type StopCount = u8 where it <= max_stops

// `record` has the low bits of the record's address, to notice when the entry gets another.
data Trail { record: u16 = 0, size: StopCount = 0, stops: [Stop; max_stops] = [0; max_stops] }

data Group { stretch: Int = -1, is_used: Bool = false }

pub type Trails {
  trails: List<Trail>,
  groups: List<Group>,
  // The group that each stretch was last given, which another may have taken since.
  group_of: List<u32>,
  last_group: Size = 0,
  // The trail that's being followed, and how far. Nothing is recorded at `max_stops`.
  current: Size = 0,
  stops_passed: StopCount = max_stops,
  // The stretch of the last entry that was loaded, if it has no trails yet.
  waiting: Size? = none,
}
  claim 0 < @groups.size <= 1 << 32 and @trails.size == @groups.size * stretch_words
  claim every group in @group_of { group < @groups.size }
  claim @current < @trails.size and (@waiting else -1) < @group_of.size

pub fn Trails.new(word_count: Size) -> Trails {
  require 0 < word_count <= 1 << 47

  group_count = word_count.ceil_div(heap_words_per_trail * stretch_words)
  Trails {
    trails: memory.mapped(group_count * stretch_words, Trail {}),
    groups: memory.mapped(group_count, Group {}),
    group_of: memory.mapped(word_count.ceil_div(stretch_words), u32(0)),
  }
}

// Call this when the index's entry at `position` has led to the record at `address`.
pub inline fn Trails.enter(edit self, words: [Int], position: Size, address: Size) {
  claim never panics

  for line in 0..3 { words.prefetch(address + line * (line_words - 1)) }
  stretch = position / stretch_words
  group = Int(@group_of.get(stretch) else return)
  if @groups[group].stretch != stretch {
    @stops_passed = max_stops
    @waiting = stretch
    return
  }

  @groups[group].is_used = true
  @current = group * stretch_words + position % stretch_words
  @stops_passed = 0
  @waiting = none
  edit trail = @trails[@current]
  if trail.record != u16.wrap(address) { trail = Trail { record: u16.wrap(address) } }
  for stop in trail.stops[..trail.size] { prefetch(words, stop) }
}

// Call this when a field that isn't an index's has led to the object at `address`.
pub inline fn Trails.pass(edit self, words: [Int], address: Size) {
  claim never panics

  if @stops_passed < max_stops {
    edit trail = @trails[@current]

    // Most visits repeat the last. Those needn't wait for the header, or write to the trail.
    if not trail.has_stop(@stops_passed, address) {
      trail.stops[@stops_passed] = stop_at(words, address)
      trail.size = max(trail.size, @stops_passed + 1)
    }

    @stops_passed += 1
  } else if @waiting is some(stretch) {
    @assign_group(stretch)
  }
}

// Call this when the object at `address` has been stored in a field, since the next visit may well
// reach it. A chain's old head is stored again behind its new one, and is on the trail already.
pub inline fn Trails.link(edit self, words: [Int], address: Size) {
  claim never panics

  if @stops_passed == max_stops { return }
  edit trail = @trails[@current]
  if trail.has_stop(0, address) { return }
  earlier = trail.stops
  for at in 1..max_stops { trail.stops[at] = earlier[at - 1] }
  trail.stops[0] = stop_at(words, address)
  trail.size = min(trail.size + 1, max_stops)
}

// Call this when a dispatcher starts again from a root.
pub inline fn Trails.leave(edit self) {
  claim never panics

  @stops_passed = max_stops
  @waiting = none
}

// Takes the next group that hasn't been used since this last looked at it. It only looks at a few,
// so that no load takes long.
fn Trails.assign_group(edit self, stretch: Size) {
  require stretch < @group_of.size

  @waiting = none
  for _ in 0..8 {
    @last_group = (@last_group + 1) % @groups.size
    if replace(edit @groups[@last_group].is_used, false) { continue }
    @groups[@last_group] = Group { stretch, is_used: true }
    @group_of[stretch] = u32(@last_group)
    return
  }
}

inline fn stop_at(words: [Int], address: Size) -> Stop {
  offset = address % line_words
  more_lines = (offset + header.object_size(words.get(address) else 0) - 1) / line_words
  u32.wrap(address - offset + min(more_lines, line_words - 1))
}

fn first_word(stop: Stop) -> Int { stop - stop % line_words }

fn Trail.has_stop(self, at: Size, address: Size) -> Bool {
  at < @size and @stops[at] / line_words == address / line_words
}

inline fn prefetch(words: [Int], stop: Stop) {
  // Asking for the last line again is cheaper than a loop whose length can't be predicted.
  for line in 0..5 {
    words.prefetch(first_word(stop) + line_words * min(line, stop % line_words))
  }
}
