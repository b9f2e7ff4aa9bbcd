// A call center whose records sit on shelves, and are replaced at random. So its pages are seldom
// empty, and room has to come from moves.

import healheap { Heap, Root }
import random
import ./helpers { at_root }

pub data Stock {
  // The most that the shelves and their records may take.
  words: Int,
  shelf_size: Int,
  // The smallest record's size, and the largest's.
  sizes: (Int, Int),
  // References cost more than values, since marking reads them.
  has_references: Bool,
}

data Slot { shelf: Root, field: Int, size: Int }

pub type Center { pub heap: Heap, slots: List<Slot> = [], has_references: Bool, rng: random.Rng }

pub fn Center.new(seed: Int, take heap: Heap, stock: Stock) -> Center {
  Stock { words, shelf_size, sizes, has_references } = stock
  var center = Center { heap, has_references, rng: random.new(seed) }, room = words
  while room > shelf_size {
    shelf = center.heap.add_root(center.heap.allocate(shelf_size, 0))
    room -= 1 + shelf_size
    for field in 0..shelf_size {
      slot = Slot { shelf, field, size: center.rng.between(sizes.0, sizes.1) }
      if slot.size > room { return center }
      room -= slot.size
      center.fill(slot)
      center.slots.push(slot)
    }
  }

  center
}

fn Center.fill(edit self, slot: Slot) {
  references = if @has_references { slot.size - 1 } else { 0 }
  record = @heap.allocate(references, values: slot.size - 1 - references)
  @heap.store(at_root(edit @heap, slot.shelf), slot.field, record)
}

// Returns the size that it asked for, whether or not there was room.
pub fn Center.replace_record(edit self) -> Int {
  slot = @slots[@rng.below(@slots.size)]
  @fill(slot) catch :out_of_memory {}
  slot.size
}

pub fn Center.refusals(self) -> Int { @heap.report().refusals }
