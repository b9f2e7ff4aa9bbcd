// The references that are held from outside the heap. They're kept without gaps, so that a pause
// pays for the roots that there are now, and not for the most that there have ever been.

// A slot is reused once its root is removed, but a serial number never is.
pub type Root { slot: Size, serial: Int }

Root is Equal

pub type Roots {
  // The tagged references, in no particular order.
  pub readonly words: List<Int> = [],
  // The root that each word belongs to.
  owners: List<Root> = [],
  // Where each slot's word is.
  positions: List<Size> = [],
  vacant_slots: List<Size> = [],
  next_serial: Int = 0,
}
  claim @owners.size == @words.size
  claim every position, root in @owners {
    @positions.get(root.slot) == position and root.serial < @next_serial
  }
  // No root has a vacant slot, and no slot is vacant twice.
  claim every slot in @vacant_slots {
    slot < @positions.size and every root in @owners { root.slot != slot }
  }
  claim every later in 0..@vacant_slots.size {
    every earlier in 0..later { @vacant_slots[earlier] != @vacant_slots[later] }
  }

// A root's position in `words`, or -1 if it isn't held.
pub spec fn Roots.find(self, root: Root) -> Int {
  opaque

  claim -1 <= result < @words.size

  if @positions.get(root.slot) is some(at) and @owners.get(at) == root { at } else { -1 }
}

pub fn Roots.new() -> Roots {
  claim result.words.is_empty()

  Roots {}
}

pub fn Roots.add(edit self, word: Int) -> Root {
  claim @words == old @words + [word]
  claim (old self).find(result) == -1 and @find(result) == old @words.size
  claim every other: Root { other == result or @find(other) == (old self).find(other) }

  root = Root { slot: @vacant_slots.pop() else @positions.size, serial: @next_serial }
  @next_serial += 1
  @positions.grow_to(root.slot + 1, 0)
  @positions[root.slot] = @words.size
  @words.push(word)
  @owners.push(root)
  root
}

// Returns the root's position in `words`.
pub fn Roots.position_of(self, root: Root) -> Size {
  claim result == @find(root)
  claim every other: Root { other == root or @find(other) != result }

  position = @positions[root.slot]
  if @owners.get(position) != root { panic("the root has been removed") }
  position
}

pub fn Roots.set(edit self, position: Size, word: Int) {
  claim @words == (old @words).with_item_at(position, word)
  claim every root: Root { @find(root) == (old self).find(root) }

  @words[position] = word
}

pub fn Roots.remove(edit self, root: Root) {
  // The last word fills the gap, and its root follows it. So every other root keeps its word.
  spec gap = (old self).find(root)
  spec last = old @words.size - 1
  claim gap >= 0 and @find(root) == -1 and @words == closed_up(old @words, gap)
  claim every other: Root {
    was = (old self).find(other)
    other == root or (was != gap and @find(other) == if was == last { gap } else { was })
  }

  position = @position_of(root)
  _ = @words.swap_remove(position)
  _ = @owners.swap_remove(position)
  if @owners.get(position) is some(moved) { @positions[moved.slot] = position }
  @vacant_slots.push(root.slot)
}

// The list once its last item has taken the place of the one at `gap`.
pub spec fn closed_up(items: [Int], gap: Int) -> [Int] {
  if not (0 <= gap < items.size) { return items }
  items.with_item_at(gap, items[items.size - 1])[..items.size - 1]
}
