// The references that are held from outside the heap. They're kept without gaps, so that a pause
// pays for the roots that there are now, and not for the most that there have ever been.

// A slot is reused once its root is removed, but a serial number never is.
pub type Root { slot: Size, serial: Int }

Root is Equal

pub type Roots {
  // The tagged references, in no particular order.
  pub words: List<Int> = [],
  // The root that each word belongs to.
  owners: List<Root> = [],
  // Where each slot's word is.
  positions: List<Size> = [],
  vacant_slots: List<Size> = [],
  next_serial: Int = 0,
}

pub fn Roots.new() -> Roots { Roots {} }

pub fn Roots.add(edit self, word: Int) -> Root {
  root = Root { slot: @vacant_slots.pop() else @positions.size, serial: @next_serial }
  @next_serial += 1
  @positions.grow_to(root.slot + 1, 0)
  @positions[root.slot] = @words.size
  @words.push(word)
  @owners.push(root)
  root
}

// Returns the root's position in `words`.
pub fn Roots.position_of(self, root: Root) -> Size {
  position = @positions[root.slot]
  if @owners.get(position) != root { panic("the root has been removed") }
  position
}

pub fn Roots.remove(edit self, root: Root) {
  position = @position_of(root)
  _ = @words.swap_remove(position)
  _ = @owners.swap_remove(position)
  if @owners.get(position) is some(moved) { @positions[moved.slot] = position }
  @vacant_slots.push(root.slot)
}
