// How a reference is kept in a word: its object's address, above three bits for its color.
//
// A color says in which phase the reference was last known to be right. One color is good at a
// time, so changing it casts doubt on every reference in the heap without touching any of them.

const color_bits = 3
const color_mask = 0b111

// An empty reference has no color, so it never needs a repair.
pub const null = 0

// A position in the heap, counted in words.
pub type Address = Int where 0 <= it < 1 << 56

// Cycles mark in turn with the first two colors, so the last cycle's marks needn't be erased.
pub table Color | bit: Int {
  marked_even   | 0b001
  marked_odd    | 0b010
  remapped      | 0b100
}

pub spec fn word_for(address: Int, color: Color) -> Int { 8 * address + color.bit }

pub fn tagged(address: Address, color: Color) -> Int {
  claim result == word_for(address, color)
  claim result != null
  claim address_of(result) == address
  claim every other: Color { has_color(result, other) == (other == color) }

  (address << color_bits) | color.bit
}

pub fn address_of(word: Int) -> Int { word >> color_bits }

pub fn has_color(word: Int, color: Color) -> Bool { (word & color.bit) != 0 }

// Returns the mask for `needs_repair` while this color is the good one.
pub fn bad_mask_for(good: Color) -> Int { color_mask ^ good.bit }

// The one bit test that every load makes.
pub fn needs_repair(word: Int, bad_mask: Int) -> Bool { (word & bad_mask) != 0 }

pub proof fn only_good_references_pass(address: Address, color: Color, good: Color) {
  claim needs_repair(tagged(address, color), bad_mask_for(good)) == (color != good)
  claim not needs_repair(null, bad_mask_for(good))
}
