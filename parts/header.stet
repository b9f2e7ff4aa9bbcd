// An object is a header, then its references, and then its values, at one word each. The header
// has the object's whole size in its upper half, and the number of references in its lower half.

pub type WordCount = Int where 0 <= it < 1 << 31

pub spec fn packed(references: Int, size: Int) -> Int { size * (1 << 32) + references }

pub fn pack(references: WordCount, size: WordCount) -> Int {
  claim result == packed(references, size)
  claim reference_count(result) == references and object_size(result) == size

  (size << 32) | references
}

pub fn reference_count(header: Int) -> Int { header & 0xffff_ffff }

pub fn object_size(header: Int) -> Int { header >> 32 }

pub fn value_count(header: Int) -> Int { object_size(header) - 1 - reference_count(header) }
