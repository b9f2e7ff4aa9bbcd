// Gets memory from the system up front, so that no step or operation has to wait for it.

// `List.filled` would leave a list of zeros to be mapped as it's first used, and in small pages.
// One that's grown is written at once, and gets huge pages if it's large, which are quicker to
// read.
pub fn mapped<T: Copy>(size: Size, item: T) -> List<T> {
  var items = List<T>()
  items.reserve(size)
  items.grow_by(size, item)
  items
}
