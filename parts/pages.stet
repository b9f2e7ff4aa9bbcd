// Keeps track of which of the heap's pages are in use, and hands out room in them.

// A page is a whole number of 64-bit words of a bitmap, and a header can count its words.
pub type PageWords = Int where 64 <= it <= 1 << 30 and it.is_power_of_two()

// The unused end of a page, from which objects are carved in order.
pub data Region { next: Int = 0, end: Int = 0 }

pub fn Region.is_full(self) -> Bool { @next == @end }

// Returns the address of `size` words, if they fit.
pub fn Region.carve(edit self, size: Size) -> Int? {
  claim (result is not none) == (old @next + size <= old @end)
  claim if result is some(address) {
    address == old @next and @next == address + size
  } else {
    @next == old @next
  }

  claim @end == old @end

  if size > @end - @next { return none }
  @next += size
  @next - size
}

pub type Pages {
  pub readonly count: Size,
  pub readonly words_each: PageWords,
  free: List<Int>,
  // The cycle in which each page was put in use, or none if it's free.
  opened_in: List<Int?>,
  cycle: Int = 0,
}

pub fn Pages.new(count: Size, words_each: PageWords) -> Pages {
  free = List.filled_by(count, index => count - 1 - index)
  Pages { count, words_each, free, opened_in: List.filled(count, none) }
}

pub fn Pages.free_count(self) -> Size { @free.size }

pub fn Pages.start_of(self, page: Int) -> Int { page * @words_each }

pub fn Pages.begin_cycle(edit self) { @cycle += 1 }

// Whether a page has been in use since before this cycle began, so that marking covers it.
pub fn Pages.predates_cycle(self, page: Int) -> Bool {
  @opened_in[page] is some(cycle) and cycle < @cycle
}

// Puts a free page in use, and returns all of its room.
pub fn Pages.open(edit self) -> Region {
  page = @free.pop() else panic("a page is opened only when one is free")
  @opened_in[page] = @cycle
  @room_after(page, 0)
}

pub fn Pages.room_after(self, page: Int, used_words: Int) -> Region {
  Region { next: @start_of(page) + used_words, end: @start_of(page + 1) }
}

pub fn Pages.release(edit self, page: Int) {
  require @opened_in[page] is not none

  @opened_in[page] = none
  @free.push(page)
}
