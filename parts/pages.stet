// Keeps track of which of the heap's pages are in use, and hands out room in them.

// A page is a whole number of 64-bit words of a bitmap, and a header can count its words.
pub type PageWords = Int where 64 <= it <= 1 << 30 and it.is_power_of_two()

// Proofs go by these two words, and seldom need to multiply or divide.
pub spec fn page_start(page: Int, page_words: PageWords) -> Int {
  opaque

  claim result % 64 == 0
  claim (result >= 0) == (page >= 0)

  page * page_words
}

pub spec fn page_of(address: Int, page_words: PageWords) -> Int {
  opaque

  claim page_start(result, page_words) <= address < page_start(result, page_words) + page_words

  address.floor_div(page_words)
}

pub proof fn pages_are_in_order(first: Int, second: Int, page_words: PageWords) {
  about page_start(first, page_words), page_start(second, page_words)
  claim if first < second {
    page_start(first, page_words) + page_words <= page_start(second, page_words)
  }
}

// The unused end of a page, from which objects are carved in order.
pub data Region { next: Int = 0, end: Int = 0 }

pub fn Region.room(self) -> Int { @end - @next }

pub fn Region.is_full(self) -> Bool { @next == @end }

// Returns the address of `size` words, if they fit.
pub fn Region.carve(edit self, size: Size) -> Int? {
  claim (result is not none) == (old @next + size <= old @end)
  claim if result is some(address) {
    address == old @next and @next == address + size
  } else {
    @next == old @next
  }

  claim @end == old @end

  if size > @end - @next { return none }
  @next += size
  @next - size
}

pub type Pages {
  pub readonly count: Size,
  pub readonly words_each: PageWords,
  free: List<Int>,
  // The cycle in which each page was put in use, or none if it's free.
  opened_in: List<Int?>,
  cycle: Int = 0,
}
  claim @opened_in.size == @count
  claim every page in 0..@count {
    @opened_in[page] is none or (@opened_in[page] else 0) <= @cycle
  }
  // The free list has each page that isn't in use, once, and no other.
  claim every page in @free { 0 <= page < @count and @opened_in[page] is none }
  claim every later in 0..@free.size {
    every earlier in 0..later { @free[earlier] != @free[later] }
  }
  claim @free.size == @opened_in.count(cycle => cycle is none)

pub spec fn Pages.is_in_use(self, page: Int) -> Bool {
  0 <= page < @count and @opened_in[page] is not none
}

pub spec fn Pages.is_old(self, page: Int) -> Bool {
  0 <= page < @count and @opened_in[page] is some(cycle) and cycle < @cycle
}

// Whether these differ in nothing but one page.
pub spec fn Pages.is_like(self, other: Pages, except_page: Int) -> Bool {
  @count == other.count and @words_each == other.words_each and every page in 0..@count {
    page == except_page
      or (@is_in_use(page) == other.is_in_use(page) and @is_old(page) == other.is_old(page))
  }
}

pub fn Pages.new(count: Size, words_each: PageWords) -> Pages {
  claim result.count == count and result.words_each == words_each
  claim every page in 0..count { not result.is_in_use(page) }

  free = List.filled_by(count, index => count - 1 - index)
  Pages { count, words_each, free, opened_in: List.filled(count, none) }
}

pub fn Pages.free_count(self) -> Size { @free.size }

pub fn Pages.start_of(self, page: Int) -> Int {
  claim result == page_start(page, @words_each)

  page * @words_each
}

pub fn Pages.begin_cycle(edit self) {
  claim every page in 0..@count {
    @is_in_use(page) == (old self).is_in_use(page) and @is_old(page) == @is_in_use(page)
  }

  @cycle += 1
}

// Whether a page has been in use since before this cycle began, so that marking covers it, and
// hasn't been renewed since.
pub fn Pages.predates_cycle(self, page: Int) -> Bool {
  claim result == @is_old(page)

  @opened_in[page] is some(cycle) and cycle < @cycle
}

// From now on, the page counts as one that this cycle opened.
pub fn Pages.renew(edit self, page: Int) {
  require @opened_in[page] is not none
  claim @is_in_use(page) and not @is_old(page) and @is_like(old self, except_page: page)

  @opened_in[page] = @cycle
}

// Puts a free page in use, and returns all of its room.
pub fn Pages.open(edit self) -> Region {
  // A page is never handed out while it's in use.
  spec opened = page_of(result.next, old @words_each)
  claim not (old self).is_in_use(opened) and @is_in_use(opened) and not @is_old(opened)
  claim result.next == page_start(opened, @words_each) and result.end == result.next + @words_each
  claim @is_like(old self, except_page: opened)

  page = @free.pop() else panic("a page is opened only when one is free")
  @opened_in[page] = @cycle
  @room_after(page, 0)
}

pub fn Pages.room_after(self, page: Int, used_words: Int) -> Region {
  spec start = page_start(page, @words_each)
  claim result.next == start + used_words and result.end == start + @words_each

  Region { next: @start_of(page) + used_words, end: @start_of(page + 1) }
}

pub fn Pages.release(edit self, page: Int) {
  require @opened_in[page] is not none
  claim not @is_in_use(page) and @is_like(old self, except_page: page)

  @opened_in[page] = none
  @free.push(page)
}
