// The policy on room: what's kept back from dispatchers, when a cycle is due or waits, and how much
// it tries to win. The heap tells the policy what happens, and asks it what may happen next.
//
// This is how a heap gets from a refusal to rest. The sections below are in the same order.
// 1. Dispatchers take pages until only those that are kept back are free, and are then refused. The
//    heap is now recovering: it keeps back more, and a cycle is due.
// 2. The cycle begins.
// 3. It selects every page that's worth emptying, but passes over those that it has no room for.
// 4. It ends. If it passed over a page, another cycle is due, which has more room to work with. The
//    recovery is over once they've won enough, and the heap is at rest once no cycle is due.
// 5. If dispatchers were refused again meanwhile, a cycle is still due. With hardly any room left,
//    that one waits for them to use it first.

import ./pages { Pages }

// At least one page is kept back, so that the collector always has somewhere to move objects to.
pub const least_reserve = 1

// A cycle only wins back a share of the pages that it had to move objects to. So a large heap keeps
// back one page in this many, or the larger it was, the more cycles it would take to recover.
const reserve_share = 32
const large_heap_pages = 128

// A heap that has run out keeps back one page in this many, or dispatchers would take each one that
// was won and leave it stuck.
const recovery_share = 8

// Room is short once dispatchers have at most one page in this many left, and until they have one
// in that many.
const short_share = 8
const wanted_share = 4

// A cycle that waits is due, but no step starts it before that turn of the heap.
pub type NextCycle = not_due | due | waits_until(Int)

// The call of the heap that begins a cycle.
pub type Starter = step | start_cycle | collect

// A sparse page is at most half live.
pub type Density = sparse | fuller

pub type Policy {
  // The free pages that dispatchers may not take, even when the heap isn't recovering.
  pub readonly reserve: Int,
  pub readonly next_cycle: NextCycle = :not_due,
  // Between cycles, one is due once this few pages are free. If it's none, it takes a refusal.
  due_at_free_pages: Int?,
  // This lasts from a refusal until the collector can do without the extra pages that it kept back.
  pub readonly is_recovering: Bool = false,
  // From a refusal until the collector is at rest, cycles empty every page that's worth it. A busy
  // heap might never rest, so that also ends once dispatchers have taken this many more pages.
  thorough_for_pages: Size = 0,
  // The size of the largest object that's been refused since the latest cycle began.
  largest_refused: Size? = none,
  // While room is short, fuller pages are emptied until this many pages are free.
  pages_wanted: Int? = none,
  // The kind of page that the latest selection had no room for. It's never both kinds, since sparse
  // pages go first, and selection tries no fuller ones once it has passed over any.
  passed_over: Density? = none,
  // How many turns the next wait will last.
  patience: Int = 1,
}

pub fn Policy.new(page_count: Size) -> Policy {
  Policy { reserve: full_reserve(page_count), due_at_free_pages: page_count / 2 }
}

pub fn full_reserve(page_count: Size) -> Int {
  if page_count < large_heap_pages { least_reserve } else { page_count / reserve_share }
}

// 1. Allocating, and being refused.

// The free pages that dispatchers may take.
pub fn Policy.pages_to_allocate(self, pages: Pages) -> Size {
  kept_back = if @is_recovering { recovery_reserve(pages.count) } else { @reserve }
  max(pages.free_count() - kept_back, 0)
}

fn recovery_reserve(page_count: Size) -> Int { max(page_count / recovery_share, least_reserve) }

// Whether the room beside the survivors is kept back too. If selection lost the rest of its last
// page, it might win back no more than it took.
pub fn Policy.keeps_room_beside_survivors(self, is_selecting: Bool) -> Bool {
  @is_recovering and (is_selecting or @passed_over == :fuller)
}

pub fn Policy.note_page_taken(edit self, pages: Pages, is_between_cycles: Bool) {
  if @thorough_for_pages > 0 { @thorough_for_pages -= 1 }
  if is_between_cycles and @due_at_free_pages is some(due_at) and pages.free_count() <= due_at {
    @next_cycle = :due
  }
}

pub fn Policy.note_refusal(edit self, size: Size, pages: Pages) {
  @next_cycle = :due
  @is_recovering = true
  @thorough_for_pages = pages.count
  @largest_refused = max(@largest_refused else size, size)
}

// 2. Beginning a cycle.

pub fn Policy.is_cycle_due(self) -> Bool { @next_cycle is not :not_due }

pub fn Policy.make_cycle_due(edit self) { @next_cycle = :due }

pub fn Policy.begin_cycle(edit self, starter: Starter) {
  if starter is :step and @next_cycle is :waits_until(_) { @note_wait_ran_out() }
  @largest_refused = none

  // The steps that answer a refusal have to find what's dropped before the first of them, which a
  // cycle that began earlier may miss.
  @next_cycle = if starter is :start_cycle and @is_recovering { :due } else { :not_due }
}

// 3. Selecting the pages to empty.

pub fn Policy.begin_selecting(edit self, pages: Pages) {
  @passed_over = none

  // Room is never short in a heap that has always had half of its pages free, and one of two pages
  // has that even when it's full.
  if pages.count == 2 { return }
  if @thorough_for_pages > 0 {
    @pages_wanted = pages.count
  } else if @is_room_short() or pages.free_count() - @reserve <= pages.count / short_share {
    @pages_wanted = @reserve + pages.count.ceil_div(wanted_share)
  }
}

pub fn Policy.is_room_short(self) -> Bool { @pages_wanted is not none }

// Selection takes at most half of the free pages, rounded up, because dispatchers go on allocating
// while the objects move. But fuller pages win so little that they need all those kept back.
pub fn Policy.may_take_page_for(self, density: Density, pages: Pages, already_taken: Int) -> Bool {
  pages.free_count() > if @is_recovering and density is :fuller { 0 } else { already_taken }
}

// The pages that this cycle frees will let the next one take more.
pub fn Policy.note_passed_over(edit self, density: Density) { @passed_over = density }

pub fn Policy.has_passed_over_pages(self) -> Bool { @passed_over is not none }

// Whether selection should go on to fuller pages than it has tried so far.
pub fn Policy.wants_fuller_pages(self, pages_to_be_free: Int) -> Bool {
  @wants_more_than(pages_to_be_free) and not @has_passed_over_pages()
}

fn Policy.wants_more_than(self, free_pages: Int) -> Bool {
  @pages_wanted is some(wanted) and free_pages < wanted
}

// 4. Ending a cycle.

// `open_room` is the size of the largest object that fits without taking a free page.
pub fn Policy.end_cycle(edit self, pages: Pages, live_words: Int, open_room: Int, turn: Int) {
  claim if @is_recovering { old @is_recovering and @next_cycle is :due }

  @reserve = full_reserve(pages.count)
  @due_at_free_pages = @halfway_to_running_out(pages)
  match @passed_over {
    some(:sparse) => @next_cycle = :due
    some(:fuller) if @wants_more_than(pages.free_count()) => {
      @next_cycle = :due
      if has_won_enough(pages) { @is_recovering = false }
    }
    else => {
      @end_shortage()
      @give_up_a_page_if_half_live(pages, live_words)
      if @is_cycle_due() { @wait_if_on_last_page(pages, open_room, turn) } else { @come_to_rest() }
    }
  }
}

// The next cycle is due once half of the free pages are taken. When few are free, a large heap's
// reserve could be most of the half that's left for that cycle, so it isn't counted.
fn Policy.halfway_to_running_out(self, pages: Pages) -> Int {
  free = pages.free_count()
  if free >= pages.count / wanted_share { free / 2 } else { (free + @reserve - least_reserve) / 2 }
}

// More pages may grow fit to empty in every cycle, so a recovery can't last until there are none.
// It's enough to have won what it keeps back. In a small heap that may be just the one page that
// dispatchers never get, so there has to be another for them.
fn has_won_enough(pages: Pages) -> Bool {
  pages.free_count() >= recovery_reserve(pages.count) and pages.free_count() > least_reserve
}

// The cycle had room for every page that's still worth emptying.
fn Policy.end_shortage(edit self) {
  @passed_over = none
  @pages_wanted = none
  @is_recovering = false
}

// A heap that's half live is promised room for any object, though large ones may leave hardly a
// page free. A fuller heap keeps its whole reserve, to recover with once its objects are dropped.
fn Policy.give_up_a_page_if_half_live(edit self, pages: Pages, live_words: Int) {
  if live_words > (pages.count - 2) * pages.words_each / 2 { return }
  @reserve = max(min(@reserve, pages.free_count() - 1), least_reserve)
}

fn Policy.come_to_rest(edit self) {
  @thorough_for_pages = 0
  @patience = 1
}

// 5. Waiting for dispatchers.

// A cycle closes the pages that are being filled. With no other to open, that gets the next
// allocation refused, which makes another cycle due. So dispatchers first use up the last page.
fn Policy.wait_if_on_last_page(edit self, pages: Pages, open_room: Int, turn: Int) {
  proved require not @is_recovering

  refused = @largest_refused else return
  available = pages.free_count() - @reserve
  if available > 1 { return }
  @due_at_free_pages = none
  if available == 1 or refused <= open_room { @next_cycle = :waits_until(turn + @patience) }
}

pub fn Policy.is_waiting(self, turn: Int) -> Bool {
  @next_cycle is :waits_until(end) and turn < end
}

// If dispatchers are using the last of the room, the cycle is put off until they've run out.
pub fn Policy.note_allocation(edit self, turn: Int) {
  if @is_waiting(turn) { @next_cycle = :not_due }
}

// If they make nothing, the cycle has to run after all, to find what was dropped since the last one
// began. They may just be slow to ask, so each wait that runs out makes the next twice as long.
fn Policy.note_wait_ran_out(edit self) { @patience *= 2 }
