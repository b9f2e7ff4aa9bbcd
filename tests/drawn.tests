// A full heap whose size, objects and live share are drawn at random.

import healheap { Heap }
import random
import ./helpers { Kept, at_root, capacity_of, reserve_of }

pub type PageCount = Int where 3 <= it <= 60
pub type Doublings = Int where 0 <= it <= 2
pub type Percent = Int where 0 <= it <= 100
pub type Parts = Int where 1 <= it <= 16

// The heap is filled in as many equal parts as there are shares, each of which is about that live.
pub data Plan { seed: Int, page_count: PageCount, wider: Doublings, shares: List<Percent> }
  where 1 <= shares.size <= 4

pub data Drawn {
  heap: Heap,
  plan: Plan,
  page_count: Int,
  kept: List<Kept> = [],
  live_words: Int = 0,
  rng: random.Rng,
}

pub fn Drawn.page_words(self) -> Int { 64 << @plan.wider }

pub fn Drawn.capacity(self) -> Int { capacity_of(@page_count, @page_words()) }

// Opens every page that it may, with no refusal. An object takes up to one part in `parts` of one.
// Each plan is also tried in a heap that's large enough to keep back more than a page.
pub fn Drawn.new(plan: Plan, parts: Int) -> Drawn {
  page_count = plan.page_count + each(0, 125)
  page_words = 64 << plan.wider
  heap = Heap(page_count, page_words)
  var drawn = Drawn { heap, plan, page_count, rng: random.new(plan.seed) }
  while drawn.heap.report().free_pages > reserve_of(page_count) {
    pages_used = page_count - drawn.heap.report().free_pages
    share = plan.shares[pages_used * plan.shares.size / page_count]
    size = drawn.rng.between(2, page_words / parts)
    object = drawn.heap.allocate(0, size - 1)
    if drawn.rng.below(100) >= share { continue }
    drawn.heap.set_value(object, 0, drawn.kept.size)
    drawn.kept.push(Kept { root: drawn.heap.add_root(object), number: drawn.kept.size })
    drawn.live_words += size
  }

  drawn
}

pub fn Drawn.drop_down_to(edit self, live_words: Int) {
  while @live_words > live_words {
    root = @kept.swap_remove(@rng.below(@kept.size)).root
    @live_words -= 1 + @heap.value_count(at_root(edit @heap, root))
    @heap.remove_root(root)
  }
}

pub fn Drawn.run_out(edit self) {
  loop {
    _ = @heap.allocate(0, @rng.below(@page_words())) catch _ { return }
  }
}

// The collector may be anywhere in its work, and may have marked some of what's then dropped.
pub fn Drawn.within_capacity(plan: Plan, has_run_out: Bool) -> Drawn {
  var drawn = Drawn(plan, parts: 16)
  if drawn.rng.below(2) == 0 { drawn.drop_down_to(drawn.capacity()) }
  if has_run_out { drawn.run_out() }
  _ = drawn.heap.step(drawn.rng.below(1 << drawn.rng.below(14)))
  drawn.drop_down_to(drawn.capacity())
  drawn
}
