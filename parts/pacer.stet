// Works out how much a paced step should do.
//
// A cycle should cost about as much as the last one did. The pacer spreads that work over a share
// of the room that's left, and charges each word that's allocated for its part. So the pace rises
// as the room shrinks, whatever the heap holds.

// No step can be given a larger limit than this, and no cycle takes as much. So to want more would
// make no difference to any step.
const most_work = 1 << 56

pub type Share = Int where 1 <= it <= 16

pub type Pacer {
  // The words that have been allocated and not charged for yet.
  new_words: Size = 0,
  // What this cycle's allocation has called for, and what steps of either kind have done.
  work_wanted: Size = 0,
  work_done: Size = 0,
  last_cycle_work: Size = 0,
}

pub fn Pacer.new() -> Pacer { Pacer {} }

pub fn Pacer.count_allocation(edit self, words: Int) { @new_words += words }

pub fn Pacer.count_work(edit self, work: Int) { @work_done += work }

pub fn Pacer.end_cycle(edit self) { self = Pacer { last_cycle_work: @work_done } }

// Returns the work that's needed now, for a cycle to take one part in `share` of these words.
pub fn Pacer.next_budget(edit self, words_to_allocate: Size, share: Share) -> Size {
  // This runs at every paced step, for however long the collector is behind.
  claim never panics
  claim result > 0

  // What it asked for before and wasn't done is still wanted.
  claim result >= old @work_wanted - @work_done

  // A step counts as a word, so that a cycle still gets on in a quiet spell.
  words = max(replace(edit @new_words, 0), 1)

  // A cycle that has outrun the last one may have as far to go again.
  expected_work = max(@last_cycle_work, @work_done)
  charge = words * (1 + share * expected_work / (words_to_allocate + words))
  @work_wanted = min(@work_wanted + charge, most_work)
  max(@work_wanted - @work_done, 1)
}
