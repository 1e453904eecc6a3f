// Says, without asking the engine, whether an item's addenda may all be held. The engine's answers
// wait for the disk, and a rush of clerks who were waiting for those would shut out the feeds.
//
// An addendum is counted before it's posted, and until the book is known not to hold it. So none
// that's held is ever missing here, in whatever order the answers come. One whose fate is unsure
// stays counted, which only costs its item's submitter a trip to the engine.
//
// A move's numbers aren't known until it's answered, so until then its new name may have them all.
must only panic explicitly

import ./item { Count, ItemId, Sequence }

pub shared port Tally = Counts { add, remove, begin_move, end_move, may_hold_all }

pub type Counts {
  counts: Map<(ItemId, Sequence), Int> = Map(),
  moves_to: Map<ItemId, Int> = Map(),  // those that are under way, or whose fate is unsure
}

pub fn Counts.new() -> Counts { Counts {} }

fn Counts.add(edit self, id: ItemId, sequence: Sequence) { @counts.increment((id, sequence)) }

fn Counts.remove(edit self, id: ItemId, sequences: [Sequence]) {
  for sequence in sequences {
    edit count = @counts.get((id, sequence)) else continue
    if count > 1 { count -= 1 } else { @counts.swap_remove((id, sequence)) }
  }
}

fn Counts.begin_move(edit self, to: ItemId) { @moves_to.increment(to) }

fn Counts.end_move(edit self, to: ItemId, newly_held: [Sequence]) {
  for sequence in newly_held { @add(to, sequence) }
  edit count = @moves_to.get(to) else panic("a move ends only after it has begun")
  if count > 1 { count -= 1 } else { @moves_to.swap_remove(to) }
}

fn Counts.may_hold_all(self, id: ItemId, expected: Count) -> Bool {
  if @moves_to.has(id) { return true }
  for sequence in 1..=expected {
    if not @counts.has((id, sequence)) { return false }
  }

  true
}
