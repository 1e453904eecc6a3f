// Says, without asking the engine, whether an item's addenda may all be held. The engine's answers
// wait for the disk, and a rush of clerks who were waiting for those would shut out the feeds.
//
// An addendum is counted before it's posted, and until the book is known not to hold it. So none
// that's held is ever missing here, in whatever order the answers come. One whose fate is unsure
// stays counted, which only costs its item's submitter a trip to the engine.
//
// A move's numbers aren't known until it's answered, so until then its new name may have them all.
must only panic explicitly

import ./commands { Answer, Command }
import ./holds { Held }
import ./item { Count, ItemId, Sequence }

pub shared port Tally = Counts { add, remove, begin_move, end_move, may_hold_all }

// Call this with all that the book holds, before any client is served.
pub fn count_held(page: [Held]) {
  for held in page { Tally.add(held.addendum.id, held.addendum.sequence) }
}

// Call this before a command is sent to the book, and `confirm` or `cancel` if its fate is known.
pub fn begin(command: Command) {
  claim if command is :post(addendum, _, _) { Tally.add(addendum.id, addendum.sequence) called }
  claim if command is :move(_, to, _, _) { Tally.begin_move(to) called }

  if command is :post(addendum, _, _) { Tally.add(addendum.id, addendum.sequence) }
  if command is :move(_, to, _, _) { Tally.begin_move(to) }
}

// The command has changed nothing.
pub fn cancel(command: Command) {
  if command is :post(addendum, _, _) { Tally.remove(addendum.id, [addendum.sequence]) }
  if command is :move(_, to, _, _) { Tally.end_move(to, []) }
}

pub fn confirm(command: Command, answer: Answer) {
  match command {
    :post(_, _, _) => if answer.receipt != :held { cancel(command) }
    :move(from, to, _, _) => {
      Tally.end_move(to, answer.newly_held)
      Tally.remove(from, answer.released)
    }
    :submit(id, _, _, _) | :submit_if_complete(id, _, _, _) | :discard(id, _) =>
      Tally.remove(id, answer.released)
    :end_wait(_, _) => {}
  }
}

pub type Counts {
  counts: Map<(ItemId, Sequence), Int> = Map(),
  moves_to: Map<ItemId, Int> = Map(),  // those that are under way, or whose fate is unsure
}

pub fn Counts.new() -> Counts { Counts {} }

fn Counts.add(edit self, id: ItemId, sequence: Sequence) { @counts.increment((id, sequence)) }

fn Counts.remove(edit self, id: ItemId, sequences: [Sequence]) {
  for sequence in sequences {
    edit count = @counts.get((id, sequence)) else continue
    if count > 1 { count -= 1 } else { @counts.swap_remove((id, sequence)) }
  }
}

fn Counts.begin_move(edit self, to: ItemId) { @moves_to.increment(to) }

fn Counts.end_move(edit self, to: ItemId, newly_held: [Sequence]) {
  for sequence in newly_held { @add(to, sequence) }
  edit count = @moves_to.get(to) else panic("a move ends only after it has begun")
  if count > 1 { count -= 1 } else { @moves_to.swap_remove(to) }
}

fn Counts.may_hold_all(self, id: ItemId, expected: Count) -> Bool {
  if @moves_to.has(id) { return true }
  for sequence in 1..=expected {
    if not @counts.has((id, sequence)) { return false }
  }

  true
}
