// Tracks the submitters that are waiting. This is only in memory, since no wait outlasts its
// connection. A panic in one of Desk's methods would end the server, so they're kept simple.
//
// Every item that the book has as waiting has a Wait here. It stays until the item's clearing is on
// disk, so a wait that has ended is known to have ended even while the disk refuses to say so.
import server/waiters
import ./book { Status }
import ./item { Ending, ItemId }

pub shared port Waits = Desk {
  begin,
  ending,
  end,
  announce,
  clearing,
  answer_waiter,
  abandon,
  abandoned_ids,
  finish,
}

type Wait {
  deadline: MonotonicTime,
  ending: Ending? = none,
  clearing: Status? = none,  // set once a feed has seen the item clear
}

pub type Desk {
  waits: Map<ItemId, Wait> = Map(),
  abandoned: Set<ItemId> = Set(),  // waits that have ended, and have no connection to save that
  queue: waiters.Waiters = waiters.Waiters.new(),
}

// `left_waiting` has the items whose submitters were cut off when the server last stopped.
pub fn Desk.new(left_waiting: [ItemId]) -> Desk {
  cut_off = Wait { deadline: MonotonicTime.distant_past(), ending: :interrupted }
  Desk { waits: Map.of(left_waiting, id => (id, cut_off)), abandoned: Set.of(left_waiting) }
}

// A connection holds this for as long as it waits for an item. If it fails or is stopped before it
// calls `finish`, the wait is left for `clearing.sweep`.
pub unique type Ticket { id: ItemId } cleanup Waits.abandon(id)

// Call this once the book is known not to be waiting on this ticket's behalf.
pub fn Ticket.finish(take self) {
  Waits.finish(@id)
  @cancel_cleanup()
}

// Returns none if the item already has a wait. Call it before the item is saved, so that no
// addendum can come before there's a wait to check and to wake.
fn Desk.begin(edit self, id: ItemId, deadline: MonotonicTime) -> Ticket? {
  if @waits.has(id) { return none }
  @waits[id] = Wait { deadline }
  Ticket { id }
}

// Says why the item's wait is over, if it is. A deadline counts from the moment that it passes,
// even if the submitter's task is still held up by the disk.
fn Desk.ending(self, id: ItemId) -> Ending? {
  wait = try @waits.get(id)
  wait.ending else if Clock.monotonic() >= wait.deadline { :timeout } else { none }
}

// Ends a wait, and returns why it ended, which is an earlier reason if it had one.
fn Desk.end(edit self, id: ItemId, reason: Ending) -> Ending {
  first = @ending(id) else reason
  if edit @waits.get(id) is some(wait) { wait.ending = first }
  first
}

// Wakes the item's submitter, if it has one and the item has cleared.
fn Desk.announce(edit self, status: Status) {
  if status.grade is none { return }
  edit wait = @waits.get(status.id) else return
  wait.clearing = status
  @queue.wake(status.id, 1)
}

fn Desk.clearing(self, id: ItemId) -> Status? { @waits.get(id)?.clearing }

fn Desk.answer_waiter(edit self, id: ItemId, query: waiters.Query) -> waiters.Reply {
  available: Size = if @clearing(id) is none { 0 } else { 1 }
  @queue.answer(query, _ => available)
}

fn Desk.abandon(edit self, id: ItemId) {
  _ = @end(id, :interrupted)
  @abandoned.add(id)
}

fn Desk.abandoned_ids(self) -> List<ItemId> { @abandoned.keys() }

fn Desk.finish(edit self, id: ItemId) {
  @waits.swap_remove(id)
  @abandoned.swap_remove(id)
}
