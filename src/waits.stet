// Tracks the submitters that are waiting. This is only in memory, since no wait outlasts its
// connection. A panic in one of Desk's methods would end the server, so they're kept simple.
import server/waiters
import ./book { Status }
import ./item { ItemId }

pub shared port Waits = Desk { begin, announce, clearing, answer_waiter, finish }

type Wait {
  clearing: Status? = none,  // set once a feed has seen the item clear
}

pub type Desk { waits: Map<ItemId, Wait> = Map(), queue: waiters.Waiters = waiters.Waiters.new() }

pub fn Desk.new() -> Desk { Desk {} }

// A connection holds this for as long as it waits for an item.
pub unique type Ticket { id: ItemId } cleanup Waits.finish(id)

// Returns none if the item already has a wait. Call it before the item is saved, so that the last
// addendum can't come before there's a wait to wake.
fn Desk.begin(edit self, id: ItemId) -> Ticket? {
  if @waits.has(id) { return none }
  @waits[id] = Wait {}
  Ticket { id }
}

// Wakes the item's submitter, if it has one and the item has cleared.
fn Desk.announce(edit self, status: Status) {
  if status.grade is none { return }
  edit wait = @waits.get(status.id) else return
  wait.clearing = status
  @queue.wake(status.id, 1)
}

fn Desk.clearing(self, id: ItemId) -> Status? { @waits.get(id)?.clearing }

fn Desk.answer_waiter(edit self, id: ItemId, query: waiters.Query) -> waiters.Reply {
  available: Size = if @clearing(id) is none { 0 } else { 1 }
  @queue.answer(query, _ => available)
}

fn Desk.finish(edit self, id: ItemId) { @waits.swap_remove(id) }
