// Brings addenda to an item, from a feed or by an operator's move, with a check of its wait first.
import ./addendum { Addendum }
import ./clearing
import ./commands { WaitState }
import ./engine
import ./hang_ups
import ./item { ItemId, Receipt }
import ./memory
import ./waits { Route, Waits }

pub fn post(addendum: Addendum) -> Receipt {
  // The book is always told how the item's wait stands, and the feed gets the book's receipt.
  claim before engine.post(posted, state) {
    posted == addendum and last check_wait(addendum.id, :posted) returned state
  }

  claim if succeeds {
    last engine.post returned (answer, _) and result == answer
  } else {
    engine.post failed _
  }

  claim engine.post.calls.size == 1

  // The item's submitter is told as soon as the book says that it has cleared.
  claim after engine.post returned (_, some(after_post)) { clearing.announce(after_post) called }

  wait = check_wait(addendum.id, :posted)

  // The engine doesn't look at memory for an awaited addendum, so it's counted here.
  is_spare = wait is :awaited and memory.is_short()
  (receipt, status) = engine.post(addendum, wait)
  if is_spare and receipt is :applied { Waits.use_spare_addendum(addendum.id) }
  if status is some(known) { clearing.announce(known) }
  receipt
}

// Returns how many addenda were held under `from`.
pub fn move(from: ItemId, to: ItemId) -> Size {
  // As for a post, the book is told how the wait stands, and the submitter if it has cleared.
  claim before engine.move(moved_from, moved_to, state) {
    (moved_from, moved_to) == (from, to) and last check_wait(to, :moved) returned state
  }

  claim after engine.move returned answer {
    if answer.status is some(after_move) { clearing.announce(after_move) called }
  }

  // One command does it all, so nothing can come between its addenda.
  claim engine.move.calls.size == 1
  claim if succeeds {
    last engine.move returned answer and result == answer.released.size
  } else {
    engine.move failed _
  }

  moved = engine.move(from, to, check_wait(to, :moved))
  if moved.status is some(known) { clearing.announce(known) }
  moved.released.size
}

fn check_wait(id: ItemId, route: Route) -> WaitState {
  claim before Waits.state { notice_hang_up(id) returned _ }
  claim last Waits.state(id, route) returned result

  notice_hang_up(id)
  Waits.state(id, route)
}

// A hang-up counts from the moment that it arrives, even if the submitter's task hasn't run since.
fn notice_hang_up(id: ItemId) {
  socket = Waits.socket(id) else return
  if not hang_ups.has_arrived(socket) { return }

  // Other tasks may have run meanwhile, and the name may now be another submitter's.
  if Waits.socket(id) == socket { Waits.end(id, :hangup) }
}
