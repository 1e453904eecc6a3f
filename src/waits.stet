// Tracks the submitters that are waiting. This is only in memory, since no wait outlasts its
// connection. A panic in one of Desk's methods would end the server, so they're kept simple.
//
// Every item that the book has as waiting has a Wait here. It stays until the item's clearing is on
// disk, so a wait that has ended is known to have ended even while the disk refuses to say so.
must only panic explicitly

import net
import server/waiters
import ./book { Status }
import ./commands { WaitState }
import ./item { Ending, ItemId }

pub shared port Waits = Desk {
  has_free_place,
  places_taken,
  state,
  use_spare_addendum,
  begin,
  socket,
  ending,
  end,
  tell,
  news,
  open_ids,
  answer_waiter,
  abandon,
  abandoned_ids,
  abandoned_by,
  finish,
}

// How many addenda a waiting item may take while memory is short.
const max_spare_addenda = 100

// What leaves a submitter with nothing to wait for.
pub type News = cleared(Status) | submit_failed

type Wait {
  deadline: MonotonicTime,
  socket: net.ConnId? = none,  // the submitter's, unless the wait is left from before a restart
  ending: Ending? = none,
  news: News? = none,
  spare_addenda: Size = max_spare_addenda,
}

fn Wait.ending_at(self, now: MonotonicTime) -> Ending? {
  @ending else if now >= @deadline { :timeout } else { none }
}

// Says whether the submitter has yet to be given a reason to stop waiting.
fn Wait.is_open(self) -> Bool { @ending is none and @news is none }

pub type Desk {
  waits: Map<ItemId, Wait> = Map(),
  abandoned: Set<ItemId> = Set(),  // waits that have ended, and have no connection to save that
  queue: waiters.Waiters = waiters.Waiters.new(),
  places: Set<ItemId> = Set(),  // waits that are holding a connection until their addenda come
  max_places: Size,
}
  // **Room for feeds.** The places are limited, and a wait that's over holds none.
  claim @places.size <= @max_places
  claim every method { @max_places == old @max_places }
  claim every id in @places {
    @waits.get(id) is some(wait) and wait.ending is none and wait.news is none
  }

  // No wait loses its place while it's still open.
  claim every method {
    every id in old @places {
      @places.has(id)
        == (@waits.get(id) is some(wait) and wait.ending is none and wait.news is none)
    }
  }

  // Until a wait is finished, its deadline never moves, and once it has ended it stays so, for the
  // same reason. Otherwise an addendum could upgrade an item whose clearing isn't yet on disk.
  claim every method except [finish] {
    every id, was in old @waits {
      @waits.get(id) is some(wait)
        and wait.deadline == was.deadline
        and (was.ending is none or wait.ending == was.ending)
    }
  }

spec fn Desk.keeps_other_waits(self, before: Desk, id: ItemId) -> Bool {
  every other: ItemId { other == id or @waits.get(other) == before.waits.get(other) }
}

// `left_waiting` has the items whose submitters were cut off when the server last stopped.
pub fn Desk.new(left_waiting: [ItemId], max_connections: Size) -> Desk {
  // The places are three quarters of the connections, rounded down, so they're never all of them.
  claim 4 * result.max_places <= 3 * max_connections < 4 * (result.max_places + 1)
  claim max_connections == 0 or result.max_places < max_connections
  claim result.places.size == 0
  claim every id in left_waiting {
    result.waits.get(id)?.ending == :interrupted and result.abandoned.has(id)
  }

  cut_off = Wait { deadline: MonotonicTime.distant_past(), ending: :interrupted }
  Desk {
    waits: Map.of(left_waiting, id => (id, cut_off)),
    abandoned: Set.of(left_waiting),
    max_places: max_connections * 3 / 4,
  }
}

// A connection holds this for as long as it waits for an item. If it fails or is stopped before it
// calls `finish`, the wait is left for `background.sweep`.
pub unique type Ticket { id: ItemId } cleanup Waits.abandon(id)

// Call this once the book is known not to be waiting on this ticket's behalf.
pub fn Ticket.finish(take self) {
  Waits.finish(@id)
  @cancel_cleanup()
}

fn Desk.has_free_place(self) -> Bool { @places.size < @max_places }

fn Desk.places_taken(self) -> Size { @places.size }

// How addenda come to an item: one from a feed, or all that were held under another name.
pub type Route = posted | moved

// A move has no limit, since its addenda take more memory while they're held than afterward.
fn Desk.state(self, id: ItemId, route: Route) -> WaitState {
  claim last Desk.ending(_, id) returned found and result.ending() == found
  claim (result == :awaited)
    == (result.ending() is none
      and @places.has(id)
      and (route == :moved or @waits[id].spare_addenda > 0))

  if @ending(id) is some(ending) { return :over(ending) }
  if not @places.has(id) { return :ordinary }
  if route is :moved or @waits[id].spare_addenda > 0 { :awaited } else { :ordinary }
}

fn Desk.use_spare_addendum(edit self, id: ItemId) {
  claim @keeps_other_waits(old self, id)

  edit wait = @waits.get(id) else return
  if wait.spare_addenda > 0 { wait.spare_addenda -= 1 }  // Several feeds may share the last.
}

pub type Admission =
  | admitted(Ticket)
  | full  // The wait needs a place, and none is free.
  | busy  // The item already has a wait.

// Call this before the item is saved, so that no addendum can come before there's a wait to check
// and to wake.
fn Desk.begin(
  edit self,
  id: ItemId,
  deadline: MonotonicTime,
  socket: net.ConnId,
  needs_place: Bool,
) -> Admission {
  claim if needs_place and old @places.size == @max_places {
    result is :full and identical(self, old self)
  } else if (old @waits).has(id) {
    result is :busy and identical(self, old self)
  } else {
    result is :admitted(ticket)
      and ticket.id == id
      and @waits.get(id) == Wait { deadline, socket }
      and @places.has(id) == needs_place
  }

  claim @keeps_other_waits(old self, id)

  if needs_place and not @has_free_place() { return :full }
  if @waits.has(id) { return :busy }
  @waits[id] = Wait { deadline, socket }
  if needs_place { @places.add(id) }
  :admitted(Ticket { id })
}

fn Desk.socket(self, id: ItemId) -> net.ConnId? { @waits.get(id)?.socket }

// Says why the item's wait is over, if it is. A deadline counts from the moment that it passes,
// even if the submitter's task hasn't run since.
fn Desk.ending(self, id: ItemId) -> Ending? {
  claim if @waits.get(id) is some(open) and open.ending is none {
    last Clock.monotonic returned now
      and result == if now < open.deadline { none } else { :timeout }
  } else {
    result == @waits.get(id)?.ending
  }

  wait = try @waits.get(id)
  wait.ending_at(Clock.monotonic())
}

// Ends a wait, unless it has already ended for another reason.
fn Desk.end(edit self, id: ItemId, reason: Ending) {
  claim if (old @waits).get(id) is some(was) and was.ending is none {
    last Clock.monotonic returned now
      and @waits[id].ending == if now < was.deadline { reason } else { :timeout }
  }

  claim @keeps_other_waits(old self, id)

  edit wait = @waits.get(id) else return
  wait.ending = wait.ending_at(Clock.monotonic()) else reason
  @places.swap_remove(id)
}

// Wakes the item's submitter, if it has one.
fn Desk.tell(edit self, id: ItemId, news: News) {
  claim if (old @waits).get(id) is some(was) { @waits.get(id) == Wait { ..was, news } }
  claim @keeps_other_waits(old self, id)

  edit wait = @waits.get(id) else return
  wait.news = news
  @places.swap_remove(id)
  @queue.wake(id, 1)
}

fn Desk.news(self, id: ItemId) -> News? { @waits.get(id)?.news }

fn Desk.open_ids(self) -> List<ItemId> {
  claim every id: ItemId {
    result.has(id) == (@waits.get(id) is some(wait) and wait.ending is none and wait.news is none)
  }

  @waits.filter_map((id, wait) => if wait.is_open() { id } else { none })
}

fn Desk.answer_waiter(edit self, id: ItemId, query: waiters.Query) -> waiters.Reply {
  claim identical(@waits, old @waits)

  available: Size = if @news(id) is none { 0 } else { 1 }
  @queue.answer(query, _ => available)
}

fn Desk.abandon(edit self, id: ItemId) {
  claim if (old @waits).has(id) { @waits[id].ending is not none and @abandoned.has(id) }
  claim @keeps_other_waits(old self, id)

  @end(id, :interrupted)
  @abandoned.add(id)
}

fn Desk.abandoned_ids(self) -> List<ItemId> { @abandoned.keys() }

fn Desk.abandoned_by(self, socket: net.ConnId) -> ItemId? {
  for id in @abandoned {
    if @socket(id) == socket { return id }
  }

  none
}

fn Desk.finish(edit self, id: ItemId) {
  claim not @waits.has(id) and @keeps_other_waits(old self, id)
  claim every other: ItemId {
    @abandoned.has(other) == (other != id and (old @abandoned).has(other))
  }

  @waits.swap_remove(id)
  @abandoned.swap_remove(id)
  @places.swap_remove(id)
}
