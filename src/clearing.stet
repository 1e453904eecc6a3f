// Brings submitters and feeds together: a submitter waits here until its item clears.
import error
import net
import tasks
import server/listener
import server/waiters
import ./book { Addendum, Status }
import ./commands { WaitState }
import ./engine
import ./hang_ups
import ./item { Ending, ItemId, Receipt }
import ./memory
import ./protocol { Submission }
import ./refusal { Refusal }
import ./tally { Tally }
import ./waits { News, Route, Waits }

// What a connection's waits have found out. Its next submissions may already have arrived.
pub type Submitter {
  has_hung_up: Bool = false,                    // so they mustn't wait
  pub readonly is_out_of_memory: Bool = false,  // so they can't, and mustn't be taken on
  has_waited: Bool = false,                     // so they come before a new clerk's
}

pub fn Submitter.new() -> Submitter { Submitter {} }

// Returns how the item cleared, once that's on disk.
pub fn Submitter.submit_and_wait(
  edit self,
  edit connection: listener.Connection,
  submission: Submission,
) -> Status {
  // The item is saved as it was sent, and only once there's a wait for an addendum to be checked
  // against.
  claim before engine.submit(item_id, base, expected) {
    (item_id, base, expected) == (submission.id, submission.base, submission.expected)
      and Waits.begin(item_id) returned :admitted(_)
  }

  // Just a submission that has to wait asks for a place, so no other can be turned away.
  claim before Waits.begin(_, _, _, asks_for_place) {
    asks_for_place
      == (submission.expected > 0
        and submission.wait > 0s
        and not old @has_hung_up
        and not (hang_ups.has_arrived returned true))
  }

  // Nobody takes a place unless there's memory for the wait.
  claim before Waits.begin(_, _, _, asks_for_place) {
    not asks_for_place or last Submitter.has_room returned true
  }

  // The submitter is told what the engine said, either to this task or to the one that woke it.
  claim if succeeds {
    clear_at_once(submission) returned some(result)
      or save_ending(submission.id) returned result
      or Waits.news(submission.id) returned some(:cleared(result))
  } else {
    listener.is_draining returned true
      or Submitter.has_room returned false
      or Waits.begin(submission.id) returned :busy
      or Waits.begin(submission.id) returned :full
      or clear_at_once failed _
      or engine.submit failed _
      or engine.end_wait failed _
  }

  // An item whose addenda are all held has no need to wait, so that's tried before anything else.
  claim before Waits.begin { clear_at_once(submission) returned none }

  id = submission.id
  deadline = Clock.monotonic() + submission.wait
  if clear_at_once(submission) is some(cleared) { return cleared }

  // A downgrade is final, so a server that's stopping takes on no item that it would have to wait
  // for.
  would_wait = submission.expected > 0 and not @has_hung_up
  if would_wait and listener.is_draining() { fail error.unavailable("the server is stopping") }

  needs_place = would_wait and submission.wait > 0s and @is_staying(connection)
  if needs_place and not @has_room() {
    if @has_waited { fail error.unavailable("memory is short") }
    fail listener.EndReason.full
  }

  ticket = match Waits.begin(id, deadline, connection.socket, needs_place) {
    :admitted(granted) => granted
    :full => fail listener.EndReason.full
    :busy => fail Refusal.busy
  }

  if needs_place { @has_waited = true }

  // The wait starts before the item is on disk, so that a slow disk can't hide a hang-up.
  (news, saving) =
    tasks.all(() => @wait(edit connection, id, deadline, needs_place), () => save(submission))
  match saving {
    :saved => {}
    :refused(refusal) => {
      ticket.finish()
      fail refusal
    }
    :failed(failure) => {
      if failure.had_no_effect() { ticket.finish() }
      fail failure
    }
  }

  status = if news is some(:cleared(cleared)) { cleared } else { save_ending(id) }
  ticket.finish()
  status
}

// If the addenda that are held give the item its full grade, this submits it, with no wait and no
// place. Otherwise it changes nothing. The book decides, since a discard may get there first.
fn clear_at_once(submission: Submission) -> Status? {
  claim before engine.submit_if_complete(item_id, sent_base, sent_expected) {
    (item_id, sent_base, sent_expected) == (submission.id, submission.base, submission.expected)
  }

  claim if succeeds and result is some(status) { engine.submit_if_complete returned status }
  claim if fails { engine.submit_if_complete failed _ }

  Submission { id, base, expected, .. } = submission
  if expected == 0 or not Tally.may_hold_all(id, expected) { return none }
  engine.submit_if_complete(id, base, expected) catch Refusal(_) { return none }
}

// A wait soon finds a hang-up by itself, so this only looks if the submitter would be turned away.
fn Submitter.is_staying(edit self, connection: listener.Connection) -> Bool {
  is_crowded = Waits.is_full() or not @has_room()
  if is_crowded and hang_ups.has_arrived(connection.socket) { @has_hung_up = true }
  not @has_hung_up
}

// A crowd that has filled the room for new clerks doesn't stop one who is partway through a batch.
fn Submitter.has_room(self) -> Bool {
  memory.has_room(if @has_waited { :record } else { :new_clerk }, Waits.places_taken() + 1)
}

type Saving = saved | refused(Refusal) | failed(error.Error)

// This returns its failures, since failing would cancel the wait on the connection.
fn save(submission: Submission) -> Saving {
  status = engine.submit(submission.id, submission.base, submission.expected) catch e {
    Waits.tell(submission.id, :submit_failed)
    return match e {
      Refusal(refusal) => :refused(refusal)
      error.Error(failure) => :failed(failure)
    }
  }

  announce(status)
  :saved
}

// Returns the news that woke the submitter. If there was none, it notes why the wait ended.
fn Submitter.wait(
  edit self,
  edit connection: listener.Connection,
  id: ItemId,
  deadline: MonotonicTime,
  has_place: Bool,
) -> News? {
  if @has_hung_up {
    Waits.end(id, :hangup)
    return none
  }

  news = wait_for_news(edit connection, id, deadline, has_place) catch reason {
    ending = ending_for(reason)
    @has_hung_up = ending is :hangup
    @is_out_of_memory = reason is :full
    Waits.end(id, ending)
    return none
  }

  // Unless its deadline has passed, a wait only comes back empty if the server is stopping.
  if news is none { Waits.end(id, :interrupted) }
  news
}

// A hang-up can only be seen once all that was sent before it has been read, so a wait reads ahead
// by a batch of some 100,000 submissions. Refilling that much for each of them would be slow, so it
// starts only after a moment.
const whole_batch = waiters.WaitOptions { read_ahead_bytes: 4 << 20 }
const brief_wait = 50ms

// No memory is kept for a submission that has no place, and a hang-up can't change its grade.
const no_batch = waiters.WaitOptions { read_ahead_bytes: 0 }

fn wait_for_news(
  edit connection: listener.Connection,
  id: ItemId,
  deadline: MonotonicTime,
  has_place: Bool,
) -> News? {
  if not has_place {
    return wait_in_queue(edit connection, id, deadline, no_batch)
  }

  soon = min(deadline, Clock.monotonic() + brief_wait)
  news = wait_in_queue(edit connection, id, soon, waiters.WaitOptions {})
  if news is not none or soon == deadline { return news }
  wait_in_queue(edit connection, id, deadline, whole_batch)
}

fn wait_in_queue(
  edit connection: listener.Connection,
  id: ItemId,
  until: MonotonicTime,
  options: waiters.WaitOptions,
) -> News? {
  waiters.wait_in_queue(
    edit connection,
    [id],
    max(until - Clock.monotonic(), 0s),
    options,
    query => Waits.answer_waiter(id, query),
    _ => Waits.news(id),
  )
}

fn ending_for(reason: listener.EndReason) -> Ending {
  match reason {
    :closed | :aborted => :hangup
    :full | :idle | :draining | :stopped(_) | :too_long => :interrupted
  }
}

fn save_ending(id: ItemId) -> Status {
  // An item is only downgraded once its wait is over, and for the reason that it ended.
  claim before engine.end_wait(ended, reason) {
    ended == id and last Waits.ending(id) returned some(reason)
  }

  claim if succeeds { engine.end_wait returned result }

  ending = Waits.ending(id) else panic("only a wait that has ended is saved")
  engine.end_wait(id, ending) catch error.Error(failure) {
    fail failure.as_partly_done()  // The item was submitted, and will still clear.
  }
}

pub fn post(addendum: Addendum) -> Receipt {
  // The book is always told how the item's wait stands, and the feed gets the book's receipt.
  claim before engine.post(posted, state) {
    posted == addendum and last check_wait(addendum.id, :posted) returned state
  }

  claim if succeeds {
    last engine.post returned (answer, _) and result == answer
  } else {
    engine.post failed _
  }

  claim engine.post.calls.size == 1

  // The item's submitter is told as soon as the book says that it has cleared.
  claim after engine.post returned (_, some(after_post)) { announce(after_post) called }

  wait = check_wait(addendum.id, :posted)

  // The engine doesn't look at memory for an awaited addendum, so it's counted here.
  is_spare = wait is :awaited and memory.is_short()
  (receipt, status) = engine.post(addendum, wait)
  if is_spare and receipt is :applied { Waits.use_spare_addendum(addendum.id) }
  if status is some(known) { announce(known) }
  receipt
}

// Returns how many addenda were held under `from`.
pub fn move(from: ItemId, to: ItemId) -> Size {
  // As for a post, the book is told how the wait stands, and the submitter if it has cleared.
  claim before engine.move(moved_from, moved_to, state) {
    (moved_from, moved_to) == (from, to) and last check_wait(to, :moved) returned state
  }

  claim after engine.move returned answer {
    if answer.status is some(after_move) { announce(after_move) called }
  }

  // One command does it all, so nothing can come between its addenda.
  claim engine.move.calls.size == 1
  claim if succeeds {
    last engine.move returned answer and result == answer.released.size
  } else {
    engine.move failed _
  }

  moved = engine.move(from, to, check_wait(to, :moved))
  if moved.status is some(known) { announce(known) }
  moved.released.size
}

fn check_wait(id: ItemId, route: Route) -> WaitState {
  claim before Waits.state { notice_hang_up(id) returned _ }
  claim last Waits.state(id, route) returned result

  notice_hang_up(id)
  Waits.state(id, route)
}

// A hang-up counts from the moment that it arrives, even if the submitter's task hasn't run since.
fn notice_hang_up(id: ItemId) {
  socket = Waits.socket(id) else return
  if not hang_ups.has_arrived(socket) { return }

  // Other tasks may have run meanwhile, and the name may now be another submitter's.
  if Waits.socket(id) == socket { Waits.end(id, :hangup) }
}

fn announce(status: Status) {
  claim before Waits.tell(id, news) { id == status.id and news == :cleared(status) }
  claim (Waits.tell called) == (status.grade is not none)

  if status.grade is not none { Waits.tell(status.id, :cleared(status)) }
}

// Clears the items whose waits were abandoned. Only one task may call this at a time.
pub fn sweep() {
  _ = tasks.map(Waits.abandoned_ids(), max_tasks: 256, id => {
    _ = save_ending(id) catch e {
      match e {
        Refusal(_) => {}          // Its submission was never saved, so there's nothing to clear.
        error.Error(_) => return  // The next sweep tries again.
      }
    }

    Waits.finish(id)
  })
}

// Returns how the item cleared, if this connection was waiting for one when it was stopped.
pub fn clear_abandoned(socket: net.ConnId) -> Status? {
  id = try Waits.abandoned_by(socket)
  save_ending(id) catch _ { return none }  // The sweep sees to it.
}

// An item can clear with nobody there to announce it, since an addendum may be saved after its feed
// was told that the outcome is unsure, or was stopped. So the book is asked about every open wait.
fn announce_missed() {
  ids = Waits.open_ids()
  if ids.is_empty() { return }
  statuses = engine.clearings(ids) catch _ { return }  // The next call asks again.
  for status in statuses { announce(status) }
}

// These have a task each, so that a sweep on a slow disk can't keep a submitter waiting.
pub fn keep_catching_up() {
  _ = tasks.all(() => every_second(sweep), () => every_second(announce_missed))
}

fn every_second(work: fn()) {
  while tasks.sleep(1s) is :woke { work() }
}
