// A clerk's side of clearing: it's let in, its item is saved, and it waits until that clears.
import error
import net
import tasks
import server/listener
import ./book { Status }
import ./clearing
import ./engine
import ./hang_ups
import ./item { Ending, ItemId }
import ./memory
import ./protocol { Submission }
import ./read_ahead
import ./refusal { Refusal }
import ./tally { Tally }
import ./waits { News, Ticket, Waits }

// What a connection's waits have found out. Its next submissions may already have arrived.
pub type Submitter {
  has_hung_up: Bool = false,                    // so they mustn't wait
  pub readonly is_out_of_memory: Bool = false,  // so they can't, and mustn't be taken on
  has_waited: Bool = false,                     // so they come before a new clerk's
}

pub fn Submitter.new() -> Submitter { Submitter {} }

// Returns how the item cleared, once that's on disk.
pub fn Submitter.submit_and_wait(
  edit self,
  edit connection: listener.Connection,
  submission: Submission,
) -> Status {
  // The item is saved as it was sent, and only once there's a wait for an addendum to be checked
  // against.
  claim before engine.submit(item_id, base, expected) {
    (item_id, base, expected) == (submission.id, submission.base, submission.expected)
      and Waits.begin(item_id) returned :admitted(_)
  }

  // Just a submission that has to wait asks for a place, so no other can be turned away.
  claim before Waits.begin(_, _, _, asks_for_place) {
    asks_for_place
      == (submission.expected > 0
        and submission.wait > 0s
        and not old @has_hung_up
        and not (hang_ups.has_arrived returned true))
  }

  // Nobody takes a place unless there's memory for the wait.
  claim before Waits.begin(_, _, _, asks_for_place) {
    not asks_for_place or last Submitter.has_memory_to_wait returned true
  }

  // The submitter is told what the engine said, either to this task or to the one that woke it.
  claim if succeeds {
    clear_at_once(submission) returned some(result)
      or clearing.save_ending(submission.id) returned result
      or Waits.news(submission.id) returned some(:cleared(result))
  } else {
    listener.is_draining returned true
      or Submitter.has_memory_to_wait returned false
      or Waits.begin(submission.id) returned :busy
      or Waits.begin(submission.id) returned :full
      or clear_at_once failed _
      or engine.submit failed _
      or engine.end_wait failed _
  }

  // An item whose addenda are all held has no need to wait, so that's tried before anything else.
  claim before Waits.begin { clear_at_once(submission) returned none }

  deadline = Clock.monotonic() + submission.wait
  if clear_at_once(submission) is some(cleared) { return cleared }
  (ticket, has_place) = @admit(connection.socket, submission, deadline)

  // The wait starts before the item is on disk, so that a slow disk can't hide a hang-up.
  id = submission.id
  (news, saving) =
    tasks.all(() => @wait(edit connection, id, deadline, has_place), () => save(submission))
  match saving {
    :saved => {}
    :refused(refusal) => {
      ticket.finish()
      fail refusal
    }
    :failed(failure) => {
      if failure.had_no_effect() { ticket.finish() }
      fail failure
    }
  }

  status = if news is some(:cleared(cleared)) { cleared } else { clearing.save_ending(id) }
  ticket.finish()
  status
}

// Begins the item's wait and says whether it has a place, or refuses it before anything is saved.
fn Submitter.admit(
  edit self,
  socket: net.ConnId,
  submission: Submission,
  deadline: MonotonicTime,
) -> (Ticket, Bool) {
  // A downgrade is final, so a server that's stopping takes on no item that it would have to wait
  // for.
  would_wait = submission.expected > 0 and not @has_hung_up
  if would_wait and listener.is_draining() { fail error.unavailable("the server is stopping") }

  // A wait soon finds a hang-up by itself, so this only looks if the clerk would be turned away.
  wants_place = would_wait and submission.wait > 0s
  if wants_place and not (Waits.has_free_place() and @has_memory_to_wait()) {
    @has_hung_up = hang_ups.has_arrived(socket)
  }

  needs_place = wants_place and not @has_hung_up
  if needs_place and not @has_memory_to_wait() {
    if @has_waited { fail error.unavailable("memory is short") }
    fail listener.EndReason.full
  }

  ticket = match Waits.begin(submission.id, deadline, socket, needs_place) {
    :admitted(granted) => granted
    :full => fail listener.EndReason.full
    :busy => fail Refusal.busy
  }

  if needs_place { @has_waited = true }
  (ticket, needs_place)
}

// A crowd that has filled the memory for new clerks doesn't stop one who is partway through a
// batch.
fn Submitter.has_memory_to_wait(self) -> Bool {
  memory.is_enough_for(if @has_waited { :record } else { :new_clerk }, Waits.places_taken() + 1)
}

// If the addenda that are held give the item its full grade, this submits it, with no wait and no
// place. Otherwise it changes nothing. The book decides, since a discard may get there first.
fn clear_at_once(submission: Submission) -> Status? {
  claim before engine.submit_if_complete(item_id, sent_base, sent_expected) {
    (item_id, sent_base, sent_expected) == (submission.id, submission.base, submission.expected)
  }

  claim if succeeds and result is some(status) { engine.submit_if_complete returned status }
  claim if fails { engine.submit_if_complete failed _ }

  Submission { id, base, expected, .. } = submission
  if expected == 0 or not Tally.may_hold_all(id, expected) { return none }
  engine.submit_if_complete(id, base, expected) catch Refusal(_) { return none }
}

type Saving = saved | refused(Refusal) | failed(error.Error)

// This returns its failures, since failing would cancel the wait on the connection.
fn save(submission: Submission) -> Saving {
  status = engine.submit(submission.id, submission.base, submission.expected) catch e {
    Waits.tell(submission.id, :submit_failed)
    return match e {
      Refusal(refusal) => :refused(refusal)
      error.Error(failure) => :failed(failure)
    }
  }

  clearing.announce(status)
  :saved
}

// Returns the news that woke the submitter. If there was none, it notes why the wait ended.
fn Submitter.wait(
  edit self,
  edit connection: listener.Connection,
  id: ItemId,
  deadline: MonotonicTime,
  has_place: Bool,
) -> News? {
  if @has_hung_up {
    Waits.end(id, :hangup)
    return none
  }

  news = read_ahead.wait_for_news(edit connection, id, deadline, has_place) catch reason {
    ending = ending_for(reason)
    @has_hung_up = ending is :hangup
    @is_out_of_memory = reason is :full
    Waits.end(id, ending)
    return none
  }

  // Unless its deadline has passed, a wait only comes back empty if the server is stopping.
  if news is none { Waits.end(id, :interrupted) }
  news
}

fn ending_for(reason: listener.EndReason) -> Ending {
  match reason {
    :closed | :aborted => :hangup
    :full | :idle | :draining | :stopped(_) | :too_long => :interrupted
  }
}
