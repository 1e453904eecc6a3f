// Brings submitters and feeds together: a submitter waits here until its item clears.
import error
import tasks
import server/listener
import server/waiters
import ./book { Addendum, Status }
import ./engine
import ./item { Ending, ItemId, Receipt }
import ./protocol { Submission }
import ./refusal { Refusal }
import ./waits { Waits }

// A connection's next submissions may already have arrived when it hangs up, and they mustn't wait.
pub type Submitter { has_hung_up: Bool = false }

pub fn Submitter.new() -> Submitter { Submitter {} }

// Returns how the item cleared, once that's on disk.
pub fn Submitter.submit_and_wait(
  edit self,
  edit connection: listener.Connection,
  submission: Submission,
) -> Status {
  id = submission.id
  deadline = Clock.monotonic() + submission.wait
  ticket = Waits.begin(id, deadline) else fail Refusal.busy
  if @has_hung_up { _ = Waits.end(id, :hangup) }

  var status = engine.submit(id, submission.base, submission.expected) catch e {
    match e {
      Refusal(_) => ticket.finish()
      error.Error(failure) => if failure.had_no_effect() { ticket.finish() }
    }

    fail e
  }

  if status.grade is none { status = @wait_to_clear(edit connection, id, deadline) }
  ticket.finish()
  status
}

fn Submitter.wait_to_clear(
  edit self,
  edit connection: listener.Connection,
  id: ItemId,
  deadline: MonotonicTime,
) -> Status {
  if @has_hung_up { return end_wait(id, :hangup) }
  announced = waiters.wait_in_queue(
    edit connection,
    [id],
    max(deadline - Clock.monotonic(), 0s),
    waiters.WaitOptions {},
    query => Waits.answer_waiter(id, query),
    _ => Waits.clearing(id),
  ) catch reason {
    ending = ending_for(reason)
    @has_hung_up = ending is :hangup
    return end_wait(id, ending)
  }

  // Unless its deadline has passed, a wait only comes back empty if the server is stopping.
  announced else end_wait(id, :interrupted)
}

fn ending_for(reason: listener.EndReason) -> Ending {
  match reason {
    :closed | :aborted => :hangup
    :full | :idle | :draining | :stopped(_) | :too_long => :interrupted
  }
}

fn end_wait(id: ItemId, reason: Ending) -> Status {
  engine.end_wait(id, Waits.end(id, reason)) catch error.Error(failure) {
    fail failure.as_partly_done()  // The item was submitted, and will still clear.
  }
}

pub fn post(addendum: Addendum) -> Receipt {
  (receipt, status) = engine.post(addendum, Waits.ending(addendum.id))
  Waits.announce(status)
  receipt
}

// Clears the items whose waits were abandoned. Only one task may call this at a time.
pub fn sweep() {
  _ = tasks.map(Waits.abandoned_ids(), max_tasks: 256, id => {
    _ = end_wait(id, :interrupted) catch e {
      match e {
        Refusal(_) => {}          // Its submission was never saved, so there's nothing to clear.
        error.Error(_) => return  // The next sweep tries again.
      }
    }

    Waits.finish(id)
  })
}

pub fn keep_sweeping() {
  while tasks.sleep(1s) is :woke { sweep() }
}
