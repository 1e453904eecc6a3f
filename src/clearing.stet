// Brings submitters and feeds together: a submitter waits here until its item clears.
import server/listener
import server/waiters
import ./book { Addendum, Status }
import ./engine
import ./item { Ending, Receipt }
import ./protocol { Submission }
import ./refusal { Refusal }
import ./waits { Waits }

// `is_connected` is false if the submitter hung up, though it may still be reading.
pub data Cleared { status: Status, is_connected: Bool = true }

pub fn submit_and_wait(edit connection: listener.Connection, submission: Submission) -> Cleared {
  id = submission.id
  deadline = Clock.monotonic() + submission.wait
  _ticket = Waits.begin(id) else fail Refusal.busy
  submitted = engine.submit(id, submission.base, submission.expected)
  if submitted.grade is not none { return Cleared { status: submitted } }

  announced = waiters.wait_in_queue(
    edit connection,
    [id],
    max(deadline - Clock.monotonic(), 0s),
    waiters.WaitOptions {},
    query => Waits.answer_waiter(id, query),
    _ => Waits.clearing(id),
  ) catch reason {
    return Cleared { status: engine.end_wait(id, ending_for(reason)), is_connected: false }
  }

  if announced is some(status) { return Cleared { status } }
  ending: Ending = if Clock.monotonic() >= deadline { :timeout } else { :interrupted }
  Cleared { status: engine.end_wait(id, ending) }
}

fn ending_for(reason: listener.EndReason) -> Ending {
  match reason {
    :closed | :aborted => :hangup
    :full | :idle | :draining | :stopped(_) | :too_long => :interrupted
  }
}

pub fn post(addendum: Addendum) -> Receipt {
  (receipt, status) = engine.post(addendum)
  Waits.announce(status)
  receipt
}
