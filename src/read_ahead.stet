// Waits for news of an item, while reading ahead on its submitter's connection to see a hang-up.
import server/listener
import server/waiters
import ./item { ItemId }
import ./waits { News, Waits }

// A hang-up can only be seen once all that was sent before it has been read, so a wait reads ahead
// by a batch of some 100,000 submissions. Refilling that much for each of them would be slow, so it
// starts only after a moment.
const whole_batch = waiters.WaitOptions { read_ahead_bytes: 4 << 20 }
const brief_wait = 50ms

// No memory is kept for a submission that has no place, and a hang-up can't change its grade.
const no_batch = waiters.WaitOptions { read_ahead_bytes: 0 }

pub fn wait_for_news(
  edit connection: listener.Connection,
  id: ItemId,
  deadline: MonotonicTime,
  has_place: Bool,
) -> News? {
  if not has_place {
    return wait_in_queue(edit connection, id, deadline, no_batch)
  }

  soon = min(deadline, Clock.monotonic() + brief_wait)
  news = wait_in_queue(edit connection, id, soon, waiters.WaitOptions {})
  if news is not none or soon == deadline { return news }
  wait_in_queue(edit connection, id, deadline, whole_batch)
}

fn wait_in_queue(
  edit connection: listener.Connection,
  id: ItemId,
  until: MonotonicTime,
  options: waiters.WaitOptions,
) -> News? {
  waiters.wait_in_queue(
    edit connection,
    [id],
    max(until - Clock.monotonic(), 0s),
    options,
    query => Waits.answer_waiter(id, query),
    _ => Waits.news(id),
  )
}
