// The jobs that finish what a connection couldn't, because it ended or the disk failed.
import error
import tasks
import ./clearing
import ./engine
import ./refusal { Refusal }
import ./waits { Waits }

// Clears the items whose waits were abandoned. Only one task may call this at a time.
pub fn sweep() {
  _ = tasks.map(Waits.abandoned_ids(), max_tasks: 256, id => {
    _ = clearing.save_ending(id) catch e {
      match e {
        Refusal(_) => {}          // Its submission was never saved, so there's nothing to clear.
        error.Error(_) => return  // The next sweep tries again.
      }
    }

    Waits.finish(id)
  })
}

// An item can clear with nobody there to announce it, since an addendum may be saved after its feed
// was told that the outcome is unsure, or was stopped. So the book is asked about every open wait.
fn announce_missed() {
  ids = Waits.open_ids()
  if ids.is_empty() { return }
  statuses = engine.clearings(ids) catch _ { return }  // The next call asks again.
  for status in statuses { clearing.announce(status) }
}

// These have a task each, so that a sweep on a slow disk can't keep a submitter waiting.
pub fn keep_catching_up() {
  _ = tasks.all(() => every_second(sweep), () => every_second(announce_missed))
}

fn every_second(work: fn()) {
  while tasks.sleep(1s) is :woke { work() }
}
