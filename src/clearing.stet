// The end of a wait: saving why it ended, and telling the submitter how its item cleared.
import error
import net
import ./book { Status }
import ./engine
import ./item { ItemId }
import ./waits { Waits }

pub fn save_ending(id: ItemId) -> Status {
  // An item is only downgraded once its wait is over, and for the reason that it ended.
  claim before engine.end_wait(ended, reason) {
    ended == id and last Waits.ending(id) returned some(reason)
  }

  claim if succeeds { engine.end_wait returned result }

  ending = Waits.ending(id) else panic("only a wait that has ended is saved")
  engine.end_wait(id, ending) catch error.Error(failure) {
    fail failure.as_partly_done()  // The item was submitted, and will still clear.
  }
}

pub fn announce(status: Status) {
  claim before Waits.tell(id, news) { id == status.id and news == :cleared(status) }
  claim (Waits.tell called) == (status.grade is not none)

  if status.grade is not none { Waits.tell(status.id, :cleared(status)) }
}

// Returns how the item cleared, if this connection was waiting for one when it was stopped.
pub fn clear_abandoned(socket: net.ConnId) -> Status? {
  id = try Waits.abandoned_by(socket)
  save_ending(id) catch _ { return none }  // The sweep sees to it.
}
