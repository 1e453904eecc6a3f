// Keeps memory for the clerks who are waiting. Near the limit, the runtime stops whichever
// connection next needs any, so whatever could take the server there is refused well before.
must only panic explicitly

import runtime
import ./waits { Waits }

// A connection that has read 64 KB ahead was measured at 88 KB. The listener gives connections half
// of the limit, so with this figure they fill about a third of it at most.
pub const per_connection = 128 << 10

// This is kept free for each waiting clerk, since it can still send 64 KB behind its wait, and its
// item can still take `waits.max_spare_addenda`.
const per_wait = 88 << 10

// So is this, once. It covers the program's code, and the runtime's own margin for a large
// connection, which would otherwise be too much of a small limit.
const overhead = 1536 << 10

// Each is refused once the long-lived memory, which is mostly records, or all that's in use would
// pass this share of the limit. The rest is for a table of records that grows by a jump, and for
// connections that aren't waiting. A crowd stops short of the records' share, so that it leaves
// room for its own addenda.
pub table Need | lasting_percent: Int | total_percent: Int {
  new_clerk    | 62                   | 68
  record       | 66                   | 76
}

pub fn is_short() -> Bool { not is_enough_for(:record, Waits.places_taken()) }

// `waits` is the number of clerks that would then be waiting. With none, there's nobody to keep
// memory for, and the engine's own limit applies.
pub fn is_enough_for(need: Need, waits: Size) -> Bool {
  if waits == 0 { return true }
  limit = runtime.read(:memory_limit) else return true
  lasting = runtime.read(:memory_long_lived) else return true
  total = runtime.read(:memory) else lasting  // A simulated shortage gives only that.
  kept = overhead + i128(waits) * per_wait
  100 * (lasting + kept) <= i128(limit) * need.lasting_percent
    and 100 * (total + kept) <= i128(limit) * need.total_percent
}
