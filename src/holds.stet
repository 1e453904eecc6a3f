// The addenda that came before their items. They can be found by name, and read oldest first.
must only panic explicitly

import sorted
import ./book { Addendum }
import ./item { ItemId, Receipt, Sequence, max_addenda }
import ./refusal { Refusal }

const max_held = 50_000

// Addenda are given rising serials as they're held, so a list can carry on from one that has gone.
pub type Serial = Int where 0 <= it

pub data Held { addendum: Addendum, at: Moment, serial: Serial }

pub type Holds {
  by_name: Map<ItemId, List<Held>> = Map(),  // oldest first
  by_serial: sorted.SortedMap<Int, Held> = sorted.SortedMap.new(),
  pub readonly next_serial: Serial = 0,
}

pub fn Holds.new() -> Holds { Holds {} }

pub fn Holds.under(self, id: ItemId) -> [Held] {
  if @by_name.get(id) is some(list) { list } else { [] }
}

pub fn Holds.sequences_under(self, id: ItemId) -> List<Sequence> {
  @under(id).map(held => held.addendum.sequence)
}

pub spec fn Holds.has(self, addendum: Addendum) -> Bool {
  @under(addendum.id).any(held => held.addendum == addendum)
}

// These are the only reasons not to hold an addendum. The limits are written out, so that a change
// to a constant can't move them. No server lives long enough to run out of serials.
pub spec fn Holds.refusal_of(self, addendum: Addendum) -> Refusal? {
  if not (1 <= addendum.sequence <= 10_000) { return :bad_sequence }
  if @has(addendum) { return none }
  if @under(addendum.id).any(held => held.addendum.sequence == addendum.sequence) {
    return :conflict
  }

  if @by_serial.size >= 50_000 or @next_serial == Int.max_value() { :held_full } else { none }
}

pub fn Holds.hold(edit self, addendum: Addendum, now: Moment) -> Receipt {
  if not (1 <= addendum.sequence <= max_addenda) { fail Refusal.bad_sequence }
  if @under(addendum.id).first_where(held => held.addendum.sequence == addendum.sequence)
      is some(earlier) {
    if earlier.addendum.cents != addendum.cents { fail Refusal.conflict }
    return :held_again
  }

  if @by_serial.size >= max_held { fail Refusal.held_full }
  held = Held { addendum, at: now, serial: @next_serial }
  @next_serial = @next_serial.checked_add(1) else fail Refusal.held_full
  @by_name.get_or_insert(addendum.id, []).push(held)
  _ = @by_serial.put(held.serial, held)
  :held
}

// Removes and returns all that's held under a name, oldest first.
pub fn Holds.release(edit self, id: ItemId) -> List<Held> {
  released = @by_name.swap_remove(id) else return []
  for held in released { _ = @by_serial.remove(held.serial) }
  released
}

// Of the addenda from the serial `from` on, this leaves out `skip`, and returns the next `limit`.
pub fn Holds.page(self, from: Int, skip: Size, limit: Size) -> List<Held> {
  var rows = List<Held>(), skipped: Size = 0
  for entry in @by_serial.iter().at_least(from) {
    if rows.size == limit { break }
    if skipped < skip { skipped += 1 } else { rows.push(entry.value) }
  }

  rows
}

pub fn Holds.each(self, visit: fn(Held)) {
  for entry in @by_serial.iter() { visit(entry.value) }
}

pub fn Holds.restore(edit self, held: Held) {
  @skip_to(held.serial)
  receipt = @hold(held.addendum, held.at) catch _ {
    panic("a snapshot has only what could be held")
  }

  if receipt is not :held { panic("a snapshot has each held addendum once") }
}

// Passes over the serials of addenda that were released before a snapshot.
pub fn Holds.skip_to(edit self, serial: Serial) {
  if serial < @next_serial { panic("a snapshot has its held addenda oldest first") }
  @next_serial = serial
}
