// The addenda that came before their items. They can be found by name, and read oldest first.
must only panic explicitly

import sorted
import ./addendum { Addendum }
import ./item { ItemId, Receipt, Sequence, max_addenda }
import ./refusal { Refusal }

const max_held = 50_000

// Addenda are given rising serials as they're held, so a list can carry on from one that has gone.
pub type Serial = Int where 0 <= it

pub data Held { addendum: Addendum, at: Moment, serial: Serial }

pub fn Held.renamed(self, id: ItemId) -> Held {
  claim result.addendum == Addendum { id, sequence: @addendum.sequence, cents: @addendum.cents }
  claim result.at == @at and result.serial == @serial

  Held { ..self, addendum: Addendum { ..@addendum, id } }
}

pub type Holds {
  by_name: Map<ItemId, List<Held>> = Map(),  // oldest first
  by_serial: sorted.SortedMap<Int, Held> = sorted.SortedMap.new(),
  pub readonly next_serial: Serial = 0,
}
  claim @by_serial.is_valid() and @by_serial.size <= 50_000
  claim every _, list in @by_name { could_be_held(list) }

  // The two maps have the same addenda, so operators see just those that a submission would take.
  claim every id, list in @by_name {
    every held in list {
      held.addendum.id == id and @by_serial.get(held.serial) == held
    }
  }

  claim every entry in @by_serial.entries() {
    entry.key == entry.value.serial
      and entry.key < @next_serial
      and @by_name.get(entry.value.addendum.id) is some(list)
      and list.has(entry.value)
  }

// One name's addenda are oldest first, and each has a number of its own, within the limits.
pub spec fn could_be_held(list: [Held]) -> Bool {
  (every held in list { 1 <= held.addendum.sequence <= 10_000 }) and every later in 0..list.size {
    every earlier in 0..later {
      list[earlier].addendum.sequence != list[later].addendum.sequence
        and list[earlier].serial < list[later].serial
    }
  }
}

pub fn Holds.new() -> Holds {
  claim every id: ItemId { result.under(id).size == 0 }

  Holds {}
}

pub spec fn Holds.keeps_held_except_one(self, before: Holds, id: ItemId) -> Bool {
  every other: ItemId { other == id or @under(other) == before.under(other) }
}

pub fn Holds.under(self, id: ItemId) -> [Held] {
  if @by_name.get(id) is some(list) { list } else { [] }
}

pub fn Holds.sequences_under(self, id: ItemId) -> List<Sequence> {
  @under(id).map(held => held.addendum.sequence)
}

pub spec fn Holds.has(self, addendum: Addendum) -> Bool {
  @under(addendum.id).any(held => held.addendum == addendum)
}

// These are the only reasons not to hold an addendum. The limits are written out, so that a change
// to a constant can't move them. No server lives long enough to run out of serials.
pub spec fn Holds.refusal_of(self, addendum: Addendum) -> Refusal? {
  if not (1 <= addendum.sequence <= 10_000) { return :bad_sequence }
  if @has(addendum) { return none }
  if @under(addendum.id).any(held => held.addendum.sequence == addendum.sequence) {
    return :conflict
  }

  if @by_serial.size >= 50_000 or @next_serial == Int.max_value() { :held_full } else { none }
}

pub spec fn Holds.has_added(self, before: Holds, addendum: Addendum, now: Moment) -> Bool {
  @under(addendum.id)
    == before.under(addendum.id) + [Held { addendum, at: now, serial: before.next_serial }]
}

pub fn Holds.hold(edit self, addendum: Addendum, now: Moment) -> Receipt {
  claim if (old self).refusal_of(addendum) is some(refusal) {
    fails refusal and identical(self, old self)
  } else if (old self).has(addendum) {
    succeeds and result == :held_again and identical(self, old self)
  } else {
    succeeds and result == :held and @has_added(old self, addendum, now)
  }

  claim @keeps_held_except_one(old self, addendum.id)

  if not (1 <= addendum.sequence <= max_addenda) { fail Refusal.bad_sequence }
  if @under(addendum.id).first_where(held => held.addendum.sequence == addendum.sequence)
      is some(earlier) {
    if earlier.addendum.cents != addendum.cents { fail Refusal.conflict }
    return :held_again
  }

  if @by_serial.size >= max_held { fail Refusal.held_full }
  held = Held { addendum, at: now, serial: @next_serial }
  @next_serial = @next_serial.checked_add(1) else fail Refusal.held_full
  @by_name.get_or_insert(addendum.id, []).push(held)
  put_by_serial(edit @by_serial, held)
  :held
}

// This stands alone so that the prover can see that the map is far from its own limit.
fn put_by_serial(edit by_serial: sorted.SortedMap<Int, Held>, held: Held) {
  require by_serial.size < max_held
  claim never panics

  _ = by_serial.put(held.serial, held)
}

// Removes and returns all that's held under a name, oldest first.
pub fn Holds.release(edit self, id: ItemId) -> List<Held> {
  claim result == (old self).under(id) and could_be_held(result)
  claim @under(id).size == 0 and @keeps_held_except_one(old self, id)
  claim @by_serial.size + result.size == (old @by_serial).size and @next_serial == old @next_serial
  claim every held in result { @by_serial.get(held.serial) is none }

  released = @by_name.swap_remove(id) else return []
  for at, held in released {
    invariant @by_serial.is_valid() and @by_serial.size + at == (old @by_serial).size
    invariant every next in at..released.size { @by_serial.get(released[next].serial) is not none }

    invariant every done in released[..at] { @by_serial.get(done.serial) is none }
    invariant every entry in @by_serial.entries() {
      (old @by_serial).entries().has(entry) and not released[..at].has(entry.value)
    }

    invariant every serial: Int {
      @by_serial.get(serial) == (old @by_serial).get(serial)
        or (old @by_serial).get(serial)?.addendum.id == id
    }

    _ = @by_serial.remove(held.serial)
  }

  released
}

spec fn are_in_conflict(a: Held, b: Held) -> Bool {
  a.addendum.sequence == b.addendum.sequence and a.addendum.cents != b.addendum.cents
}

pub spec fn Holds.has_conflict(self, from: ItemId, to: ItemId) -> Bool {
  @under(from).any(moved => @under(to).any(own => are_in_conflict(moved, own)))
}

// `to` has what it had, each of `from`'s that wasn't a copy of one of those, and nothing else.
pub spec fn Holds.has_moved(self, before: Holds, from: ItemId, to: ItemId) -> Bool {
  @under(from).size == 0
    and (every own in before.under(to) { @under(to).has(own) })
    and (every moved in before.under(from) {
      before.has(moved.renamed(to).addendum) or @under(to).has(moved.renamed(to))
    })
    and every held in @under(to) {
      before.under(to).has(held) or any moved in before.under(from) { held == moved.renamed(to) }
    }
}

pub spec fn Holds.keeps_held_except_two(self, before: Holds, from: ItemId, to: ItemId) -> Bool {
  every other: ItemId {
    other == from or other == to or @under(other) == before.under(other)
  }
}

// Holds all of one name's addenda under another, with their times and serials. A copy of one that's
// already there is dropped, as a repeat is by `hold`. Returns the numbers that are new to `to`.
pub fn Holds.move(edit self, from: ItemId, to: ItemId) -> List<Sequence> {
  proved require from != to
  claim if (old self).has_conflict(from, to) {
    fails :conflict and identical(self, old self)
  } else {
    succeeds and @has_moved(old self, from, to)
  }

  claim @keeps_held_except_two(old self, from, to)
  claim never panics

  arrivals = without_copies(@under(from), @under(to)).map(held => held.renamed(to))
  _ = @release(from)
  @admit(to, arrivals)
  arrivals.map(held => held.addendum.sequence)
}

// Returns those of `moved` whose numbers aren't in `own`. The rest have to have the same amounts.
fn without_copies(moved: [Held], own: [Held]) -> List<Held> {
  proved require could_be_held(moved) and could_be_held(own)
  claim if moved.any(held => own.any(other => are_in_conflict(held, other))) {
    fails :conflict
  } else {
    succeeds and could_be_held(result) and result.size <= moved.size and every held: Held {
      result.has(held)
        == (moved.has(held)
          and every other in own { other.addendum.sequence != held.addendum.sequence })
    }
  }

  claim never panics

  amounts = Map.of(own, held => (held.addendum.sequence, held.addendum.cents))
  for held in moved {
    if amounts.get(held.addendum.sequence) is some(cents) and cents != held.addendum.cents {
      fail Refusal.conflict
    }
  }

  moved.filter(held => not amounts.has(held.addendum.sequence))
}

// Puts addenda that were released back in their old places, among those that `id` already has.
fn Holds.admit(edit self, id: ItemId, arrivals: [Held]) {
  proved require could_be_held(arrivals) and @by_serial.size + arrivals.size <= 50_000
  proved require every held in arrivals {
    held.addendum.id == id
      and held.serial < @next_serial
      and @by_serial.get(held.serial) is none
      and every own in @under(id) { own.addendum.sequence != held.addendum.sequence }
  }

  claim every held: Held {
    @under(id).has(held) == ((old self).under(id).has(held) or arrivals.has(held))
  }

  claim @keeps_held_except_one(old self, id)
  claim never panics

  @by_name[id] = merged(@under(id), arrivals)
  for at, held in arrivals {
    invariant @by_serial.is_valid() and @by_serial.size <= (old @by_serial).size + at
    invariant every entry in @by_serial.entries() {
      (old @by_serial).entries().has(entry)
        or (entry.key == entry.value.serial and arrivals.has(entry.value))
    }

    invariant every done in arrivals[..at] { @by_serial.get(done.serial) == done }
    invariant every serial: Int {
      (old @by_serial).get(serial) is none or @by_serial.get(serial) == (old @by_serial).get(serial)
    }

    put_by_serial(edit @by_serial, held)
  }
}

fn merged(own: [Held], arrivals: [Held]) -> List<Held> {
  proved require could_be_held(own) and could_be_held(arrivals)
  proved require every held in arrivals {
    every other in own {
      other.serial != held.serial and other.addendum.sequence != held.addendum.sequence
    }
  }

  claim could_be_held(result)
  claim every held: Held { result.has(held) == (own.has(held) or arrivals.has(held)) }
  claim never panics

  (own + arrivals).sorted_by(held => held.serial)
}

// Of the addenda from the serial `from` on, a page leaves out `skip`, and has the next `limit`.
pub spec fn Holds.is_page(self, from: Int, skip: Size, limit: Size, rows: [Held]) -> Bool {
  rest = @by_serial.entries().filter(entry => entry.key >= from)
  rows.size == min(limit, max(rest.size - skip, 0))
    and every at, held in rows { held == rest[skip + at].value }
}

pub fn Holds.page(self, from: Int, skip: Size, limit: Size) -> List<Held> {
  claim @is_page(from, skip, limit, result)

  var rows = List<Held>(), skipped: Size = 0
  spec rest = @by_serial.entries().filter(entry => entry.key >= from)
  for entry in @by_serial.iter().at_least(from) {
    invariant _rest.is_valid() and not _rest.is_reversed()
    invariant skipped <= skip and rows.size <= limit and (rows.size == 0 or skipped == skip)
    invariant skipped + rows.size <= rest.size and _rest.entries() == rest[skipped + rows.size..]
    invariant every at, held in rows { held == rest[skip + at].value }

    if rows.size == limit { break }
    if skipped < skip { skipped += 1 } else { rows.push(entry.value) }
  }

  rows
}

pub fn Holds.each(self, visit: fn(Held)) {
  for entry in @by_serial.iter() { visit(entry.value) }
}

pub fn Holds.restore(edit self, held: Held) {
  claim @under(held.addendum.id) == (old self).under(held.addendum.id) + [held]
  claim @keeps_held_except_one(old self, held.addendum.id)

  @skip_to(held.serial)
  receipt = @hold(held.addendum, held.at) catch _ {
    panic("a snapshot has only what could be held")
  }

  if receipt is not :held { panic("a snapshot has each held addendum once") }
}

// Passes over the serials of addenda that were released before a snapshot.
pub fn Holds.skip_to(edit self, serial: Serial) {
  if serial < @next_serial { panic("a snapshot has its held addenda oldest first") }
  @next_serial = serial
}
