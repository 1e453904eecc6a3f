// The book is everything that the server saves. Nothing here waits or reads a clock, so running the
// logged commands again after a restart gives the same book.
must only panic explicitly

import bytes { Bytes }
import server/state_machine
import ./addendum { Addendum, LateArrival, LateKind }
import ./delivery { Delivery, first_refusal, is_delivered, late_from }
import ./holds { Held, Holds, Serial }
import ./intake { Intake, is_made_from, set_aside_from }
import ./item { Cents, Count, Ending, Grade, Item, ItemId, Receipt, Sequence }
import ./refusal { Refusal }

pub type Book {
  pub readonly items: Map<ItemId, Item> = Map(),
  pub readonly cleared: List<ItemId> = [],  // in the order that they cleared
  pub readonly late: List<LateArrival> = [],
  pub readonly held: Holds = Holds.new(),
}
  // **Clearing once.** Each cleared item is on the list exactly once, and nothing else is on it.
  claim every id, item in @items {
    @cleared.count(each => each == id) == if item.grade is none { 0 } else { 1 }
  }
  claim every id in @cleared { @items.has(id) }

  // **Nothing stays held** under a name that has been submitted.
  claim every id, _ in @items { @held.under(id).size == 0 }

  // **Final grades.** No item is lost, and nothing about a cleared item ever changes.
  claim every method {
    every id, item in old @items {
      @items.has(id) and (item.grade is none or identical(@items[id], item))
    }
  }

  // Both lists only grow at the end.
  claim every method {
    @cleared.size >= old @cleared.size
      and @cleared[..old @cleared.size] == old @cleared
      and @late.size >= old @late.size
      and @late[..old @late.size] == old @late
  }

// What clients are told about an item.
pub data Status { id: ItemId, grade: Grade?, total: Cents, applied: Size, expected: Count }

pub fn Book.new() -> Book {
  claim result.items.size == 0 and result.late.size == 0
  claim every id: ItemId { result.held.under(id).size == 0 }

  Book {}
}

// Every other name has the item, if any, and the held addenda that it had before.
pub spec fn Book.keeps_items_and_held_except_one(self, before: Book, id: ItemId) -> Bool {
  @held.keeps_held_except_one(before.held, id) and every other: ItemId {
    other == id or identical(@items.get(other), before.items.get(other))
  }
}

// The item has been submitted. What was held for it is in its total, or at the end of the late
// list.
pub spec fn Book.has_submitted(
  self,
  before: Book,
  id: ItemId,
  base: Cents,
  expected: Count,
  now: Moment,
) -> Bool {
  item = @items.get(id) else return false
  early = before.held.under(id)
  is_made_from(item, base, expected, early)
    and @late == before.late + set_aside_from(base, expected, early, now)
}

pub fn Book.submit(edit self, id: ItemId, base: Cents, expected: Count, now: Moment) {
  claim if (old @items).has(id) {
    fails :exists and identical(self, old self)
  } else {
    succeeds and @has_submitted(old self, id, base, expected, now)
  }

  claim @keeps_items_and_held_except_one(old self, id)

  if @items.has(id) { fail Refusal.exists }
  Intake { item, set_aside } = Intake(base, expected, @held.release(id), now)
  @late.extend(set_aside)
  if item.is_cleared() { @cleared.push(id) }
  @items[id] = item
}

// None of the addenda that the item expects is missing from those held, or would be set aside.
pub spec fn Book.holds_all(self, id: ItemId, base: Cents, expected: Count, now: Moment) -> Bool {
  early = @held.under(id)
  early.size - set_aside_from(base, expected, early, now).size == expected
}

// Submits the item only if its held addenda give it the full grade, so that it needs no wait.
pub fn Book.submit_if_complete(edit self, id: ItemId, base: Cents, expected: Count, now: Moment) {
  claim if (old @items).has(id) {
    fails :exists and identical(self, old self)
  } else if (old self).holds_all(id, base, expected, now) {
    succeeds and @has_submitted(old self, id, base, expected, now) and @items[id].grade == :full
  } else {
    fails :incomplete and identical(self, old self)
  }

  claim @keeps_items_and_held_except_one(old self, id)

  if @items.has(id) { fail Refusal.exists }
  if not Intake(base, expected, @held.under(id), now).item.is_cleared() { fail Refusal.incomplete }
  @submit(id, base, expected, now)
}

// An addendum is late if its item has cleared, or if `ending` says that the item's wait is over.
pub spec fn Book.is_late(self, addendum: Addendum, ending: Ending?) -> Bool {
  @items.get(addendum.id) is some(item) and (item.grade is not none or ending is not none)
}

// These are the only reasons to refuse an addendum.
pub spec fn Book.refusal_of(self, addendum: Addendum, ending: Ending?) -> Refusal? {
  item = @items.get(addendum.id) else return @held.refusal_of(addendum)
  if @is_late(addendum, ending) { return none }
  if not (1 <= addendum.sequence <= item.expected) { return :bad_sequence }
  if item.addenda.get(addendum.sequence) is some(earlier) {
    return if earlier == addendum.cents { none } else { :conflict }
  }

  if Int.min_value() <= item.total + addendum.cents <= Int.max_value() { none } else { :overflow }
}

// The receipt for an addendum that isn't refused.
pub spec fn Book.receipt_for(self, addendum: Addendum, ending: Ending?) -> Receipt {
  if not @items.has(addendum.id) {
    return if @held.has(addendum) { :held_again } else { :held }
  }

  if @is_late(addendum, ending) { return :late }
  if @has_in_total(addendum) { :duplicate } else { :applied }
}

pub spec fn Book.has_in_total(self, addendum: Addendum) -> Bool {
  @items.get(addendum.id) is some(item) and item.addenda.get(addendum.sequence) == addendum.cents
}

// The addendum's item has gained it and nothing else, and hasn't been downgraded.
pub spec fn Book.has_applied(self, before: Book, addendum: Addendum) -> Bool {
  was = before.items.get(addendum.id) else return false
  item = @items.get(addendum.id) else return false
  @has_in_total(addendum)
    and item.total == was.total + addendum.cents
    and item.base == was.base
    and item.expected == was.expected
    and item.grade is not some(:downgraded(_))
    and @late == before.late
    and every other: Sequence {
      other == addendum.sequence or item.addenda.get(other) == was.addenda.get(other)
    }
}

// The addendum is at the end of the late list, and its item has cleared with what it had before.
pub spec fn Book.has_logged(
  self,
  before: Book,
  addendum: Addendum,
  ending: Ending?,
  now: Moment,
) -> Bool {
  was = before.items.get(addendum.id) else return false
  item = @items.get(addendum.id) else return false
  kind: LateKind = if before.has_in_total(addendum) { :repeat } else { :unapplied }
  @late == before.late + [LateArrival { addendum, kind, at: now }]
    and if ending is some(reason) { item.is_ended_from(was, reason) } else { identical(item, was) }
}

// The addendum is the newest that's held under its name, which still has no item.
pub spec fn Book.has_held(self, before: Book, addendum: Addendum, now: Moment) -> Bool {
  @held.has_added(before.held, addendum, now)
    and not @items.has(addendum.id)
    and @late == before.late
}

// `ending` is set if the item's wait is over. The book may not have heard that yet, and then the
// item clears first, so that the addendum is late.
pub fn Book.post(edit self, addendum: Addendum, ending: Ending?, now: Moment) -> Receipt {
  claim if (old self).refusal_of(addendum, ending) is some(refusal) {
    fails refusal and identical(self, old self)
  } else {
    succeeds and result == (old self).receipt_for(addendum, ending)
  }

  claim if succeeds and result is :applied { @has_applied(old self, addendum) }
  claim if succeeds and result is :duplicate | :held_again { identical(self, old self) }
  claim if succeeds and result is :late { @has_logged(old self, addendum, ending, now) }
  claim if succeeds and result is :held { @has_held(old self, addendum, now) }
  claim @keeps_items_and_held_except_one(old self, addendum.id)

  // **Late addenda.** Nothing is added to an item that has cleared or whose wait is over.
  claim if (old @items).get(addendum.id) is some(was) and (was.is_cleared() or ending is not none) {
    @items[addendum.id].is_cleared() and identical(@items[addendum.id].addenda, was.addenda)
  }

  // A feed is never told that an addendum counted when it didn't.
  claim if succeeds and result is :applied | :duplicate { @has_in_total(addendum) }
  claim if succeeds and result is :held | :held_again { @held.has(addendum) }

  if ending is some(reason) and @items.has(addendum.id) { @end_wait(addendum.id, reason) }
  edit item = @items.get(addendum.id) else return @held.hold(addendum, now)
  receipt = item.receive(addendum.sequence, addendum.cents)
  match receipt {
    :applied => if item.is_cleared() { @cleared.push(addendum.id) }
    :duplicate | :held | :held_again => {}
    :late => @late.push(LateArrival.after_clearing(item, addendum, now))
  }

  receipt
}

pub fn Book.end_wait(edit self, id: ItemId, ending: Ending) {
  // The item clears with the addenda that it has, unless it has cleared already.
  claim if (old @items).get(id) is some(was) {
    succeeds and @items[id].is_ended_from(was, ending)
  } else {
    fails :unknown_item and identical(self, old self)
  }

  claim @keeps_items_and_held_except_one(old self, id) and @late == old @late

  edit item = @items.get(id) else fail Refusal.unknown_item
  if item.is_cleared() { return }
  item.end_wait(ending)
  @cleared.push(id)
}

// All that was held under the name is at the end of the late list, and the name is free.
pub spec fn Book.has_discarded(self, before: Book, id: ItemId, now: Moment) -> Bool {
  arrivals = before.held.under(id)
    .map(held => LateArrival { addendum: held.addendum, kind: :discarded, at: now })
  @late == before.late + arrivals and @held.under(id).size == 0 and not @items.has(id)
}

pub fn Book.discard(edit self, id: ItemId, now: Moment) {
  claim if (old @items).has(id) {
    fails :exists and identical(self, old self)
  } else if (old @held).under(id).size == 0 {
    fails :unknown_item and identical(self, old self)
  } else {
    succeeds and @has_discarded(old self, id, now)
  }

  claim @keeps_items_and_held_except_one(old self, id)

  if @items.has(id) { fail Refusal.exists }
  if @held.under(id).is_empty() { fail Refusal.unknown_item }
  released = @held.release(id)
  @late.append(released.map(held => LateArrival {
    addendum: held.addendum,
    kind: :discarded,
    at: now,
  }))
}

// What's held under `from`, oldest first, as if it had been sent for `to`.
pub spec fn Book.moved(self, from: ItemId, to: ItemId) -> [Held] {
  @held.under(from).map(held => held.renamed(to))
}

// These are the only reasons to refuse a move. How many are held isn't one.
pub spec fn Book.refusal_of_move(self, from: ItemId, to: ItemId, ending: Ending?) -> Refusal? {
  if from == to { return :bad_arguments }
  if @items.has(from) { return :exists }
  if @held.under(from).size == 0 { return :unknown_item }
  item = @items.get(to) else return if @held.has_conflict(from, to) { :conflict } else { none }
  if ending is none { first_refusal(item, @moved(from, to)) } else { none }
}

// Nothing is held under `from`, which is still free. `to` holds it all, or its item was given it.
pub spec fn Book.has_moved(
  self,
  before: Book,
  from: ItemId,
  to: ItemId,
  ending: Ending?,
  now: Moment,
) -> Bool {
  if @held.under(from).size > 0 or @items.has(from) { return false }
  was = before.items.get(to)
    else return @held.has_moved(before.held, from, to)
      and not @items.has(to)
      and @late == before.late

  item = @items.get(to) else return false
  moved = before.moved(from, to)
  if ending is some(reason) {
    item.is_ended_from(was, reason) and @late == before.late + late_from(item, moved, now)
  } else {
    is_delivered(item, was, moved) and @late == before.late + late_from(was, moved, now)
  }
}

// Only these two names' held addenda may have changed, and only the item of `to`.
pub spec fn Book.keeps_items_and_held_except_two(
  self,
  before: Book,
  from: ItemId,
  to: ItemId,
) -> Bool {
  @held.keeps_held_except_two(before.held, from, to) and every other: ItemId {
    other == to or identical(@items.get(other), before.items.get(other))
  }
}

// `ending` is set if the wait for `to` is over, as it is for a post. Returns the numbers that are
// newly held under `to`.
pub fn Book.move(
  edit self,
  from: ItemId,
  to: ItemId,
  ending: Ending?,
  now: Moment,
) -> List<Sequence> {
  // **Whole or not at all.**
  claim if (old self).refusal_of_move(from, to, ending) is some(refusal) {
    fails refusal and identical(self, old self)
  } else {
    succeeds and @has_moved(old self, from, to, ending, now)
  }

  claim @keeps_items_and_held_except_two(old self, from, to)

  // Nothing is added to an item that has cleared or whose wait is over.
  claim if (old @items).get(to) is some(was) and (was.is_cleared() or ending is not none) {
    identical(@items[to].addenda, was.addenda)
  }

  // No addendum is lost.
  claim if succeeds {
    every held in (old self).moved(from, to) {
      @held.has(held.addendum)
        or @has_in_total(held.addendum)
        or @late[old @late.size..].any(arrival => arrival.addendum == held.addendum)
    }
  }

  if from == to { fail Refusal.bad_arguments }
  if @items.has(from) { fail Refusal.exists }
  if @held.under(from).is_empty() { fail Refusal.unknown_item }
  if not @items.has(to) { return @held.move(from, to) }

  // An item that has cleared refuses nothing, so no refusal can follow this change.
  if ending is some(reason) { @end_wait(to, reason) }
  moved = @held.under(from).map(held => held.renamed(to))
  Delivery { item, late } = Delivery(@items[to], moved, now)
  _ = @held.release(from)
  @late.extend(late)
  if item.is_cleared() and not @items[to].is_cleared() { @cleared.push(to) }
  @items[to] = item
  []
}

// The status has this item's own grade, total and counts.
pub spec fn Book.is_status_of(self, id: ItemId, status: Status) -> Bool {
  item = @items.get(id) else return false
  status.id == id
    and status.grade == item.grade
    and status.total == item.total
    and status.applied == item.addenda.size
    and status.expected == item.expected
}

pub fn Book.status(self, id: ItemId) -> Status? {
  claim if result is some(status) { @is_status_of(id, status) } else { not @items.has(id) }

  item = try @items.get(id)
  Status {
    id,
    grade: item.grade,
    total: item.total,
    applied: item.addenda.size,
    expected: item.expected,
  }
}

pub fn Book.waiting_ids(self) -> List<ItemId> {
  claim every id: ItemId {
    result.has(id) == (@items.get(id) is some(item) and item.grade is none)
  }

  @items.filter_map((id, item) => if item.is_cleared() { none } else { id })
}

// The rows are the clearings of just those of `ids` that have cleared.
pub spec fn Book.are_clearings_of(self, ids: [ItemId], rows: [Status]) -> Bool {
  (every row in rows {
    ids.has(row.id) and row.grade is not none and @is_status_of(row.id, row)
  })
    and every id in ids {
      @items.get(id)?.grade is none or rows.any(row => row.id == id)
    }
}

pub fn Book.clearings(self, ids: [ItemId]) -> List<Status> {
  claim @are_clearings_of(ids, result)

  ids.filter_map(id => if @items.get(id)?.grade is none { none } else { @status(id) })
}

// A page has the rows from `skip` on, in order, and is only short of `limit` at the list's end.
pub spec fn Book.is_cleared_page(self, skip: Size, limit: Size, rows: [Status]) -> Bool {
  rows.size == min(limit, max(@cleared.size - skip, 0))
    and every at, status in rows { @is_status_of(@cleared[skip + at], status) }
}

pub spec fn Book.is_late_page(self, skip: Size, limit: Size, rows: [LateArrival]) -> Bool {
  rows.size == min(limit, max(@late.size - skip, 0))
    and every at, arrival in rows { arrival == @late[skip + at] }
}

pub fn Book.cleared_page(self, skip: Size, limit: Size) -> List<Status> {
  claim @is_cleared_page(skip, limit, result)

  page(@cleared, skip, limit).map(id => @status(id) else panic("items are never removed"))
}

pub fn Book.late_page(self, skip: Size, limit: Size) -> List<LateArrival> {
  claim @is_late_page(skip, limit, result)

  copy page(@late, skip, limit)
}

fn page<T>(rows: [T], skip: Size, limit: Size) -> [T] {
  if skip > rows.size { [] } else { rows[skip..].first_items(limit) }
}

// The book keeps growing, so a snapshot is written in rows, and needs no second copy of it in
// memory.
pub type SavedRow =
  | item(ItemId, Item)
  | late(LateArrival)
  | held(Held)
  | next_serial(Serial)  // The book may be loaded again in the middle of a LIST HELD.

pub SavedRow is Bytes { is_saved = true }

pub Book is state_machine.InRows {
  Row = SavedRow

  fn each_row(self, save: fn(take SavedRow)) {
    // Cleared items go in their own order, which is how `restore` knows it.
    for id in @cleared { save(:item(id, @items[id])) }
    for id, item in @items {
      if not item.is_cleared() { save(:item(id, item)) }
    }

    for arrival in @late { save(:late(arrival)) }
    @held.each(held => save(:held(held)))
    save(:next_serial(@held.next_serial))
  }

  fn restore(edit self, row: SavedRow) {
    claim if row is :item(id, item) {
      identical(@items.get(id), item)
        and @keeps_items_and_held_except_one(old self, id)
        and @late == old @late
    }

    claim if row is :late(arrival) {
      @late == old @late + [arrival]
        and identical(@items, old @items)
        and identical(@held, old @held)
    }

    claim if row is :held(held) {
      id = held.addendum.id
      @held.under(id) == (old @held).under(id) + [held]
        and @keeps_items_and_held_except_one(old self, id)
        and @late == old @late
    }

    match row {
      :item(id, item) => {
        if @items.has(id) { panic("a snapshot has each item once") }
        if not @held.under(id).is_empty() { panic("nothing is held under a submitted name") }
        if item.is_cleared() { @cleared.push(id) }
        @items[id] = item
      }
      :late(arrival) => @late.push(arrival)
      :held(held) => {
        if @items.has(held.addendum.id) { panic("nothing is held under a submitted name") }
        @held.restore(held)
      }
      :next_serial(serial) => @held.skip_to(serial)
    }
  }
}
