// The book is everything that the server saves. Nothing here waits or reads a clock, so running the
// logged commands again after a restart gives the same book.
import bytes { Bytes }
import server/state_machine
import ./item { Cents, Count, Ending, Grade, Item, ItemId, Receipt, Sequence }
import ./refusal { Refusal }

pub type Book {
  pub readonly items: Map<ItemId, Item> = Map(),
  pub readonly cleared: List<ItemId> = [],  // in the order that they cleared
  pub readonly late: List<LateArrival> = [],
}
  // **Clearing once.** Each cleared item is on the list exactly once, and nothing else is on it.
  claim every id, item in @items {
    @cleared.count(each => each == id) == if item.grade is none { 0 } else { 1 }
  }
  claim every id in @cleared { @items.has(id) }

  // **Final grades.** No item is lost, and nothing about a cleared item ever changes.
  claim every method {
    every id, item in old @items {
      @items.has(id) and (item.grade is none or identical(@items[id], item))
    }
  }

  // Both lists only grow at the end.
  claim every method {
    @cleared.size >= old @cleared.size
      and @cleared[..old @cleared.size] == old @cleared
      and @late.size >= old @late.size
      and @late[..old @late.size] == old @late
  }

pub data Addendum { id: ItemId, sequence: Sequence, cents: Cents }

// A repeat is a copy of an addendum that was applied, so its amount is already in the total.
pub data LateArrival { addendum: Addendum, is_repeat: Bool, at: Moment }

// What clients are told about an item.
pub data Status { id: ItemId, grade: Grade?, total: Cents, applied: Size, expected: Count }

pub fn Book.new() -> Book { Book {} }

// Every item but this one is as it was before, and no other has been added.
pub spec fn Book.keeps_other_items(self, before: Book, id: ItemId) -> Bool {
  every other: ItemId {
    other == id or identical(@items.get(other), before.items.get(other))
  }
}

pub fn Book.submit(edit self, id: ItemId, base: Cents, expected: Count) {
  claim if (old @items).has(id) {
    fails :exists and identical(self, old self)
  } else {
    succeeds and identical(@items[id], Item(base, expected))
  }

  claim @keeps_other_items(old self, id) and @late == old @late

  if @items.has(id) { fail Refusal.exists }
  item = Item(base, expected)
  if item.is_cleared() { @cleared.push(id) }
  @items[id] = item
}

// `ending` is set if the item's wait is over. The book may not have heard that yet, and then the
// item clears first, so that the addendum is late.
pub fn Book.post(edit self, addendum: Addendum, ending: Ending?, now: Moment) -> Receipt {
  // **Late addenda.** An addendum is late exactly when its item has cleared or its wait is over.
  // It's then logged, and adds nothing to the item.
  spec before = (old @items).get(addendum.id)
  spec is_late = before is some(was) and (was.grade is not none or ending is not none)
  claim (succeeds and result == :late) == is_late
  claim if is_late {
    @late.size == old @late.size + 1
      and @late.last()?.addendum == addendum
      and @items[addendum.id].grade is not none
      and identical(@items[addendum.id].addenda, (old @items)[addendum.id].addenda)
  } else {
    @late == old @late
  }

  // An addendum is in its own item if the feed is told that it was applied, and reaches no other.
  claim if succeeds and result is :applied | :duplicate {
    @items[addendum.id].addenda.get(addendum.sequence) == addendum.cents
  }

  claim every id, item in old @items { id == addendum.id or identical(@items[id], item) }

  if ending is some(reason) { @end_wait(addendum.id, reason) }
  edit item = @items.get(addendum.id) else fail Refusal.unknown_item
  receipt = item.receive(addendum.sequence, addendum.cents)
  match receipt {
    :applied => if item.is_cleared() { @cleared.push(addendum.id) }
    :duplicate => {}
    :late => {
      is_repeat = item.addenda.get(addendum.sequence) == addendum.cents
      @late.push(LateArrival { addendum, is_repeat, at: now })
    }
  }

  receipt
}

pub fn Book.end_wait(edit self, id: ItemId, ending: Ending) {
  // The item clears with the addenda that it has, unless it has cleared already.
  claim if (old @items).get(id) is some(was) {
    succeeds and @items[id].is_ended_from(was, ending)
  } else {
    fails :unknown_item and identical(self, old self)
  }

  claim @keeps_other_items(old self, id) and @late == old @late

  edit item = @items.get(id) else fail Refusal.unknown_item
  if item.is_cleared() { return }
  item.end_wait(ending)
  @cleared.push(id)
}

pub fn Book.status(self, id: ItemId) -> Status? {
  item = try @items.get(id)
  Status {
    id,
    grade: item.grade,
    total: item.total,
    applied: item.addenda.size,
    expected: item.expected,
  }
}

pub fn Book.waiting_ids(self) -> List<ItemId> {
  @items.filter_map((id, item) => if item.is_cleared() { none } else { id })
}

pub fn Book.cleared_page(self, skip: Size, limit: Size) -> List<Status> {
  page(@cleared, skip, limit).map(id => @status(id) else panic("items are never removed"))
}

pub fn Book.late_page(self, skip: Size, limit: Size) -> List<LateArrival> {
  copy page(@late, skip, limit)
}

fn page<T>(rows: [T], skip: Size, limit: Size) -> [T] {
  if skip > rows.size { [] } else { rows[skip..].first_items(limit) }
}

// The book only grows, so a snapshot is written in rows, and needs no second copy of it in memory.
pub type SavedRow = item(ItemId, Item) | late(LateArrival)

pub SavedRow is Bytes

pub Book is state_machine.InRows {
  Row = SavedRow

  fn each_row(self, save: fn(take SavedRow)) {
    // Cleared items go in their own order, which is how `restore` knows it.
    for id in @cleared { save(:item(id, @items[id])) }
    for id, item in @items {
      if not item.is_cleared() { save(:item(id, item)) }
    }

    for arrival in @late { save(:late(arrival)) }
  }

  fn restore(edit self, row: SavedRow) {
    match row {
      :item(id, item) => {
        if @items.has(id) { panic("a snapshot has each item once") }
        if item.is_cleared() { @cleared.push(id) }
        @items[id] = item
      }
      :late(arrival) => @late.push(arrival)
    }
  }
}
