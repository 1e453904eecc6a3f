// The book is everything that the server saves. Nothing here waits or reads a clock, so running the
// logged commands again after a restart gives the same book.
import bytes { Bytes }
import server/state_machine
import ./item { Cents, Count, Ending, Grade, Item, ItemId, Receipt, Sequence }
import ./refusal { Refusal }

pub type Book {
  items: Map<ItemId, Item> = Map(),
  cleared: List<ItemId> = [],  // in the order that they cleared
  late: List<LateArrival> = [],
}

pub data Addendum { id: ItemId, sequence: Sequence, cents: Cents }

// A repeat is a copy of an addendum that was applied, so its amount is already in the total.
pub data LateArrival { addendum: Addendum, is_repeat: Bool, at: Moment }

// What clients are told about an item.
pub data Status { id: ItemId, grade: Grade?, total: Cents, applied: Size, expected: Count }

pub fn Book.new() -> Book { Book {} }

pub fn Book.submit(edit self, id: ItemId, base: Cents, expected: Count) {
  if @items.has(id) { fail Refusal.exists }
  item = Item(base, expected)
  if item.is_cleared() { @cleared.push(id) }
  @items[id] = item
}

// `ending` is set if the item's wait is over. The book may not have heard that yet, and then the
// item clears first, so that the addendum is late.
pub fn Book.post(edit self, addendum: Addendum, ending: Ending?, now: Moment) -> Receipt {
  if ending is some(reason) { @end_wait(addendum.id, reason) }
  edit item = @items.get(addendum.id) else fail Refusal.unknown_item
  receipt = item.receive(addendum.sequence, addendum.cents)
  match receipt {
    :applied => if item.is_cleared() { @cleared.push(addendum.id) }
    :duplicate => {}
    :late => {
      is_repeat = item.addenda.get(addendum.sequence) == addendum.cents
      @late.push(LateArrival { addendum, is_repeat, at: now })
    }
  }

  receipt
}

pub fn Book.end_wait(edit self, id: ItemId, ending: Ending) {
  edit item = @items.get(id) else fail Refusal.unknown_item
  if item.is_cleared() { return }
  item.end_wait(ending)
  @cleared.push(id)
}

pub fn Book.status(self, id: ItemId) -> Status? {
  item = try @items.get(id)
  Status {
    id,
    grade: item.grade,
    total: item.total,
    applied: item.addenda.size,
    expected: item.expected,
  }
}

pub fn Book.waiting_ids(self) -> List<ItemId> {
  @items.filter_map((id, item) => if item.is_cleared() { none } else { id })
}

pub fn Book.cleared_page(self, skip: Size, limit: Size) -> List<Status> {
  page(@cleared, skip, limit).map(id => @status(id) else panic("items are never removed"))
}

pub fn Book.late_page(self, skip: Size, limit: Size) -> List<LateArrival> {
  copy page(@late, skip, limit)
}

fn page<T>(rows: [T], skip: Size, limit: Size) -> [T] {
  if skip > rows.size { [] } else { rows[skip..].first_items(limit) }
}

// The book only grows, so a snapshot is written in rows, and needs no second copy of it in memory.
pub type SavedRow = item(ItemId, Item) | late(LateArrival)

pub SavedRow is Bytes

pub Book is state_machine.InRows {
  Row = SavedRow

  fn each_row(self, save: fn(take SavedRow)) {
    // Cleared items go in their own order, which is how `restore` knows it.
    for id in @cleared { save(:item(id, @items[id])) }
    for id, item in @items {
      if not item.is_cleared() { save(:item(id, item)) }
    }

    for arrival in @late { save(:late(arrival)) }
  }

  fn restore(edit self, row: SavedRow) {
    match row {
      :item(id, item) => {
        if item.is_cleared() { @cleared.push(id) }
        @items[id] = item
      }
      :late(arrival) => @late.push(arrival)
    }
  }
}
