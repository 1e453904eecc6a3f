// The book is everything that the server saves. Nothing here waits or reads a clock, so running the
// logged commands again after a restart gives the same book.
import bytes { Bytes }
import server/state_machine
import ./item { Cents, Count, Ending, Grade, Item, ItemId, Receipt, Sequence }
import ./refusal { Refusal }

pub type Book { items: Map<ItemId, Item> = Map() }

pub data Addendum { id: ItemId, sequence: Sequence, cents: Cents }

// What clients are told about an item.
pub data Status { id: ItemId, grade: Grade?, total: Cents, applied: Size, expected: Count }

pub fn Book.new() -> Book { Book {} }

pub fn Book.submit(edit self, id: ItemId, base: Cents, expected: Count) {
  if @items.has(id) { fail Refusal.exists }
  @items[id] = Item(base, expected)
}

pub fn Book.post(edit self, addendum: Addendum) -> Receipt {
  edit item = @items.get(addendum.id) else fail Refusal.unknown_item
  item.receive(addendum.sequence, addendum.cents)
}

pub fn Book.end_wait(edit self, id: ItemId, ending: Ending) {
  edit item = @items.get(id) else fail Refusal.unknown_item
  item.end_wait(ending)
}

pub fn Book.status(self, id: ItemId) -> Status? {
  item = try @items.get(id)
  Status {
    id,
    grade: item.grade,
    total: item.total,
    applied: item.addenda.size,
    expected: item.expected,
  }
}

// The book only grows, so a snapshot is written in rows, and needs no second copy of it in memory.
pub type SavedRow = item(ItemId, Item)

pub SavedRow is Bytes

pub Book is state_machine.InRows {
  Row = SavedRow

  fn each_row(self, save: fn(take SavedRow)) {
    for id, item in @items { save(:item(id, item)) }
  }

  fn restore(edit self, row: SavedRow) {
    match row {
      :item(id, item) => @items[id] = item
    }
  }
}
