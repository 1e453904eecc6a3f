// An addendum, and the line that it gets on the late list.
must only panic explicitly

import bytes { Bytes }
import ./item { Cents, Item, ItemId, Sequence }

pub data Addendum { id: ItemId, sequence: Sequence, cents: Cents }

pub type LateKind =
  | unapplied   // It came after its item had cleared.
  | repeat      // So did this, but it's a copy of one that was applied, so it's in the total.
  | unexpected  // It was held, and its item expects fewer addenda than its number.
  | overflow    // It was held, and would have overflowed its item's total.
  | discarded   // It was held, and an operator discarded its name.

pub data LateArrival { addendum: Addendum, kind: LateKind, at: Moment }

pub fn LateArrival.after_clearing(item: Item, addendum: Addendum, now: Moment) -> LateArrival {
  is_repeat = item.addenda.get(addendum.sequence) == addendum.cents
  LateArrival { addendum, kind: if is_repeat { :repeat } else { :unapplied }, at: now }
}

pub LateArrival is Bytes {
  version = 2

  fn upgrade(take old: LateArrivalV1) -> LateArrival {
    kind: LateKind = if old.is_repeat { :repeat } else { :unapplied }
    LateArrival { addendum: old.addendum, kind, at: old.at }
  }
}

data LateArrivalV1 { addendum: Addendum, is_repeat: Bool, at: Moment }

pub LateArrivalV1 is Bytes
