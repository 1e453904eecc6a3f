// What a submission makes of the addenda that were held for its item.
must only panic explicitly

import ./book { LateArrival, LateKind }
import ./holds { Held }
import ./item { Cents, Count, Item }

pub data Intake { item: Item, set_aside: List<LateArrival> }

pub fn Intake.new(base: Cents, expected: Count, early: [Held], now: Moment) -> Intake {
  var item = Item(base, expected), set_aside = List<LateArrival>()
  for held in early {
    addendum = held.addendum
    if addendum.sequence > expected {
      set_aside.push(LateArrival { addendum, kind: :unexpected, at: now })
      continue
    }

    _ = item.receive(addendum.sequence, addendum.cents) catch refusal {
      if refusal is not :overflow { panic("a name's held numbers differ, and none is 0") }
      set_aside.push(LateArrival { addendum, kind: :overflow, at: now })
    }
  }

  Intake { item, set_aside }
}
