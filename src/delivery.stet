// What an item that has been submitted makes of the held addenda that are moved to it. This works
// on a copy of the item, so a refusal partway through changes nothing.
must only panic explicitly

import ./book { LateArrival }
import ./holds { Held }
import ./item { Item }

pub data Delivery { item: Item, late: List<LateArrival> }

// The item receives each in turn, as it would from the feed, and so it may clear partway through.
pub fn Delivery.new(was: Item, moved: [Held], now: Moment) -> Delivery {
  var item = copy was, late = List<LateArrival>()
  for held in moved {
    addendum = held.addendum
    if item.receive(addendum.sequence, addendum.cents) is :late {
      late.push(LateArrival.after_clearing(item, addendum, now))
    }
  }

  Delivery { item, late }
}
