// What an item that has been submitted makes of the held addenda that are moved to it. This works
// on a copy of the item, so a refusal partway through changes nothing.
must only panic explicitly

import ./addendum { Addendum, LateArrival, LateKind }
import ./holds { Held, could_be_held }
import ./item { Item, Sequence }
import ./refusal { Refusal }

pub data Delivery { item: Item, late: List<LateArrival> }

// Below, `was` is the item before the move, and `earlier` has those whose turns have already come.
// Their numbers all differ, so only `was` can already have an addendum's number.
pub spec fn applied_from(was: Item, moved: [Held]) -> [Addendum] {
  last = moved.last() else return []
  before = applied_from(was, moved[..moved.size - 1])
  is_wanted = was.grade is none
    and was.addenda.size + before.size < was.expected
    and not was.addenda.has(last.addendum.sequence)
  if is_wanted { before + [last.addendum] } else { before }
}

pub spec fn has_cleared_after(was: Item, earlier: [Held]) -> Bool {
  was.grade is not none or was.addenda.size + applied_from(was, earlier).size >= was.expected
}

pub spec fn total_after(was: Item, earlier: [Held]) -> Int {
  was.total + applied_from(was, earlier).sum(addendum => addendum.cents)
}

// What an ADD would be refused for, at that point in the move.
pub spec fn refusal_after(was: Item, earlier: [Held], addendum: Addendum) -> Refusal? {
  if has_cleared_after(was, earlier) { return none }
  if not (1 <= addendum.sequence <= was.expected) { return :bad_sequence }
  if was.addenda.get(addendum.sequence) is some(cents) {
    return if cents == addendum.cents { none } else { :conflict }
  }

  total = total_after(was, earlier) + addendum.cents
  if Int.min_value() <= total <= Int.max_value() { none } else { :overflow }
}

pub spec fn first_refusal(was: Item, moved: [Held]) -> Refusal? {
  claim if was.grade is not none { result is none }

  last = moved.last() else return none
  earlier = moved[..moved.size - 1]
  first_refusal(was, earlier) else refusal_after(was, earlier, last.addendum)
}

pub spec fn late_from(was: Item, moved: [Held], now: Moment) -> [LateArrival] {
  last = moved.last() else return []
  earlier = moved[..moved.size - 1]
  before = late_from(was, earlier, now)
  if not has_cleared_after(was, earlier) { return before }
  is_repeat = was.addenda.get(last.addendum.sequence) == last.addendum.cents
  kind: LateKind = if is_repeat { :repeat } else { :unapplied }
  before + [LateArrival { addendum: last.addendum, kind, at: now }]
}

// The item has gained just those that are applied, and the move hasn't downgraded it.
pub spec fn is_delivered(item: Item, was: Item, moved: [Held]) -> Bool {
  applied = applied_from(was, moved)
  item.base == was.base
    and item.expected == was.expected
    and item.total == total_after(was, moved)
    and item.addenda.size == was.addenda.size + applied.size
    and (item.grade == was.grade or item.grade == :full)
    and (every addendum in applied { item.addenda.get(addendum.sequence) == addendum.cents })
    and every sequence: Sequence {
      item.addenda.get(sequence) == was.addenda.get(sequence)
        or applied.any(addendum => addendum.sequence == sequence)
    }
}

proof fn refusal_stands(was: Item, moved: [Held], count: Int) {
  require 0 <= count <= moved.size
  claim first_refusal(was, moved[..count]) is none
    or first_refusal(was, moved) == first_refusal(was, moved[..count])

  if count < moved.size { refusal_stands(was, moved[..moved.size - 1], count) }
}

// The item receives each in turn, as it would from the feed, and so it may clear partway through.
pub fn Delivery.new(was: Item, moved: [Held], now: Moment) -> Delivery {
  proved require could_be_held(moved)
  claim if first_refusal(was, moved) is some(refusal) {
    fails refusal
  } else {
    succeeds and is_delivered(result.item, was, moved) and result.late == late_from(was, moved, now)
  }

  claim if succeeds and was.grade is not none { identical(result.item, was) }

  // No addendum is lost.
  claim if succeeds {
    every held in moved {
      result.item.addenda.get(held.addendum.sequence) == held.addendum.cents
        or result.late.any(arrival => arrival.addendum == held.addendum)
    }
  }

  claim never panics

  var item = copy was, late = List<LateArrival>()
  for at, held in moved {
    invariant first_refusal(was, moved[..at]) is none
    invariant is_delivered(item, was, moved[..at]) and late == late_from(was, moved[..at], now)
    invariant was.grade is none or identical(item, was)
    invariant late.size <= at
    invariant every next in at..moved.size {
      sequence = moved[next].addendum.sequence
      item.addenda.get(sequence) == was.addenda.get(sequence)
    }

    invariant every done in moved[..at] {
      item.addenda.get(done.addendum.sequence) == done.addendum.cents
        or late.any(arrival => arrival.addendum == done.addendum)
    }

    proof refusal_stands(was, moved, at + 1)
    addendum = held.addendum
    if item.receive(addendum.sequence, addendum.cents) is :late {
      late.push(LateArrival.after_clearing(item, addendum, now))
    }
  }

  Delivery { item, late }
}
