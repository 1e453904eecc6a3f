// What a submission makes of the addenda that were held for its item.
must only panic explicitly

import ./addendum { Addendum, LateArrival, LateKind }
import ./holds { Held, could_be_held }
import ./item { Cents, Count, Item, full_grade_lacks_nothing }

pub data Intake { item: Item, set_aside: List<LateArrival> }

// Why an addendum is set aside, if its turn comes when the item has this total.
pub spec fn reason_to_set_aside(addendum: Addendum, expected: Count, total: Int) -> LateKind? {
  if addendum.sequence > expected { return :unexpected }
  if Int.min_value() <= total + addendum.cents <= Int.max_value() { none } else { :overflow }
}

pub spec fn total_after(base: Cents, expected: Count, early: [Held]) -> Int {
  last = early.last() else return base
  total = total_after(base, expected, early[..early.size - 1])
  if reason_to_set_aside(last.addendum, expected, total) is none {
    total + last.addendum.cents
  } else {
    total
  }
}

pub spec fn reason_at(base: Cents, expected: Count, early: [Held], at: Int) -> LateKind? {
  if not (0 <= at < early.size) { return none }
  reason_to_set_aside(early[at].addendum, expected, total_after(base, expected, early[..at]))
}

pub spec fn set_aside_from(
  base: Cents,
  expected: Count,
  early: [Held],
  now: Moment,
) -> [LateArrival] {
  last = early.last() else return []
  before = set_aside_from(base, expected, early[..early.size - 1], now)
  kind = reason_at(base, expected, early, early.size - 1) else return before
  before + [LateArrival { addendum: last.addendum, kind, at: now }]
}

// The item has each of the held addenda that isn't set aside, and no other.
pub spec fn is_made_from(item: Item, base: Cents, expected: Count, early: [Held]) -> Bool {
  item.base == base
    and item.expected == expected
    and item.total == total_after(base, expected, early)
    and item.grade is not some(:downgraded(_))
    and (every at, held in early {
      item.addenda.get(held.addendum.sequence)
        == if reason_at(base, expected, early, at) is none { held.addendum.cents } else { none }
    })
    and every sequence, _ in item.addenda { early.any(held => held.addendum.sequence == sequence) }
}

pub fn Intake.new(base: Cents, expected: Count, early: [Held], now: Moment) -> Intake {
  proved require could_be_held(early)
  claim is_made_from(result.item, base, expected, early)
  claim result.set_aside == set_aside_from(base, expected, early, now)

  // No addendum and no cent is lost, or counted twice.
  claim result.item.addenda.size + result.set_aside.size == early.size
  claim result.item.total + result.set_aside.sum(arrival => arrival.addendum.cents)
    == base + early.sum(held => held.addendum.cents)

  claim never panics

  var item = Item(base, expected), set_aside = List<LateArrival>()
  for at, held in early {
    invariant item.base == base and item.expected == expected
    invariant item.grade is not some(:downgraded(_))
    invariant item.total == total_after(base, expected, early[..at])
    invariant set_aside == set_aside_from(base, expected, early[..at], now)
    invariant item.addenda.size + set_aside.size == at
    invariant item.total + set_aside.sum(arrival => arrival.addendum.cents)
      == base + early[..at].sum(each => each.addendum.cents)
    invariant every done in 0..at {
      item.addenda.get(early[done].addendum.sequence)
        == if reason_at(base, expected, early, done) is none {
          early[done].addendum.cents
        } else {
          none
        }
    }

    invariant every sequence, _ in item.addenda {
      early[..at].any(each => each.addendum.sequence == sequence)
    }

    addendum = held.addendum
    if addendum.sequence > expected {
      set_aside.push(LateArrival { addendum, kind: :unexpected, at: now })
      continue
    }

    // An item with the full grade would have this number already.
    proof if item.grade == :full { full_grade_lacks_nothing(item, addendum.sequence) }
    _ = item.receive(addendum.sequence, addendum.cents) catch refusal {
      if refusal is not :overflow { panic("a name's held numbers differ, and none is 0") }
      set_aside.push(LateArrival { addendum, kind: :overflow, at: now })
    }
  }

  Intake { item, set_aside }
}
