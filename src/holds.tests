fn hold(edit holds: Holds, id: ItemId, sequence: Size, cents: Int = 5) -> Receipt {
  holds.hold(Addendum { id, sequence, cents }, Moment.epoch())
}

fn names(rows: [Held]) -> List<Text> {
  rows.map(held => "{held.addendum.id} {held.addendum.sequence}")
}

test "a repeat keeps the first one's place and time, and another amount is refused" {
  var holds = Holds.new()
  expect hold(edit holds, "a", 2) == :held and hold(edit holds, "a", 1) == :held
  before = holds.page(0, 0, 10)

  expect holds.hold(Addendum { id: "a", sequence: 2, cents: 5 }, Moment.epoch() + 1h) == :held_again
  expect hold(edit holds, "a", 2, 6) fails :conflict
  expect holds.page(0, 0, 10) == before and names(before) == ["a 2", "a 1"]
}

test "only the numbers 1 to 10,000 are held" {
  var holds = Holds.new()
  expect hold(edit holds, "a", each(0, 10_001)) fails :bad_sequence
  expect hold(edit holds, "a", each(1, 10_000)) == :held
}

test "a page carries on from its serial, whatever was released before it" {
  var holds = Holds.new()
  for sequence in 1..=2 {
    for id in ["a", "b", "c"] { _ = hold(edit holds, id, sequence) }
  }

  first = holds.page(0, 1, 2)
  expect names(first) == ["b 1", "c 1"]
  expect names(holds.release("c")) == ["c 1", "c 2"] and holds.release("c").is_empty()
  expect names(holds.page(first[1].serial + 1, 0, 10)) == ["a 2", "b 2"]
}

test "50,000 are held and no more, until some are released" {
  var holds = Holds.new()
  for n in 1..=50_000 { expect hold(edit holds, "n-{n}", 1) == :held }
  expect hold(edit holds, each("more", "n-1"), 2) fails :held_full
  expect hold(edit holds, "n-1", 1) == :held_again
  expect hold(edit holds, "n-1", 1, 6) fails :conflict
  expect hold(edit holds, "more", 0) fails :bad_sequence

  _ = holds.release("n-1")
  expect hold(edit holds, "more", 1) == :held
  expect hold(edit holds, "more", 2) fails :held_full
}

test "moved addenda keep their places, among those of their new name too" {
  var holds = Holds.new()
  for (id, sequence) in [("a", 2), ("other", 1), ("b", 3), ("a", 1)] {
    _ = hold(edit holds, id, sequence)
  }

  expect holds.move("a", "b") == [2, 1]
  expect names(holds.page(0, 0, 10)) == ["b 2", "other 1", "b 3", "b 1"]
  expect names(holds.under("b")) == ["b 2", "b 3", "b 1"] and holds.under("a").is_empty()
}

test "a moved copy leaves the one that was there, and another amount stops the whole move" {
  var holds = Holds.new()
  for (id, sequence) in [("a", 1), ("a", 2), ("b", 1), ("c", 3)] {
    _ = hold(edit holds, id, sequence)
  }

  expect holds.move("a", "b") == [2]
  expect names(holds.page(0, 0, 10)) == ["b 2", "b 1", "c 3"]

  _ = hold(edit holds, "c", 1, 6)
  before = copy holds
  expect holds.move("c", "b") fails :conflict
  expect holds == before
}

test "a move needs no room, and only makes some by dropping a copy" {
  var holds = Holds.new()
  for n in 1..=50_000 { _ = hold(edit holds, "n-{n}", 1) }
  expect holds.move("n-1", "right") == [1]
  expect hold(edit holds, "more", 1) fails :held_full
  expect holds.move("n-2", "right") == []
  expect hold(edit holds, "more", 1) == :held
}
