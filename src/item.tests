test "the last addendum clears an item at full grade, in whatever order they come" {
  var item = Item(1000, 2)
  expect item.receive(2, -75) == :applied
  expect item.grade is none
  expect item.receive(1, 250) == :applied
  expect item.grade == :full and item.total == 1175
}

test "a repeated sequence number is applied once, and doesn't stand in for another" {
  var item = Item(1000, 2)
  expect item.receive(1, 250) == :applied
  expect item.receive(1, 250) == :duplicate
  expect item.receive(1, 300) fails :conflict
  expect item.receive(each(0, 3), 1) fails :bad_sequence
  expect item.grade is none and item.total == 1250
}

test "an addendum that would overflow is refused, and its number stays free" {
  (limit, step) = each((Int.max_value(), 1), (Int.min_value(), -1))
  var item = Item(limit - step, 1)
  expect item.receive(1, 2 * step) fails :overflow
  expect item.grade is none
  expect item.receive(1, step) == :applied
  expect item.grade == :full and item.total == limit
}

test "nothing changes an item that has cleared" {
  var item = Item(1000, 1)
  if each(true, false) { item.end_wait(:timeout) } else { _ = item.receive(1, 5) }
  cleared = copy item

  expect item.receive(each(1, 2), 250) == :late
  item.end_wait(:interrupted)
  expect item == cleared
}
