test "a submission may be at every limit" {
  id = "x".repeat(64)
  expect parse("SUBMIT {id} -9223372036854775808 10000 86400000")
    == :submit(Submission { id, base: Int.min_value(), expected: 10_000, wait: 24h })
}

test "a bad submission is refused with the part that's wrong" {
  expect parse("") fails :unknown_command
  expect parse([0xff]) fails :unknown_command
  expect parse("SUBMIT a 1 1") fails :bad_arguments
  expect parse("SUBMIT {"x".repeat(65)} 1 1 1") fails :bad_item
  expect parse("SUBMIT café 1 1 1") fails :bad_item
  expect parse("SUBMIT a 1.50 1 1") fails :bad_amount
  expect parse("SUBMIT a 9223372036854775808 1 1") fails :bad_amount
  expect parse("SUBMIT a 1 {each("-1", "10001")} 1") fails :bad_count
  expect parse("SUBMIT a 1 1 {each("-1", "86400001", "99999999999999999999")}") fails :bad_wait
}

test "an addendum has a sequence number and a signed amount" {
  expect parse("ADD a 2 -75") == :post(Addendum { id: "a", sequence: 2, cents: -75 })
  expect parse("ADD a 2") fails :bad_arguments
  expect parse("ADD a {each("-1", "two", "9223372036854775808")} 1") fails :bad_sequence
  expect parse("ADD a 1 -9223372036854775809") fails :bad_amount
}

test "a list may skip its first lines" {
  expect parse("LIST CLEARED") == :list_cleared(0)
  expect parse("LIST LATE 7") == :list_late(7)
  expect parse("LIST HELD") == :list_held(0) and parse("LIST HELD 7") == :list_held(7)
  expect parse("LIST HELD -1") fails :bad_skip
  expect parse("LIST LATE {each("-1", "9223372036854775807")}") fails :bad_skip
  expect parse(each("LIST", "LIST WAITING", "STATUS")) fails :bad_arguments
}

test "a malformed discard is refused as a malformed status is" {
  verb = each("STATUS", "DISCARD")
  expect parse(verb + each("", " a b")) fails :bad_arguments
  expect parse("{verb} {each("x".repeat(65), "café")}") fails :bad_item
}

test "a move has two names, which differ" {
  expect parse("MOVE a A") == :move("a", "A")
  expect parse(each("MOVE", "MOVE a", "MOVE a b c", "MOVE a a")) fails :bad_arguments
  bad = each("x".repeat(65), "café")
  expect parse(each("MOVE {bad} a", "MOVE a {bad}", "MOVE {bad} {bad}")) fails :bad_item
}

// A good request, and the error for each of its words.
const requests: List<(Text, List<Refusal>)> = [
  ("SUBMIT a 1 1 1", [:unknown_command, :bad_item, :bad_amount, :bad_count, :bad_wait]),
  ("ADD a 1 1", [:unknown_command, :bad_item, :bad_sequence, :bad_amount]),
  ("STATUS a", [:unknown_command, :bad_item]),
  ("DISCARD a", [:unknown_command, :bad_item]),
  ("MOVE a b", [:unknown_command, :bad_item, :bad_item]),
  ("LIST HELD 1", [:unknown_command, :bad_arguments, :bad_skip]),
]

type HighByte = u8 where it >= 0x80

test "whatever bytes spoil a word, the error is that word's" (
  first: HighByte,
  others: List<u8>,
  is_ahead: Bool,
) {
  stray = others.filter(byte => not byte.is_space()) + [first]
  for (request, refusals) in requests {
    for at, refusal in refusals {
      var words = request.words().map(word => copy word.bytes)
      words[at] = if is_ahead { concat([stray, words[at]]) } else { concat([words[at], stray]) }
      expect parse(words.join(" ")) fails refusal
    }
  }
}
