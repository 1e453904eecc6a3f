fn refusal_for(line: [u8]) -> Refusal? {
  if parse(line) is :malformed(refusal, _) { refusal } else { none }
}

test "a submission may be at every limit" {
  id = "x".repeat(64)
  expect parse("SUBMIT {id} -9223372036854775808 10000 86400000")
    == :submit(Submission { id, base: Int.min_value(), expected: 10_000, wait: 24h })
}

test "a bad submission is refused with the part that's wrong" {
  expect refusal_for("") == :unknown_command
  expect refusal_for([0xff]) == :unknown_command
  expect refusal_for("SUBMIT a 1 1") == :bad_arguments
  expect refusal_for("SUBMIT {"x".repeat(65)} 1 1 1") == :bad_item
  expect refusal_for("SUBMIT café 1 1 1") == :bad_item
  expect refusal_for("SUBMIT a 1.50 1 1") == :bad_amount
  expect refusal_for("SUBMIT a 9223372036854775808 1 1") == :bad_amount
  expect refusal_for("SUBMIT a 1 {each("-1", "10001")} 1") == :bad_count
  expect refusal_for("SUBMIT a 1 1 {each("-1", "86400001", "99999999999999999999")}") == :bad_wait
}

test "a malformed line is known to be a submission by its first word alone" {
  expect parse(each("SUBMIT", " SUBMIT a x 1 1")) is :malformed(_, true)
  expect parse(each("", "submit a 1 1 1", "ADD SUBMIT")) is :malformed(_, false)
}

test "an addendum has a sequence number and a signed amount" {
  expect parse("ADD a 2 -75") == :post(Addendum { id: "a", sequence: 2, cents: -75 })
  expect refusal_for("ADD a 2") == :bad_arguments
  expect refusal_for("ADD a {each("-1", "two", "9223372036854775808")} 1") == :bad_sequence
  expect refusal_for("ADD a 1 -9223372036854775809") == :bad_amount
}

test "a list may skip its first lines" {
  expect parse("LIST CLEARED") == :list_cleared(0)
  expect parse("LIST LATE 7") == :list_late(7)
  expect parse("LIST HELD") == :list_held(0) and parse("LIST HELD 7") == :list_held(7)
  expect refusal_for("LIST HELD -1") == :bad_skip
  expect refusal_for("LIST LATE {each("-1", "9223372036854775807")}") == :bad_skip
  expect refusal_for(each("LIST", "LIST WAITING", "STATUS")) == :bad_arguments
}

test "a malformed discard is refused as a malformed status is" {
  verb = each("STATUS", "DISCARD")
  expect refusal_for(verb + each("", " a b")) == :bad_arguments
  expect refusal_for("{verb} {each("x".repeat(65), "café")}") == :bad_item
}

test "a move has two names, which differ" {
  expect parse("MOVE a A") == :move("a", "A")
  expect refusal_for(each("MOVE", "MOVE a", "MOVE a b c", "MOVE a a")) == :bad_arguments
  bad = each("x".repeat(65), "café")
  expect refusal_for(each("MOVE {bad} a", "MOVE a {bad}", "MOVE {bad} {bad}")) == :bad_item
}

// A good request, and the error for each of its words.
const requests: List<(Text, List<Refusal>)> = [
  ("SUBMIT a 1 1 1", [:unknown_command, :bad_item, :bad_amount, :bad_count, :bad_wait]),
  ("ADD a 1 1", [:unknown_command, :bad_item, :bad_sequence, :bad_amount]),
  ("STATUS a", [:unknown_command, :bad_item]),
  ("DISCARD a", [:unknown_command, :bad_item]),
  ("MOVE a b", [:unknown_command, :bad_item, :bad_item]),
  ("LIST HELD 1", [:unknown_command, :bad_arguments, :bad_skip]),
]

type HighByte = u8 where it >= 0x80

test "whatever bytes spoil a word, the error is that word's" (
  first: HighByte,
  others: List<u8>,
  is_ahead: Bool,
) {
  stray = others.filter(byte => not byte.is_space()) + [first]
  for (request, refusals) in requests {
    for at, refusal in refusals {
      var words = request.words().map(word => copy word.bytes)
      words[at] = if is_ahead { concat([stray, words[at]]) } else { concat([words[at], stray]) }
      expect refusal_for(words.join(" ")) == refusal
    }
  }
}
