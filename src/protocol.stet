// Reads requests and words replies. README.md describes the protocol.
must only panic explicitly

import error
import ./addendum { Addendum, LateArrival }
import ./book { Status }
import ./holds { Held }
import ./item { Cents, Count, ItemId, Receipt, Sequence }
import ./refusal { Refusal }

pub const max_line_size = 256  // without its LF or CR LF

const max_wait = 24h

pub data Submission { id: ItemId, base: Cents, expected: Count, wait: Duration }

pub type Request =
  | submit(Submission)
  | post(Addendum)
  | status(ItemId)
  | discard(ItemId)
  | move(from: ItemId, to: ItemId)
  | list_cleared(skip: Size)
  | list_late(skip: Size)
  | list_held(skip: Size)
  | malformed(refusal: Refusal, is_submission: Bool)

pub fn parse(line: [u8]) -> Request {
  // A submission or an addendum that's within README.md's limits is accepted, with the numbers that
  // were sent. The limits are written out, so that a change to a constant can't move them.
  claim if line.utf8()?.words().list() is some(["SUBMIT", name, base_word, count_word, wait_word])
      and ItemId.of(name) is some(id)
      and base_word.to_int() is some(base)
      and count_word.parse_digits(10) is some(expected)
      and wait_word.parse_digits(10) is some(ms)
      and expected <= 10_000
      and ms <= 86_400_000 {
    result == :submit(Submission { id, base, expected, wait: Duration.from_ms(ms) })
  }

  claim if line.utf8()?.words().list() is some(["ADD", name, sequence_word, cents_word])
      and ItemId.of(name) is some(id)
      and sequence_word.parse_digits(10) is some(sequence)
      and cents_word.to_int() is some(cents) {
    result == :post(Addendum { id, sequence, cents })
  }

  claim if line.utf8()?.words().list() is some(["MOVE", from_name, to_name])
      and ItemId.of(from_name) is some(from)
      and ItemId.of(to_name) is some(to) {
    result == if from == to { :malformed(:bad_arguments, false) } else { :move(from, to) }
  }

  // A byte that isn't UTF-8 becomes a character that no word may have, so it spoils only its own.
  text = line.utf8_lossy()
  words = text.words().list()
  parse_words(words) catch refusal { :malformed(refusal, words is ["SUBMIT", ..]) }
}

fn parse_words(words: [Str]) -> Request {
  match words {
    ["SUBMIT", id, base, expected, wait] => :submit(Submission {
      id: parse_id(id),
      base: parse_cents(base),
      expected: parse_count(expected),
      wait: parse_wait(wait),
    })
    ["ADD", id, sequence, cents] => :post(Addendum {
      id: parse_id(id),
      sequence: parse_sequence(sequence),
      cents: parse_cents(cents),
    })
    ["STATUS", id] => :status(parse_id(id))
    ["DISCARD", id] => :discard(parse_id(id))
    ["MOVE", from, to] => parse_move(parse_id(from), parse_id(to))
    ["LIST", "CLEARED"] => :list_cleared(0)
    ["LIST", "CLEARED", skip] => :list_cleared(parse_skip(skip))
    ["LIST", "LATE"] => :list_late(0)
    ["LIST", "LATE", skip] => :list_late(parse_skip(skip))
    ["LIST", "HELD"] => :list_held(0)
    ["LIST", "HELD", skip] => :list_held(parse_skip(skip))
    ["SUBMIT" | "ADD" | "STATUS" | "DISCARD" | "MOVE" | "LIST", ..] => fail Refusal.bad_arguments
    else => fail Refusal.unknown_command
  }
}

fn parse_move(from: ItemId, to: ItemId) -> Request {
  if from == to { fail Refusal.bad_arguments }
  :move(from, to)
}

fn parse_id(word: Str) -> ItemId { ItemId.of(word) else fail Refusal.bad_item }

fn parse_cents(word: Str) -> Cents { word.to_int() else fail Refusal.bad_amount }

fn parse_count(word: Str) -> Count {
  number = word.parse_digits(10) else fail Refusal.bad_count
  Count.of(number) else fail Refusal.bad_count
}

fn parse_sequence(word: Str) -> Sequence { word.parse_digits(10) else fail Refusal.bad_sequence }

fn parse_skip(word: Str) -> Size {
  number = word.parse_digits(10) else fail Refusal.bad_skip
  Size.of(number) else fail Refusal.bad_skip
}

fn parse_wait(word: Str) -> Duration {
  ms = word.parse_digits(10) else fail Refusal.bad_wait
  if ms > max_wait.ms() { fail Refusal.bad_wait }
  Duration.from_ms(ms)
}

pub fn status_line(status: Status) -> Text {
  spec numbers = "{status.total} {status.applied}/{status.expected}"
  claim if status.grade is none { result == "WAITING {status.id} {numbers}\n" }
  claim if status.grade is some(:full) { result == "CLEARED {status.id} {numbers} full\n" }
  claim if status.grade is some(:downgraded(why)) {
    result == "CLEARED {status.id} {numbers} downgraded {why.name}\n"
  }

  facts = "{status.id} {status.total} {status.applied}/{status.expected}"
  match status.grade {
    none => "WAITING {facts}\n"
    some(:full) => "CLEARED {facts} full\n"
    some(:downgraded(ending)) => "CLEARED {facts} downgraded {ending.name}\n"
  }
}

pub fn late_line(arrival: LateArrival) -> Text {
  spec sent = "{arrival.addendum.id} {arrival.addendum.sequence} {arrival.addendum.cents}"
  claim match arrival.kind {
    :unapplied => result == "LATE {sent} unapplied {arrival.at}\n"
    :repeat => result == "LATE {sent} repeat {arrival.at}\n"
    :unexpected => result == "LATE {sent} unexpected {arrival.at}\n"
    :overflow => result == "LATE {sent} overflow {arrival.at}\n"
    :discarded => result == "LATE {sent} discarded {arrival.at}\n"
  }

  Addendum { id, sequence, cents } = arrival.addendum
  "LATE {id} {sequence} {cents} {arrival.kind.name} {arrival.at}\n"
}

pub fn held_line(held: Held) -> Text {
  claim result
    == "HELD {held.addendum.id} {held.addendum.sequence} {held.addendum.cents} {held.at}\n"

  Addendum { id, sequence, cents } = held.addendum
  "HELD {id} {sequence} {cents} {held.at}\n"
}

pub table receipt_line(receipt: Receipt) -> Text {
  :applied             => "APPLIED\n"
  :duplicate           => "DUPLICATE\n"
  :late                => "LATE\n"
  :held or :held_again => "HELD\n"
}

pub fn discarded_line(count: Size) -> Text { "DISCARDED {count}\n" }

pub fn moved_line(count: Size) -> Text { "MOVED {count}\n" }

pub fn refusal_line(refusal: Refusal) -> Text { "ERR {refusal.name}\n" }

pub fn failure_line(failure: error.Error) -> Text {
  if failure.had_no_effect() { "ERR unavailable\n" } else { "ERR unsure\n" }
}

pub fn end_line(count: Size) -> Text { "END {count}\n" }

pub const server_full_line = "ERR server_full\n"
pub const too_long_line = "ERR line_too_long\n"
