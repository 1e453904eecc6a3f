// Why a request was refused, which the client is told as `ERR name`. A refusal changes nothing.
pub type Refusal =
  | unknown_command
  | bad_arguments  // too many or too few, or a move from a name to itself
  | bad_item
  | bad_amount
  | bad_count
  | bad_wait
  | bad_sequence
  | bad_skip
  | busy    // another connection is submitting or waiting for that item
  | exists  // the item has been submitted before
  | unknown_item
  | conflict  // that sequence number was applied or held with another amount
  | overflow  // the total wouldn't fit in 64 bits
  | held_full
  | incomplete  // the item would have to wait; a client isn't told this, but goes on to wait
