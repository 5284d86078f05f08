import ./days { Day }

// Why a change to the book wasn't made.
pub type Refusal =
  | too_early(earliest: Day)
  | too_late(latest: Day)
  | not_enough_wood
  | nothing_moved
  | same_pile
  | gone
  | already_recorded
  | not_over
  | too_much_burned
