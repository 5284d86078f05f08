import ./days { Day }

// Why a change to the book wasn't made.
pub type Refusal =
  | too_early(earliest: Day)
  | too_late(latest: Day)
  | measured_later(earliest: Day)
  | part_measured_later
  | sawn_later(earliest: Day)
  | sawn_earlier(latest: Day)
  | no_such_length
  | not_shorter(length: Int)
  | sawn_from(length: Int)
  | not_enough_wood
  | too_little_fits(stove: Text)
  | no_pile_chosen(stove: Text)
  | nothing_moved
  | nothing_sawn
  | in_the_future
  | same_pile
  | gone
  | already_recorded
  | not_over
  | too_much_burned
