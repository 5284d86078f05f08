import ./days { Day }

// Why a change to the book wasn't made.
pub type Refusal = too_early(earliest: Day)
