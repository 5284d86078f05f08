import json { Json }

import ./days { Season }
import ./wood { Centimetres }

pub table Room | label: Str {
  sauna        | "Sauna"
  cottage      | "Cottage"
}

pub Room is Json

// People count what they carry in, so use is entered and shown in baskets.
pub const basket_litres = 50

// Up to a thousand baskets. Zero is for a stove that wasn't lit.
pub type Burned = Int where 0 <= it <= 1000 * basket_litres

// The guesses are litres a day, and stand in until there's a week of visits to learn from.
pub data Stove {
  key id: Int,
  name: Text,
  room: Room,
  longest_log: Centimetres,
  winter_guess: Burned,
  summer_guess: Burned,
  // The id of the pile that it's to use up before any other.
  use_first: Int? = none,
}

pub Stove is Json

pub fn Stove.guess(self, season: Season) -> Burned {
  if season == :winter { @winter_guess } else { @summer_guess }
}
