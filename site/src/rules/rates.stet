// The drying rates that the family can adjust.
import json { Json }

import ./wood { Shelter, Species, Wood }

// A speed in percent, where 100 is 33 cm birch in a woodshed in June.
pub type Speed = Int where 0 <= it <= 200
pub type DryLimit = Int where 15 <= it <= 30

// The maps hold only what has been adjusted.
pub data Rates {
  dry_percent: DryLimit = 20,
  species: Map<Species, Speed> = Map(),
  shelters: Map<Shelter, Speed> = Map(),
  months: Map<Int, Speed> = Map(),
}

pub Rates is Json

table usual_for_species(species: Species) -> Speed {
  :birch  => 100
  :alder  => 120
  :aspen  => 90
  :pine   => 110
  :spruce => 115
}

table usual_for_shelter(shelter: Shelter) -> Speed {
  :shed    => 100
  :covered => 80
  :open    => 45
}

// In Finland nearly all the drying is done from April to August.
table usual_for_month(month: Int) -> Speed {
  3      => 30
  4      => 80
  5 or 6 => 100
  7      => 90
  8      => 70
  9      => 40
  10     => 15
  else   => 5
}

pub fn Rates.of_species(self, species: Species) -> Speed {
  @species.get(species) else usual_for_species(species)
}

pub fn Rates.of_shelter(self, shelter: Shelter) -> Speed {
  @shelters.get(shelter) else usual_for_shelter(shelter)
}

pub fn Rates.of_month(self, month: Int) -> Speed { @months.get(month) else usual_for_month(month) }

// The share of its spare water that wood loses in one day, in millionths. At a speed of 100 that's
// 1.3%. Water leaves mostly by the ends, so longer logs are slower.
pub fn Rates.daily_loss(self, wood: Wood, shelter: Shelter, month: Int) -> Int {
  claim 0 <= result <= 1_000_000

  speed: Int = @of_species(wood.species) * @of_shelter(shelter) * @of_month(month)
  speed * 13 / 1000 * 133 / (100 + wood.length)
}
