// A batch is wood that was split and stacked at one time. It carries its own history, so it keeps
// its age, its readings and the drying that it has done when it's sawn or moved to another pile.
import json { Json }

import ./days { Day }
import ./refusal { Refusal }

pub table Species | label: Str | finnish: Str | fresh_percent: Int {
  birch           | "Birch"    | "koivu"      | 45
  alder           | "Alder"    | "leppä"      | 52
  aspen           | "Aspen"    | "haapa"      | 50
  pine            | "Pine"     | "mänty"      | 55
  spruce          | "Spruce"   | "kuusi"      | 55
}

pub Species is Json

pub table Shelter | label: Str    | phrase: Str {
  shed            | "Woodshed"    | "in the woodshed"
  covered         | "Top covered" | "under a cover"
  open            | "Uncovered"   | "in the open"
}

pub Shelter is Json

pub type Centimetres = Int where 10 <= it <= 200, "Give a length from 10 to 200 cm."

// Wood is measured as it's stacked, with the gaps, so 1,000 litres is one stacked cubic metre.
pub const max_litres = 1_000_000
pub type Litres = Int where 1 <= it <= max_litres

// What a moisture meter shows, in tenths of a percent of the wood's weight.
pub type Reading = Int where 10 <= it <= 800

// What no restacking can change about a log. The length is that of the longest piece.
pub data Wood { species: Species, length: Centimetres, stacked_on: Day }
pub Wood is Json

// The length that a sawing left is the next one's `length_before`, or else the present length.
pub data Sawing { day: Day, length_before: Centimetres }
pub Sawing is Json

pub type Batch {
  pub readonly wood: Wood,
  pub litres: Litres,
  pub readonly first_shelter: Shelter,
  pub readonly moves: Map<Day, Shelter> = Map(),
  pub readonly readings: Map<Day, Reading> = Map(),
  pub readonly sawings: List<Sawing> = [],
}
  claim every day, _ in @moves { day >= @wood.stacked_on }
  claim every day, _ in @readings { day >= @wood.stacked_on }
  claim every sawing in @sawings {
    sawing.day >= @wood.stacked_on and sawing.length_before > @wood.length
  }
  claim every i in 1..@sawings.size {
    @sawings[i - 1].day <= @sawings[i].day
      and @sawings[i - 1].length_before > @sawings[i].length_before
  }

pub Batch is Json

// All that's known of a batch, apart from its size.
pub spec data History {
  wood: Wood,
  first_shelter: Shelter,
  moves: SpecMap<Day, Shelter>,
  readings: SpecMap<Day, Reading>,
  sawings: [Sawing],
}

pub spec fn history_of(batch: Batch) -> History {
  History {
    wood: batch.wood,
    first_shelter: batch.first_shelter,
    moves: SpecMap.of(batch.moves),
    readings: SpecMap.of(batch.readings),
    sawings: batch.sawings,
  }
}

// The shelter that the batch is under on a day.
pub spec fn shelter_on(batch: Batch, day: Int) -> Shelter {
  if day < batch.wood.stacked_on { return batch.first_shelter }
  if Day.of(day) is some(entry) and batch.moves.get(entry) is some(shelter) { return shelter }
  shelter_on(batch, day - 1)
}

// All that a move does to a batch is to note its new shelter, if that's a different one.
pub spec fn after_move(batch: Batch, shelter: Shelter, day: Day) -> History {
  was = history_of(batch)
  if shelter == batch.shelter() { return was }
  History { ..was, moves: was.moves.with_entry(day, shelter) }
}

// The wood is longer than that, and nothing has happened to it since the day.
pub spec fn can_be_sawn(batch: Batch, length: Centimetres, day: Day) -> Bool {
  length < batch.wood.length
    and batch.wood.stacked_on <= day
    and every moved_on, _ in batch.moves { moved_on <= day }
    and every read_on, _ in batch.readings { read_on <= day }
    and every sawing in batch.sawings { sawing.day <= day }
}

// All that a sawing does to a batch is to shorten it, and to note the day and the length before.
pub spec fn after_sawing(was: History, length: Centimetres, day: Day) -> History {
  History {
    ..was,
    wood: Wood { ..was.wood, length },
    sawings: was.sawings + [Sawing { day, length_before: was.wood.length }],
  }
}

pub fn Batch.new(wood: Wood, litres: Litres, shelter: Shelter) -> Batch {
  Batch { wood, litres, first_shelter: shelter }
}

// The day since which the batch has been under its present shelter.
pub fn Batch.last_moved(self) -> Day {
  claim every day, _ in @moves { day <= result }
  claim if @moves.is_empty() { result == @wood.stacked_on } else { @moves.has(result) }

  @moves.keys().max() else @wood.stacked_on
}

// The day since which the batch has had its present length.
pub fn Batch.last_sawn(self) -> Day {
  claim every sawing in @sawings { sawing.day <= result }
  claim if @sawings.is_empty() {
    result == @wood.stacked_on
  } else {
    @sawings.any(sawing => sawing.day == result)
  }

  @sawings.last()?.day else @wood.stacked_on
}

// The day of the latest thing that's written down about the batch.
pub fn Batch.last_entry(self) -> Day {
  max(max(@last_moved(), @last_sawn()), @readings.keys().max() else @wood.stacked_on)
}

// Whether so many litres can be moved on the day. If only a part went before a reading, the book
// couldn't know which part was measured.
pub fn Batch.can_give(self, litres: Int, day: Day) -> Bool {
  claim result
    == (litres == 0 or litres == @litres or every read_on, _ in @readings { read_on <= day })

  litres == 0 or litres == @litres or @readings.all((read_on, _) => read_on <= day)
}

// The wood at the length that it had at the end of a day.
pub fn Batch.wood_on(self, day: Int) -> Wood {
  claim result.species == @wood.species and result.stacked_on == @wood.stacked_on
  claim if day >= @last_sawn() { result == @wood }
  claim every i, sawing in @sawings {
    if day < sawing.day and (i == 0 or @sawings[i - 1].day <= day) {
      result.length == sawing.length_before
    }
  }

  next = @sawings.first_where(sawing => sawing.day > day) else return @wood
  Wood { ..@wood, length: next.length_before }
}

pub fn Batch.shelter(self) -> Shelter {
  claim every day: Int { day < @last_moved() or shelter_on(self, day) == result }

  @moves.get(@last_moved()) else @first_shelter
}

pub fn Batch.move_under(edit self, shelter: Shelter, day: Day) {
  claim @wood == old @wood and @litres == old @litres and identical(@readings, old @readings)
  claim if fails { identical(self, old self) } else { @shelter() == shelter }
  claim fails == (day < old @last_moved() or day < old @last_sawn())
  claim if succeeds {
    identical(history_of(self), after_move(old self, shelter, day))
  }

  @check_unchanged_since(day)
  if shelter != @shelter() { @moves[day] = shelter }
}

// The refusal names the later of the last move and the last sawing.
fn Batch.check_unchanged_since(self, day: Day) {
  if day < @last_sawn() and @last_moved() < @last_sawn() { fail Refusal.sawn_later(@last_sawn()) }
  if day < @last_moved() { fail Refusal.too_early(@last_moved()) }
}

pub fn Batch.saw(edit self, length: Centimetres, day: Day) {
  claim succeeds == can_be_sawn(old self, length, day)
  claim @litres == old @litres
  claim if fails {
    identical(self, old self)
  } else {
    identical(history_of(self), after_sawing(history_of(old self), length, day))
  }

  if length >= @wood.length { fail Refusal.not_shorter(@wood.length) }
  latest = @last_entry()
  if day < latest and @readings.has(latest) { fail Refusal.measured_later(latest) }
  @check_unchanged_since(day)
  @sawings.push(Sawing { day, length_before: @wood.length })
  @wood.length = length
}

// A second reading on one day replaces the first.
pub fn Batch.measure(edit self, day: Day, reading: Reading) {
  claim fails == (day < old @wood.stacked_on)
  claim if fails { identical(self, old self) } else { @readings.get(day) == reading }
  claim is_same_but_for_reading(old self, self, day)

  if day < @wood.stacked_on { fail Refusal.too_early(@wood.stacked_on) }
  @readings[day] = reading
}

pub fn Batch.forget_reading(edit self, day: Day) {
  claim not @readings.has(day) and is_same_but_for_reading(old self, self, day)

  _ = @readings.swap_remove(day)
}

spec fn is_same_but_for_reading(was: Batch, now: Batch, day: Day) -> Bool {
  identical(now, Batch { ..was, readings: now.readings }) and every other: Day {
    other == day or now.readings.get(other) == was.readings.get(other)
  }
}

// Mends a slip in what was written down, and keeps the batch's history.
pub fn Batch.correct(edit self, wood: Wood, litres: Litres) {
  claim succeeds
    == (every day, _ in old @moves { day >= wood.stacked_on }
      and every day, _ in old @readings { day >= wood.stacked_on }
      and every sawing in old @sawings {
        sawing.day >= wood.stacked_on and sawing.length_before > wood.length
      })

  claim identical(self, if fails { old self } else { Batch { ..old self, wood, litres } })

  first_entry = (@moves.keys() + @readings.keys()).min() else wood.stacked_on
  if @sawings.first() is some(first) and first.day < min(wood.stacked_on, first_entry) {
    fail Refusal.sawn_earlier(first.day)
  }

  if wood.stacked_on > first_entry { fail Refusal.too_late(first_entry) }
  if @sawings.last() is some(last) and wood.length >= last.length_before {
    fail Refusal.sawn_from(last.length_before)
  }

  @wood = wood
  @litres = litres
}

// Whether two batches differ only in size, as the halves of a split one do.
pub fn Batch.is_like(self, other: Batch) -> Bool {
  claim result == (history_of(self) == history_of(other))
  claim result == (Batch { ..self, litres: other.litres } == other)

  @wood == other.wood
    and @first_shelter == other.first_shelter
    and @moves == other.moves
    and @readings == other.readings
    and @sawings == other.sawings
}
