// How wet a batch is on each day, and the day from which it's dry.
import ./days { Day, date_of }
import ./rates { Rates }
import ./wood {
  Batch, Centimetres, Reading, Shelter, after_move, after_sawing, can_be_sawn, history_of,
  shelter_on,
}

// Moisture is counted in millionths of the wood's weight, so that a slow day isn't rounded away.
pub type Moisture = Int where 0 <= it <= 1_000_000
pub const percent = 10_000

// Outdoors, wood gets no drier than the air lets it.
const air_dry = 14 * percent

// How far the estimate runs past a batch's last move, reading or sawing.
pub const years_estimated = 5

pub fn measured(reading: Reading) -> Moisture { reading * percent / 10 }

// A batch's moisture on each day from the one on which it was stacked.
pub type Curve { pub readonly first_day: Day, values: List<Moisture> }
  claim @values.size > 0

// Past the end of the estimate, the wood is taken to dry no further.
pub fn Curve.on(self, day: Int) -> Moisture {
  @values[day.clamp(@first_day, @first_day + @values.size - 1) - @first_day]
}

// The first day from which the wood stays at or under the limit. A later reading that finds it wet
// after all moves that day on.
pub fn Curve.dry_date(self, limit: Moisture) -> Int? {
  claim if result is some(dry) {
    dry >= @first_day and every day: Int { day < dry or @on(day) <= limit }
  }

  claim if result is some(dry) { dry == @first_day or @on(dry - 1) > limit }
  claim (result is none) == (@values[@values.size - 1] > limit)

  last_wet = @values.find_last_where(value => value > limit) else return @first_day
  if last_wet == @values.size - 1 { none } else { @first_day + last_wet + 1 }
}

fn after_a_day(moisture: Moisture, loss: Int) -> Moisture {
  require 0 <= loss <= 1_000_000
  claim result <= moisture

  moisture - (max(moisture - air_dry, 0) * loss + 500_000) / 1_000_000
}

// The estimate for one day. It's that day's reading, or else the day before's estimate, less what
// that day took out of it at the length and under the shelter that it had then.
spec fn estimate(batch: Batch, rates: Rates, day: Int) -> Int {
  require day <= 200_000

  if Day.of(day) is some(entry) and batch.readings.get(entry) is some(tenths) {
    return tenths * 1000
  }

  if day <= batch.wood.stacked_on { return batch.wood.species.fresh_percent * 10_000 }
  before = estimate(batch, rates, day - 1)
  loss =
    rates.daily_loss(batch.wood_on(day - 1), shelter_on(batch, day - 1), date_of(day - 1).month)
  before - (max(before - 140_000, 0) * loss + 500_000) / 1_000_000
}

// The days that the estimate covers, which go on for five years after each move, reading and
// sawing.
spec fn is_estimated(batch: Batch, day: Int) -> Bool {
  day >= batch.wood.stacked_on
    and (day <= batch.last_moved() + 5 * 365
      or batch.readings.any((read_on, _) => day <= read_on + 5 * 365)
      or batch.sawings.any(sawing => day <= sawing.day + 5 * 365))
}

// A reading replaces the estimate for its day, and the estimate goes on from there.
pub fn curve_of(batch: Batch, rates: Rates) -> Curve {
  claim result.first_day == batch.wood.stacked_on
  claim every day, reading in batch.readings { result.on(day) == reading * 1000 }
  claim every day: Int {
    not is_estimated(batch, day) or result.on(day) == estimate(batch, rates, day)
  }

  first_day = batch.wood.stacked_on
  var values = List<Moisture>()
  var moisture: Moisture = batch.wood.species.fresh_percent * percent
  var shelter = batch.first_shelter
  for day in first_day..=batch.last_entry() + years_estimated * 365 {
    invariant values.size == day - first_day
    invariant every read_on, reading in batch.readings {
      read_on >= day or values[read_on - first_day] == reading * 1000
    }

    invariant every i, value in values { value == estimate(batch, rates, first_day + i) }
    invariant shelter == shelter_on(batch, day - 1)
    invariant (Day.of(day) is some(entry) and batch.readings.has(entry))
      or moisture == estimate(batch, rates, day)

    if Day.of(day) is some(entry) {
      if batch.readings.get(entry) is some(reading) { moisture = measured(reading) }
      shelter = batch.moves.get(entry) else shelter
    }

    values.push(moisture)
    loss = rates.daily_loss(batch.wood_on(day), shelter, date_of(day).month)
    moisture = after_a_day(moisture, loss)
  }

  Curve { first_day, values }
}

pub fn dry_date(batch: Batch, rates: Rates) -> Int? {
  // Wood isn't held back for a day longer than its estimate is over the family's limit.
  spec curve = curve_of(batch, rates)
  spec limit = rates.dry_percent * 10_000
  claim if result is some(dry) {
    dry == batch.wood.stacked_on or curve.on(dry - 1) > limit
  } else {
    curve.on(Int.max_value()) > limit
  }

  curve_of(batch, rates).dry_date(rates.dry_percent * percent)
}

// Wood is dry on its dry date, and never if it has none.
pub fn is_dry_by(dry_from: Int?, day: Int) -> Bool { dry_from is some(dry) and dry <= day }

// The harm in a restacking: wood that's taken for drier, or wetter, than it had got to be.
pub proof fn moved_wood_keeps_its_drying(
  batch: Batch,
  moved: Batch,
  shelter: Shelter,
  moved_on: Day,
  rates: Rates,
  day: Int,
) {
  require batch.last_moved() <= moved_on
    and history_of(moved) == after_move(batch, shelter, moved_on)
  require day <= moved_on and is_estimated(batch, day)
  claim curve_of(moved, rates).on(day) == curve_of(batch, rates).on(day)

  same_past_same_estimate(batch, moved, rates, day)
}

// The harm in a sawing: logs that are taken to have dried as if they had always been short.
pub proof fn sawn_wood_keeps_its_drying(
  batch: Batch,
  sawn: Batch,
  length: Centimetres,
  shelter: Shelter,
  sawn_on: Day,
  rates: Rates,
  day: Int,
) {
  require can_be_sawn(batch, length, sawn_on)
    and history_of(sawn) == after_sawing(after_move(batch, shelter, sawn_on), length, sawn_on)
  require day <= sawn_on and is_estimated(batch, day)
  claim curve_of(sawn, rates).on(day) == curve_of(batch, rates).on(day)

  same_past_same_estimate(batch, sawn, rates, day)
}

proof fn same_past_same_estimate(a: Batch, b: Batch, rates: Rates, day: Int) {
  require a.wood.species == b.wood.species and a.wood.stacked_on == b.wood.stacked_on
  require a.first_shelter == b.first_shelter and day <= 200_000
  require every earlier: Int { earlier >= day or a.wood_on(earlier) == b.wood_on(earlier) }
  require every entry: Day { a.readings.get(entry) == b.readings.get(entry) }
  require every entry: Day { entry >= day or a.moves.get(entry) == b.moves.get(entry) }
  claim shelter_on(a, day - 1) == shelter_on(b, day - 1)
  claim estimate(a, rates, day) == estimate(b, rates, day)

  if day > a.wood.stacked_on { same_past_same_estimate(a, b, rates, day - 1) }
}
