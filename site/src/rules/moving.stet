// Stacking wood on another pile, and the days on which it can have been moved.
import ./days { Day }
import ./pile { Pile, litres_aged, litres_of, litres_with, total_of }
import ./refusal { Refusal }
import ./wood { Batch, History, Shelter, Species, Wood, after_move }

// How much of what's asked for has this history once it has been moved under the shelter.
pub spec fn arriving(
  batches: [Batch],
  amounts: [Int],
  shelter: Shelter,
  day: Day,
  history: History,
) -> Int {
  range_list(0, amounts.size).sum(i => {
    if batches.get(i) is some(batch) and after_move(batch, shelter, day) == history {
      amounts[i]
    } else {
      0
    }
  })
}

pub spec fn litres_once_moved(
  batches: [Batch],
  shelter: Shelter,
  day: Day,
  history: History,
) -> Int {
  batches.sum(it => if after_move(it, shelter, day) == history { Int(it.litres) } else { 0 })
}

// None of the wood came to its place, or was sawn, after the day.
pub spec fn were_there(batches: [Batch], day: Day) -> Bool {
  every batch in batches { batch.last_moved() <= day and batch.last_sawn() <= day }
}

pub spec fn asked_were_there(batches: [Batch], amounts: [Int], day: Day) -> Bool {
  every i, batch in batches {
    amounts.get(i) == 0 or (batch.last_moved() <= day and batch.last_sawn() <= day)
  }
}

// No batch is parted before a day on which it was measured, since nobody could then say which part
// the reading belongs to.
pub spec fn shares_no_later_reading(batches: [Batch], amounts: [Int], day: Day) -> Bool {
  every i, batch in batches {
    amounts.get(i) == 0
      or amounts.get(i) == batch.litres
      or every read_on, _ in batch.readings { read_on <= day }
  }
}

pub fn check_readings(batches: [Batch], amounts: [Int], day: Day) {
  require amounts.size == batches.size
  claim succeeds == shares_no_later_reading(batches, amounts, day)

  for i, batch in batches {
    if not batch.can_give(amounts[i], day) { fail Refusal.part_measured_later }
  }
}

// Stacks wood from elsewhere on the pile. From that day it dries under the pile's shelter.
pub fn stack_onto(edit pile: Pile, batches: [Batch], day: Day) {
  claim if succeeds {
    every wood: Wood {
      litres_of(pile.batches, wood) == litres_of(old pile.batches, wood) + litres_of(batches, wood)
    }
  }

  claim if succeeds {
    every species: Species, stacked_on: Int {
      litres_aged(pile.batches, species, stacked_on)
        == litres_aged(old pile.batches, species, stacked_on)
          + litres_aged(batches, species, stacked_on)
    }
  }

  claim if succeeds {
    total_of(pile.batches) == total_of(old pile.batches) + total_of(batches)
  }

  claim if succeeds {
    every history: History {
      litres_with(pile.batches, history)
        == litres_with(old pile.batches, history)
          + litres_once_moved(batches, pile.shelter, day, history)
    }
  }

  claim identical(pile, Pile { ..old pile, batches: pile.batches })
  claim succeeds == were_there(batches, day)

  for batch in batches {
    var moved = copy batch
    moved.move_under(pile.shelter, day)
    pile.add(moved)
  }
}
