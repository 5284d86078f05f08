// A pile is one or more batches under one shelter.
import json { Json }

import ./days { Day }
import ./refusal { Refusal }
import ./wood {
  Batch, Centimetres, History, Litres, Shelter, Species, Wood, after_move, after_sawing,
  can_be_sawn, history_of, max_litres,
}

pub data Pile { name: Text, shelter: Shelter, batches: List<Batch> }
pub Pile is Json

pub fn Pile.litres(self) -> Int {
  claim result == total_of(@batches)

  @batches.sum(batch => Int(batch.litres))
}

// Claims use this, whose sum can't overflow.
pub spec fn total_of(batches: [Batch]) -> Int { batches.sum(batch => Int(batch.litres)) }

// How much there is of one species, length and age.
pub spec fn litres_of(batches: [Batch], wood: Wood) -> Int {
  batches.sum(batch => if batch.wood == wood { Int(batch.litres) } else { 0 })
}

// How much there is of one species and age, at any length.
pub spec fn litres_aged(batches: [Batch], species: Species, stacked_on: Int) -> Int {
  batches.sum(batch => {
    if batch.wood.species == species and batch.wood.stacked_on == stacked_on {
      Int(batch.litres)
    } else {
      0
    }
  })
}

// How much there is with the same age, readings, moves and sawings.
pub spec fn litres_with(batches: [Batch], history: History) -> Int {
  batches.sum(batch => if history_of(batch) == history { Int(batch.litres) } else { 0 })
}

// How much of that is asked for, given the litres to take from each batch.
pub spec fn leaving(batches: [Batch], amounts: [Int], history: History) -> Int {
  range_list(0, amounts.size).sum(i => {
    if batches.get(i) is some(batch) and history_of(batch) == history { amounts[i] } else { 0 }
  })
}

// How much of what's asked for has this history once it has been moved under the shelter.
pub spec fn arriving(
  batches: [Batch],
  amounts: [Int],
  shelter: Shelter,
  day: Day,
  history: History,
) -> Int {
  range_list(0, amounts.size).sum(i => {
    if batches.get(i) is some(batch) and after_move(batch, shelter, day) == history {
      amounts[i]
    } else {
      0
    }
  })
}

spec fn litres_once_moved(batches: [Batch], shelter: Shelter, day: Day, history: History) -> Int {
  batches.sum(it => if after_move(it, shelter, day) == history { Int(it.litres) } else { 0 })
}

// The part of each batch that's asked for.
pub spec fn asked_of(batches: [Batch], amounts: [Int]) -> [Batch] {
  if amounts.is_empty() { return [] }
  last = amounts.size - 1
  earlier = asked_of(batches, amounts[..last])
  if batches.get(last) is some(batch) and Litres.of(amounts[last]) is some(litres) {
    earlier + [resized(batch, litres)]
  } else {
    earlier
  }
}

// How much has this history once it has been sawn and put under the shelter.
pub spec fn litres_once_sawn(
  batches: [Batch],
  length: Centimetres,
  shelter: Shelter,
  day: Day,
  history: History,
) -> Int {
  batches.sum(it => {
    if after_sawing(after_move(it, shelter, day), length, day) == history {
      Int(it.litres)
    } else {
      0
    }
  })
}

pub spec fn can_all_be_sawn(batches: [Batch], length: Centimetres, day: Day) -> Bool {
  every batch in batches { can_be_sawn(batch, length, day) }
}

pub spec fn can_divide(batches: [Batch], amounts: [Int]) -> Bool {
  amounts.size == batches.size and every i, batch in batches { 0 <= amounts[i] <= batch.litres }
}

// None of the wood came to its place, or was sawn, after the day.
spec fn were_there(batches: [Batch], day: Day) -> Bool {
  every batch in batches { batch.last_moved() <= day and batch.last_sawn() <= day }
}

pub spec fn asked_were_there(batches: [Batch], amounts: [Int], day: Day) -> Bool {
  every i, batch in batches {
    amounts.get(i) == 0 or (batch.last_moved() <= day and batch.last_sawn() <= day)
  }
}

// Divides the batches into what's taken and what's left, given the litres to take from each.
pub fn divide(batches: [Batch], amounts: [Int]) -> (List<Batch>, List<Batch>) {
  claim if succeeds {
    every wood: Wood {
      litres_of(result.0, wood) + litres_of(result.1, wood) == litres_of(batches, wood)
    }
  }

  claim if succeeds { total_of(result.0) == amounts.sum() }
  claim if succeeds {
    every history: History {
      litres_with(result.1, history)
        == litres_with(batches, history) - leaving(batches, amounts, history)
    }
  }

  claim if succeeds {
    every shelter: Shelter, day: Day, history: History {
      litres_once_moved(result.0, shelter, day, history)
        == arriving(batches, amounts, shelter, day, history)
    }
  }

  claim succeeds == can_divide(batches, amounts)
  claim if succeeds { result.0.is_empty() == (amounts.sum() <= 0) }
  claim if succeeds {
    every day: Day {
      were_there(result.0, day) == asked_were_there(batches, amounts, day)
    }
  }

  claim if succeeds {
    every species: Species, day: Int {
      litres_aged(result.0, species, day) + litres_aged(result.1, species, day)
        == litres_aged(batches, species, day)
    }
  }

  claim if succeeds { identical(result.0, asked_of(batches, amounts)) }

  if amounts.size != batches.size { fail Refusal.gone }
  var taken = List<Batch>(), left = List<Batch>()
  for i, batch in batches {
    invariant every wood: Wood {
      litres_of(taken, wood) + litres_of(left, wood) == litres_of(batches[..i], wood)
    }

    invariant every history: History {
      litres_with(left, history)
        == litres_with(batches[..i], history) - leaving(batches, amounts[..i], history)
    }

    invariant every shelter: Shelter, day: Day, history: History {
      litres_once_moved(taken, shelter, day, history)
        == arriving(batches, amounts[..i], shelter, day, history)
    }

    invariant total_of(taken) == amounts[..i].sum()
    invariant every day: Day {
      were_there(taken, day) == asked_were_there(batches[..i], amounts, day)
    }

    invariant every species: Species, day: Int {
      litres_aged(taken, species, day) + litres_aged(left, species, day)
        == litres_aged(batches[..i], species, day)
    }

    invariant identical(taken, asked_of(batches, amounts[..i]))

    if not (0 <= amounts[i] <= batch.litres) { fail Refusal.not_enough_wood }
    if amounts[i] > 0 { taken.push(resized(batch, amounts[i])) }
    if amounts[i] < batch.litres { left.push(resized(batch, batch.litres - amounts[i])) }
  }

  (taken, left)
}

fn resized(take batch: Batch, litres: Litres) -> Batch {
  claim result.litres == litres and identical(history_of(result), history_of(old batch))
  claim every shelter: Shelter, day: Day {
    identical(after_move(result, shelter, day), after_move(old batch, shelter, day))
  }

  batch.litres = litres
  batch
}

pub fn sawn_to(batches: [Batch], length: Centimetres, day: Day) -> List<Batch> {
  claim succeeds == can_all_be_sawn(batches, length, day)
  claim if succeeds {
    were_there(result, day) and total_of(result) == total_of(batches)
  }

  claim if succeeds {
    every species: Species, stacked_on: Int {
      litres_aged(result, species, stacked_on) == litres_aged(batches, species, stacked_on)
    }
  }

  claim if succeeds {
    every shelter: Shelter, history: History {
      litres_once_moved(result, shelter, day, history)
        == litres_once_sawn(batches, length, shelter, day, history)
    }
  }

  var sawn = List<Batch>()
  for i, batch in batches {
    invariant every shelter: Shelter, history: History {
      litres_once_moved(sawn, shelter, day, history)
        == litres_once_sawn(batches[..i], length, shelter, day, history)
    }

    var shorter = copy batch
    shorter.saw(length, day)
    prove every shelter: Shelter {
      identical(
        after_move(shorter, shelter, day),
        after_sawing(after_move(batch, shelter, day), length, day),
      )
    }

    sawn.push(shorter)
  }

  sawn
}

// Wood that comes back to the rest of its batch joins it again.
pub fn Pile.add(edit self, take batch: Batch) {
  claim identical(self, Pile { ..old self, batches: @batches })
  claim every history: History {
    litres_with(@batches, history)
      == litres_with(old @batches, history) + litres_with([old batch], history)
  }

  same = @batches.find_where(other => other.is_like(batch))
  if same is some(i) and @batches[i].litres + batch.litres <= max_litres {
    @batches[i].litres += batch.litres
  } else {
    @batches.push(batch)
  }
}

// Stacks wood from elsewhere on this pile. From that day it dries under this pile's shelter.
pub fn Pile.receive(edit self, batches: [Batch], day: Day) {
  claim if succeeds {
    every wood: Wood {
      litres_of(@batches, wood) == litres_of(old @batches, wood) + litres_of(batches, wood)
    }
  }

  claim if succeeds {
    every species: Species, stacked_on: Int {
      litres_aged(@batches, species, stacked_on)
        == litres_aged(old @batches, species, stacked_on)
          + litres_aged(batches, species, stacked_on)
    }
  }

  claim if succeeds {
    total_of(@batches) == total_of(old @batches) + total_of(batches)
  }

  claim if succeeds {
    every history: History {
      litres_with(@batches, history)
        == litres_with(old @batches, history) + litres_once_moved(batches, @shelter, day, history)
    }
  }

  claim identical(self, Pile { ..old self, batches: @batches })
  claim succeeds == were_there(batches, day)

  for batch in batches {
    var moved = copy batch
    moved.move_under(@shelter, day)
    @add(moved)
  }
}

// How much was stacked on or before a day.
pub spec fn stacked_by(batches: [Batch], day: Int) -> Int {
  batches.sum(batch => if batch.wood.stacked_on <= day { Int(batch.litres) } else { 0 })
}

// How much is longer than a stove of that size takes.
pub spec fn longer_than(batches: [Batch], length: Int) -> Int {
  batches.sum(batch => if batch.wood.length > length { Int(batch.litres) } else { 0 })
}

// Takes wood to burn, from the oldest batch first.
pub fn Pile.burn(edit self, litres: Litres) {
  claim fails == (litres > total_of(old @batches))
  claim if fails {
    identical(self, old self)
  } else {
    total_of(@batches) == total_of(old @batches) - litres
  }

  claim identical(self, Pile { ..old self, batches: @batches })

  // What's left keeps its age, readings and moves, and is the youngest of what was there.
  claim every history: History {
    litres_with(@batches, history) <= litres_with(old @batches, history)
  }

  claim if succeeds {
    every day: Int {
      stacked_by(@batches, day) == max(stacked_by(old @batches, day) - litres, 0)
    }
  }

  if litres > @litres() { fail Refusal.not_enough_wood }
  var wanted: Int = litres, left = List<Batch>()
  oldest_first = @batches.sorted_by(batch => batch.wood.stacked_on)
  for i, batch in oldest_first {
    spec seen = oldest_first[..i].sum(it => Int(it.litres))

    invariant wanted == max(litres - seen, 0)
    invariant left.sum(it => Int(it.litres)) == max(seen - litres, 0)
    invariant every history: History {
      litres_with(left, history) <= litres_with(oldest_first[..i], history)
    }

    invariant every day: Int {
      stacked_by(left, day) == max(stacked_by(oldest_first[..i], day) - litres, 0)
    }

    prove every day: Int {
      day < batch.wood.stacked_on or stacked_by(oldest_first[..i], day) == seen
    }

    if batch.litres > wanted { left.push(resized(batch, batch.litres - wanted)) }
    wanted = max(wanted - batch.litres, 0)
  }

  @batches = left
}
