// A pile is one or more batches under one shelter.
import json { Json }

import ./days { Day }
import ./drying { dry_date }
import ./rates { Rates }
import ./refusal { Refusal }
import ./stove { Stove }
import ./wood {
  Batch, Centimetres, History, Litres, Shelter, Species, Wood, after_move, after_sawing,
  can_be_sawn, history_of, max_litres,
}

pub data Pile { name: Text, shelter: Shelter, batches: List<Batch> }
pub Pile is Json

pub fn Pile.litres(self) -> Int {
  claim result == total_of(@batches)

  @batches.sum(batch => Int(batch.litres))
}

// Claims use this, whose sum can't overflow.
pub spec fn total_of(batches: [Batch]) -> Int { batches.sum(batch => Int(batch.litres)) }

// How much there is of one species, length and age.
pub spec fn litres_of(batches: [Batch], wood: Wood) -> Int {
  batches.sum(batch => if batch.wood == wood { Int(batch.litres) } else { 0 })
}

// How much there is of one species and age, at any length.
pub spec fn litres_aged(batches: [Batch], species: Species, stacked_on: Int) -> Int {
  batches.sum(batch => {
    if batch.wood.species == species and batch.wood.stacked_on == stacked_on {
      Int(batch.litres)
    } else {
      0
    }
  })
}

// How much there is with the same age, readings, moves and sawings.
pub spec fn litres_with(batches: [Batch], history: History) -> Int {
  batches.sum(batch => if history_of(batch) == history { Int(batch.litres) } else { 0 })
}

// How much of that is asked for, given the litres to take from each batch.
pub spec fn leaving(batches: [Batch], amounts: [Int], history: History) -> Int {
  range_list(0, amounts.size).sum(i => {
    if batches.get(i) is some(batch) and history_of(batch) == history { amounts[i] } else { 0 }
  })
}

// How much of what's asked for has this history once it has been moved under the shelter.
pub spec fn arriving(
  batches: [Batch],
  amounts: [Int],
  shelter: Shelter,
  day: Day,
  history: History,
) -> Int {
  range_list(0, amounts.size).sum(i => {
    if batches.get(i) is some(batch) and after_move(batch, shelter, day) == history {
      amounts[i]
    } else {
      0
    }
  })
}

spec fn litres_once_moved(batches: [Batch], shelter: Shelter, day: Day, history: History) -> Int {
  batches.sum(it => if after_move(it, shelter, day) == history { Int(it.litres) } else { 0 })
}

// The part of each batch that's asked for.
pub spec fn asked_of(batches: [Batch], amounts: [Int]) -> [Batch] {
  if amounts.is_empty() { return [] }
  last = amounts.size - 1
  earlier = asked_of(batches, amounts[..last])
  if batches.get(last) is some(batch) and Litres.of(amounts[last]) is some(litres) {
    earlier + [resized(batch, litres)]
  } else {
    earlier
  }
}

// How much has this history once it has been sawn and put under the shelter.
pub spec fn litres_once_sawn(
  batches: [Batch],
  length: Centimetres,
  shelter: Shelter,
  day: Day,
  history: History,
) -> Int {
  batches.sum(it => {
    if after_sawing(after_move(it, shelter, day), length, day) == history {
      Int(it.litres)
    } else {
      0
    }
  })
}

pub spec fn can_all_be_sawn(batches: [Batch], length: Centimetres, day: Day) -> Bool {
  every batch in batches { can_be_sawn(batch, length, day) }
}

pub spec fn can_divide(batches: [Batch], amounts: [Int]) -> Bool {
  amounts.size == batches.size and every i, batch in batches { 0 <= amounts[i] <= batch.litres }
}

// None of the wood came to its place, or was sawn, after the day.
spec fn were_there(batches: [Batch], day: Day) -> Bool {
  every batch in batches { batch.last_moved() <= day and batch.last_sawn() <= day }
}

pub spec fn asked_were_there(batches: [Batch], amounts: [Int], day: Day) -> Bool {
  every i, batch in batches {
    amounts.get(i) == 0 or (batch.last_moved() <= day and batch.last_sawn() <= day)
  }
}

// No batch is parted before a day on which it was measured, since nobody could then say which part
// the reading belongs to.
pub spec fn shares_no_later_reading(batches: [Batch], amounts: [Int], day: Day) -> Bool {
  every i, batch in batches {
    amounts.get(i) == 0
      or amounts.get(i) == batch.litres
      or every read_on, _ in batch.readings { read_on <= day }
  }
}

pub fn check_readings(batches: [Batch], amounts: [Int], day: Day) {
  require amounts.size == batches.size
  claim succeeds == shares_no_later_reading(batches, amounts, day)

  for i, batch in batches {
    if not batch.can_give(amounts[i], day) { fail Refusal.part_measured_later }
  }
}

pub proof fn sawn_wood_has_no_later_reading(
  batches: [Batch],
  amounts: [Int],
  length: Centimetres,
  day: Day,
) {
  require amounts.size <= batches.size and can_all_be_sawn(asked_of(batches, amounts), length, day)
  claim every i, amount in amounts {
    not (1 <= amount <= max_litres) or every read_on, _ in batches[i].readings { read_on <= day }
  }

  if amounts.size > 0 {
    sawn_wood_has_no_later_reading(batches, amounts[..amounts.size - 1], length, day)
  }
}

// Divides the batches into what's taken and what's left, given the litres to take from each.
pub fn divide(batches: [Batch], amounts: [Int]) -> (List<Batch>, List<Batch>) {
  claim if succeeds {
    every wood: Wood {
      litres_of(result.0, wood) + litres_of(result.1, wood) == litres_of(batches, wood)
    }
  }

  claim if succeeds { total_of(result.0) == amounts.sum() }
  claim if succeeds {
    every history: History {
      litres_with(result.1, history)
        == litres_with(batches, history) - leaving(batches, amounts, history)
    }
  }

  claim if succeeds {
    every shelter: Shelter, day: Day, history: History {
      litres_once_moved(result.0, shelter, day, history)
        == arriving(batches, amounts, shelter, day, history)
    }
  }

  claim succeeds == can_divide(batches, amounts)
  claim if succeeds { result.0.is_empty() == (amounts.sum() <= 0) }
  claim if succeeds {
    every day: Day {
      were_there(result.0, day) == asked_were_there(batches, amounts, day)
    }
  }

  claim if succeeds {
    every species: Species, day: Int {
      litres_aged(result.0, species, day) + litres_aged(result.1, species, day)
        == litres_aged(batches, species, day)
    }
  }

  claim if succeeds { identical(result.0, asked_of(batches, amounts)) }

  if amounts.size != batches.size { fail Refusal.gone }
  var taken = List<Batch>(), left = List<Batch>()
  for i, batch in batches {
    invariant every wood: Wood {
      litres_of(taken, wood) + litres_of(left, wood) == litres_of(batches[..i], wood)
    }

    invariant every history: History {
      litres_with(left, history)
        == litres_with(batches[..i], history) - leaving(batches, amounts[..i], history)
    }

    invariant every shelter: Shelter, day: Day, history: History {
      litres_once_moved(taken, shelter, day, history)
        == arriving(batches, amounts[..i], shelter, day, history)
    }

    invariant total_of(taken) == amounts[..i].sum()
    invariant every day: Day {
      were_there(taken, day) == asked_were_there(batches[..i], amounts, day)
    }

    invariant every species: Species, day: Int {
      litres_aged(taken, species, day) + litres_aged(left, species, day)
        == litres_aged(batches[..i], species, day)
    }

    invariant identical(taken, asked_of(batches, amounts[..i]))

    if not (0 <= amounts[i] <= batch.litres) { fail Refusal.not_enough_wood }
    if amounts[i] > 0 { taken.push(resized(batch, amounts[i])) }
    if amounts[i] < batch.litres { left.push(resized(batch, batch.litres - amounts[i])) }
  }

  (taken, left)
}

fn resized(take batch: Batch, litres: Litres) -> Batch {
  claim result.litres == litres and identical(history_of(result), history_of(old batch))
  claim every shelter: Shelter, day: Day {
    identical(after_move(result, shelter, day), after_move(old batch, shelter, day))
  }

  batch.litres = litres
  batch
}

pub fn sawn_to(batches: [Batch], length: Centimetres, day: Day) -> List<Batch> {
  claim succeeds == can_all_be_sawn(batches, length, day)
  claim if succeeds {
    were_there(result, day) and total_of(result) == total_of(batches)
  }

  claim if succeeds {
    every species: Species, stacked_on: Int {
      litres_aged(result, species, stacked_on) == litres_aged(batches, species, stacked_on)
    }
  }

  claim if succeeds {
    every shelter: Shelter, history: History {
      litres_once_moved(result, shelter, day, history)
        == litres_once_sawn(batches, length, shelter, day, history)
    }
  }

  var sawn = List<Batch>()
  for i, batch in batches {
    invariant every shelter: Shelter, history: History {
      litres_once_moved(sawn, shelter, day, history)
        == litres_once_sawn(batches[..i], length, shelter, day, history)
    }

    var shorter = copy batch
    shorter.saw(length, day)
    prove every shelter: Shelter {
      identical(
        after_move(shorter, shelter, day),
        after_sawing(after_move(batch, shelter, day), length, day),
      )
    }

    sawn.push(shorter)
  }

  sawn
}

// Wood that comes back to the rest of its batch joins it again.
pub fn Pile.add(edit self, take batch: Batch) {
  claim identical(self, Pile { ..old self, batches: @batches })
  claim every history: History {
    litres_with(@batches, history)
      == litres_with(old @batches, history) + litres_with([old batch], history)
  }

  same = @batches.find_where(other => other.is_like(batch))
  if same is some(i) and @batches[i].litres + batch.litres <= max_litres {
    @batches[i].litres += batch.litres
  } else {
    @batches.push(batch)
  }
}

// Stacks wood from elsewhere on this pile. From that day it dries under this pile's shelter.
pub fn Pile.receive(edit self, batches: [Batch], day: Day) {
  claim if succeeds {
    every wood: Wood {
      litres_of(@batches, wood) == litres_of(old @batches, wood) + litres_of(batches, wood)
    }
  }

  claim if succeeds {
    every species: Species, stacked_on: Int {
      litres_aged(@batches, species, stacked_on)
        == litres_aged(old @batches, species, stacked_on)
          + litres_aged(batches, species, stacked_on)
    }
  }

  claim if succeeds {
    total_of(@batches) == total_of(old @batches) + total_of(batches)
  }

  claim if succeeds {
    every history: History {
      litres_with(@batches, history)
        == litres_with(old @batches, history) + litres_once_moved(batches, @shelter, day, history)
    }
  }

  claim identical(self, Pile { ..old self, batches: @batches })
  claim succeeds == were_there(batches, day)

  for batch in batches {
    var moved = copy batch
    moved.move_under(@shelter, day)
    @add(moved)
  }
}

// How much is longer than a stove of that size takes.
pub spec fn longer_than(batches: [Batch], length: Int) -> Int {
  batches.sum(batch => if batch.wood.length > length { Int(batch.litres) } else { 0 })
}

// How much a stove of that size takes.
pub spec fn fitting(batches: [Batch], length: Int) -> Int {
  claim result >= 0 and result + longer_than(batches, length) == total_of(batches)

  batches.sum(batch => if batch.wood.length <= length { Int(batch.litres) } else { 0 })
}

// Batches of one age stay as they're listed.
fn oldest_first(batches: [Batch]) -> List<Batch> {
  claim is_permutation(result, batches)
  claim every i in 1..result.size { result[i - 1].wood.stacked_on <= result[i].wood.stacked_on }

  batches.sorted_by(batch => batch.wood.stacked_on)
}

// The litres that are burned after the batch at a position: those that are younger, and those of
// its own age that are listed after it.
pub spec fn beneath(batches: [Batch], at: Int) -> Int {
  require 0 <= at < batches.size
  claim 0 <= result <= total_of(batches) - batches[at].litres

  day = batches[at].wood.stacked_on
  batches[..at].sum(it => if it.wood.stacked_on > day { Int(it.litres) } else { 0 })
    + batches[at + 1..].sum(it => if it.wood.stacked_on >= day { Int(it.litres) } else { 0 })
}

fn is_dry(batch: Batch, rates: Rates, day: Int) -> Bool {
  dry_date(batch, rates) is some(dry) and dry <= day
}

// How much of the wood that fits is dry on the day, or how much isn't.
spec fn fitting_if(dry: Bool, batches: [Batch], length: Int, rates: Rates, day: Int) -> Int {
  batches.sum(batch => {
    if batch.wood.length <= length and is_dry(batch, rates, day) == dry {
      Int(batch.litres)
    } else {
      0
    }
  })
}

// A batch gives wood only if it fits, and only once those that fit and go before it are gone. Dry
// ones go before wet ones, and otherwise they go as they're listed.
spec fn are_taken_in_turn(
  batches: [Batch],
  amounts: [Int],
  stove: Stove,
  rates: Rates,
  day: Int,
) -> Bool {
  every i, batch in batches {
    amounts.get(i) == 0
      or (batch.wood.length <= stove.longest_log and every j, other in batches {
        goes_before = if is_dry(other, rates, day) == is_dry(batch, rates, day) {
          j < i
        } else {
          is_dry(other, rates, day)
        }

        not goes_before or other.wood.length > stove.longest_log or amounts.get(j) == other.litres
      })
  }
}

// The litres that a stove takes from each batch, on a visit that ended on the day.
fn portions(batches: [Batch], litres: Litres, stove: Stove, rates: Rates, day: Int) -> List<Int> {
  claim fails == (litres > fitting(batches, stove.longest_log))
  claim if succeeds { can_divide(batches, result) and result.sum() == litres }
  claim if succeeds { are_taken_in_turn(batches, result, stove, rates, day) }

  usable = batches.filter(batch => batch.wood.length <= stove.longest_log)
  if litres > usable.sum(batch => Int(batch.litres)) { fail Refusal.too_little_fits(stove.name) }
  dry = usable.sum(batch => if is_dry(batch, rates, day) { Int(batch.litres) } else { 0 })
  var from_dry = min(Int(litres), dry), from_wet = litres - from_dry, amounts = List<Int>()
  spec (all_dry, all_wet) = (from_dry, from_wet)
  prove dry == fitting_if(true, batches, stove.longest_log, rates, day)
  prove fitting(batches, stove.longest_log)
    == dry + fitting_if(false, batches, stove.longest_log, rates, day)
  for i, batch in batches {
    invariant from_dry
      == max(all_dry - fitting_if(true, batches[..i], stove.longest_log, rates, day), 0)
    invariant from_wet
      == max(all_wet - fitting_if(false, batches[..i], stove.longest_log, rates, day), 0)
    invariant can_divide(batches[..i], amounts) and amounts.sum() + from_dry + from_wet == litres
    invariant every j, seen in batches[..i] {
      if seen.wood.length > stove.longest_log {
        amounts[j] == 0
      } else if is_dry(seen, rates, day) {
        amounts[j] == seen.litres or (from_dry == 0 and all_wet == 0)
      } else {
        (amounts[j] == seen.litres or from_wet == 0) and (amounts[j] == 0 or all_wet > 0)
      }
    }

    invariant every k in 0..i {
      every j in 0..k {
        amounts[k] == 0
          or batches[j].wood.length > stove.longest_log
          or is_dry(batches[j], rates, day) != is_dry(batches[k], rates, day)
          or amounts[j] == batches[j].litres
      }
    }

    prove fitting_if(true, batches[..i + 1], stove.longest_log, rates, day) <= dry
    var amount = 0
    if batch.wood.length <= stove.longest_log {
      edit wanted = if is_dry(batch, rates, day) { from_dry } else { from_wet }
      amount = min(wanted, batch.litres)
      wanted -= amount
    }

    amounts.push(amount)
  }

  amounts
}

// Takes the wood that a stove burned on a visit that ended on the day. Only batches that fit go:
// first those that were dry by then and then the others, each from the oldest on.
pub fn Pile.burn(edit self, litres: Litres, stove: Stove, rates: Rates, day: Int) {
  claim fails == (litres > fitting(old @batches, stove.longest_log))
  claim if fails {
    identical(self, old self)
  } else {
    total_of(@batches) == total_of(old @batches) - litres
  }

  claim identical(self, Pile { ..old self, batches: @batches })

  // What's left keeps its age, readings and moves.
  claim every history: History {
    litres_with(@batches, history) <= litres_with(old @batches, history)
  }

  claim every length: Int {
    0
      <= longer_than(old @batches, length) - longer_than(@batches, length)
      <= if length < stove.longest_log { Int(litres) } else { 0 }
  }

  // The harm: wet wood leaves the book while there's dry wood that the stove did burn.
  spec by_age = oldest_first(old @batches)
  claim if succeeds {
    any taken: List<Int> {
      are_taken_in_turn(by_age, taken, stove, rates, day) and every history: History {
        litres_with(@batches, history)
          == litres_with(by_age, history) - leaving(by_age, taken, history)
      }
    }
  }

  in_order = oldest_first(@batches)
  amounts = portions(in_order, litres, stove, rates, day)
  var left = List<Batch>()
  for i, batch in in_order {
    invariant total_of(left) == total_of(in_order[..i]) - amounts[..i].sum()
    invariant every history: History {
      litres_with(left, history)
          == litres_with(in_order[..i], history) - leaving(in_order, amounts[..i], history)
        and litres_with(left, history) <= litres_with(in_order[..i], history)
    }

    invariant every length: Int {
      0
        <= longer_than(in_order[..i], length) - longer_than(left, length)
        <= if length < stove.longest_log { amounts[..i].sum() } else { 0 }
    }

    if amounts[i] < batch.litres { left.push(resized(batch, batch.litres - amounts[i])) }
  }

  prove are_taken_in_turn(by_age, amounts, stove, rates, day) and every history: History {
    litres_with(left, history) == litres_with(by_age, history) - leaving(by_age, amounts, history)
  }

  @batches = left
}
