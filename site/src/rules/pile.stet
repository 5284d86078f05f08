// A pile is one or more batches under one shelter. The claims measure its wood with the sums here.
import json { Json }

import ./wood { Batch, History, Shelter, Species, Wood, history_of, max_litres }

pub data Pile { name: Text, shelter: Shelter, batches: List<Batch> }
pub Pile is Json

pub fn Pile.litres(self) -> Int {
  claim result == total_of(@batches)

  @batches.sum(batch => Int(batch.litres))
}

// Claims use this, whose sum can't overflow.
pub spec fn total_of(batches: [Batch]) -> Int { batches.sum(batch => Int(batch.litres)) }

// The claims need three ways to count wood, since each kind of work keeps something different.

// How much there is of one species, length and age. A restacking keeps this over the whole yard.
pub spec fn litres_of(batches: [Batch], wood: Wood) -> Int {
  batches.sum(batch => if batch.wood == wood { Int(batch.litres) } else { 0 })
}

// How much there is of one species and age, at any length. A sawing keeps only this, as it changes
// the length.
pub spec fn litres_aged(batches: [Batch], species: Species, stacked_on: Int) -> Int {
  batches.sum(batch => {
    if batch.wood.species == species and batch.wood.stacked_on == stacked_on {
      Int(batch.litres)
    } else {
      0
    }
  })
}

// How much there is with the same age, readings, moves and sawings. Neither kind of work keeps
// this, as both may add to a history, but it's exact enough to say which wood left a pile and how
// it arrived.
pub spec fn litres_with(batches: [Batch], history: History) -> Int {
  batches.sum(batch => if history_of(batch) == history { Int(batch.litres) } else { 0 })
}

// How much is longer than a stove of that size takes.
pub spec fn longer_than(batches: [Batch], length: Int) -> Int {
  batches.sum(batch => if batch.wood.length > length { Int(batch.litres) } else { 0 })
}

// How much a stove of that size takes.
pub spec fn fitting(batches: [Batch], length: Int) -> Int {
  claim result >= 0 and result + longer_than(batches, length) == total_of(batches)

  batches.sum(batch => if batch.wood.length <= length { Int(batch.litres) } else { 0 })
}

// A pile's batches burn from the lowest of these up: the oldest first, or the first listed of
// equals.
pub fn burning_rank(batches: [Batch], at: Int) -> (Int, Int) {
  require 0 <= at < batches.size

  (Int(batches[at].wood.stacked_on), at)
}

// The batches' positions, in the order in which they burn.
pub fn burning_order(batches: [Batch]) -> List<Int> {
  claim is_permutation(result, range_list(0, batches.size))
  claim every at in result { 0 <= at < batches.size }
  claim every i in 1..result.size {
    batches[result[i - 1]].wood.stacked_on <= batches[result[i]].wood.stacked_on
  }

  List.filled_by(batches.size, at => at).sorted_by(at => burning_rank(batches, at))
}

// Wood that comes back to the rest of its batch joins it again.
pub fn Pile.add(edit self, take batch: Batch) {
  claim identical(self, Pile { ..old self, batches: @batches })
  claim every history: History {
    litres_with(@batches, history)
      == litres_with(old @batches, history) + litres_with([old batch], history)
  }

  same = @batches.find_where(other => other.is_like(batch))
  if same is some(i) and @batches[i].litres + batch.litres <= max_litres {
    @batches[i].litres += batch.litres
  } else {
    @batches.push(batch)
  }
}
