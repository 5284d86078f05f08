// A pile is one or more batches under one shelter.
import json { Json }

import ./days { Day }
import ./refusal { Refusal }
import ./wood { Batch, Litres, Shelter, Wood, max_litres }

pub data Pile { name: Text, shelter: Shelter, batches: List<Batch> }
pub Pile is Json

pub fn Pile.litres(self) -> Int { @batches.sum(batch => Int(batch.litres)) }

// How much there is of one species, length and age.
pub spec fn litres_of(batches: [Batch], wood: Wood) -> Int {
  batches.sum(batch => if batch.wood == wood { Int(batch.litres) } else { 0 })
}

// Divides the batches into what's taken and what's left, given the litres to take from each.
pub fn divide(batches: [Batch], amounts: [Int]) -> (List<Batch>, List<Batch>) {
  claim if succeeds {
    every wood: Wood {
      litres_of(result.0, wood) + litres_of(result.1, wood) == litres_of(batches, wood)
    }
  }

  claim if succeeds { result.0.sum(it => Int(it.litres)) == amounts.sum() }

  if amounts.size != batches.size { fail Refusal.gone }
  var taken = List<Batch>(), left = List<Batch>()
  for i, batch in batches {
    if not (0 <= amounts[i] <= batch.litres) { fail Refusal.not_enough_wood }
    if amounts[i] > 0 { taken.push(resized(batch, amounts[i])) }
    if amounts[i] < batch.litres { left.push(resized(batch, batch.litres - amounts[i])) }
  }

  (taken, left)
}

fn resized(take batch: Batch, litres: Litres) -> Batch {
  batch.litres = litres
  batch
}

// Wood that comes back to the rest of its batch joins it again.
pub fn Pile.add(edit self, take batch: Batch) {
  same = @batches.find_where(other => other.is_like(batch))
  if same is some(i) and @batches[i].litres + batch.litres <= max_litres {
    @batches[i].litres += batch.litres
  } else {
    @batches.push(batch)
  }
}

// Stacks wood from elsewhere on this pile. From that day it dries under this pile's shelter.
pub fn Pile.receive(edit self, batches: [Batch], day: Day) {
  claim if succeeds {
    every wood: Wood {
      litres_of(@batches, wood) == litres_of(old @batches, wood) + litres_of(batches, wood)
    }
  }

  claim if succeeds {
    @litres() == old @litres() + batches.sum(it => Int(it.litres))
  }

  for batch in batches {
    var moved = copy batch
    moved.move_under(@shelter, day)
    @add(moved)
  }
}

// Takes wood to burn, from the oldest batch first.
pub fn Pile.burn(edit self, litres: Litres) {
  claim fails == (litres > old @litres())
  claim if fails { identical(self, old self) } else { @litres() == old @litres() - litres }

  if litres > @litres() { fail Refusal.not_enough_wood }
  var wanted: Int = litres, left = List<Batch>()
  oldest_first = @batches.sorted_by(batch => batch.wood.stacked_on)
  for i, batch in oldest_first {
    spec seen = oldest_first[..i].sum(it => Int(it.litres))

    invariant wanted == max(litres - seen, 0)
    invariant left.sum(it => Int(it.litres)) == max(seen - litres, 0)

    if batch.litres > wanted { left.push(resized(batch, batch.litres - wanted)) }
    wanted = max(wanted - batch.litres, 0)
  }

  @batches = left
}
