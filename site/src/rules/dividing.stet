// Taking some litres off each of a pile's batches. A move, a sawing and a record all begin so.
import ./days { Day }
import ./moving { arriving, asked_were_there, litres_once_moved, were_there }
import ./pile { litres_aged, litres_of, litres_with, longer_than, total_of }
import ./refusal { Refusal }
import ./wood { Batch, History, Litres, Shelter, Species, Wood, after_move, history_of }

pub spec fn can_divide(batches: [Batch], amounts: [Int]) -> Bool {
  amounts.size == batches.size and every i, batch in batches { 0 <= amounts[i] <= batch.litres }
}

// The part of each batch that's asked for.
pub spec fn asked_of(batches: [Batch], amounts: [Int]) -> [Batch] {
  if amounts.is_empty() { return [] }
  last = amounts.size - 1
  earlier = asked_of(batches, amounts[..last])
  if batches.get(last) is some(batch) and Litres.of(amounts[last]) is some(litres) {
    earlier + [resized(batch, litres)]
  } else {
    earlier
  }
}

// How much with this history is asked for, given the litres to take from each batch.
pub spec fn leaving(batches: [Batch], amounts: [Int], history: History) -> Int {
  range_list(0, amounts.size).sum(i => {
    if batches.get(i) is some(batch) and history_of(batch) == history { amounts[i] } else { 0 }
  })
}

// Divides the batches into what's taken and what's left, given the litres to take from each.
pub fn divide(batches: [Batch], amounts: [Int]) -> (List<Batch>, List<Batch>) {
  claim if succeeds {
    every wood: Wood {
      litres_of(result.0, wood) + litres_of(result.1, wood) == litres_of(batches, wood)
    }
  }

  claim if succeeds {
    every length: Int {
      longer_than(result.0, length) + longer_than(result.1, length) == longer_than(batches, length)
    }
  }

  claim if succeeds { total_of(result.0) == amounts.sum() }
  claim if succeeds { total_of(result.1) == total_of(batches) - amounts.sum() }
  claim if succeeds {
    every history: History {
      litres_with(result.1, history)
        == litres_with(batches, history) - leaving(batches, amounts, history)
    }
  }

  claim if succeeds {
    every shelter: Shelter, day: Day, history: History {
      litres_once_moved(result.0, shelter, day, history)
        == arriving(batches, amounts, shelter, day, history)
    }
  }

  claim succeeds == can_divide(batches, amounts)
  claim if succeeds { result.0.is_empty() == (amounts.sum() <= 0) }
  claim if succeeds {
    every day: Day {
      were_there(result.0, day) == asked_were_there(batches, amounts, day)
    }
  }

  claim if succeeds {
    every species: Species, day: Int {
      litres_aged(result.0, species, day) + litres_aged(result.1, species, day)
        == litres_aged(batches, species, day)
    }
  }

  claim if succeeds { identical(result.0, asked_of(batches, amounts)) }

  if amounts.size != batches.size { fail Refusal.gone }
  var taken = List<Batch>(), left = List<Batch>()
  for i, batch in batches {
    invariant every wood: Wood {
      litres_of(taken, wood) + litres_of(left, wood) == litres_of(batches[..i], wood)
    }

    invariant every history: History {
      litres_with(left, history)
        == litres_with(batches[..i], history) - leaving(batches, amounts[..i], history)
    }

    invariant every shelter: Shelter, day: Day, history: History {
      litres_once_moved(taken, shelter, day, history)
        == arriving(batches, amounts[..i], shelter, day, history)
    }

    invariant every length: Int {
      longer_than(taken, length) + longer_than(left, length) == longer_than(batches[..i], length)
    }

    invariant total_of(taken) == amounts[..i].sum()
    invariant every day: Day {
      were_there(taken, day) == asked_were_there(batches[..i], amounts, day)
    }

    invariant every species: Species, day: Int {
      litres_aged(taken, species, day) + litres_aged(left, species, day)
        == litres_aged(batches[..i], species, day)
    }

    invariant identical(taken, asked_of(batches, amounts[..i]))

    if not (0 <= amounts[i] <= batch.litres) { fail Refusal.not_enough_wood }
    if amounts[i] > 0 { taken.push(resized(batch, amounts[i])) }
    if amounts[i] < batch.litres { left.push(resized(batch, batch.litres - amounts[i])) }
  }

  (taken, left)
}

fn resized(take batch: Batch, litres: Litres) -> Batch {
  claim result.litres == litres and identical(history_of(result), history_of(old batch))
  claim every shelter: Shelter, day: Day {
    identical(after_move(result, shelter, day), after_move(old batch, shelter, day))
  }

  batch.litres = litres
  batch
}
