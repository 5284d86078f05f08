// Sawing the wood that has been taken off a pile.
import ./days { Day }
import ./dividing { asked_of }
import ./moving { litres_once_moved, were_there }
import ./pile { litres_aged, total_of }
import ./wood {
  Batch, Centimetres, History, Shelter, Species, after_move, after_sawing, can_be_sawn, max_litres,
}

// How much has this history once it has been sawn and put under the shelter.
pub spec fn litres_once_sawn(
  batches: [Batch],
  length: Centimetres,
  shelter: Shelter,
  day: Day,
  history: History,
) -> Int {
  batches.sum(it => {
    if after_sawing(after_move(it, shelter, day), length, day) == history {
      Int(it.litres)
    } else {
      0
    }
  })
}

pub spec fn can_all_be_sawn(batches: [Batch], length: Centimetres, day: Day) -> Bool {
  every batch in batches { can_be_sawn(batch, length, day) }
}

pub fn sawn_to(batches: [Batch], length: Centimetres, day: Day) -> List<Batch> {
  claim succeeds == can_all_be_sawn(batches, length, day)
  claim if succeeds {
    were_there(result, day) and total_of(result) == total_of(batches)
  }

  claim if succeeds {
    every species: Species, stacked_on: Int {
      litres_aged(result, species, stacked_on) == litres_aged(batches, species, stacked_on)
    }
  }

  claim if succeeds {
    every shelter: Shelter, history: History {
      litres_once_moved(result, shelter, day, history)
        == litres_once_sawn(batches, length, shelter, day, history)
    }
  }

  var sawn = List<Batch>()
  for i, batch in batches {
    invariant every shelter: Shelter, history: History {
      litres_once_moved(sawn, shelter, day, history)
        == litres_once_sawn(batches[..i], length, shelter, day, history)
    }

    var shorter = copy batch
    shorter.saw(length, day)
    prove every shelter: Shelter {
      identical(
        after_move(shorter, shelter, day),
        after_sawing(after_move(batch, shelter, day), length, day),
      )
    }

    sawn.push(shorter)
  }

  sawn
}

pub proof fn sawn_wood_has_no_later_reading(
  batches: [Batch],
  amounts: [Int],
  length: Centimetres,
  day: Day,
) {
  require amounts.size <= batches.size and can_all_be_sawn(asked_of(batches, amounts), length, day)
  claim every i, amount in amounts {
    not (1 <= amount <= max_litres) or every read_on, _ in batches[i].readings { read_on <= day }
  }

  if amounts.size > 0 {
    sawn_wood_has_no_later_reading(batches, amounts[..amounts.size - 1], length, day)
  }
}
