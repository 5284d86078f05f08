// Which of a pile's wood a record takes for one stove.
import ./dividing { asked_of, can_divide, divide, leaving }
import ./drying { dry_date, is_dry_by }
import ./pile { Pile, burning_order, fitting, litres_with, longer_than, total_of }
import ./rates { Rates }
import ./refusal { Refusal }
import ./stove { Stove }
import ./wood { Batch, History, Litres }

fn oldest_first(batches: [Batch]) -> List<Batch> {
  claim is_permutation(result, batches)
  claim every i in 1..result.size { result[i - 1].wood.stacked_on <= result[i].wood.stacked_on }

  order = burning_order(batches)
  proof permutation_map(order, range_list(0, batches.size), at => batches[at])
  prove identical(range_list(0, batches.size).map(at => batches[at]), batches)
  order.map(at => copy batches[at])
}

// The claims say this for themselves, so that a slip in the code's is_dry_by can't change them too.
spec fn is_dry(batch: Batch, rates: Rates, day: Int) -> Bool {
  dry_date(batch, rates) is some(dry) and dry <= day
}

// How much of the wood that fits is dry on the day, or how much isn't.
spec fn fitting_if(dry: Bool, batches: [Batch], length: Int, rates: Rates, day: Int) -> Int {
  batches.sum(batch => {
    if batch.wood.length <= length and is_dry(batch, rates, day) == dry {
      Int(batch.litres)
    } else {
      0
    }
  })
}

// A batch gives wood only if it fits, and only once those that fit and go before it are gone. Dry
// ones go before wet ones, and otherwise they go as they're listed.
spec fn are_taken_in_turn(
  batches: [Batch],
  amounts: [Int],
  stove: Stove,
  rates: Rates,
  day: Int,
) -> Bool {
  every i, batch in batches {
    amounts.get(i) == 0
      or (batch.wood.length <= stove.longest_log and every j, other in batches {
        goes_before = if is_dry(other, rates, day) == is_dry(batch, rates, day) {
          j < i
        } else {
          is_dry(other, rates, day)
        }

        not goes_before or other.wood.length > stove.longest_log or amounts.get(j) == other.litres
      })
  }
}

// The litres that a stove takes from each batch, on a visit that ended on the day.
fn portions(batches: [Batch], litres: Litres, stove: Stove, rates: Rates, day: Int) -> List<Int> {
  claim fails == (litres > fitting(batches, stove.longest_log))
  claim if succeeds { can_divide(batches, result) and result.sum() == litres }
  claim if succeeds { are_taken_in_turn(batches, result, stove, rates, day) }

  usable = batches.filter(batch => batch.wood.length <= stove.longest_log)
  if litres > usable.sum(batch => Int(batch.litres)) { fail Refusal.too_little_fits(stove.name) }
  dry = usable.sum(it => if is_dry_by(dry_date(it, rates), day) { Int(it.litres) } else { 0 })
  var from_dry = min(Int(litres), dry), from_wet = litres - from_dry, amounts = List<Int>()
  spec (all_dry, all_wet) = (from_dry, from_wet)

  // The wood that fits is either dry or wet, so each kind has enough for its share.
  prove dry == fitting_if(true, batches, stove.longest_log, rates, day)
  prove fitting(batches, stove.longest_log)
    == dry + fitting_if(false, batches, stove.longest_log, rates, day)
  for i, batch in batches {
    // What's still wanted of each kind is its share, less all that the earlier batches had of it.
    // So both are down to nothing at the end.
    invariant from_dry
      == max(all_dry - fitting_if(true, batches[..i], stove.longest_log, rates, day), 0)
    invariant from_wet
      == max(all_wet - fitting_if(false, batches[..i], stove.longest_log, rates, day), 0)

    // No batch gives more than it has, and each litre is either given or still wanted.
    invariant can_divide(batches[..i], amounts) and amounts.sum() + from_dry + from_wet == litres

    // Long logs give nothing, and wet wood gives some only if all of the dry wood goes.
    invariant every j, seen in batches[..i] {
      if seen.wood.length > stove.longest_log {
        amounts[j] == 0
      } else if is_dry(seen, rates, day) {
        amounts[j] == seen.litres or (from_dry == 0 and all_wet == 0)
      } else {
        (amounts[j] == seen.litres or from_wet == 0) and (amounts[j] == 0 or all_wet > 0)
      }
    }

    // Within each kind, a batch gives some only once the earlier ones have given all that they
    // have.
    invariant every k in 0..i {
      every j in 0..k {
        amounts[k] == 0
          or batches[j].wood.length > stove.longest_log
          or is_dry(batches[j], rates, day) != is_dry(batches[k], rates, day)
          or amounts[j] == batches[j].litres
      }
    }

    prove fitting_if(true, batches[..i + 1], stove.longest_log, rates, day) <= dry
    var amount = 0
    if batch.wood.length <= stove.longest_log {
      edit wanted = if is_dry_by(dry_date(batch, rates), day) { from_dry } else { from_wet }
      amount = min(wanted, batch.litres)
      wanted -= amount
    }

    amounts.push(amount)
  }

  amounts
}

proof fn only_what_fits_is_taken(batches: [Batch], amounts: [Int], longest_log: Int) {
  require amounts.size <= batches.size
  require every i, amount in amounts { amount == 0 or batches[i].wood.length <= longest_log }
  claim every batch in asked_of(batches, amounts) { batch.wood.length <= longest_log }

  if amounts.size > 0 {
    only_what_fits_is_taken(batches, amounts[..amounts.size - 1], longest_log)
  }
}

// Takes the wood that a stove burned on a visit that ended on the day. Only batches that fit go:
// first those that were dry by then and then the others, each from the oldest on.
pub fn take_burned(edit pile: Pile, litres: Litres, stove: Stove, rates: Rates, day: Int) {
  claim fails == (litres > fitting(old pile.batches, stove.longest_log))
  claim if fails {
    identical(pile, old pile)
  } else {
    total_of(pile.batches) == total_of(old pile.batches) - litres
  }

  claim identical(pile, Pile { ..old pile, batches: pile.batches })

  // What's left keeps its age, readings and moves.
  claim every history: History {
    litres_with(pile.batches, history) <= litres_with(old pile.batches, history)
  }

  claim every length: Int {
    0
      <= longer_than(old pile.batches, length) - longer_than(pile.batches, length)
      <= if length < stove.longest_log { Int(litres) } else { 0 }
  }

  // The harm: wet wood leaves the book while there's dry wood that the stove did burn.
  spec by_age = oldest_first(old pile.batches)
  claim if succeeds {
    any taken: List<Int> {
      are_taken_in_turn(by_age, taken, stove, rates, day) and every history: History {
        litres_with(pile.batches, history)
          == litres_with(by_age, history) - leaving(by_age, taken, history)
      }
    }
  }

  in_order = oldest_first(pile.batches)
  amounts = portions(in_order, litres, stove, rates, day)
  (burned, left) = divide(in_order, amounts)
  proof only_what_fits_is_taken(in_order, amounts, stove.longest_log)

  // The long logs that leave the pile are those that were burned, and none is too long for the
  // stove.
  prove every length: Int {
    0 <= longer_than(burned, length) <= if length < stove.longest_log { Int(litres) } else { 0 }
  }

  prove are_taken_in_turn(by_age, amounts, stove, rates, day) and every history: History {
    litres_with(left, history) == litres_with(by_age, history) - leaving(by_age, amounts, history)
  }

  pile.batches = left
}
