// All the piles, and the moving and sawing of their wood. A pile that's emptied leaves the yard.
import json { Json }

import ./days { Day }
import ./dividing { asked_of, can_divide, divide, leaving }
import ./moving { arriving, asked_were_there, check_readings, shares_no_later_reading, stack_onto }
import ./pile { Pile, litres_aged, litres_of, litres_with, total_of }
import ./refusal { Refusal }
import ./sawing { can_all_be_sawn, litres_once_sawn, sawn_to, sawn_wood_has_no_later_reading }
import ./wood { Batch, Centimetres, History, Litres, Shelter, Species, Wood }

pub type Yard { pub readonly piles: Map<Int, Pile> = Map(), next_id: Int = 1 }
  claim every id, _ in @piles { id < @next_id }

pub Yard is Json

pub type Destination = new_pile(name: Text, shelter: Shelter) | onto(id: Int)

pub fn Yard.new() -> Yard { Yard {} }

pub spec fn yard_litres_of(yard: Yard, wood: Wood) -> Int {
  yard.piles.values().sum(pile => litres_of(pile.batches, wood))
}

spec fn yard_litres_aged(yard: Yard, species: Species, stacked_on: Int) -> Int {
  yard.piles.values().sum(pile => litres_aged(pile.batches, species, stacked_on))
}

pub spec fn litres_in_pile(yard: Yard, id: Int) -> Int { total_of(batches_in(yard, id)) }

// A pile that isn't in the yard has none.
pub spec fn batches_in(yard: Yard, id: Int) -> [Batch] {
  if yard.piles.get(id) is some(pile) { pile.batches } else { [] }
}

spec fn is_same_but_for(id: Int, was: Yard, now: Yard) -> Bool {
  every other: Int {
    other == id or identical(now.piles.get(other), was.piles.get(other))
  }
}

// There's some wood to move, it was there on that day, it isn't part of a batch that was measured
// later, and it has somewhere else to go.
spec fn can_restack(yard: Yard, from: Int, amounts: [Int], to: Destination, day: Day) -> Bool {
  batches = batches_in(yard, from)
  can_divide(batches, amounts)
    and amounts.sum() > 0
    and asked_were_there(batches, amounts, day)
    and shares_no_later_reading(batches, amounts, day)
    and if to is :onto(id) { id != from and yard.piles.has(id) } else { true }
}

// There's some wood to saw, all of it could be sawn on that day, and it has somewhere to go.
spec fn can_saw(
  yard: Yard,
  from: Int,
  amounts: [Int],
  length: Centimetres,
  to: Destination,
  day: Day,
) -> Bool {
  batches = batches_in(yard, from)
  can_divide(batches, amounts)
    and amounts.sum() > 0
    and can_all_be_sawn(asked_of(batches, amounts), length, day)
    and if to is :onto(id) { yard.piles.has(id) } else { true }
}

spec fn is_the_destination(was: Yard, to: Destination, id: Int, pile: Pile) -> Bool {
  match to {
    :new_pile(name, shelter) =>
      not was.piles.has(id) and pile.name == name and pile.shelter == shelter
    :onto(named) => id == named
      and was.piles.get(id) is some(before)
      and pile.name == before.name
      and pile.shelter == before.shelter
  }
}

pub fn Yard.pile(self, id: Int) -> Pile { @piles.get(id) else fail Refusal.gone }

// The id that the next new pile will get.
pub fn Yard.new_pile_id(self) -> Int { @next_id }

fn Yard.has_name(self, name: Str) -> Bool {
  claim result == any _, pile in @piles { pile.name == name }

  @piles.any((_, pile) => pile.name == name)
}

// The name with the lowest number from 2 up that no pile has.
pub fn Yard.name_for_split(self, name: Str) -> Text {
  claim every _, pile in @piles { pile.name != result }
  claim any lowest: Int {
    lowest >= 2
      and result == "{name} {lowest}"
      and every lower in 2..lowest { @has_name("{name} {lower}") }
  }

  var number = 2
  while @has_name("{name} {number}") { number += 1 }

  "{name} {number}"
}

fn Yard.store(edit self, id: Int, take pile: Pile) {
  claim identical(@piles.get(id), if (old pile).batches.is_empty() { none } else { some(old pile) })
  claim is_same_but_for(id, old self, self)

  claim every species: Species, stacked_on: Int {
    yard_litres_aged(self, species, stacked_on)
        - litres_aged((old pile).batches, species, stacked_on)
      == yard_litres_aged(old self, species, stacked_on)
        - litres_aged(batches_in(old self, id), species, stacked_on)
  }

  claim every wood: Wood {
    yard_litres_of(self, wood) - litres_of((old pile).batches, wood)
      == yard_litres_of(old self, wood) - litres_of(batches_in(old self, id), wood)
  }

  @next_id = max(@next_id, id + 1)
  if pile.batches.is_empty() { _ = @piles.swap_remove(id) } else { @piles[id] = pile }
}

// Returns the new pile's id.
pub fn Yard.stack(edit self, name: Str, shelter: Shelter, wood: Wood, litres: Litres) -> Int {
  claim not (old @piles).has(result) and is_same_but_for(result, old self, self)
  claim @piles.get(result) == Pile { name, shelter, batches: [Batch(wood, litres, shelter)] }

  id = @next_id
  @store(id, Pile { name, shelter, batches: [Batch(wood, litres, shelter)] })
  id
}

// If the change fails, the pile is left as it was.
pub fn Yard.change_pile<E>(edit self, id: Int, change: fn(edit Pile) fails E) fails E | Refusal {
  claim if fails { identical(self, old self) } else { is_same_but_for(id, old self, self) }

  var pile = @pile(id)
  change(edit pile)
  @store(id, pile)
}

pub fn Yard.remove(edit self, id: Int) {
  claim not @piles.has(id) and is_same_but_for(id, old self, self)

  _ = @piles.swap_remove(id)
}

// The destination's id and pile. A new one is empty, and isn't in the yard yet.
fn Yard.pile_at(self, to: Destination) -> (Int, Pile) {
  match to {
    :new_pile(name, shelter) => (@next_id, Pile { name, shelter, batches: [] })
    :onto(id) => (id, @pile(id))
  }
}

// Moves the given litres of each batch in a pile, and returns the id of the pile that they go to.
// Splitting a pile is moving part of it to a new one.
pub fn Yard.restack(edit self, from: Int, amounts: [Int], to: Destination, day: Day) -> Int {
  // There's as much as before of each species, length and age.
  claim every wood: Wood { yard_litres_of(self, wood) == yard_litres_of(old self, wood) }

  // What was asked for is what arrives.
  claim if succeeds {
    litres_in_pile(self, result) == litres_in_pile(old self, result) + amounts.sum()
  }

  // Just the litres asked for leave each batch, and they arrive with its readings and past moves.
  spec source_batches = batches_in(old self, from)
  claim if succeeds {
    every history: History {
      litres_with(batches_in(self, from), history)
        == litres_with(source_batches, history) - leaving(source_batches, amounts, history)
    }
  }

  claim if succeeds {
    @piles.get(result) is some(pile) and every history: History {
      litres_with(pile.batches, history)
        == litres_with(batches_in(old self, result), history)
          + arriving(source_batches, amounts, pile.shelter, day, history)
    }
  }

  claim if succeeds {
    @piles.get(result) is some(pile) and is_the_destination(old self, to, result, pile)
  }

  // The harm: wet wood passes for dry, by a reading that was taken of other wood.
  claim if succeeds { shares_no_later_reading(source_batches, amounts, day) }

  claim succeeds == can_restack(old self, from, amounts, to, day)
  claim if fails { identical(self, old self) }
  claim if succeeds {
    every id: Int {
      id == from or id == result or identical(@piles.get(id), (old @piles).get(id))
    }
  }

  source = @pile(from)
  (taken, left) = divide(source.batches, amounts)
  if taken.is_empty() { fail Refusal.nothing_moved }

  (target_id, target) = @pile_at(to)
  if target_id == from { fail Refusal.same_pile }
  prove total_of(target.batches) == litres_in_pile(self, target_id)
  prove identical(target.batches, batches_in(self, target_id))
  var grown = target
  stack_onto(edit grown, taken, day)
  prove total_of(grown.batches) == litres_in_pile(self, target_id) + amounts.sum()
  prove every history: History {
    litres_with(grown.batches, history)
      == litres_with(batches_in(self, target_id), history)
        + arriving(source_batches, amounts, grown.shelter, day, history)
  }

  // What one pile loses, the other gains.
  prove every wood: Wood {
    litres_of(grown.batches, wood) + litres_of(left, wood)
      == litres_of(batches_in(self, target_id), wood) + litres_of(source_batches, wood)
  }

  // This comes last, since removing the reading wouldn't mend any of the other refusals.
  check_readings(source.batches, amounts, day)
  @store(from, Pile { ..source, batches: left })
  @store(target_id, grown)
  target_id
}

// Saws the given litres of each batch in a pile, and returns the id of the pile that they go to,
// which may be the same one.
pub fn Yard.saw(
  edit self,
  from: Int,
  amounts: [Int],
  length: Centimetres,
  to: Destination,
  day: Day,
  today: Day,
) -> Int {
  // The harm: wood that's lost, made up, or taken for older than it is.
  claim every species: Species, stacked_on: Int {
    yard_litres_aged(self, species, stacked_on) == yard_litres_aged(old self, species, stacked_on)
  }

  // Just the litres asked for leave each batch, and they arrive sawn, with its readings and moves.
  spec source_batches = batches_in(old self, from)
  claim if succeeds {
    @piles.get(result) is some(pile) and every history: History {
      litres_with(pile.batches, history)
        == litres_with(batches_in(old self, result), history)
          - (if result == from { leaving(source_batches, amounts, history) } else { 0 })
          + litres_once_sawn(asked_of(source_batches, amounts), length, pile.shelter, day, history)
    }
  }

  claim if succeeds and result != from {
    every history: History {
      litres_with(batches_in(self, from), history)
        == litres_with(source_batches, history) - leaving(source_batches, amounts, history)
    }
  }

  claim if succeeds {
    @piles.get(result) is some(pile) and is_the_destination(old self, to, result, pile)
  }

  claim if succeeds { shares_no_later_reading(source_batches, amounts, day) }
  claim succeeds == (day <= today and can_saw(old self, from, amounts, length, to, day))
  claim if fails { identical(self, old self) }
  claim if succeeds {
    every id: Int {
      id == from or id == result or identical(@piles.get(id), (old @piles).get(id))
    }
  }

  if day > today { fail Refusal.in_the_future }
  source = @pile(from)
  (taken, left) = divide(source.batches, amounts)
  if taken.is_empty() { fail Refusal.nothing_sawn }

  rest = Pile { ..source, batches: left }
  (target_id, target) = @pile_at(to)
  var grown = if target_id == from { rest } else { target }
  stack_onto(edit grown, sawn_to(taken, length, day), day)
  proof sawn_wood_has_no_later_reading(source_batches, amounts, length, day)
  prove every species: Species, stacked_on: Int {
    litres_aged(grown.batches, species, stacked_on)
        + (if target_id == from { 0 } else { litres_aged(rest.batches, species, stacked_on) })
      == litres_aged(batches_in(self, target_id), species, stacked_on)
        + (if target_id == from { 0 } else { litres_aged(source_batches, species, stacked_on) })
  }

  if target_id != from { @store(from, rest) }
  @store(target_id, grown)
  target_id
}
