// All the piles, and the moving of wood between them. A pile that's emptied leaves the yard.
import json { Json }

import ./days { Day }
import ./pile { Pile, divide, litres_of }
import ./refusal { Refusal }
import ./wood { Batch, Litres, Shelter, Wood }

pub type Yard { pub readonly piles: Map<Int, Pile> = Map(), next_id: Int = 1 }
  claim every id, _ in @piles { id < @next_id }

pub Yard is Json

pub type Destination = new_pile(name: Text, shelter: Shelter) | onto(id: Int)

pub fn Yard.new() -> Yard { Yard {} }

pub spec fn stock_of(yard: Yard, wood: Wood) -> Int {
  yard.piles.values().sum(pile => litres_of(pile.batches, wood))
}

spec fn litres_in(yard: Yard, id: Int) -> Int {
  if yard.piles.get(id) is some(pile) { pile.batches.sum(it => Int(it.litres)) } else { 0 }
}

pub fn Yard.pile(self, id: Int) -> Pile { @piles.get(id) else fail Refusal.gone }

fn Yard.store(edit self, id: Int, take pile: Pile) {
  @next_id = max(@next_id, id + 1)
  if pile.batches.is_empty() { _ = @piles.swap_remove(id) } else { @piles[id] = pile }
}

// Returns the new pile's id.
pub fn Yard.stack(edit self, name: Str, shelter: Shelter, wood: Wood, litres: Litres) -> Int {
  id = @next_id
  @store(id, Pile { name, shelter, batches: [Batch(wood, litres, shelter)] })
  id
}

// If the change fails, the pile is left as it was.
pub fn Yard.change_pile<E>(edit self, id: Int, change: fn(edit Pile) fails E) fails E | Refusal {
  var pile = @pile(id)
  change(edit pile)
  @store(id, pile)
}

pub fn Yard.remove(edit self, id: Int) { _ = @piles.swap_remove(id) }

// Moves the given litres of each batch in a pile, and returns the id of the pile that they go to.
// Splitting a pile is moving part of it to a new one.
pub fn Yard.restack(edit self, from: Int, amounts: [Int], to: Destination, day: Day) -> Int {
  // There's as much as before of each species, length and age.
  claim every wood: Wood { stock_of(self, wood) == stock_of(old self, wood) }

  // What was asked for is what arrives.
  claim if succeeds {
    litres_in(self, result) == litres_in(old self, result) + amounts.sum()
  }

  claim if fails { identical(self, old self) }
  claim if succeeds {
    every id, pile in old @piles { id == from or id == result or @piles.get(id) == pile }
  }

  source = @pile(from)
  (taken, left) = divide(source.batches, amounts)
  if taken.is_empty() { fail Refusal.nothing_moved }

  (target_id, target) = match to {
    :new_pile(name, shelter) => (@next_id, Pile { name, shelter, batches: [] })
    :onto(id) => (id, @pile(id))
  }

  if target_id == from { fail Refusal.same_pile }
  prove target.litres() == litres_in(self, target_id)
  var grown = target
  grown.receive(taken, day)
  prove grown.litres() == litres_in(self, target_id) + amounts.sum()

  @store(from, Pile { ..source, batches: left })
  @store(target_id, grown)
  target_id
}
