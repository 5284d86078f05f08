// Everything that the family has written down. This is the value that's saved.
import json { Json }

import ./days { Day }
import ./rates { Rates }
import ./refusal { Refusal }
import ./stove { Burned, Stove }
import ./visit { Visit }
import ./wood { Litres }
import ./yard { Yard }

pub type WintersAhead = Int where 1 <= it <= 3

pub data Book {
  yard: Yard,
  stoves: List<Stove>,
  visits: List<Visit>,
  rates: Rates = Rates {},
  repeats_visits: Bool = true,
  winters_ahead: WintersAhead = 2,
  is_example: Bool = false,
  // Ids aren't reused, or a new stove would inherit a removed one's record.
  last_id: Int = 0,
}

pub Book is Json

// Wood that a stove burned. `pile` is none for wood that wasn't in the book.
pub data Burn { stove: Int, litres: Burned, pile: Int? }

// The id to give a stove or a visit that isn't in the book yet.
pub const unsaved = 0

pub fn Book.blank() -> Book { Book { yard: Yard(), stoves: [], visits: [] } }

fn Book.new_id(edit self) -> Int {
  @last_id += 1
  @last_id
}

pub fn Book.save_stove(edit self, stove: Stove) {
  if stove.id == unsaved {
    id = @new_id()
    @stoves.push(Stove { ..stove, id })
  } else {
    at = @stoves.find_where(it => it.id == stove.id) else fail Refusal.gone
    @stoves[at] = stove
  }
}

// Returns the visit's id.
pub fn Book.save_visit(edit self, visit: Visit, today: Day) -> Int {
  if visit.burned is not none and not visit.is_over(today) { fail Refusal.not_over }
  if visit.id == unsaved {
    id = @new_id()
    @visits.push(Visit { ..visit, id })
    return id
  }

  at = @visits.find_where(it => it.id == visit.id) else fail Refusal.gone
  @visits[at] = visit
  visit.id
}

// Notes what a visit burned, and takes that wood from its piles.
pub fn Book.record_visit(edit self, id: Int, burns: [Burn], today: Day) {
  claim if fails { identical(self, old self) }

  at = @visits.find_where(it => it.id == id) else fail Refusal.gone
  if @visits[at].burned is not none { fail Refusal.already_recorded }
  if not @visits[at].is_over(today) { fail Refusal.not_over }

  var yard = @yard, burned = Map<Int, Burned>()
  for burn in burns {
    total = Int(burned.get(burn.stove) else 0) + burn.litres
    burned[burn.stove] = Burned.of(total) else fail Refusal.too_much_burned
    if burn.pile is some(pile_id) and Litres.of(burn.litres) is some(litres) {
      // An earlier burn in this list may have emptied the pile.
      if not yard.piles.has(pile_id) { fail Refusal.not_enough_wood }
      yard.change_pile(pile_id, pile => pile.burn(litres))
    }
  }

  @yard = yard
  @visits[at].burned = burned
}

// Reads a saved book or a backup. It's none for text that the page couldn't have written.
pub fn read_book(text: Str) -> Book? {
  book = try json.try_decode<Book>(text)
  ids = book.stoves.map(stove => stove.id) + book.visits.map(visit => visit.id)
  if Set.of(ids).size < ids.size or ids.any(id => not (unsaved < id <= book.last_id)) {
    return none
  }

  if book.yard.piles.any((_, pile) => pile.batches.is_empty()) { return none }
  book
}
