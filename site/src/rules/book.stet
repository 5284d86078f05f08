// Everything that the family has written down. This is the value that's saved.
import json { Json }

import ./burning { take_burned }
import ./days { Day }
import ./pile { fitting, litres_with, longer_than }
import ./rates { Rates }
import ./refusal { Refusal }
import ./stove { Burned, Stove }
import ./visit { Visit }
import ./wood { History, Litres }
import ./yard { Yard, batches_in, litres_in_pile }

pub type WintersAhead = Int where 1 <= it <= 3

pub data Book {
  yard: Yard,
  stoves: List<Stove>,
  visits: List<Visit>,
  rates: Rates = Rates {},
  repeats_visits: Bool = true,
  winters_ahead: WintersAhead = 2,
  is_example: Bool = false,
  // Ids aren't reused, or a new stove would inherit a removed one's record.
  last_id: Int = 0,
}

pub Book is Json

// Wood that a stove burned. `pile` is none for wood that wasn't in the book.
pub data Burn { stove: Int, litres: Burned, pile: Int? }

// The id to give a stove or a visit that isn't in the book yet.
pub const unsaved = 0

pub fn Book.blank() -> Book { Book { yard: Yard(), stoves: [], visits: [] } }

fn Book.new_id(edit self) -> Int {
  @last_id += 1
  @last_id
}

pub fn Book.save_stove(edit self, stove: Stove) {
  // A new stove is added, and an edited one takes its own place and no other's.
  spec place = (old @stoves).find_where(it => it.id == stove.id)
  claim succeeds == (stove.id == unsaved or place is not none)
  claim if stove.id == unsaved {
    @last_id > old @last_id and @stoves == old @stoves + [Stove { ..stove, id: @last_id }]
  } else if place is some(i) {
    @stoves == (old @stoves).with_item_at(i, stove)
  }

  claim identical(self, Book { ..old self, stoves: @stoves, last_id: @last_id })

  if stove.id == unsaved {
    id = @new_id()
    @stoves.push(Stove { ..stove, id })
  } else {
    at = @stoves.find_where(it => it.id == stove.id) else fail Refusal.gone
    @stoves[at] = stove
  }
}

// A stove whose chosen pile has left the book goes back to having none.
pub fn Book.drop_stale_choices(edit self) {
  claim identical(self, Book { ..old self, stoves: @stoves })
  claim @stoves.size == old @stoves.size and every i, was in old @stoves {
    is_kept = was.use_first is some(id) and @yard.piles.has(id)
    @stoves[i] == if is_kept { was } else { Stove { ..was, use_first: none } }
  }

  for edit stove in @stoves {
    if stove.use_first is some(id) and not @yard.piles.has(id) { stove.use_first = none }
  }
}

// Returns the visit's id.
pub fn Book.save_visit(edit self, visit: Visit, today: Day) -> Int {
  spec place = (old @visits).find_where(it => it.id == visit.id)
  claim if fails {
    identical(self, old self)
  } else if visit.id == unsaved {
    result > old @last_id and @visits == old @visits + [Visit { ..visit, id: result }]
  } else {
    result == visit.id and place is some(i) and @visits == (old @visits).with_item_at(i, visit)
  }

  if visit.burned is not none and not visit.is_over(today) { fail Refusal.not_over }
  if visit.id == unsaved {
    id = @new_id()
    @visits.push(Visit { ..visit, id })
    return id
  }

  at = @visits.find_where(it => it.id == visit.id) else fail Refusal.gone
  @visits[at] = visit
  visit.id
}

spec fn taken_from(burns: [Burn], pile: Int) -> Int {
  burns.sum(burn => if burn.pile == pile { Int(burn.litres) } else { 0 })
}

// What was burned from a pile in the stoves that take logs of more than this length.
spec fn taken_over(burns: [Burn], stoves: [Stove], pile: Int, length: Int) -> Int {
  burns.sum(burn => {
    if burn.pile == pile and longest_for(burn, stoves) > length { Int(burn.litres) } else { 0 }
  })
}

// What was burned from a pile in the stoves that take this length at most.
spec fn taken_up_to(burns: [Burn], stoves: [Stove], pile: Int, length: Int) -> Int {
  claim result + taken_over(burns, stoves, pile, length) == taken_from(burns, pile)

  burns.sum(burn => {
    if burn.pile == pile and longest_for(burn, stoves) <= length { Int(burn.litres) } else { 0 }
  })
}

fn longest_for(burn: Burn, stoves: [Stove]) -> Int { stove_of(burn, stoves)?.longest_log else 0 }

fn stove_of(burn: Burn, stoves: [Stove]) -> read Stove? {
  stoves.first_where(stove => stove.id == burn.stove)
}

spec fn burned_in(burns: [Burn], stove: Int) -> Int {
  burns.sum(burn => if burn.stove == stove { Int(burn.litres) } else { 0 })
}

// Each pile has fallen by just what was burned from it, and one that gave nothing is untouched.
spec fn has_fallen_by(burns: [Burn], was: Yard, now: Yard) -> Bool {
  every id: Int {
    litres_in_pile(now, id) == litres_in_pile(was, id) - taken_from(burns, id)
      and (taken_from(burns, id) > 0 or identical(now.piles.get(id), was.piles.get(id)))
  }
}

// Logs of any length have left a pile only as far as stoves that take them have burned from it.
spec fn spares_long_logs(burns: [Burn], stoves: [Stove], was: Yard, now: Yard) -> Bool {
  every id: Int, length: Int {
    0
      <= longer_than(batches_in(was, id), length) - longer_than(batches_in(now, id), length)
      <= taken_over(burns, stoves, id, length)
  }
}

// What's left in each pile has the age, readings and moves that it had.
spec fn keeps_histories(was: Yard, now: Yard) -> Bool {
  every id: Int, history: History {
    litres_with(batches_in(now, id), history) <= litres_with(batches_in(was, id), history)
  }
}

// A stove that isn't named has no entry, which isn't the same as one that wasn't lit.
spec fn is_record_of(burns: [Burn], burned: Map<Int, Burned>) -> Bool {
  every stove: Int {
    burned.has(stove) == burns.any(burn => burn.stove == stove)
      and (burned.get(stove) else 0) == burned_in(burns, stove)
  }
}

// Each stove is in the book and within a thousand baskets. No pile is overdrawn, and neither is the
// part of it that fits the stoves up to any size.
spec fn could_have_burned(burns: [Burn], stoves: [Stove], yard: Yard) -> Bool {
  every burn in burns { stove_of(burn, stoves) is not none }
    and every stove: Int { burned_in(burns, stove) <= 50_000 }
    and every pile: Int { taken_from(burns, pile) <= litres_in_pile(yard, pile) }
    and every pile: Int, length: Int {
      taken_up_to(burns, stoves, pile, length) <= fitting(batches_in(yard, pile), length)
    }
}

// Returns each stove's total. It refuses a stove that's over the limit and a pile that's overdrawn,
// in one pass, so that the first line at fault decides the refusal.
fn check_and_add_up(burns: [Burn], yard: Yard) -> Map<Int, Burned> {
  claim if succeeds { is_record_of(burns, result) }
  claim succeeds
    == (every stove: Int { burned_in(burns, stove) <= 50_000 }
      and every pile: Int { taken_from(burns, pile) <= litres_in_pile(yard, pile) })

  var burned = Map<Int, Burned>()
  for i, burn in burns {
    invariant is_record_of(burns[..i], burned)
    invariant every pile: Int {
      taken_from(burns[..i], pile) == 0 or taken_from(burns, pile) <= litres_in_pile(yard, pile)
    }

    total = Int(burned.get(burn.stove) else 0) + burn.litres
    burned[burn.stove] = Burned.of(total) else fail Refusal.too_much_burned
    if burn.pile is some(id) {
      taken = burns.sum(it => if it.pile == id { Int(it.litres) } else { 0 })
      if taken > (yard.piles.get(id)?.litres() else 0) { fail Refusal.not_enough_wood }
    }
  }

  burned
}

// Notes what a visit burned, and takes that wood from its piles.
pub fn Book.record_visit(edit self, id: Int, burns: [Burn], today: Day) {
  claim if fails { identical(self, old self) }
  claim if succeeds { has_fallen_by(burns, old @yard, @yard) }
  claim if succeeds { keeps_histories(old @yard, @yard) }

  // The harm: logs that no stove could have burned leave the book, and those that it did burn stay.
  claim if succeeds { spares_long_logs(burns, @stoves, old @yard, @yard) }

  // The visit says what each stove burned, and nothing else in the book changes.
  spec place = (old @visits).find_where(it => it.id == id)
  claim if succeeds {
    place is some(i)
      and @visits[i].burned is some(burned)
      and is_record_of(burns, burned)
      and identical(@visits, (old @visits).with_item_at(i, Visit { ..old @visits[i], burned }))
  }

  claim identical(self, Book { ..old self, yard: @yard, visits: @visits })

  // A visit's wood is never taken twice, and a true record is never refused.
  claim succeeds
    == (place is some(i)
      and old @visits[i].burned is none
      and old @visits[i].arrives + old @visits[i].days - 1 <= today
      and could_have_burned(burns, @stoves, old @yard))

  at = @visits.find_where(it => it.id == id) else fail Refusal.gone
  if @visits[at].burned is not none { fail Refusal.already_recorded }
  if not @visits[at].is_over(today) { fail Refusal.not_over }

  burned = check_and_add_up(burns, @yard)
  last_day = @visits[at].span().end - 1

  // Otherwise a big stove could take the only logs that a small one can have burned.
  smallest_first = burns.sorted_by(burn => longest_for(burn, @stoves))
  var yard = @yard
  for i, burn in smallest_first {
    invariant has_fallen_by(smallest_first[..i], @yard, yard) and keeps_histories(@yard, yard)
    invariant spares_long_logs(smallest_first[..i], @stoves, @yard, yard)
    invariant every seen in smallest_first[..i] { stove_of(seen, @stoves) is not none }

    stove = stove_of(burn, @stoves) else fail Refusal.gone
    if burn.pile is some(pile_id) and Litres.of(burn.litres) is some(litres) {
      // These four steps show that a true record is never refused. No bigger stove has had its turn
      // yet, so all that has left the pile was wood that fits this one.
      prove taken_over(smallest_first[..i], @stoves, pile_id, stove.longest_log) == 0

      // That wood and this line's are part of what the record asks for stoves up to this size.
      prove taken_up_to(smallest_first[..i], @stoves, pile_id, stove.longest_log) + litres
        <= taken_up_to(smallest_first, @stoves, pile_id, stove.longest_log)
      prove taken_from(smallest_first[..i], pile_id) + litres
        <= taken_up_to(burns, @stoves, pile_id, stove.longest_log)

      // So the take can fail only if the record asks for more than ever fitted those stoves.
      prove litres <= fitting(batches_in(yard, pile_id), stove.longest_log)
        or taken_up_to(burns, @stoves, pile_id, stove.longest_log)
          > fitting(batches_in(@yard, pile_id), stove.longest_log)
      yard.change_pile(pile_id, pile => take_burned(edit pile, litres, stove, @rates, last_day))
    }
  }

  // What the loop kept for the sorted lines holds for the lines as they were given.
  prove spares_long_logs(burns, @stoves, @yard, yard) and has_fallen_by(burns, @yard, yard)

  // This shows that a false record is never accepted. What's left of the wood that fits can't be
  // less than nothing, so the stoves up to each size took no more of it than there was.
  prove every pile: Int, length: Int {
    fitting(batches_in(yard, pile), length) >= 0
      and taken_from(burns, pile) - taken_over(burns, @stoves, pile, length)
        <= fitting(batches_in(@yard, pile), length)
  }

  @yard = yard
  @visits[at].burned = burned
}

// Reads a saved book or a backup. It's none for text that the page couldn't have written.
pub fn read_book(text: Str) -> Book? {
  // The harm: a choice that names no pile, and so would pass to the next one to get that id.
  claim if result is some(opened) {
    every stove in opened.stoves { stove.use_first is not some(id) or opened.yard.piles.has(id) }
  }

  var book = try json.try_decode<Book>(text)
  if book.last_id < unsaved { return none }
  ids = book.stoves.map(stove => stove.id) + book.visits.map(visit => visit.id)
  if Set.of(ids).size < ids.size or ids.any(id => not (unsaved < id <= book.last_id)) {
    return none
  }

  if book.yard.piles.any((_, pile) => pile.batches.is_empty()) { return none }
  book.drop_stale_choices()
  book
}
