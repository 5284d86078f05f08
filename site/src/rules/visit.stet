// Visits, and what they teach about how much each stove burns.
import json { Json }

import ./days { Day, Season, Span, season_of }
import ./stove { Burned, Stove }

pub type VisitLength = Int where 1 <= it <= 366, "Give from 1 to 366 days."

// `burned` has the litres for each stove's id. It's none until the visit has been recorded.
pub data Visit {
  key id: Int,
  title: Text,
  arrives: Day,
  days: VisitLength,
  burned: Map<Int, Burned>? = none,
}

pub Visit is Json

pub fn Visit.span(self) -> Span { Span { first: @arrives, end: @arrives + @days } }

// A record has one total for each stove, so it teaches just the season that its middle is in.
pub fn Visit.season(self) -> Season {
  claim never panics

  season_of(@arrives + @days / 2)
}

// The last day counts, so that a visit can be recorded before the drive home.
pub fn Visit.is_over(self, today: Day) -> Bool { @span().end - 1 <= today }

// Until a stove has this many recorded days in a season, the missing ones count at its guess.
pub const days_to_learn = 7

pub data Typical { litres_a_day: Int, days_seen: Int, days_guessed: Int }

// What the visit says that the stove burned, if it was in this season.
spec fn lesson(visit: Visit, stove: Stove, season: Season) -> Burned? {
  if visit.season() == season and visit.burned is some(burned) {
    burned.get(stove.id)
  } else {
    none
  }
}

spec fn litres_recorded(stove: Stove, season: Season, visits: [Visit]) -> Int {
  visits.sum(visit => Int(lesson(visit, stove, season) else 0))
}

spec fn days_recorded(stove: Stove, season: Season, visits: [Visit]) -> Int {
  visits.sum(visit => if lesson(visit, stove, season) is none { 0 } else { Int(visit.days) })
}

// The litres that a day is taken to need.
pub spec fn daily_use(stove: Stove, season: Season, visits: [Visit]) -> Int {
  opaque

  claim result >= 0

  (litres, days) = (litres_recorded(stove, season, visits), days_recorded(stove, season, visits))
  if days >= 7 { return litres.ceil_div(days) }
  guess = match season {
    :winter => stove.winter_guess
    :summer => stove.summer_guess
  }

  (litres + guess * (7 - days)).ceil_div(7)
}

// The average over a season's recorded and guessed days. It's rounded up, as running short is the
// worse mistake. A visit from before the stove was in the book says nothing about it.
pub fn typical_use(stove: Stove, season: Season, visits: [Visit]) -> Typical {
  claim result.litres_a_day == daily_use(stove, season, visits)
  claim result.days_seen == days_recorded(stove, season, visits)
  claim result.days_guessed == max(7 - result.days_seen, 0)

  // At that rate, the recorded and guessed days together wouldn't have run short.
  claim result.litres_a_day * (result.days_seen + result.days_guessed)
    >= litres_recorded(stove, season, visits) + stove.guess(season) * result.days_guessed

  // The harm: a quiet day or two stand for a whole week. However little they burned, a week still
  // has the guess for each of its other days.
  claim result.litres_a_day * 7 >= stove.guess(season) * (7 - result.days_seen)

  var litres = 0, days_seen = 0
  for visit in visits {
    if visit.season() != season { continue }
    burned = visit.burned else continue
    litres += burned.get(stove.id) else continue
    days_seen += visit.days
  }

  days_guessed = max(days_to_learn - days_seen, 0)
  litres += stove.guess(season) * days_guessed
  Typical { litres_a_day: litres.ceil_div(days_seen + days_guessed), days_seen, days_guessed }
}

// The litres that the stove would burn on a visit, with each day in its own season.
pub fn typical_total(stove: Stove, visit: Visit, visits: [Visit]) -> Int {
  Season.all.sum(season => {
    typical_use(stove, season, visits).litres_a_day * visit.span().days_in(season)
  })
}
