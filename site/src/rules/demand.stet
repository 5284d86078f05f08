// The days that the family is expected at the cottage, and the wood that those days will need.
import time { YearMonth }

import ./book { Book }
import ./days { Day, Season, Span, days_of, days_of_season, month_of, months_after, season_of }
import ./stove { Room, Stove }
import ./visit { Visit, daily_use, typical_use }

// One day at the cottage, whose wood is wanted on `day`. Several can want theirs on the same date.
pub data Stay { day: Int, season: Season }

// What a stove wants for one stay. `stay` is a position in the list of stays.
pub data Need { day: Int, stay: Int, stove: Stove, litres: Size }

pub spec fn days_expected(stays: [Stay], span: Span, season: Season) -> Int {
  stays.count(stay => span.has(stay.day) and stay.season == season)
}

// The days of visits that are in the book and haven't been recorded.
pub spec fn days_planned(visits: [Visit], span: Span, season: Season) -> Int {
  visits.sum(visit => {
    (first, end) = (max(visit.arrives, span.first), min(visit.arrives + visit.days, span.end))
    if visit.burned is none { days_of_season(first, end, season) } else { 0 }
  })
}

// A run of days that begins after today, or else has today and all of the past, since the past's
// wood is wanted today.
spec fn is_to_come(span: Span, today: Day) -> Bool {
  (span.first == 0 or span.first > today) and span.end > today
}

fn days_booked(visits: [Visit], month: YearMonth) -> Int {
  visits.sum(visit => visit.span().overlap(days_of(month)).size())
}

// Nobody plans two years ahead, so a month is taken to be as busy as it was in the last twelve
// months, or as it's planned to be in a year between.
fn usual_days(visits: [Visit], month: YearMonth, today: Day) -> Int {
  years_ahead = month_of(today).months_until(month) / 12
  var most = 0
  for years in 1..=years_ahead + 1 {
    most = max(most, days_booked(visits, months_after(month, -12 * years)))
  }

  most
}

// A visit counts until it's recorded, even once it's past, as its wood is still in the book.
fn planned_stays(visit: Visit, today: Day, end: Int) -> List<Stay> {
  claim every stay in result { stay.day >= today }
  claim every span: Span, season: Season {
    if is_to_come(span, today) and span.end <= end {
      days_expected(result, span, season) == days_planned([visit], span, season)
    }
  }

  if visit.burned is not none { return [] }
  var stays = List<Stay>()
  for day in visit.arrives..min(visit.span().end, end) {
    invariant every span: Span, season: Season {
      if is_to_come(span, today) {
        days_expected(stays, span, season)
          == days_planned([visit], Span { first: span.first, end: min(span.end, day) }, season)
      }
    }

    stays.push(Stay { day: max(day, today), season: season_of(day) })
  }

  stays
}

// How many dates from `first` up to `end` are in no visit.
spec fn free_dates(visits: [Visit], first: Int, end: Int) -> Int {
  range_list(first, end).count(day => {
    every visit in visits { day < visit.arrives or day >= visit.arrives + visit.days }
  })
}

fn usual_stays(visits: [Visit], month: YearMonth, today: Day) -> List<Stay> {
  claim every stay in result { stay.day >= today }

  // The harm: wood is bought for days that the month has no room for.
  claim result.size <= free_dates(visits, max(days_of(month).first, today), days_of(month).end)

  rest = Span { first: max(days_of(month).first, today), end: days_of(month).end }
  wanted = usual_days(visits, month, today) - days_booked(visits, month)
  var stays = List<Stay>()
  for day in rest.first..rest.end {
    invariant stays.size <= free_dates(visits, rest.first, day)

    if stays.size < wanted and not visits.any(visit => visit.span().has(day)) {
      stays.push(Stay { day: rest.first, season: season_of(rest.first) })
    }
  }

  stays
}

spec fn covers(book: Book, expected: Int, planned: Int) -> Bool {
  if book.repeats_visits { expected >= planned } else { expected == planned }
}

// Up to `end`, each day of a planned visit is expected on that very day, or today if it's past, and
// only the usual visits add to them.
pub spec fn has_planned_days(book: Book, stays: [Stay], today: Day, end: Int) -> Bool {
  every span: Span, season: Season {
    if is_to_come(span, today) and span.end <= end {
      covers(book, days_expected(stays, span, season), days_planned(book.visits, span, season))
    }
  }
}

// Of the stays on one date, the earliest visit's come first and the usual ones last.
pub fn expected_stays(book: Book, today: Day, last_month: YearMonth) -> List<Stay> {
  claim every stay in result { stay.day >= today }
  claim has_planned_days(book, result, today, days_of(last_month).end)

  var stays = List<Stay>()
  earliest_first = book.visits.sorted_by(visit => visit.arrives)
  for i, visit in earliest_first {
    invariant every span: Span, season: Season {
      if is_to_come(span, today) and span.end <= days_of(last_month).end {
        days_expected(stays, span, season) == days_planned(earliest_first[..i], span, season)
      }
    }

    stays.append(planned_stays(visit, today, days_of(last_month).end))
  }

  if book.repeats_visits {
    for month in month_of(today).through(last_month) {
      invariant has_planned_days(book, stays, today, days_of(last_month).end)

      stays.append(usual_stays(book.visits, month, today))
    }
  }

  stays.sorted_by(stay => stay.day)
}

// What some stoves of a room burn in so many days of each season.
pub spec fn use_of(
  stoves: [Stove],
  visits: [Visit],
  room: Room,
  winter_days: Int,
  summer_days: Int,
) -> Int {
  stoves.sum(stove => {
    if stove.room != room {
      0
    } else {
      daily_use(stove, :winter, visits) * winter_days
        + daily_use(stove, :summer, visits) * summer_days
    }
  })
}

pub proof fn more_days_use_more(
  stoves: [Stove],
  visits: [Visit],
  room: Room,
  fewer: (Int, Int),
  more: (Int, Int),
) {
  require fewer.0 <= more.0 and fewer.1 <= more.1
  claim use_of(stoves, visits, room, fewer.0, fewer.1)
    <= use_of(stoves, visits, room, more.0, more.1)
}

pub spec fn litres_needed(needs: [Need], room: Room, span: Span) -> Int {
  needs.sum(need => if need.stove.room == room and span.has(need.day) {
    Int(need.litres)
  } else {
    0
  })
}

pub spec fn expected_use(book: Book, stays: [Stay], room: Room, span: Span) -> Int {
  use_of(
    book.stoves,
    book.visits,
    room,
    days_expected(stays, span, :winter),
    days_expected(stays, span, :summer),
  )
}

// The dates come in order, the stays of one date one at a time, and within each the sauna's stoves
// come before the cottage's.
pub spec fn is_in_turn(first: Need, next: Need) -> Bool {
  if first.day != next.day { return first.day < next.day }
  if first.stay != next.stay { return first.stay < next.stay }
  first.stove.room == :sauna or next.stove.room == :cottage
}

pub spec fn are_in_turn(needs: [Need]) -> Bool {
  every i in 1..needs.size { is_in_turn(needs[i - 1], needs[i]) }
}

// On a day when wood runs short, the sauna has first call on it.
pub fn needs_of(book: Book, stays: [Stay]) -> List<Need> {
  claim every room: Room, span: Span {
    litres_needed(result, room, span) == expected_use(book, stays, room, span)
  }

  claim every need in result {
    book.stoves.has(need.stove)
      and stays.get(need.stay) is some(stay)
      and stay.day == need.day
      and need.litres == daily_use(need.stove, stay.season, book.visits)
  }

  claim are_in_turn(result)

  var needs = List<Need>()
  for at, stove in book.stoves {
    invariant every room: Room, span: Span {
      litres_needed(needs, room, span) == use_of(
        book.stoves[..at],
        book.visits,
        room,
        days_expected(stays, span, :winter),
        days_expected(stays, span, :summer),
      )
    }

    spec before = needs
    in_winter = typical_use(stove, :winter, book.visits).litres_a_day
    in_summer = typical_use(stove, :summer, book.visits).litres_a_day
    for i, stay in stays {
      invariant every room: Room, span: Span {
        litres_needed(needs, room, span)
          == litres_needed(before, room, span)
            + if stove.room != room {
              0
            } else {
              in_winter * days_expected(stays[..i], span, :winter)
                + in_summer * days_expected(stays[..i], span, :summer)
            }
      }

      litres = if stay.season == :winter { in_winter } else { in_summer }
      needs.push(Need { day: stay.day, stay: i, stove, litres })
    }
  }

  needs.sorted_by(need => (need.day, need.stay, need.stove.room != :sauna))
}
