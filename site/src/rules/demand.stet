// The days that the family is expected at the cottage, and the wood that those days will need.
import time { YearMonth }

import ./book { Book }
import ./days { Day, Season, Span, days_of, month_of, months_after, season_of }
import ./stove { Room, Stove }
import ./visit { Visit, daily_use, typical_use }

// Some days in one month. Their wood is wanted on `day`, which is the first of them.
pub data Stay { day: Int, days: Size, season: Season }

pub data Need { day: Int, stove: Stove, litres: Size }

fn days_booked(visits: [Visit], month: YearMonth) -> Int {
  visits.sum(visit => visit.span().overlap(days_of(month)).size())
}

// Nobody plans two years ahead, so a month is taken to be as busy as it was in the last twelve
// months, or as it's planned to be in a year between.
fn usual_days(visits: [Visit], month: YearMonth, today: Day) -> Int {
  years_ahead = month_of(today).months_until(month) / 12
  var most = 0
  for years in 1..=years_ahead + 1 {
    most = max(most, days_booked(visits, months_after(month, -12 * years)))
  }

  most
}

// A visit counts until it's recorded, even once it's past, as its wood is still in the book.
fn planned_stays(visits: [Visit], month: YearMonth, today: Day) -> List<Stay> {
  window = Span {
    ..days_of(month),
    first: if month == month_of(today) { 0 } else { days_of(month).first },
  }

  var stays = List<Stay>()
  for visit in visits {
    part = visit.span().overlap(window)
    if visit.burned is none and part.size() > 0 {
      stays.push(Stay { day: max(part.first, today), days: part.size(), season: visit.season() })
    }
  }

  stays
}

fn usual_stay(visits: [Visit], month: YearMonth, today: Day) -> Stay? {
  rest = Span { first: max(days_of(month).first, today), end: days_of(month).end }
  days = min(usual_days(visits, month, today) - days_booked(visits, month), rest.size())
  if days > 0 {
    Stay { day: rest.first, days, season: season_of(rest.first) }
  } else {
    none
  }
}

pub fn expected_stays(book: Book, today: Day, last_month: YearMonth) -> List<Stay> {
  var stays = List<Stay>()
  for month in month_of(today).through(last_month) {
    stays.append(planned_stays(book.visits, month, today))
    if book.repeats_visits and usual_stay(book.visits, month, today) is some(stay) {
      stays.push(stay)
    }
  }

  stays.sorted_by(stay => stay.day)
}

pub spec fn days_expected(stays: [Stay], span: Span, season: Season) -> Int {
  stays.sum(stay => if span.has(stay.day) and stay.season == season { Int(stay.days) } else { 0 })
}

// What some stoves of a room burn in so many days of each season.
pub spec fn use_of(
  stoves: [Stove],
  visits: [Visit],
  room: Room,
  winter_days: Int,
  summer_days: Int,
) -> Int {
  stoves.sum(stove => {
    if stove.room != room {
      0
    } else {
      daily_use(stove, :winter, visits) * winter_days
        + daily_use(stove, :summer, visits) * summer_days
    }
  })
}

pub spec fn litres_needed(needs: [Need], room: Room, span: Span) -> Int {
  needs.sum(need => if need.stove.room == room and span.has(need.day) {
    Int(need.litres)
  } else {
    0
  })
}

pub spec fn expected_use(book: Book, stays: [Stay], room: Room, span: Span) -> Int {
  use_of(
    book.stoves,
    book.visits,
    room,
    days_expected(stays, span, :winter),
    days_expected(stays, span, :summer),
  )
}

// On a day when wood runs short, the sauna has first call on it.
pub fn needs_of(book: Book, stays: [Stay]) -> List<Need> {
  claim every room: Room, span: Span {
    litres_needed(result, room, span) == expected_use(book, stays, room, span)
  }

  claim every need in result { book.stoves.has(need.stove) }
  claim every i in 1..result.size { result[i - 1].day <= result[i].day }

  var needs = List<Need>()
  for at, stove in book.stoves {
    invariant every room: Room, span: Span {
      litres_needed(needs, room, span) == use_of(
        book.stoves[..at],
        book.visits,
        room,
        days_expected(stays, span, :winter),
        days_expected(stays, span, :summer),
      )
    }

    spec before = needs
    in_winter = typical_use(stove, :winter, book.visits).litres_a_day
    in_summer = typical_use(stove, :summer, book.visits).litres_a_day
    for i, stay in stays {
      invariant every room: Room, span: Span {
        litres_needed(needs, room, span)
          == litres_needed(before, room, span)
            + if stove.room != room {
              0
            } else {
              in_winter * days_expected(stays[..i], span, :winter)
                + in_summer * days_expected(stays[..i], span, :summer)
            }
      }

      litres_a_day = if stay.season == :winter { in_winter } else { in_summer }
      needs.push(Need { day: stay.day, stove, litres: litres_a_day * stay.days })
    }
  }

  needs.sorted_by(need => (need.day, need.stove.room != :sauna))
}
