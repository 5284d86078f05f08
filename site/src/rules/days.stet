// The calendar of a woodshed: days, months and the two seasons.
import time { Date, YearMonth }

// A day is counted from 1 January 1970, which makes sums on days plain arithmetic.
pub type Day = Int where 0 <= it <= 100_000

// Winter is the heating season, from October to April.
pub table Season | label: Str {
  winter         | "Winter"
  summer         | "Summer"
}

// A run of days that includes `first` and stops short of `end`.
pub data Span { first: Int, end: Int }

pub fn Span.has(self, day: Int) -> Bool { @first <= day < @end }

pub fn Span.size(self) -> Int { max(@end - @first, 0) }

pub fn Span.overlap(self, other: Span) -> Span {
  Span { first: max(@first, other.first), end: min(@end, other.end) }
}

pub fn date_of(day: Int) -> Date { Date.from_day_number(day) }

pub fn day_of(year: Int, month: Int, day_of_month: Int) -> Int {
  (Date.of(year, month, day_of_month) else panic("there is no such date")).day_number()
}

pub fn month_of(day: Int) -> YearMonth { date_of(day).year_month() }

pub fn months_after(month: YearMonth, count: Int) -> YearMonth {
  month.plus_months(count) else panic("the month is outside the calendar")
}

pub fn days_of(month: YearMonth) -> Span {
  Span { first: month.first_day().day_number(), end: month.last_day().day_number() + 1 }
}

pub fn season_of(day: Int) -> Season {
  if 5 <= date_of(day).month <= 9 { :summer } else { :winter }
}

// How many of the days from `first` up to `end` are in the season. The bound keeps them in the
// calendar.
pub spec fn days_of_season(first: Int, end: Int, season: Season) -> Int {
  require end <= first or (0 <= first and end <= 200_000)
  claim 0 <= result <= max(end - first, 0)

  if end <= first { return 0 }
  days_of_season(first, end - 1, season) + if season_of(end - 1) == season { 1 } else { 0 }
}

pub fn Span.days_in(self, season: Season) -> Size {
  proved require 0 <= @first and @end <= 200_000
  claim result == days_of_season(@first, @end, season)

  var days = 0
  for day in @first..@end {
    if season_of(day) == season { days += 1 }
  }

  days
}

// The winter that begins in October of this year.
pub fn winter_of(year: Int) -> Span {
  Span { first: day_of(year, 10, 1), end: day_of(year + 1, 5, 1) }
}

// The first winter that hasn't begun yet.
pub fn next_winter(today: Day) -> Span {
  claim today < result.first <= today + 366 and 212 <= result.end - result.first <= 213
  claim every day in result.first..result.end { season_of(day) == :winter }
  claim never panics

  date = date_of(today)
  winter_of(if date.month < 10 { date.year } else { date.year + 1 })
}
