expect season_of(day_of(2027, 4, 30)) == :winter
expect season_of(day_of(2027, 5, 1)) == :summer
expect season_of(day_of(2027, 9, 30)) == :summer
expect season_of(day_of(2027, 10, 1)) == :winter

expect days_of(month_of(day_of(2028, 2, 10))).size() == 29
expect Span { first: 1, end: 5 }.overlap(Span { first: 9, end: 12 }).size() == 0

test "next winter is the first that hasn't begun" {
  expect next_winter(day_of(2027, 1, 8)).first == day_of(2027, 10, 1)
  expect next_winter(day_of(2027, 9, 30)).first == day_of(2027, 10, 1)
  expect next_winter(day_of(2027, 10, 1)).first == day_of(2028, 10, 1)
  expect next_winter(day_of(2027, 1, 8)).end == day_of(2028, 5, 1)
}
