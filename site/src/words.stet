// How amounts, days and refusals are put to the reader.
import time

import ./rules/days { Span, date_of }
import ./rules/drying { Moisture, is_dry_by, percent }
import ./rules/pile { Pile }
import ./rules/refusal { Refusal }
import ./rules/stock { Stock }
import ./rules/stove { basket_litres }
import ./rules/visit { Visit }
import ./rules/wood { Batch, Reading }

pub type CubicMetres = Decimal(2)
pub type Baskets = Decimal(1)

// A little wood is never shown as none.
pub fn cubic_metres(litres: Int) -> CubicMetres {
  CubicMetres.units(if litres > 0 { max((litres + 5) / 10, 1) } else { 0 })
}

// An amount that's typed just as it's shown means the exact amount, so rounding leaves no crumbs.
pub fn unrounded(typed_litres: Int, exact_litres: Int) -> Int {
  if typed_litres == cubic_metres(exact_litres).units * 10 { exact_litres } else { typed_litres }
}

pub fn volume(litres: Int) -> Text { "{cubic_metres(litres)} m³" }

pub fn in_baskets(litres: Int) -> Baskets {
  Baskets.units((litres * 10 + basket_litres / 2) / basket_litres)
}

pub fn baskets(litres: Int) -> Text { "{in_baskets(litres)} baskets" }

pub fn short_month(day: Int) -> Text { time.month_names[date_of(day).month - 1][..3] }

pub fn month_and_year(day: Int) -> Text {
  "{time.month_names[date_of(day).month - 1]} {date_of(day).year}"
}

pub fn date(day: Int) -> Text { "{date_of(day).day} {short_month(day)} {date_of(day).year}" }

// Such as "2027–28".
pub fn winter(days: Span) -> Text {
  "{date_of(days.first).year}–{(date_of(days.end).year % 100).zero_pad(2)}"
}

pub fn dates(visit: Visit) -> Text {
  "{Int(visit.days).with_noun("day", "days")} from {date(visit.arrives)}"
}

pub fn reading(tenths: Reading) -> Text { "{tenths / 10}.{tenths % 10}%" }

// An estimate is rounded up, so that wood that isn't dry never seems to be at the limit.
pub fn moisture(batch: Batch, day: Int, estimate: Moisture) -> Text {
  if batch.readings.get(day) is some(tenths) { return "{reading(tenths)} measured" }
  "about {Int(estimate).ceil_div(percent)}%"
}

pub fn dryness(dry_from: Int?, today: Int) -> Text {
  dry = dry_from else return "Not drying"
  if is_dry_by(dry, today) { "Dry" } else { "Dry by {date(dry)}" }
}

pub fn batch_name(batch: Batch) -> Text {
  "{batch.wood.length} cm {batch.wood.species.name} stacked {date(batch.wood.stacked_on)}"
}

// Such as "Spruce and pine, up to 50 cm".
pub fn contents(pile: Pile, stock: Stock) -> Text {
  var names = List<Text>()
  for batch in pile.batches {
    if not names.has(batch.wood.species.name) { names.push(batch.wood.species.name) }
  }

  is_even = pile.batches.all(batch => batch.wood.length == stock.longest_log)
  listed = and_list(names)
  capitalized = "{listed.first_bytes(1).upper_ascii()}{listed[min(listed.size, 1)..]}"
  "{capitalized}, {if is_even { "" } else { "up to " }}{stock.longest_log} cm"
}

pub fn and_list(items: [Text]) -> Text {
  if items.size < 2 { return items.join("") }
  "{items[..items.size - 1].join(", ")} and {items[items.size - 1]}"
}

pub fn refusal(why: Refusal) -> Text {
  match why {
    :too_early(day) => "This wood was stacked there on {date(day)}, so the date can't be earlier."
    :too_late(day) => "This wood was measured or moved on {date(day)}, so the date can't be later."
    :measured_later(day) => "This wood was measured on {date(day)}, so the date can't be earlier."
    :part_measured_later => "That wood was measured later. Remove the reading, move the wood, and enter the reading again where it belongs."
    :sawn_later(day) => "This wood was sawn on {date(day)}, so the date can't be earlier."
    :sawn_earlier(day) => "This wood was sawn on {date(day)}, so the date can't be later."
    :no_such_length => "Give a length from 10 to 200 cm."
    :not_shorter(length) => "This takes wood that's {length} cm, so the new length must be shorter."
    :sawn_from(length) => "This wood was sawn from {length} cm, so it must be shorter than that."
    :not_enough_wood => "There isn't that much wood in the pile."
    :too_little_fits(stove) => "There isn't that much wood in the pile that fits {stove}."
    :no_pile_chosen(stove) => "Say which pile {stove} burned from."
    :nothing_moved => "Say how much wood to move."
    :nothing_sawn => "Say how much wood to saw."
    :in_the_future => "The date can't be in the future."
    :same_pile => "The wood is in that pile already."
    :gone => "That is no longer in the book."
    :already_recorded => "This visit has been recorded already."
    :not_over => "A visit whose wood is recorded can't end after today."
    :too_much_burned => "That's more than 1,000 baskets for one stove."
  }
}

expect volume(1234) == "1.23 m³" and volume(2) == "0.01 m³" and volume(0) == "0.00 m³"
expect unrounded(130, 125) == 125 and unrounded(120, 125) == 120
expect baskets(75) == "1.5 baskets"
expect and_list(["a", "b", "c"]) == "a, b and c" and and_list(["a"]) == "a"
