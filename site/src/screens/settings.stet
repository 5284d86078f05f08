import time

import ../layout { Layout }
import ../pictures/portrait { DryBadge }
import ../rules/rates { Rates }
import ../rules/wood { Shelter, Species }
import ../state
import ./backup { Backup }

view Settings() at "/settings" in Layout {
  <title>"Settings · Firewood Book"</title>
  <header>
    <hgroup>
      <h1>"Settings"</h1>
      <p>"If your meter keeps disagreeing with the estimates, tune them to your own shore"</p>
    </hgroup>
  </header>
  <div class="settings">
    <DryingRates/>
    <div class="side">
      <DryDates/>
      <Planning/>
      <Backup/>
    </div>
  </div>
}

fn adjust(make: fn(edit Rates)) { state.change("", book => make(edit book.rates)) }

view DryingRates() {
  live rates = state.book.rates

  <div class="card stack">
    <div class="row">
      <h2>"How fast wood dries"</h2>
      <button
        class="ghost end"
        disabled={@rates == Rates {}}
        on.click={adjust(it => it = Rates {})}
      >
        "Reset"
      </button>
    </div>
    <p class="muted">
      "At 100%, 33 cm logs lose 1.3% of their spare water a day. The three speeds are multiplied."
    </p>
    <fieldset>
      <legend>"By shelter"</legend>
      for shelter in Shelter.all {
        <Slider
          label={shelter.label}
          percent={@rates.of_shelter(shelter)}
          on.settle={adjust(it => it.shelters[shelter] = value)}
        />
      }
    </fieldset>
    <fieldset>
      <legend>"By species"</legend>
      for species in Species.all {
        <Slider
          label={species.label}
          percent={@rates.of_species(species)}
          on.settle={adjust(it => it.species[species] = value)}
        />
      }
    </fieldset>
    <fieldset>
      <legend>"By month"</legend>
      <div class="year">
        for month in 1..=12 {
          <Slider
            label={time.month_names[month - 1][..3]}
            percent={@rates.of_month(month)}
            on.settle={adjust(it => it.months[month] = value)}
          />
        }
      </div>
    </fieldset>
    <fieldset>
      <legend>"When wood is fit to burn"</legend>
      <Slider
        label="Dry at"
        percent={@rates.dry_percent}
        least={15}
        most={30}
        step={1}
        on.settle={adjust(it => it.dry_percent = value)}
      />
    </fieldset>
  </div>
}

// A drag is saved when it ends, so that it's one step for Undo.
view Slider(
  label: Str,
  percent: Int,
  least: Int = 0,
  most: Int = 200,
  step: Int = 5,
  on.settle: Int,
) {
  var dragged_to: Int? = none
  live shown = @dragged_to else percent

  <label class="slider">
    <span>{label}</span>
    <input
      type="range"
      aria-label={label}
      min={least}
      max={most}
      step={step}
      value={@shown}
      on.input={@dragged_to = value}
      on.change={
        on.settle(value)
        @dragged_to = none
      }
      on.blur={@dragged_to = none}
    />
    <span class="percent">"{@shown}%"</span>
  </label>
}

view DryDates() {
  if state.stocks.is_empty() { return }
  <div class="card">
    <h2>"At these rates"</h2>
    <ul class="list">
      for stock in state.stocks {
        pile = state.book.yard.piles.get(stock.id) else continue
        <li><div>{pile.name}</div><DryBadge dry_from={stock.dry_from}/></li>
      }
    </ul>
  </div>
}

view Planning() {
  <div class="card stack">
    <h2>"Planning"</h2>
    <label>
      "Cut enough in spring for"
      <select
        value={state.book.winters_ahead}
        on.change={state.change("", book => book.winters_ahead = value)}
      >
        for count in 1..=3 {
          <option value="{count}">{count.with_noun("winter", "winters")}</option>
        }
      </select>
    </label>
    <label>
      <input
        type="checkbox"
        role="switch"
        checked={state.book.repeats_visits}
        on.change={state.change("", book => book.repeats_visits = checked)}
      />
      "Expect the usual visits too"
    </label>
    <small class="muted">
      "Each month is then taken to be at least as busy as it was a year before. Otherwise only "
      "planned visits count."
    </small>
  </div>
}
