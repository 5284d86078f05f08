// The piles by the lake, as they are today or as they're expected to be on any day ahead.
import icons { Icon }

import ../pictures/lakeside { Lakeside }
import ../pictures/woodpile { Woodpile, logs_of }
import ../rules/advice { pick }
import ../rules/days { date_of }
import ../rules/drying { curve_of }
import ../rules/pile { Pile }
import ../rules/stock { Stock, totals_on }
import ../rules/stove { Stove }
import ../state
import ../words

const days_a_step = 5

pub view LookAhead() {
  var days_ahead = 0
  live most_days = state.outlook.end - 1 - state.today
  live day = state.today + min(@days_ahead, @most_days)
  live stocks = state.outlook.forecast.stocks_on(@day).sorted_by(stock => stock.id)
  live totals = totals_on(@stocks, @day)

  action play() {
    skip if running

    if @days_ahead >= @most_days { @days_ahead = 0 }
    while @days_ahead < @most_days {
      @days_ahead = min(@days_ahead + days_a_step, @most_days)
      await sleep(80ms)
    }
  }

  <div class="card look-ahead">
    <div class="scene">
      <Lakeside month={date_of(@day).month}/>
      <ul aria-label="The piles on {words.date(@day)}">
        for stock in @stocks {
          pile = state.book.yard.piles.get(stock.id) else continue
          stoves = fed_by(stock, @stocks, state.book.stoves, @day)
          <Place pile={pile} stock={stock} day={@day} stoves={stoves}/>
        }
        if @stocks.is_empty() {
          <li class="bare"><a class="button primary" href="/piles">"Stack your first pile"</a></li>
        }
      </ul>
    </div>
    <div class="controls">
      <button
        class="icon"
        aria-label={if play.running { "Pause" } else { "Play the seasons" }}
        on.click={if play.running { play.stop() } else { play() }}
      >
        <Icon name={if play.running { icons.pause } else { icons.play }}/>
      </button>
      <p class="when">
        <strong>
          if @day == state.today { "Today" } else { {words.date(@day)} }
        </strong>
        <small class="muted">
          "{words.volume(@totals.dry)} dry, {words.volume(@totals.drying)} drying"
        </small>
      </p>
      <label>
        <small class="muted">"Look ahead"</small>
        <input
          type="range"
          min="0"
          max={@most_days}
          aria-valuetext={words.date(@day)}
          value={edit @days_ahead}
          on.input={play.stop()}
        />
      </label>
    </div>
  </div>
}

// The names of the stoves for which this is the pile to burn.
fn fed_by(stock: Stock, stocks: [Stock], stoves: [Stove], day: Int) -> List<Text> {
  fed = stoves.filter(
    stove => pick(stocks, stove, stoves, day) is some(i) and stocks[i].id == stock.id
  )
  fed.map(stove => stove.name)
}

view Place(pile: Pile, stock: Stock, day: Int, stoves: List<Text>) {
  live rates = state.book.rates
  live curves = pile.batches.map(batch => curve_of(batch, @rates))
  live logs = logs_of(pile, @curves, day, stock.litres, @rates.dry_percent)

  <li>
    <a href="/piles/{stock.id}" class.is-gone={stock.litres == 0}>
      <span class="flags">
        for i, name in stoves key i {
          <small class="flag"><Icon name={icons.flame}/>{name}</small>
        }
      </span>
      <Woodpile logs={@logs} shelter={pile.shelter} full_litres={pile.litres()}/>
      <strong>{pile.name}</strong>
      <small class="standing">
        if stock.litres == 0 {
          "All burned"
        } else {
          "{words.volume(stock.litres)}, {if stock.is_dry(day) { "dry" } else { "drying" }}"
        }
      </small>
    </a>
  </li>
}
