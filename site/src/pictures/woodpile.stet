// A pile seen from its end. Each log is a basket of wood, with its species' bark, and turns from
// green to gold as it dries.
import ../rules/drying { Curve, percent }
import ../rules/pile { Pile, burning_order }
import ../rules/stove { basket_litres }
import ../rules/wood { Shelter, Species }

// A bigger pile is drawn as this many logs.
const most_logs = 120
const log_width = 12
const row_height = 11
const margin = 12

type Dampness = dry | nearly_dry | damp | green

pub data Log { species: Species, dampness: Dampness }

fn dampness_of(moisture: Int, dry_percent: Int) -> Dampness {
  if moisture <= dry_percent * percent { return :dry }
  if moisture <= (dry_percent + 5) * percent { return :nearly_dry }
  if moisture <= (dry_percent + 18) * percent { :damp } else { :green }
}

// The logs from the bottom up, once all but `litres` has been burned. Those that burn first go on
// top.
pub fn logs_of(pile: Pile, curves: [Curve], day: Int, litres: Int, dry_percent: Int) -> List<Log> {
  litres_a_log = max(basket_litres, pile.litres().ceil_div(most_logs))
  var logs = List<Log>(), stacked = 0
  for i in burning_order(pile.batches).reversed() {
    batch = pile.batches[i]
    stacked = min(stacked + batch.litres, litres)
    log = Log { species: batch.wood.species, dampness: dampness_of(curves[i].on(day), dry_percent) }
    logs.grow_by(stacked.ceil_div(litres_a_log) - logs.size, log)
  }

  logs
}

// The shelter is sized for `full_litres`, so it stands still while the wood in it is burned.
pub view Woodpile(logs: List<Log>, shelter: Shelter, full_litres: Int) {
  live places = full_litres.ceil_div(basket_litres).clamp(1, most_logs)
  live columns = F64(@places * 3 / 2).sqrt().ceil().to_int_clamped(3, most_logs)
  live width = @columns * log_width + log_width / 2
  live height = @places.ceil_div(@columns) * row_height + 4

  <svg
    class="woodpile"
    viewBox="{-margin} {-@height - 26} {@width + 2 * margin} {@height + 30}"
    style.width="calc({@width + 2 * margin}px * var(--pile-scale, 1))"
    aria-hidden="true"
  >
    if shelter == :shed { <Shed width={@width} height={@height}/> }
    <rect class="timber" x="-3" y="-2" width={@width + 6} height="4" rx="2"/>
    for i, log in logs key i {
      row = i / @columns
      x = i % @columns * log_width + (1 + row % 2) * log_width / 2
      <g
        class="log {log.species.name} {log.dampness.name}"
        transform="translate({x} {-8 - row * row_height}) rotate({i * 83 % 360})"
      >
        <circle r={5.0 + F64(i * 7 % 4) * 0.25}/>
        <path d="M0 0 L3.6 1 M-2.4 -0.8 A2.6 2.6 0 0 1 1.4 -2.2"/>
      </g>
    }
    if shelter == :covered {
      top = -Int(logs.size.ceil_div(@columns)) * row_height - 7
      <path
        class="tarp"
        d="M-5 {top + 8} L0 {top - 2} Q{@width / 2} {top - 7} {@width} {top - 2} L{@width + 5} {top + 8} Q{@width / 2} {top - 2} -5 {top + 8}Z"
      />
    }
  </svg>
}

view Shed(width: Int, height: Int) {
  eaves = -height - 4

  <path class="shed-wall" d="M-5 2 V{eaves} L{width / 2} {eaves - 15} L{width + 5} {eaves} V2Z"/>
  <path class="shed-post" d="M-5 2 V{eaves} M{width + 5} 2 V{eaves} H-5"/>
  <path class="shed-roof" d="M-9 {eaves + 1} L{width / 2} {eaves - 16} L{width + 9} {eaves + 1}"/>
}
