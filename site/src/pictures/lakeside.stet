// The shore that the piles stand on. Its colors follow the month.
type Scenery = snow | spring | summer | autumn

table scenery_in(month: Int) -> Scenery {
  4..=5  => :spring
  6..=8  => :summer
  9..=11 => :autumn
  else   => :snow
}

// A jagged line of spruces along the far shore. The primes make their heights look unplanned.
fn forest(base: Int, spacing: Int, tallest: Int) -> Text {
  var outline = "M0 192 V{base}"
  for i in 0..=1200 / spacing {
    height = tallest / 2 + (i * i * 31 + i * 17) % (tallest / 2)
    outline.add(" L{i * spacing + spacing / 2} {base - height} L{(i + 1) * spacing} {base}")
  }

  "{outline} V192Z"
}

const far_forest = forest(160, 13, 30)
const near_forest = forest(180, 17, 38)

pub view Lakeside(month: Int) {
  // The sun stands highest in June.
  live sun_y = 42 + min((month - 6).abs(), 6) * 15

  <svg
    class={scenery_in(month).name}
    viewBox="0 0 1200 380"
    preserveAspectRatio="xMinYMax slice"
    aria-hidden="true"
  >
    <rect class="sky" width="1200" height="200"/>
    <g class="sun" style.translate="0 {@sun_y}px">
      <circle cx="930" r="52" opacity="0.25"/>
      <circle cx="930" r="26"/>
    </g>
    <path class="cloud" d="M420 70 h150 m-110 16 h160 M1040 50 h90 m-50 15 h110"/>
    <path class="hills" d="M0 150 Q180 95 380 140 T760 135 T1200 120 V192 H0Z"/>
    <path class="far-forest" d={far_forest}/>
    <path class="near-forest" d={near_forest}/>
    <rect class="lake" y="190" width="1200" height="120"/>
    <path
      class="ripples"
      d="M360 208 h70 M520 226 h110 M700 205 h60 M880 204 h100 M900 218 h60 M1060 232 h80"
    />
    // The ground runs on below the picture, for the piles to stand on when they wrap.
    <path class="ground" d="M0 236 Q200 228 380 256 T800 266 T1200 256 V4000 H0Z"/>
    <Birch x={34} y={292}/>
    <Birch x={262} y={262}/>
    <Sauna/>
    <rect class="night" width="1200" height="4000"/>
    <path class="moon" d="M930 52 a22 22 0 1 0 22 30 a19 19 0 0 1 -22 -30Z"/>
    <path
      class="window"
      d="M166 250 h13 v11 h-13z m15 0 h13 v11 h-13z m-15 13 h13 v11 h-13z m15 0 h13 v11 h-13z"
    />
  </svg>
}

view Birch(x: Int, y: Int) {
  <g transform="translate({x} {y})">
    <path
      class="twigs"
      d="M0 -90 l-24 -34 M0 -110 l22 -36 M0 -70 l26 -34 M0 -130 l-14 -30 M0 -130 v-44"
    />
    <path class="trunk" d="M-4 0 L-1.5 -140 h3 L4 0Z"/>
    <path class="twigs" d="M-3 -20 h4 M0 -42 h3 M-3 -60 h3"/>
    <g class="leaves">
      <ellipse cy="-142" rx="28" ry="42"/>
      <ellipse cx="-20" cy="-108" rx="22" ry="28"/>
      <ellipse cx="21" cy="-112" rx="22" ry="30"/>
    </g>
  </g>
}

view Sauna() {
  <g class="smoke">
    for puff in 0..4 {
      <circle cx="191" cy="172" r="8" style.animation-delay="{puff * -2}s"/>
    }
  </g>
  <rect fill="#6d6a68" x="183" y="176" width="16" height="36"/>
  <path fill="#7a4b2c" d="M78 312 V232 L150 194 L222 232 V312Z"/>
  for log in 0..7 { <path class="wall-log" d="M74 {238 + log * 11} H226"/> }
  <path class="wall-log" d="M96 227 H204 M118 216 H182"/>
  <path class="roof" d="M64 236 L150 190 L236 236"/>
  <rect fill="#4a2a18" x="102" y="248" width="34" height="62" rx="2"/>
  <circle fill="#d9b27a" cx="130" cy="281" r="2"/>
  <rect fill="#f3ead8" x="163" y="247" width="34" height="30" rx="2"/>
  <rect fill="#8b8783" x="94" y="309" width="50" height="7" rx="3"/>
}
