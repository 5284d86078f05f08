svg { position: absolute; inset: 0; width: 100%; height: var(--lakeside-height); overflow: visible }
svg * { transition: fill 0.6s, stroke 0.6s, translate 0.6s }

.snow { --sky: #f1ddd2; --hills: #d5cdd9; --far: #a3b1be; --near: #627d87; --lake: #dbe5ee; --ground: #f8fafc; --leaves: #fff0; --roof: #fff }
.spring { --sky: #dcebf0; --hills: #b9cfcf; --far: #86a99f; --near: #4d776a; --lake: #a3c6d6; --ground: #d6dab0; --leaves: #c3d97fcc }
.summer { --sky: #c8e5f2; --hills: #a6cbc6; --far: #74a490; --near: #3d6f57; --lake: #7db8d4; --ground: #c0d69b; --leaves: #6fa552 }
.autumn { --sky: #efe0c6; --hills: #d3c3a8; --far: #9ba184; --near: #566b52; --lake: #9db3bb; --ground: #dfd0a6; --leaves: #e5a933 }

.sky { fill: var(--sky) }
.sun { fill: light-dark(#fffaea, #0000) }
.cloud { stroke: #fff8; stroke-width: 17; stroke-linecap: round }
.hills { fill: var(--hills) }
.far-forest { fill: var(--far) }
.near-forest { fill: var(--near) }
.lake { fill: var(--lake) }
.ripples { stroke: #fff9; stroke-width: 2; stroke-linecap: round }
.ground { fill: var(--ground) }
.leaves { fill: var(--leaves) }
.trunk { fill: #f7f3ea; stroke: #8d867c; stroke-width: 0.7 }
.twigs { stroke: #5d5149; stroke-width: 1.6; stroke-linecap: round }
.wall-log { stroke: #96603a; stroke-width: 9; stroke-linecap: round }
.roof { fill: none; stroke: var(--roof, #46434a); stroke-width: 11; stroke-linecap: round; stroke-linejoin: round }
.night { fill: light-dark(#0000, #071540bd) }
.moon { fill: light-dark(#0000, #f4ecd0) }
.window { fill: #ffbf4d }

.smoke circle { fill: #8f8c92; opacity: 0; transform-box: fill-box; transform-origin: center }
@media (prefers-reduced-motion: no-preference) {
  .smoke circle { animation: drift 8s linear infinite }
}
@keyframes drift {
  15% { opacity: 0.4 }
  to { transform: translate(46px, -120px) scale(3); opacity: 0 }
}
