.woodpile { display: block; flex: none; max-width: 100%; height: auto; overflow: visible }

.log circle { fill: var(--end); stroke: var(--bark); stroke-width: 1.3; transition: fill 0.4s }
.log path { fill: none; stroke: #4a2a1059; stroke-width: 0.6; stroke-linecap: round }

.dry { --end: var(--wood-dry) }
.nearly_dry { --end: #c9c877 }
.damp { --end: #92b98c }
.green { --end: var(--wood-wet) }

.birch { --bark: #f6f1e6 }
.alder { --bark: #8d6a5c }
.aspen { --bark: #a3a892 }
.pine { --bark: #a65a2e }
.spruce { --bark: #5b4033 }
.birch circle { filter: drop-shadow(0 0 0.4px #3a2a1c) }

.timber { fill: #5b4033 }
.tarp { fill: #3f6b7d; stroke: #2c4d5b; stroke-linejoin: round }
.shed-wall { fill: #55261d }
.shed-post { fill: none; stroke: #a23f2c; stroke-width: 4 }
.shed-roof { fill: none; stroke: light-dark(#4b4a4d, #8b8c96); stroke-width: 5; stroke-linecap: round; stroke-linejoin: round }
