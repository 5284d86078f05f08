.settings { display: grid; grid-template-columns: minmax(0, 3fr) minmax(0, 2fr); gap: 1.25rem; align-items: start }
.side { display: grid; gap: 1.25rem }
h2, p { margin: 0 }
fieldset { display: grid; gap: 0.35rem; min-width: 0 }
legend { font-weight: 600 }

.slider { display: grid; grid-template-columns: 6.5rem minmax(0, 1fr) 2.75rem; gap: 0.5rem; align-items: center; font-weight: normal }
.slider > * { grid-column: auto }
.percent { color: var(--muted-foreground); font-variant-numeric: tabular-nums; text-align: end }

/* The months stand upright, so that together they show the shape of the year. */
.year { display: grid; grid-template-columns: repeat(12, minmax(0, 1fr)); gap: 1rem 0 }
.year .slider { grid-template-columns: 1fr; gap: 0.25rem; justify-items: center; font-size: 0.8rem }
.year input { width: 1.5rem; min-width: 0; height: 7rem; writing-mode: vertical-lr; direction: rtl; appearance: auto; accent-color: var(--primary) }

@media (width < 50rem) {
  .settings { grid-template-columns: minmax(0, 1fr) }
  .year { grid-template-columns: repeat(6, minmax(0, 1fr)) }
}
