.look-ahead { padding: 0; overflow: hidden }
.scene { --pile-scale: 1.15; --lakeside-height: 21rem; position: relative; min-height: 21rem; overflow: hidden }

/* The piles begin to the right of the sauna, and take more rows if there are many. */
.scene ul {
  position: relative;
  display: flex;
  flex-wrap: wrap;
  gap: 2.5rem 1rem;
  place-content: end center;
  align-items: end;
  min-height: 21rem;
  margin: 0;
  padding: 11.5rem 1rem 0.75rem 17rem;
  list-style: none;
}
.scene li { position: relative; flex: none; margin: 0 }
.scene .bare { margin-bottom: 1.75rem }
.scene li:not(.bare) a { display: grid; justify-items: center; color: light-dark(#2a2119, #f3ece2); line-height: 1.3; text-decoration: none }
.scene a:hover strong { text-decoration: underline }
.scene strong, .flag { max-width: 9.5rem; overflow: hidden; text-overflow: ellipsis; white-space: nowrap }
.standing { min-width: 7.25rem; color: inherit; text-align: center }
.is-gone { opacity: 0.65 }

/* The flags take no room, so the slider stays put while they move from pile to pile. */
.flags { position: absolute; bottom: calc(100% - 0.3rem); display: grid }
.flag { width: 7.25rem; margin-bottom: 0.2rem; text-align: center; padding: 0.15rem 0.35rem; font-size: 0.8rem; border-radius: 1rem; color: var(--primary-foreground); background: var(--primary) }
.flag :global(svg) { display: inline; width: 1em; height: 1em; margin-inline-end: 0.25em; vertical-align: -0.12em }

.controls { display: flex; gap: 1rem; align-items: center; padding: 0.75rem 1.25rem }
.when { display: grid; flex: none; width: 11.5rem; margin: 0; font-variant-numeric: tabular-nums }
.controls label { flex: 1; gap: 0; min-width: 0 }
.controls input { width: 100% }

@media (width < 72rem) {
  .scene { --pile-scale: 0.95 }
}

@media (width < 44rem) {
  .scene { --pile-scale: 0.8; --lakeside-height: 13rem }
  .scene ul { gap: 2.25rem 0.25rem; padding: 12.75rem 0.25rem 0.75rem }
  .flag { width: 6.5rem; font-size: 0.72rem }
  .standing { min-width: 6.5rem }
  .controls { flex-wrap: wrap; gap: 0.5rem 1rem }
  .controls label { flex-basis: 100% }
}
