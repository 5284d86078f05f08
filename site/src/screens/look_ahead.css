.look-ahead { padding: 0; overflow: hidden }
.scene { --pile-scale: 1.15; position: relative; height: 21rem; overflow: hidden }

/* The piles begin to the right of the sauna, and scroll sideways if there are many. */
.scene ul {
  position: absolute;
  inset: 0 0 0 17rem;
  display: flex;
  gap: 1rem;
  align-items: end;
  justify-content: safe center;
  margin: 0;
  padding: 0 1rem 0.75rem;
  overflow: auto hidden;
  list-style: none;
  scrollbar-width: thin;
}
.scene li { flex: none; margin: 0 }
.scene .bare { align-self: center }
.scene li:not(.bare) a { display: grid; justify-items: center; color: light-dark(#2a2119, #f3ece2); line-height: 1.3; text-decoration: none }
.scene a:hover strong { text-decoration: underline }
.scene strong, .flag { max-width: 9.5rem; overflow: hidden; text-overflow: ellipsis; white-space: nowrap }
.standing { min-width: 7.25rem; color: inherit; text-align: center }
.is-gone { opacity: 0.65 }

.flag { width: 7.25rem; margin-bottom: 0.2rem; text-align: center; padding: 0.15rem 0.35rem; font-size: 0.8rem; border-radius: 1rem; color: var(--primary-foreground); background: var(--primary) }
.flag :global(svg) { display: inline; width: 1em; height: 1em; margin-inline-end: 0.25em; vertical-align: -0.12em }

.controls { display: flex; gap: 1rem; align-items: center; padding: 0.75rem 1.25rem }
.when { display: grid; flex: none; width: 11.5rem; margin: 0; font-variant-numeric: tabular-nums }
.controls label { flex: 1; gap: 0; min-width: 0 }
.controls input { width: 100% }

@media (width < 44rem) {
  .scene { --pile-scale: 0.8; --lakeside-height: 13rem; height: auto; padding-top: 11.25rem }
  .scene ul { position: relative; inset: 0; flex-wrap: wrap; gap: 0.5rem 0.25rem; padding-inline: 0.25rem }
  .flag { width: 6.5rem; font-size: 0.72rem }
  .standing { min-width: 6.5rem }
  .controls { flex-wrap: wrap; gap: 0.5rem 1rem }
  .controls label { flex-basis: 100% }
}
