.answer { display: flex; flex-direction: column; gap: 1rem; overflow-wrap: anywhere }
.answer > *, p { margin: 0 }
h2 { display: flex; gap: 0.75rem; align-items: center }

.entry { display: grid; gap: 0.15rem; justify-items: start }
.large { font-size: 2.75rem }
a.figure { text-decoration-thickness: 1px }
.basis { margin-top: auto; font-size: 0.85rem }
ul { display: grid; gap: 0.35rem; padding-inline-start: 1.1rem }
li { font-weight: 600 }
li small { display: block; font-weight: normal }
ul:empty { display: none }

.gauge { width: 100%; height: 0.5rem; margin-block: 0.2rem; overflow: hidden; border-radius: 1rem; background: var(--short) }
.gauge span { display: block; height: 100%; background: var(--wood-dry) }
.entry:not(.is-short) .gauge { background: none }
.is-short .figure { color: var(--short) }
