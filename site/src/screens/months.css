.heading { display: flex; flex-wrap: wrap; gap: 0.5rem 2rem; align-items: baseline; justify-content: space-between }
.heading h2 { margin: 0 }
details { border-bottom: 0 }

.legend { display: flex; flex-wrap: wrap; gap: 0.25rem 1rem; margin: 0; padding: 0; font-size: 0.85rem; list-style: none }
.legend li { display: flex; gap: 0.4rem; align-items: center; margin: 0 }
.legend i { width: 0.8rem; height: 0.8rem; border-radius: 3px }
.legend .winter { outline: 1px solid var(--border) }

.bar { position: absolute; inset-block: 0; display: flex; flex-direction: column; justify-content: end }
.bar i { flex: none; margin-inline: 12% }
.bar:hover i { filter: brightness(1.08) }

.dry { background: var(--wood-dry) }
.drying { background: var(--wood-wet) }
.short { background: repeating-linear-gradient(135deg, var(--short) 0 3px, transparent 0 5px) }
.winter { background: #7fa3cc22 }
