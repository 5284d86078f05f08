svg { position: absolute; inset: 0; width: 100%; height: 100%; overflow: visible }
polyline { fill: none; stroke: var(--series); stroke-width: 2.5; stroke-linejoin: round; vector-effect: non-scaling-stroke }
.future { stroke-dasharray: 5 5; stroke-width: 2 }

.dry-zone { position: absolute; inset: auto 0 0; background: color-mix(in srgb, var(--wood-dry) 22%, transparent) }
.dry-zone small { position: absolute; bottom: 0.25rem; left: 0.5rem }

.today { position: absolute; inset-block: 0 1.75rem; border-left: 1px solid var(--foreground) }
.today small { position: absolute; bottom: 100%; translate: -50% 0 }

.reading {
  position: absolute;
  width: 0.8rem;
  height: 0.8rem;
  translate: -50% -50%;
  border: 3px solid var(--series);
  border-radius: 50%;
  background: var(--card);
}
