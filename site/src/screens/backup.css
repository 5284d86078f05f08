h2, .card p { margin: 0 }

.example {
  display: flex;
  flex-wrap: wrap;
  gap: 0.25rem 0.75rem;
  align-items: center;
  padding: 0.4rem 0.9rem;
  border-radius: var(--radius);
  background: color-mix(in srgb, var(--wood-dry) 22%, transparent);
}
.example span { margin-inline-end: auto }
.example button:not(.ghost) { background: var(--card) }
