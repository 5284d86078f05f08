.preview { --portrait-height: 6.5rem; min-height: 10rem }
figure { margin: 0; overflow: hidden; border-radius: var(--radius) }
figcaption { display: grid; gap: 0.25rem; justify-items: center; padding-top: 0.4rem; color: var(--foreground); overflow-wrap: anywhere }
figcaption :global(.dryness) { justify-self: center }
.input .muted { white-space: nowrap }
