@import "stet/look";

@palette { color: #b0451f; gray: warm }

:root {
  --font-heading: "Iowan Old Style", "Palatino Linotype", Palatino, Georgia, serif;
  --radius: 10px;
  --background: light-dark(#faf6ee, #14110f);
  --short: light-dark(#b3261e, #ff8a7a);
  --wood-dry: #eeb556;
  --wood-wet: #6ba89a;
}

:root:has(:modal) { overflow: hidden }

h1 { font-size: clamp(1.6rem, 4vw, 2.1rem); overflow-wrap: anywhere }
h2 { font-family: var(--font-heading); font-size: 1.35rem }
.brand { font-family: var(--font-heading); font-size: 1.15rem; white-space: nowrap }
@media (48rem <= width < 56rem) { .shell nav svg { display: none } }

/* A batch has one color in the chart and in the list below it. */
.series-0 { --series: light-dark(#b0451f, #f08c62) }
.series-1 { --series: light-dark(#2b7a8c, #6cc3d5) }
.series-2 { --series: light-dark(#6d5aa8, #b3a3ee) }
.series-3 { --series: light-dark(#5b7a2b, #a6c96f) }

.tools { --gap: 0.125rem; flex-wrap: nowrap }

/* Two fields side by side, where there's room. */
.pair { display: grid; grid-template-columns: repeat(auto-fit, minmax(9rem, 1fr)); gap: 1rem; align-items: start }
dialog details { border-bottom: 0 }

.figure { font-family: var(--font-heading); font-size: 1.6rem; font-weight: 700; line-height: 1.25 }

.emblem {
  display: grid;
  flex: none;
  place-items: center;
  width: 2.75rem;
  height: 2.75rem;
  border-radius: 50%;
  color: var(--primary-text);
  background: color-mix(in srgb, var(--primary) 13%, transparent);
}
.emblem svg { width: 1.4rem; height: 1.4rem }
