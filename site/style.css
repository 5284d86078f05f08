@import "stet/look";

@palette { color: #b0451f; gray: warm }

:root {
  --font-heading: "Iowan Old Style", "Palatino Linotype", Palatino, Georgia, serif;
  --radius: 10px;
  --background: light-dark(#faf6ee, #1b1815);
  --wood-dry: #eeb556;
  --wood-wet: #6ba89a;
}

:root:has(:modal) { overflow: hidden }

h1 { font-size: clamp(1.6rem, 4vw, 2.1rem); overflow-wrap: anywhere }
h2 { font-size: 1.3rem }
.brand { font-family: var(--font-heading); font-size: 1.15rem }
.brand svg { color: var(--primary-text) }
