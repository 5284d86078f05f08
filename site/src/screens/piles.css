.pile-cards {
  display: grid;
  grid-template-columns: repeat(auto-fill, minmax(min(17rem, 100%), 1fr));
  gap: 1.25rem;
  padding: 0;
  list-style: none;
}

.pile-card { position: relative; margin: 0; padding: 0; overflow: hidden; transition: box-shadow 0.15s }
.pile-card:hover { box-shadow: 0 4px 18px #0002 }
.pile-card a { color: inherit; text-decoration: none }
.pile-card a::after { content: ""; position: absolute; inset: 0 }

.pile-facts { display: grid; grid-template-columns: 1fr auto; gap: 0.35rem 1rem; align-items: baseline; padding: 1rem }
.pile-facts h2 { margin: 0; font-size: 1.2rem; overflow-wrap: anywhere }
.pile-facts p { grid-column: 1 / -1; margin: 0 }

.portrait {
  --pile-scale: 1.35;
  display: flex;
  align-items: end;
  justify-content: center;
  height: 10.5rem;
  padding: 0.75rem;
  background: linear-gradient(light-dark(#dfe9e8, #26343a) calc(100% - 1.1rem), light-dark(#b9c49c, #39452f) 0);
}
.portrait :global(svg) { max-height: 100% }

.dryness { justify-self: start; color: light-dark(#1f5148, #bfe6dc); background: light-dark(#d9ebe4, #24443e) }
.dryness.is-dry { color: light-dark(#6b3f00, #ffdf9f); background: light-dark(#fbe5b6, #54390f) }
