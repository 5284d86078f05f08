.pile-cards {
  display: grid;
  grid-template-columns: repeat(auto-fill, minmax(min(17rem, 100%), 1fr));
  gap: 1.25rem;
  padding: 0;
  list-style: none;
}

.pile-card { position: relative; margin: 0; padding: 0; overflow: hidden; transition: box-shadow 0.15s }
.pile-card:hover { box-shadow: 0 4px 18px #0002 }
.pile-card a { color: inherit; text-decoration: none }
.pile-card a::after { content: ""; position: absolute; inset: 0 }

.pile-facts { display: grid; grid-template-columns: 1fr auto; gap: 0.35rem 1rem; align-items: baseline; padding: 1rem }
.pile-facts h2 { margin: 0; font-size: 1.2rem; overflow-wrap: anywhere }
.pile-facts p { grid-column: 1 / -1; margin: 0 }
