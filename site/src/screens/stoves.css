.stoves { display: grid; grid-template-columns: repeat(auto-fill, minmax(min(24rem, 100%), 1fr)); gap: 1.25rem }
.title { display: flex; gap: 1rem; align-items: center }
h2, p, dl, dd { margin: 0; overflow-wrap: anywhere }
dl { padding-block: 1rem; border-block: 1px solid var(--border) }
dt { font-weight: normal }
.stoves + p { margin-top: 1.25rem }
