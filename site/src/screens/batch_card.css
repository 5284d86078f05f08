.batch { display: grid; gap: 1rem }
.batch > * { margin: 0 }
.batch header { display: flex; flex-wrap: wrap; gap: 0.75rem; justify-content: space-between; align-items: start }
.batch h3 { font-size: 1.1rem }
.batch h3::before {
  content: "";
  display: inline-block;
  width: 1.1rem;
  margin-inline-end: 0.5rem;
  vertical-align: middle;
  border-top: 3px solid var(--series);
}
.batch h3 i { font-weight: normal }
.batch p { margin: 0.15rem 0 0 }
.batch dl { display: grid; grid-template-columns: repeat(auto-fit, minmax(8.5rem, 1fr)); gap: 0.75rem; margin: 0 }
.batch dt { color: var(--muted-foreground); font-size: 0.85rem; font-weight: normal }
.batch dd { margin: 0; font-size: 1.05rem; font-weight: 600 }

.readings { display: flex; flex-wrap: wrap; gap: 0.5rem; margin: 0; padding: 0; list-style: none }
.readings li { display: flex; align-items: center; margin: 0; padding-inline-start: 0.75rem; border-radius: var(--radius); background: var(--muted) }
