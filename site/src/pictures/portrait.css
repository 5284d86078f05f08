.portrait {
  --pile-scale: 1.35;
  display: flex;
  align-items: end;
  justify-content: center;
  height: var(--portrait-height, 10.5rem);
  padding: 0.75rem;
  background: linear-gradient(light-dark(#dfe9e8, #26343a) calc(100% - 1.1rem), light-dark(#b9c49c, #39452f) 0);
}
.portrait :global(svg) { max-height: 100% }

.dryness { justify-self: start; color: light-dark(#1f5148, #bfe6dc); background: light-dark(#d9ebe4, #24443e) }
.dryness.is-dry { color: light-dark(#6b3f00, #ffdf9f); background: light-dark(#fbe5b6, #54390f) }
