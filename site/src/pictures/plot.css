.plot { position: relative; height: 14rem; margin: 1.5rem 0.75rem 2rem 2.75rem }
small { position: absolute; color: var(--muted-foreground); white-space: nowrap }

.level { position: absolute; inset-inline: 0; border-top: 1px solid var(--border) }
.level small { right: calc(100% + 0.5rem); translate: 0 -55% }

.tick { top: 100%; padding-top: 0.5rem; translate: -50% 0 }
.tick::before { content: ""; position: absolute; top: 0; left: 50%; height: 0.3rem; border-left: 1px solid }
