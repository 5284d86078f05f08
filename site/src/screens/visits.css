.planned { padding-block: 0.25rem }
.planned li { gap: 0.9rem }
.planned small { white-space: normal }
.planned strong { overflow-wrap: anywhere }

/* A leaf from a calendar. */
.leaf {
  flex: none;
  width: 2.75rem;
  overflow: hidden;
  border: 1px solid var(--border);
  border-radius: 6px;
  font: 700 1.15rem/1.5 var(--font-heading);
  text-align: center;
}
.leaf small { display: block; font: 600 0.7rem/1.5 var(--font-sans); color: var(--primary-foreground); background: var(--primary) }
