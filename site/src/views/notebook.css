.notebook { --background: var(--panel); display: flex; flex-direction: column; font-variant-numeric: tabular-nums }
.notebook :global(th), .notebook :global(td) { height: auto; padding: 0.3125rem 0.1875rem; white-space: nowrap }

/* The message in the empty table is no higher than a row, so a timing never shortens the page. */
.notebook :global(.table-message) { min-height: 0; padding: 0.25rem 0 }
.notebook :global(.table-message svg) { display: none }

.peg-chip {
  display: grid;
  place-content: center;
  width: 1.375rem;
  height: 1.375rem;
  border-radius: 50%;
  background: var(--peg-color);
  color: white;
  font-size: 0.8125rem;
  font-weight: 700;
}

header .row { --gap: 0 0.25rem; justify-content: end }
header small { color: var(--muted-foreground); font-size: 0.8125rem }
.hint { font-size: 0.8125rem }
.gap { font-weight: 600 }
.in-step { color: var(--good) }
.suspects { margin: auto 0 0; padding-top: 0.5rem; color: var(--muted-foreground) }
