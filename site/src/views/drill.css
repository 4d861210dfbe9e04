.drillings { margin-top: 0.75rem }

h3 { display: flex; align-items: center; gap: 0.375rem; margin: 0 0 0.375rem; font: 700 1rem var(--font-heading) }
h3 small { margin-left: auto; color: var(--muted-foreground); font: 0.8125rem var(--font-sans) }

.corks { display: grid; grid-template-columns: repeat(9, minmax(0, 2.25rem)); justify-content: space-between; gap: 2px }

.corks button {
  display: grid;
  place-content: center;
  min-width: 0;
  min-height: 0;
  height: auto;
  aspect-ratio: 1;
  padding: 0;
  border: 2px solid #5a3717;
  border-radius: 50%;
  background: #e6c796;
  color: #33200e;
  font-weight: 700;
}

.corks button[aria-disabled="true"] { background: #1c130b; color: #e6c796; opacity: 1 }

.findings { display: flex; flex-wrap: wrap; gap: 0.25rem; margin: 0.5rem 0 0; padding: 0 }
.findings li { margin: 0; font-size: 0.8125rem }
