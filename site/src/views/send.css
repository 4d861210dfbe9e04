.send { width: min(30rem, 100% - 2rem); max-width: none }
h2 { margin: 0 0 0.75rem; font: 700 1.375rem var(--font-heading) }
p { font-size: 0.9375rem; line-height: 1.5 }
input { width: 100%; margin-top: 0.75rem }
.notice { min-height: 1lh; margin: 0.375rem 0 0; color: var(--muted-foreground) }
footer { display: flex; justify-content: end; gap: 0.5rem; margin-top: 0.75rem }
