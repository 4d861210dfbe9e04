.summary, .cutaways { flex: 1 1 22rem; display: grid; gap: 0.625rem; align-content: center; min-width: 0 }
.cutaways { max-width: 36rem }

.summary h2 { margin: 0; font: 700 2rem / 1.1 var(--font-heading) }
.won { color: var(--good) }
p { max-width: 36rem; margin: 0; font-size: 1rem }
.earnings { font-weight: 700 }

figure { display: grid; gap: 0.125rem; margin: 0 }
figcaption { margin: 0; color: var(--foreground); font-size: 0.875rem }
strong { color: var(--original) }
.twin strong { color: var(--twin) }
svg { width: 100% }
text { fill: white; font-size: 5.4px; font-weight: 700; text-anchor: middle }
