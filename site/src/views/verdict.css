.verdict { display: flex; flex-direction: column }
.advice { flex: 1; min-height: 4lh; margin: 0 0 0.75rem; font-size: 1rem }
.certain { color: var(--good); font-weight: 600 }
