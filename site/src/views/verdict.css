.verdict { display: flex; flex-direction: column }
.advice { flex: 1; margin: 0 0 0.75rem; font-size: 1rem }
.certain { color: var(--good); font-weight: 600 }
button { min-height: 2.875rem; font-size: 1.0625rem }
small { margin-top: 0.375rem; color: var(--muted-foreground); text-align: center }
