.field { flex: 1 1 0; width: 100%; min-height: min(20rem, 62vw, 100dvh); max-height: 62vw; border-radius: 0.75rem }
.original { color: var(--original); --shirt: #f4efe2; --kilt: #8e2a2a }
.twin { color: var(--twin); --shirt: #cfe4f3; --kilt: #1f4f7a }
.flash { stroke: currentColor; stroke-width: 1.2; stroke-linecap: round; opacity: 0.4 }
.shadow { stroke: black; stroke-width: 4; stroke-linecap: round; opacity: 0.14 }
